const number = Number(123_456_789)

fn row(picture: Photo, y: Size) -> [u8] { picture.pixels.chunk(y, picture.width) }

fn run_lengths(pixels: [u8]) -> List<Int> { pixels.chunks_by(it => it < 128).map(run => run.size) }

test "a clean label is its stripes inside a white margin" {
  label = clean(number, 2)
  expect (label.width, label.height) == (278, 104)
  expect run_lengths(row(label, 8)) == [16] + stripes.widths(number).map(it => 2 * it) + [16]
  expect row(label, 95) == row(label, 8)
  expect row(label, 7).all(it => it == 255) and row(label, 96).all(it => it == 255)
}

fn middle_runs(label: Label) -> List<Int> {
  run_lengths(row(draw(Scene { labels: [label], width: 320, height: 40 }), 20))
}

test "a label that faces the camera has stripes of their true widths" {
  runs = middle_runs(Label { number, module_size: 2.0 })
  expect runs[1..64] == stripes.widths(number).map(it => 2 * it)
  expect middle_runs(Label { number, module_size: 2.0, turn: 180.0 }) == runs.reversed()
}

test "the end that leans away looks smaller" {
  runs = middle_runs(Label { number, module_size: 2.5, yaw: 45.0 })
  expect runs.size == 65
  expect runs[1] >= runs[61] + 3  // Both of these bars are five modules wide.
}
