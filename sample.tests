const number = Number(123_456_789)

fn row(picture: Photo, y: Size) -> [u8] { picture.pixels.chunk(y, picture.width) }

fn run_lengths(pixels: [u8]) -> List<Int> { pixels.chunks_by(it => it < 128).map(run => run.size) }

test "a clean label is its stripes inside a white margin" {
  label = clean(number, 2)
  expect (label.width, label.height) == (278, 104)
  expect run_lengths(row(label, 8)) == [16] + stripes.widths(number).map(it => 2 * it) + [16]
  expect row(label, 95) == row(label, 8)
  expect row(label, 7).all(it => it == 255) and row(label, 96).all(it => it == 255)
}

fn middle_runs(label: Label) -> List<Int> {
  run_lengths(row(draw(Scene { labels: [label], width: 320, height: 40 }), 20))
}

test "a label that faces the camera has stripes of their true widths" {
  runs = middle_runs(Label { number, module_size: 2.0 })
  expect runs[1..64] == stripes.widths(number).map(it => 2 * it)
  expect middle_runs(Label { number, module_size: 2.0, turn: 180.0 }) == runs.reversed()
}

test "the end that leans away looks smaller" {
  runs = middle_runs(Label { number, module_size: 2.5, yaw: 45.0 })
  expect runs.size == 65
  expect runs[1] >= runs[61] + 3  // Both of these bars are five modules wide.
}

test "a smudge hides the stripes under it" {
  smudge = Smudge { length: 60.0, shade: 1.0 }
  runs = middle_runs(Label { number, module_size: 2.0, smudges: [smudge] })
  expect runs.any(run => 96 <= run <= 130)
}

const empty_box = Scene { labels: [], width: 50, height: 20 }

test "light and shadow dim the photo, and blur leaves a flat one as it is" {
  picture = draw(Scene { ..empty_box, light: 0.5, shadow: 0.5, blur: 2.0 })
  expect row(picture, 0)[0] == 70 and row(picture, 19)[49] == 36
}

test "blur evens out narrow stripes" {
  labels = [Label { number, module_size: 1.0 }].list()
  expect draw(Scene { ..empty_box, labels }).pixels.max() == 235
  expect draw(Scene { ..empty_box, labels, blur: 4.0 }).pixels.all(it => 80 < it < 190)
}

test "the seed decides the clutter and the noise" {
  for scene in [Scene { ..empty_box, clutter: 20 }, Scene { ..empty_box, noise: 5.0 }] {
    expect draw(scene) == draw(scene)
    expect draw(scene) != draw(Scene { ..scene, seed: 1 })
  }
}

test "any labels can be drawn" (labels: List<Label>, blur: Amount, noise: Amount, side: u8) {
  picture = draw(Scene { labels, width: side % 16, height: side / 16, clutter: 2, blur, noise })
  expect (picture.width, picture.height) == (Int(side % 16), Int(side / 16))
}
