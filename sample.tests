const number = Number(123_456_789)

fn row(picture: Photo, y: Size) -> [u8] { picture.pixels.chunk(y, picture.width) }

fn run_lengths(pixels: [u8]) -> List<Int> { pixels.chunks_by(it => it < 128).map(run => run.size) }

test "a clean label is its stripes inside a white margin" {
  label = clean(number, 2)
  expect (label.width, label.height) == (278, 104)
  expect run_lengths(row(label, 8)) == [16] + stripes.widths(number).map(it => 2 * it) + [16]
  expect row(label, 95) == row(label, 8)
  expect row(label, 7).all(it => it == 255) and row(label, 96).all(it => it == 255)
}

fn middle_runs(label: Label) -> List<Int> {
  run_lengths(row(draw(Scene { labels: [label], width: 320, height: 40 }), 20))
}

test "a label that faces the camera has stripes of their true widths" {
  runs = middle_runs(Label { number, module_size: 2.0 })
  expect runs[1..64] == stripes.widths(number).map(it => 2 * it)
  expect middle_runs(Label { number, module_size: 2.0, turn: 180.0 }) == runs.reversed()
}

test "the end that leans away looks smaller" {
  runs = middle_runs(Label { number, module_size: 2.5, yaw: 45.0 })
  expect runs.size == 65
  expect runs[1] >= runs[61] + 3  // Both of these bars are five modules wide.
}

test "a smudge hides the stripes under it" {
  smudge = Smudge { length: 60.0, shade: 1.0 }
  runs = middle_runs(Label { number, module_size: 2.0, smudges: [smudge] })
  expect runs.any(run => 96 <= run <= 130)
}

test "a ripple moves a bar's edge to and fro by that many modules" {
  ripple = each(0, 1, 2)
  labels = [Label { number, module_size: 4.0, ripple: F64(ripple) }].list()
  picture = draw(Scene { labels, width: 560, height: 160 })
  starts = List.filled_by(160, y => row(picture, y).find_where(it => it < 128) else panic("no bar"))
  expect starts.sorted()[159] - starts.sorted()[0] == 4 * ripple
}

const empty_box = Scene { labels: [], width: 50, height: 20 }

test "light and shadow dim the photo, and blur leaves a flat one as it is" {
  picture = draw(Scene { ..empty_box, light: 0.5, shadow: 0.5, blur: 2.0 })
  expect row(picture, 0)[0] == 70 and row(picture, 19)[49] == 36
}

test "blur evens out narrow stripes" {
  labels = [Label { number, module_size: 1.0 }].list()
  expect draw(Scene { ..empty_box, labels }).pixels.max() == 235
  expect draw(Scene { ..empty_box, labels, blur: 4.0 }).pixels.all(it => 80 < it < 190)
}

test "the seed decides the clutter and the noise" {
  for scene in [Scene { ..empty_box, clutter: 20 }, Scene { ..empty_box, noise: 5.0 }] {
    expect draw(scene) == draw(scene)
    expect draw(scene) != draw(Scene { ..scene, seed: 1 })
  }
}

test "any labels can be drawn" (labels: List<Label>, blur: Amount, noise: Amount, side: u8) {
  picture = draw(Scene { labels, width: side % 16, height: side / 16, clutter: 2, blur, noise })
  expect (picture.width, picture.height) == (Int(side % 16), Int(side / 16))
}

// Keeps the shades of the whole scene, and blurs them all at once.
fn plain_draw(scene: Scene) -> Photo {
  (width, height) = (scene.width, scene.height)
  var rng = random.new(scene.seed), shades = List.filled(width * height, cardboard_shade)
  for _ in 0..scene.clutter {
    scribble = Scribble.choose(edit rng, width, height)
    for y in 0..height { scribble.paint(y, edit shades.chunk(y, width)) }
  }

  for label in scene.labels {
    painter = Painter.of(label, width, height)
    for y in 0..height { painter.paint(y, edit shades.chunk(y, width)) }
  }

  if scene.blur > 0.0 {
    shades = blur_and_transpose(shades, width, height, scene.blur)
    shades = blur_and_transpose(shades, height, width, scene.blur)
  }

  var pixels = List<u8>()
  for at, shade in shades {
    light = scene.light * (1.0 - scene.shadow * F64(at % width) / F64(width))
    noise = if scene.noise > 0.0 { scene.noise * rng.normal() } else { 0.0 }
    pixels.push(to_pixel(255.0 * shade * light + noise))
  }

  Photo(width, height, pixels)
}

// Blurs each row, and returns the rows as columns, so that a second call finishes the job.
fn blur_and_transpose(shades: [F64], width: Size, height: Size, sigma: F64) -> List<F64> {
  radius = (3.0 * sigma).ceil().to_int_clamped(0, width)
  weights = List.filled_by(2 * radius + 1, at => (-0.5 * (F64(at - radius) / sigma).powi(2)).exp())
  total_weight = weights.sum()
  var blurred = List.filled(shades.size, 0.0)
  for row in 0..height {
    for column in 0..width {
      var total = 0.0
      for at, weight in weights {
        total += weight * shades[row * width + (column + at - radius).clamp(0, width - 1)]
      }

      blurred[column * height + row] = total / total_weight
    }
  }

  blurred
}

test "drawing row by row gives the plain photo" (width: u8, height: u8, blur: u8, seed: Int) {
  scene = Scene {
    labels: [Label { number, module_size: 0.5, turn: F64(seed % 360), smudges: [Smudge {}] }],
    width: width % 40,
    height: height % 40,
    clutter: 4,
    shadow: 0.3,
    blur: F64(blur) / 32.0,
    noise: 2.0,
    seed,
  }

  expect draw(scene) == plain_draw(scene)
}
