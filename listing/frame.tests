import random

fn any_frame(edit rng: random.Rng) -> Frame {
  (turn, size) = (7.0 * rng.float(), 2.0 + 20.0 * rng.float())
  Frame {
    origin: Vector { x: 4000.0 * rng.float(), y: 3000.0 * rng.float() },
    origin_x: 61.5,
    across: Vector { x: turn.cos(), y: turn.sin() }.times(1.0 / size),
    growth: Vector { x: rng.float() - 0.5, y: rng.float() - 0.5 }.times(0.004 / size),
    shear: rng.float() - 0.5,
  }
}

test "a point goes to the photo and back" (seed: Int, x: i8, y: i8) {
  var rng = random.new(seed)
  (posed, point) = (any_frame(edit rng), Vector { x: F64(x), y: F64(y) })
  expect posed.on_label(posed.in_photo(point)).minus(point).length() < 1e-6
}

test "spots give a label's ends and its slant, though they miss two of its corners" (seed: Int) {
  var rng = random.new(seed), spots = List<Spot>()
  posed = any_frame(edit rng)
  for place in 0..place_count {
    for y in -20..=20 by 4 {
      if place < 2 and y > 8 or place > 6 and y < -8 { continue }
      spots.push(Spot { place, point: posed.in_photo(Vector { x: modules_to(place), y: F64(y) }) })
    }
  }

  fitted = Frame.fit(spots, posed.across.plus(posed.across.quarter_turn().times(0.3)))
  for y in [-20.0, 20.0] {
    head = fitted.on_label(posed.in_photo(Vector { x: 0.0, y }))
    tail = fitted.on_label(posed.in_photo(Vector { x: 123.0, y }))
    expect head.x.is_near(0.0, 1.0) and tail.x.is_near(123.0, 1.0) and head.y.is_near(tail.y, 1.0)
  }
}
