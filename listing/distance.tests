import random
import ../reader/layer { max_side }
import ../reader/vector { Vector }

// Its center is at (50, 40).
const frame = View { width: 100, height: 80 }

// In pixels.
fn distance_to(corners: [(Int, Int)], view: View = frame) -> F64 {
  [a, b, c, d] = corners.map(((x, y)) => Point { x, y }) else panic("it needs four corners")
  F64(from_center(Outline { corners: [a, b, c, d] }, view)) / F64(one_pixel)
}

test "the distance is zero inside an outline or on its rim, whichever way round it goes" {
  expect distance_to([(10, 30), (90, 30), (90, 50), (10, 50)]) == 0.0
  expect distance_to([(10, 50), (90, 50), (90, 30), (10, 30)]) == 0.0
  expect distance_to([(10, 40), (50, 10), (90, 40), (50, 70)]) == 0.0
  expect distance_to([(10, 40), (90, 40), (90, 50), (10, 50)]) == 0.0
  expect distance_to([(50, 40), (90, 40), (90, 50), (50, 50)]) == 0.0
}

test "outside, it's to the nearest side or corner" {
  expect distance_to([(10, 47), (90, 47), (90, 60), (10, 60)]) == 7.0
  expect distance_to([(53, 44), (90, 44), (90, 60), (53, 60)]) == 5.0
  expect distance_to([(56, 40), (90, 40), (90, 60), (56, 60)]) == 6.0
  expect distance_to([(49, 47), (57, 41), (60, 45), (52, 51)]) == 5.0
}

test "the center of an odd side is between two points" {
  expect distance_to([(10, 47), (90, 47), (90, 60), (10, 60)], View { width: 99, height: 81 })
    == 6.5
}

test "an outline may be dented, or have no area" {
  expect distance_to([(45, 10), (60, 20), (90, 10), (45, 70)]) == 0.0
  expect distance_to([(10, 10), (50, 52), (90, 10), (50, 70)]) > 8.0
  expect distance_to([(60, 40), (90, 40), (90, 40), (60, 40)]) == 10.0
  expect distance_to([(53, 44); 4]) == 5.0
}

test "nothing overflows in the largest photo that's searched" {
  side = max_side
  expect distance_to([(0, 0), (side, 0), (side, side), (0, side)], View {
    width: side,
    height: side,
  }) == 0.0

  expect distance_to([(0, 0), (side, 0), (side, 0), (0, 0)], View { width: side, height: side })
    == F64(side / 2)
}

// Adds up the angles that the sides take up, and tries a thousand points along each.
fn slow_distance(corners: [(Int, Int)], view: View) -> F64 {
  points = corners.map(((x, y)) => {
    Vector { x: F64(x) - F64(view.width) / 2.0, y: F64(y) - F64(view.height) / 2.0 }
  })

  var angle = 0.0, least = F64.infinity()
  for at, from in points {
    to = points[(at + 1) % 4]
    angle += from.quarter_turn().dot(to).atan2(from.dot(to))
    for step in 0..1000 {
      least = min(least, from.plus(to.minus(from).times(F64(step) / 1000.0)).length())
    }
  }

  if angle.abs() > 3.0 { 0.0 } else { least }
}

// The view is small, so that corners often line up with the center or each other.
test "any four corners give the slow way's distance, and just the same upside down" (seed: Int) {
  var rng = random.new(seed)
  view = View { width: rng.below(12), height: rng.below(12) }
  var corners = [(0, 0); 4]
  for edit corner in corners {
    corner = (rng.below(view.width + 1), rng.below(view.height + 1))
  }

  found = distance_to(corners, view)
  expect found.is_near(slow_distance(corners, view), 0.01)
  expect distance_to(corners.map(((x, y)) => (view.width - x, view.height - y)), view) == found
}
