// Works out how a label lies in a photo, from the spots where its symbols were seen.

import ../code/stripes { head_guard, symbol_modules }
import ../code/symbols { Place, place_count }
import ../reader/vector { Vector }

// The middle of a symbol, where one scan line crossed it.
pub data Spot { place: Place, point: Vector }

// How many modules the middle of a symbol is from the outside of the head guard.
pub fn modules_to(place: Place) -> F64 {
  F64(head_guard.sum()) + (F64(place) + 0.5) * F64(symbol_modules)
}

// Returns the symbol's place that's `x` modules from there, if there is one.
pub fn place_at(x: F64) -> Place? {
  ((x - F64(head_guard.sum())) / F64(symbol_modules)).floor().to_int(0, place_count - 1)
}

// A flat label as a camera sees it. On the label, x is in modules from the outside of the head
// guard, and y is along the bars. A photo doesn't show how far a label leans, so y is in modules of
// the size that they seem to have across the bars.
pub type Frame {
  // A point among the spots, and its x on the label.
  pub readonly origin: Vector,
  pub readonly origin_x: F64,
  // How much x grows for each pixel there.
  pub readonly across: Vector,
  // The share by which the label seems to grow for each pixel, as it comes nearer to the camera.
  growth: Vector,
  // How far the label's length runs along its bars, for each module across them.
  shear: F64,
}

// Takes a point in the photo to the label.
pub fn Frame.on_label(self, point: Vector) -> Vector {
  offset = point.minus(@origin)
  flat = offset.times(1.0 / (1.0 + @growth.dot(offset)))
  x = flat.dot(@across)
  Vector { x: @origin_x + x, y: flat.dot(@across.quarter_turn()) - @shear * x }
}

// Takes a point on the label to the photo.
pub fn Frame.in_photo(self, point: Vector) -> Vector {
  x = point.x - @origin_x
  module = @across.times(1.0 / @across.dot(@across))
  flat = module.times(x).plus(module.quarter_turn().times(point.y + @shear * x))
  @origin.plus(flat.times(1.0 / (1.0 - @growth.dot(flat))))
}

// Returns the share by which the label seems to grow for each module of its length and its height.
pub fn Frame.perspective(self) -> Vector {
  module = @across.times(1.0 / @across.dot(@across))
  y = @growth.dot(module.quarter_turn())
  Vector { x: @growth.dot(module) + @shear * y, y }
}

// Fits a frame to the spots. `guess` is roughly its `across`, for what they leave unsettled.
pub fn Frame.fit(spots: [Spot], guess: Vector) -> Frame {
  unsheared = fit_bars(spots, guess)
  Frame { ..unsheared, shear: tightest_shear(spots, unsheared) }
}

// These pull the fit toward the guess's direction and toward no perspective, so that a scrap of a
// wavy label doesn't give a wild one. On a whole label they take off a few hundredths.
const turn_stiffness = 0.5
const growth_stiffness = 10_000.0

// By least squares, finds the frame that gives each spot its symbol's x. With x measured from the
// mean, and (p, q) the spot in the guess's terms, that's x = a p + b q + c - x (g p + h q).
fn fit_bars(spots: [Spot], guess: Vector) -> Frame {
  count = F64(spots.size)
  mean_x = spots.sum(spot => modules_to(spot.place)) / count
  mean = Vector {
    x: spots.sum(spot => spot.point.x) / count,
    y: spots.sum(spot => spot.point.y) / count,
  }

  var equations = [[0.0; 6]; 5]
  for spot in spots {
    offset = spot.point.minus(mean)
    (p, q) = (offset.dot(guess), offset.dot(guess.quarter_turn()))
    x = modules_to(spot.place) - mean_x
    terms = [p, q, 1.0, -x * p, -x * q, x]
    for row in 0..5 {
      for column in row..6 { equations[row][column] += terms[row] * terms[column] }
    }
  }

  for row in 1..5 {
    for column in 0..row { equations[row][column] = equations[column][row] }
  }

  equations[1][1] += count * turn_stiffness
  for row in 3..5 { equations[row][row] += count * growth_stiffness }

  [a, b, c, g, h] = solve(equations)
  across = guess.times(a).plus(guess.quarter_turn().times(b))
  Frame {
    origin: mean.minus(across.times(c / across.dot(across))),
    origin_x: mean_x,
    across,
    growth: guess.times(g).plus(guess.quarter_turn().times(h)),
    shear: 0.0,
  }
}

// Each row has five factors and their total. Those of least squares need no pivoting.
fn solve(equations: [[F64; 6]; 5]) -> [F64; 5] {
  var rows = equations
  for pivot in 0..5 {
    for row in 0..5 {
      if row == pivot { continue }
      share = rows[row][pivot] / rows[pivot][pivot]
      for column in 0..6 { rows[row][column] -= share * rows[pivot][column] }
    }
  }

  var unknowns = [0.0; 5]
  for row in 0..5 { unknowns[row] = rows[row][5] / rows[row][row] }
  unknowns
}

// No label that's sheared by more than this can be read.
const max_shear = 2.0

// A label whose corner is cut off fits a range of shears. This favors the least of them.
const shear_cost = 2.0

// Returns the shear of the narrowest band that holds the spots. Scan lines that run askew miss two
// of a label's corners, but they still meet its top and its bottom in between.
fn tightest_shear(spots: [Spot], unsheared: Frame) -> F64 {
  var tops = [F64.infinity(); place_count], bottoms = [-F64.infinity(); place_count]
  for spot in spots {
    y = unsheared.on_label(spot.point).y
    if y < tops[spot.place] { tops[spot.place] = y }
    if y > bottoms[spot.place] { bottoms[spot.place] = y }
  }

  // More shear narrows the band while its bottom is touched nearer to the tail than its top is.
  var shear = 0.0, change = max_shear
  for _ in 0..12 {
    var top = F64.infinity(), bottom = -F64.infinity(), top_x = 0.0, bottom_x = 0.0
    for place in 0..place_count {
      x = modules_to(place)
      if tops[place] - shear * x < top { (top, top_x) = (tops[place] - shear * x, x) }
      if bottoms[place] - shear * x > bottom {
        (bottom, bottom_x) = (bottoms[place] - shear * x, x)
      }
    }

    change /= 2.0
    cost = if shear > 0.0 { shear_cost } else { -shear_cost }
    shear += if bottom_x - top_x > cost { change } else { -change }
  }

  shear
}
