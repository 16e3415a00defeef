// Lays scan lines across an area.

import ./areas { Area }
import ./axis { Axis, Count }
import ./layer { Side, max_side }
import ./vector { Vector }

// A line is about four pixels thick, and lines that overlapped would not be separate evidence.
const min_spacing = 4.0

// The same, with an allowance for rounding.
const min_gap = 3.999

// A tall area may be a label beside other stripes, so its lines still have to meet the label.
const max_spacing = 12.0
const lines_per_area = 40.0

// Its samples are at `start`, `start + step` and so on. Each also takes in what's one pixel to
// either side, along the bars, which lessens noise and keeps the bars' edges sharp.
pub type Line {
  pub readonly start: Vector,
  pub readonly step: Vector,
  pub readonly side: Vector,
  pub readonly count: Count,
  // The same in fixed point.
  pub readonly x: Axis,
  pub readonly y: Axis,
}
  claim Axis.of(@start.x, @step.x, @side.x) == @x and Axis.of(@start.y, @step.y, @side.y) == @y

pub fn Line.end(self) -> Vector { @start.plus(@step.times(F64(@count))) }

// How far the line passes from the photo's top left, in pixels, at a right angle to itself.
pub fn Line.distance(self) -> F64 { @start.dot(@step.quarter_turn()) / @step.length() }

// Whether the lines are parallel, and the second is at least four pixels beyond the first.
pub spec fn are_apart(first: Line, second: Line) -> Bool {
  identical(first.step, second.step)
    and first.distance() < first.distance() + min_gap <= second.distance()
}

pub spec fn are_separate(lines: [Line]) -> Bool {
  every later in 0..lines.size {
    every earlier in 0..later { are_apart(lines[earlier], lines[later]) }
  }
}

pub spec fn Line.is_inside(self, width: Int, height: Int) -> Bool {
  @x.stays_inside(@count, width) and @y.stays_inside(@count, height)
}

// Returns parallel lines that cover the area, and go on for `margin` pixels past both its ends, or
// until the photo ends. They move `shear` pixels along the bars for each pixel across them.
//
// Floats say where the lines go, and a line is only kept once it's checked.
pub fn sweep(width: Side, height: Side, area: Area, shear: F64, margin: F64) -> List<Line> {
  claim are_separate(result)
  claim every line in result { line.is_inside(width, height) }
  claim result.size <= width + height

  side = area.across.quarter_turn()
  step = area.across.plus(side.times(shear))
  (first, last) = area.extent(area.across)
  (top, bottom) = area.extent(side.plus(area.across.times(-shear)))
  spacing = max(min_spacing * step.length(), min((bottom - top) / lines_per_area, max_spacing))

  var lines = List<Line>(), offset = top - 8.0, least = -F64.infinity()

  // Far fewer separate lines than this fit in the photo.
  for tried in 0..width + height {
    invariant are_separate(lines) and lines.size <= tried
    invariant every line in lines {
      identical(line.step, step)
        and line.distance() < line.distance() + min_gap <= least
        and line.is_inside(width, height)
    }

    if not (offset <= bottom + 8.0) { break }
    origin = side.times(offset)
    offset += spacing

    (left, right) = span_inside(origin.x, step.x, width)
    (upper, lower) = span_inside(origin.y, step.y, height)
    from = max(first - margin, max(left, upper))
    count = (min(last + margin, min(right, lower)) - from).to_int(1, 2 * max_side) else continue
    line = place(origin.plus(step.times(from)), step, side, count, width, height) else continue
    distance = line.distance()

    // The second comparison rules out a distance so large that the gap is lost in rounding.
    if least <= distance < distance + min_gap {
      prove every kept in lines { kept.distance() + min_gap <= distance }
      least = distance + min_gap
      lines.push(line)
    }
  }

  lines
}

// Returns none unless all that the line's samples take in is in the photo.
pub fn place(
  start: Vector,
  step: Vector,
  side: Vector,
  count: Count,
  width: Side,
  height: Side,
) -> Line? {
  claim if result is some(line) { identical(line.step, step) and line.is_inside(width, height) }
  claim if result is some(line) { line.count == count }

  (x, y) = (try Axis.of(start.x, step.x, side.x), try Axis.of(start.y, step.y, side.y))
  if x.fits(count, width) and y.fits(count, height) {
    Line { start, step, side, count, x, y }
  } else {
    none
  }
}

// Returns the range of t in which a sample at `origin + t * step` has all its pixels inside `size`.
fn span_inside(origin: F64, step: F64, size: Size) -> (F64, F64) {
  (low, high) = (1.5 - origin, F64(size) - 2.5 - origin)
  if step.abs() < 1e-12 {
    return if low <= 0.0 <= high { (-F64.infinity(), F64.infinity()) } else { (1.0, -1.0) }
  }

  if step > 0.0 { (low / step, high / step) } else { (high / step, low / step) }
}
