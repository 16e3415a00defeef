// Lays scan lines across an area.

import ./areas { Area }
import ./layer { Layer }
import ./vector { Vector }

// A line is about four pixels thick, and lines that overlapped would not be separate evidence.
const min_spacing = 4.0

// A tall area may be a label beside other stripes, so its lines still have to meet the label.
const max_spacing = 12.0
const lines_per_area = 40.0

// Its samples are at `start`, `start + step` and so on. Each also takes in what's one pixel to
// either side, along the bars, which lessens noise and keeps the bars' edges sharp.
pub data Line { start: Vector, step: Vector, side: Vector, count: Size }

pub fn Line.end(self) -> Vector { @start.plus(@step.times(F64(@count))) }

// Returns parallel lines that cover the area, and go on for `margin` pixels past both its ends, or
// until the photo ends. They move `shear` pixels along the bars for each pixel across them.
pub fn sweep(picture: Layer, area: Area, shear: F64, margin: F64) -> List<Line> {
  side = area.across.quarter_turn()
  step = area.across.plus(side.times(shear))
  (first, last) = area.extent(area.across)
  (top, bottom) = area.extent(side.plus(area.across.times(-shear)))
  spacing = max(min_spacing * step.length(), min((bottom - top) / lines_per_area, max_spacing))

  var lines = List<Line>(), offset = top - 8.0
  while offset <= bottom + 8.0 {
    origin = side.times(offset)
    (left, right) = span_inside(origin.x, step.x, picture.width)
    (upper, lower) = span_inside(origin.y, step.y, picture.height)
    from = max(first - margin, max(left, upper))
    if (min(last + margin, min(right, lower)) - from).to_int(1, picture.width * picture.height + 1)
        is some(count) {
      lines.push(Line { start: origin.plus(step.times(from)), step, side, count })
    }

    offset += spacing
  }

  lines
}

// Returns the range of t in which a sample at `origin + t * step` has all its pixels inside `size`.
fn span_inside(origin: F64, step: F64, size: Size) -> (F64, F64) {
  (low, high) = (1.5 - origin, F64(size) - 2.5 - origin)
  if step.abs() < 1e-12 {
    return if low <= 0.0 <= high { (-F64.infinity(), F64.infinity()) } else { (1.0, -1.0) }
  }

  if step > 0.0 { (low / step, high / step) } else { (high / step, low / step) }
}
