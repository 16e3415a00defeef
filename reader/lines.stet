// Scan lines: where they cross an area, and the gray levels along them.

import ./areas { Area }
import ./photo { Photo }
import ./vector { Vector }

// A line is about four pixels thick, and lines that overlapped would not be separate evidence.
const min_spacing = 4.0

// A tall area may be a label beside other stripes, so its lines still have to meet the label.
const max_spacing = 12.0
const lines_per_area = 40.0

// Its samples are at `start`, `start + step` and so on. Each also takes in what's one pixel to
// either side, along the bars, which lessens noise and keeps the bars' edges sharp.
pub data Line { start: Vector, step: Vector, side: Vector, count: Size }

// Returns parallel lines that cover the area, and go on for `margin` pixels past both its ends, or
// until the photo ends. They move `shear` pixels along the bars for each pixel across them.
pub fn sweep(picture: Photo, area: Area, shear: F64, margin: F64) -> List<Line> {
  side = area.across.quarter_turn()
  step = area.across.plus(side.times(shear))
  (first, last) = area.extent(area.across)
  (top, bottom) = area.extent(side.plus(area.across.times(-shear)))
  spacing = max(min_spacing * step.length(), min((bottom - top) / lines_per_area, max_spacing))

  var lines = List<Line>(), offset = top - 8.0
  while offset <= bottom + 8.0 {
    origin = side.times(offset)
    (left, right) = span_inside(origin.x, step.x, picture.width)
    (upper, lower) = span_inside(origin.y, step.y, picture.height)
    from = max(first - margin, max(left, upper))
    if (min(last + margin, min(right, lower)) - from).to_int(1, picture.pixels.size + 1)
        is some(count) {
      lines.push(Line { start: origin.plus(step.times(from)), step, side, count })
    }

    offset += spacing
  }

  lines
}

// Returns the range of t in which a sample at `origin + t * step` has all its pixels inside `size`.
fn span_inside(origin: F64, step: F64, size: Size) -> (F64, F64) {
  (low, high) = (1.5 - origin, F64(size) - 2.5 - origin)
  if step.abs() < 1e-12 {
    return if low <= 0.0 <= high { (-F64.infinity(), F64.infinity()) } else { (1.0, -1.0) }
  }

  if step > 0.0 { (low / step, high / step) } else { (high / step, low / step) }
}

// Positions are in fixed point, with this many bits after the point. Rounding a step then moves a
// line by less than its half pixel of clearance in a billion samples.
const fraction_bits = 30

fn fixed(position: F64) -> Int {
  (position * F64(1 << fraction_bits)).round().to_int() else panic("a line is inside its photo")
}

// Returns a position as it's measured from the far side of the photo. Interpolation rounds down to
// a 256th of a pixel, so this adds just under that much, and both sides round to the same point.
fn mirror(position: Int, size: Size) -> Int {
  ((size - 1) << fraction_bits) + (1 << (fraction_bits - 8)) - 1 - position
}

// A level is the sum of three pixels, times 4.
pub const levels_per_gray = 12
pub type Level = i16 where 0 <= it <= levels_per_gray * 255

// Long enough that a batch's first stores have landed before vectors load them.
const batch_size = 128

// Replaces `levels` with the line's samples. With `is_turned`, the line is on the photo as it would
// be upside down.
pub simd fn Line.sample(self, picture: Photo, is_turned: Bool, edit levels: List<Level>) {
  sign = if is_turned { -1 } else { 1 }
  (step_x, step_y) = (sign * fixed(@step.x), sign * fixed(@step.y))
  (side_x, side_y) = (fixed(@side.x), fixed(@side.y))
  start_x = if is_turned { mirror(fixed(@start.x), picture.width) } else { fixed(@start.x) }
  start_y = if is_turned { mirror(fixed(@start.y), picture.height) } else { fixed(@start.y) }
  var corners = [u32(0); batch_size], totals = [u32(0); batch_size]
  levels.clear()
  for first in 0..@count by batch_size {
    count = min(batch_size, @count - first)
    totals.fill(0)
    for tap in -1..=1 {
      (x, y) = (start_x + first * step_x + tap * side_x, start_y + first * step_y + tap * side_y)
      load_corners(picture, x, y, step_x, step_y, edit corners[..count])

      // Interpolation only needs a position's fraction, which wrapping to 32 bits leaves as it is.
      // Each tap adds less than 2^24.
      for k in 0..count.round_up(16) {
        right = ((u32.wrap(x) +% u32(k) *% u32.wrap(step_x)) >> (fraction_bits - 8)) & 255
        down = ((u32.wrap(y) +% u32(k) *% u32.wrap(step_y)) >> (fraction_bits - 8)) & 255
        upper = blend(corners[k] & 255, (corners[k] >> 8) & 255, right)
        lower = blend((corners[k] >> 16) & 255, corners[k] >> 24, right)
        totals[k] = totals[k] +% blend(upper, lower, down)
      }
    }

    for k in 0..count { levels.push(i16(totals[k] >> 14)) }
  }
}

// Packs the four pixels around each point of a line into a word. Only this is done a lane at a
// time. The line is inside the photo, so the positions don't wrap.
inline fn load_corners(
  picture: Photo,
  x: Int,
  y: Int,
  step_x: Int,
  step_y: Int,
  edit corners: [u32],
) {
  var at_x = x, at_y = y
  for edit word in corners {
    at = (at_y >> fraction_bits) *% picture.width +% (at_x >> fraction_bits)
    word =
      u32(picture.pixels.load_le16(at)) | (u32(picture.pixels.load_le16(at + picture.width)) << 16)
    (at_x, at_y) = (at_x +% step_x, at_y +% step_y)
  }
}

// Goes `share` 256ths of the way from a to b, and returns that times 256. The difference may wrap,
// and the sum wraps it back.
inline fn blend(a: u32, b: u32, share: u32) -> u32 { (a <<% 8) +% (b -% a) *% share }
