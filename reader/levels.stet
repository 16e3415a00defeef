// Samples the gray levels along a scan line, sixteen at a time.
//
// Vectors can't fetch pixels from all over a photo, but they can pick from 64 bytes at once. So the
// 8 by 8 pixels around each group of four samples are copied to a window, and picked from there.

import ./lines { Line }
import ./photo { Photo }

// A level is the sum of three pixels, times 4.
pub const levels_per_gray = 12
pub type Level = i16 where 0 <= it <= levels_per_gray * 255

// Positions are in fixed point, with this many bits after the point. Rounding a step then moves a
// line by less than its half pixel of clearance in a billion samples.
const fraction_bits = 30

// A lane has no room for the last four of those. Leaving them out loses nothing, since a lane moves
// by sixteen steps at a time.
const lane_bits = fraction_bits - 4
const fraction = (1 << lane_bits) - 1
const block_size = 16

// How many blocks ahead windows are copied, so that they have landed before vectors load them.
const lead = 3

// A line's start, step and side, in x or in y.
type Axis { start: Int, step: Int, side: Int }

fn fixed(position: F64) -> Int {
  (position * F64(1 << fraction_bits)).round().to_int() else panic("a line is inside its photo")
}

fn Axis.new(start: F64, step: F64, side: F64, size: Size, is_turned: Bool) -> Axis {
  if not is_turned {
    return Axis { start: fixed(start), step: fixed(step), side: fixed(side) }
  }

  // Interpolation rounds down to a 256th of a pixel. Measuring from just under that far past the
  // last pixel makes both ways up round to the same point.
  far_side = ((size - 1) << fraction_bits) + (1 << (fraction_bits - 8)) - 1
  Axis { start: far_side - fixed(start), step: -fixed(step), side: fixed(side) }
}

inline fn Axis.skip(self, count: Int) -> Axis { Axis { ..self, start: @start + count * @step } }

// How far apart the taps of four samples can be, with a little for the bits that a lane leaves out.
fn Axis.span(self) -> Int { 3 * @step.abs() + 2 * @side.abs() + 16 }

// Whether four samples fit one window, with a pixel to spare for rounding and one to interpolate.
fn Axis.is_dense(self) -> Bool { @span() < 6 << fraction_bits }

// The least and the greatest pixel that a window of the first block can start at.
fn Axis.block_range(self) -> (Int, Int) {
  (
    @corner(block_size) >> fraction_bits,
    (@start + max(0, (block_size - 1) * @step)) >> fraction_bits,
  )
}

// The least position that the first `count` samples take in.
fn Axis.corner(self, count: Int) -> Int { @start + min(0, (count - 1) * @step) - @side.abs() }

// For each sample of a block, the corner of its group, and how far each of its taps is from that.
type Lanes { corners: [u32; block_size], taps: [[u32; block_size]; 3] }

// On a line that isn't dense, each sample has a quarter of a window to itself. This bit of its
// number says which half of the axis that's in.
inline fn Axis.lanes(self, is_dense: Bool, half_bit: Int) -> Lanes {
  var lanes = Lanes { corners: [0; block_size], taps: [[0; block_size]; 3] }
  var steps = [0; block_size], corners = [0; block_size]
  corner = @corner(if is_dense { 4 } else { 1 })
  for k in 0..block_size { steps[k] = k *% @step }
  for k in 0..block_size {
    corners[k] = (corner +% if is_dense { steps[k / 4 * 4] } else { steps[k] }) >> 4
  }

  for k in 0..block_size { lanes.corners[k] = u32.wrap(corners[k]) }
  for k in 0..block_size {
    corners[k] = corners[k] -% if is_dense or k & half_bit == 0 { 0 } else { 4 << lane_bits }
  }

  for tap in 0..3 {
    start = @start + (tap - 1) * @side
    for k in 0..block_size {
      lanes.taps[tap][k] = u32.wrap(((start +% steps[k]) >> 4) -% corners[k])
    }
  }

  lanes
}

// Replaces `levels` with the line's samples. With `is_turned`, the line is on the photo as it would
// be upside down.
pub fn sample(line: Line, picture: Photo, is_turned: Bool, edit levels: List<Level>) {
  x = Axis(line.start.x, line.step.x, line.side.x, picture.width, is_turned)
  y = Axis(line.start.y, line.step.y, line.side.y, picture.height, is_turned)
  is_dense = x.is_dense() and y.is_dense()
  size = line.count.round_up(block_size)
  levels.grow_to(size, 0)

  // A block's windows may stick out of the photo, though the line doesn't. Such blocks are at the
  // line's ends, and take more care.
  var from = 0, to = size
  while from < to and not is_clear(picture, x.skip(from), y.skip(from)) { from += block_size }
  while from < to and not is_clear(picture, x.skip(to - block_size), y.skip(to - block_size)) {
    to -= block_size
  }

  (pixels, width) = (picture.pixels[..], picture.width)
  if from > 0 { sample_at_rim(pixels, width, x, y, edit levels[..from]) }
  if to < size {
    sample_at_rim(pixels, width, x.skip(to), y.skip(to), edit levels[to..size])
  }

  if not is_dense {
    sample_sparse(pixels, width, x.skip(from), y.skip(from), edit levels[from..to])
  } else if y.span() < 4 << fraction_bits {
    sample_short(pixels, width, x.skip(from), y.skip(from), edit levels[from..to])
  } else {
    sample_dense(pixels, width, x.skip(from), y.skip(from), edit levels[from..to])
  }

  levels.truncate(line.count)
}

// Whether all that the first block could copy is among the photo's pixels. A window that goes past
// the left or the right only takes in the next row's.
fn is_clear(picture: Photo, x: Axis, y: Axis) -> Bool {
  (left, right) = x.block_range()
  (top, bottom) = y.block_range()
  top >= 1
    and bottom + 10 <= picture.height
    and left >= -picture.width
    and right + 8 < 2 * picture.width
}

simd fn sample_short(pixels: [u8], width: Size, x: Axis, y: Axis, edit levels: [Level]) {
  sample_blocks(pixels, width, x, y, true, 6, edit levels)
}

simd fn sample_dense(pixels: [u8], width: Size, x: Axis, y: Axis, edit levels: [Level]) {
  sample_blocks(pixels, width, x, y, true, 8, edit levels)
}

simd fn sample_sparse(pixels: [u8], width: Size, x: Axis, y: Axis, edit levels: [Level]) {
  sample_blocks(pixels, width, x, y, false, 4, edit levels)
}

inline fn sample_blocks(
  pixels: [u8],
  width: Size,
  x: Axis,
  y: Axis,
  is_dense: Bool,
  rows: Int,
  edit levels: [Level],
) {
  require 4 <= rows <= 8, is_dense or rows == 4

  var across = x.lanes(is_dense, 1), down = y.lanes(is_dense, 2)
  (group, size) = if is_dense { (4, 8) } else { (1, 4) }
  var at_x = x.corner(group), at_y = y.corner(group)
  (step_x, step_y) = (group * x.step, group * y.step)
  var ring = [u8(0); (lead + 1) * 256]
  (blocks, last) = (levels.size / block_size, pixels.size - (rows - 1) * width - size)
  for block in 0..blocks + lead {
    if block < blocks {
      edit windows = ring.chunk(block & lead, 256)
      for window in 0..4 {
        for k in 0..4 / group {
          at = (at_y >> fraction_bits) *% width +% (at_x >> fraction_bits)
          if not (0 <= at <= last) { panic("a clear block's windows are in the photo") }
          copy_rows(
            pixels,
            width,
            at,
            size,
            rows,
            edit windows[64 * window + 32 * (k / 2) + 4 * (k % 2)..],
          )
          (at_x, at_y) = (at_x +% step_x, at_y +% step_y)
        }
      }
    }

    if block >= lead {
      interpolate(
        ring.chunk((block - lead) & lead, 256),
        across,
        down,
        edit levels.chunk(block - lead, block_size),
      )
      for k in 0..block_size {
        across.corners[k] = across.corners[k] +% u32.wrap(x.step)
        down.corners[k] = down.corners[k] +% u32.wrap(y.step)
      }
    }
  }
}

inline fn copy_rows(pixels: [u8], width: Size, at: Int, size: Size, rows: Size, edit window: [u8]) {
  require 1 <= size <= 8, 1 <= rows <= 8, window.size >= 8 * rows - 8 + size
  require 0 <= at <= pixels.size - (rows - 1) * width - size

  for row in 0..rows {
    window[8 * row..8 * row + size].copy_from(pixels[at + row * width..at + row * width + size])
  }
}

// Leaves out what isn't in the photo, which no sample of the line takes in.
simd fn sample_at_rim(pixels: [u8], width: Size, x: Axis, y: Axis, edit levels: [Level]) {
  var windows = [u8(0); 256]
  for first in 0..levels.size by block_size {
    for k in 0..block_size {
      at = (y.skip(first + k).corner(1) >> fraction_bits) * width
        + (x.skip(first + k).corner(1) >> fraction_bits)
      edit window = windows[32 * (k / 2) + 4 * (k % 2)..]
      if 0 <= at <= pixels.size - 3 * width - 4 {
        copy_rows(pixels, width, at, 4, 4, edit window)
      } else if -3 * width - 4 < at < pixels.size {
        for j in 0..16 {
          if pixels.get(at + j / 4 * width + j % 4) is some(pixel) {
            window[j / 4 * 8 + j % 4] = pixel
          }
        }
      }
    }

    (across, down) = (x.skip(first).lanes(false, 1), y.skip(first).lanes(false, 2))
    interpolate(windows, across, down, edit levels[first..first + block_size])
  }
}

// Returns the sum of each sample's three taps, times 2^16.
inline fn interpolate(windows: [u8], across: Lanes, down: Lanes, edit levels: [Level]) {
  require windows.size == 256, levels.size == block_size

  var totals = [i32(3 << 23); block_size]
  for tap in 0..3 {
    // The low byte is the position's fraction, and the next is the place of its pixel in the
    // window.
    var xs = [u32(0); 16], ys = [u32(0); 16]
    for k in 0..16 {
      x = (across.corners[k] & fraction) +% across.taps[tap][k]
      y = (down.corners[k] & fraction) +% down.taps[tap][k]
      xs[k] = (x >> (lane_bits - 8)) | ((y >> (lane_bits - 11)) & 0x3800)
      ys[k] = y >> (lane_bits - 8)
    }

    (x_bytes, y_bytes) = (bytes_of(xs), bytes_of(ys))
    var places = [u8(0); 64], picked = [u8(0); 64]
    for k in 0..64 {
      places[k] = x_bytes[k / 4 * 4 + 1] +% u8(1 - k % 2 + k / 2 % 2 * 8)
    }

    for group in 0..4 {
      var window = [u8(0); 64]
      for k in 0..64 { window[k] = windows[64 * group + k] }
      for k in 0..64 {
        picked[k] = if k / 16 == group { window[Int(places[k] & 63)] } else { picked[k] }
      }
    }

    // Each row is blended to 256 times a gray level, less 2^15 so that it fits an i16.
    var rows = [i16(0); 32], weights = [i16(0); 32]
    var pairs = [u16(0); 32], rights = [u16(0); 32], downs = [i16(0); 32]
    for k in 0..32 {
      pairs[k] = u16(picked[2 * k]) | (u16(picked[2 * k + 1]) << 8)
    }

    for k in 0..32 {
      (rights[k], downs[k]) = (u16(x_bytes[k / 2 * 4]), i16(y_bytes[k / 2 * 4]))
    }

    for k in 0..32 {
      rise = (pairs[k] & 255) -% (pairs[k] >> 8)
      rows[k] = i16.wrap(((pairs[k] & 0xff00) ^ 0x8000) +% rise *% rights[k])
      weights[k] = if is_lower[k] == 1 { downs[k] } else { 256 -% downs[k] }
    }

    for k in 0..16 {
      totals[k] = totals[k] +% (
        i32(rows[2 * k]) * i32(weights[2 * k]) +% i32(rows[2 * k + 1]) * i32(weights[2 * k + 1])
      )
    }
  }

  var narrow = [i16(0); block_size]
  for k in 0..block_size { narrow[k] = i16.wrap(totals[k] >> 14) }
  for k in 0..block_size { levels[k] = narrow[k] }
}

inline fn bytes_of(words: [u32; 16]) -> [u8; 64] {
  var bytes = [u8(0); 64]
  for k in 0..16 {
    for j in 0..4 { bytes[4 * k + j] = u8.wrap(words[k] >> (8 * j)) }
  }

  bytes
}

const is_lower: [i16; 32] = [
  0, 1, 0, 1, 0, 1, 0, 1, 0, 1, 0, 1, 0, 1, 0, 1, 0, 1, 0, 1, 0, 1, 0, 1, 0, 1, 0, 1, 0, 1, 0, 1,
]

// Asks for the pixels under a few parallel lines, row by row. Memory delivers them several times
// faster like that than as each line comes to them.
pub fn prefetch(parallel_lines: [Line], picture: Photo, is_turned: Bool) {
  [first, ..] = parallel_lines else return
  last = parallel_lines[parallel_lines.size - 1]
  var left = F64.infinity(), right = -F64.infinity(), top = F64.infinity(), bottom = -F64.infinity()
  for line in [first, last] {
    for point in [line.start, line.start.plus(line.step.times(F64(line.count)))] {
      (left, right) = (min(left, point.x), max(right, point.x))
      (top, bottom) = (min(top, point.y), max(bottom, point.y))
    }
  }

  // In each row, the lines are between two places that move sideways at this rate.
  lean = first.step.x / if first.step.y.abs() < 1e-4 { 1e-4 } else { first.step.y }
  first_row = (top - 2.0).to_int_clamped(0, picture.height)
  one = first.start.x + (F64(first_row) - first.start.y) * lean
  other = last.start.x + (F64(first_row) - last.start.y) * lean
  slack = 3.0 + 3.0 * lean.abs()
  var from = ((min(one, other) - slack) * 256.0).to_int_clamped(-(1 << 60), 1 << 60)
  var to = ((max(one, other) + slack) * 256.0).to_int_clamped(-(1 << 60), 1 << 60)
  step = (lean * 256.0).round().to_int_clamped(-(1 << 60), 1 << 60)
  (least, most) =
    ((left - 3.0).to_int_clamped(0, picture.width), (right + 3.0).to_int_clamped(0, picture.width))
  for row in first_row..(bottom + 4.0).to_int_clamped(0, picture.height) {
    (a, b) =
      (row *% picture.width +% max(from >> 8, least), row *% picture.width +% min(to >> 8, most))
    var at = if is_turned { picture.pixels.size -% 1 -% b } else { a }
    end = at +% (b -% a)
    while at < end {
      picture.pixels.prefetch(at)
      at += 64
    }

    picture.pixels.prefetch(end)
    (from, to) = (from +% step, to +% step)
  }
}
