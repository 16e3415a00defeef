// Samples the gray levels along a scan line, sixteen at a time.
//
// Vectors can't fetch pixels from all over a photo, but they can pick from 64 bytes at once. So the
// 8 by 8 pixels around each group of four samples are copied to a window, and picked from there.
//
// Lanes wrap on purpose, since a position only matters within its window. In a halved layer,
// `shrink` is 2, and a window is made from 16 by 16 of the photo's pixels.

import ./axis { Axis, fraction_bits, grain, one_pixel }
import ./layer { Layer, Side, halve_vector }
import ./lines { Line }

// A level is the sum of three pixels, times 4.
pub const levels_per_gray = 12
pub type Level = i16 where 0 <= it <= levels_per_gray * 255

// A lane has no room for a position's last four bits. Leaving them out loses nothing, since a lane
// moves by sixteen steps at a time.
const lane_bits = fraction_bits - 4
const fraction_mask = (1 << lane_bits) - 1
const block_size = 16

// How many blocks ahead windows are copied, so that they have landed before vectors load them.
const lead = 3

// For each sample of a block, the corner of its group, and how far each of its taps is from that.
type Lanes { corners: [u32; block_size], taps: [[u32; block_size]; 3] }

// On a line that isn't dense, each sample has a quarter of a window to itself. This bit of its
// number says which half of the axis that's in.
inline fn lanes_of(along: Axis, is_dense: Bool, half_bit: Int) -> Lanes {
  var lanes = Lanes { corners: [0; block_size], taps: [[0; block_size]; 3] }
  var steps = [0; block_size], corners = [0; block_size]
  corner = along.corner(if is_dense { 4 } else { 1 })
  for k in 0..block_size { steps[k] = k *% along.step }
  for k in 0..block_size {
    corners[k] = (corner +% if is_dense { steps[k / 4 * 4] } else { steps[k] }) >> 4
  }

  for k in 0..block_size { lanes.corners[k] = u32.wrap(corners[k]) }
  for k in 0..block_size {
    corners[k] = corners[k] -% if is_dense or k & half_bit == 0 { 0 } else { 4 << lane_bits }
  }

  for tap in 0..3 {
    start = along.start + (tap - 1) * along.side
    for k in 0..block_size {
      lanes.taps[tap][k] = u32.wrap(((start +% steps[k]) >> 4) -% corners[k])
    }
  }

  lanes
}

// Replaces `levels` with the line's samples.
pub fn sample(line: Line, picture: Layer, edit levels: List<Level>) {
  x = if picture.is_turned { line.x.turned(picture.width) } else { line.x }
  y = if picture.is_turned { line.y.turned(picture.height) } else { line.y }
  size = line.count.round_up(block_size)
  levels.grow_to(size, 0)

  // A block's windows may stick out of the photo, though the line doesn't. Such blocks are at the
  // line's ends, and take more care.
  var from = 0, to = size
  while from < to and not is_clear(picture, x.skip(from), y.skip(from)) { from += block_size }
  while from < to and not is_clear(picture, x.skip(to - block_size), y.skip(to - block_size)) {
    to -= block_size
  }

  if from > 0 { sample_at_rim(picture, x, y, edit levels[..from]) }
  if from < to {
    sample_inside(picture, x.skip(from), y.skip(from), edit levels[from..to])
  }

  if to < size {
    sample_at_rim(picture, x.skip(to), y.skip(to), edit levels[to..size])
  }

  levels.truncate(line.count)
}

// The least and the greatest pixel that a window of the first block can start at.
fn block_range(along: Axis) -> (Int, Int) {
  (
    along.corner(block_size) >> fraction_bits,
    (along.start + max(0, (block_size - 1) * along.step)) >> fraction_bits,
  )
}

// Whether all that the first block could copy is among the photo's pixels. A window that goes past
// the left or the right only takes in another row's.
inline fn is_clear(picture: Layer, x: Axis, y: Axis) -> Bool {
  (left, right) = block_range(x)
  (top, bottom) = block_range(y)
  top >= 1
    and bottom + 10 <= picture.height
    and left >= -picture.width
    and right + 8 < 2 * picture.width
}

// Six rows are enough for a line that isn't sheared.
fn sample_inside(picture: Layer, x: Axis, y: Axis, edit levels: [Level]) {
  rows = if not (x.is_dense() and y.is_dense()) {
    4
  } else if y.span() < 4 << fraction_bits {
    6
  } else {
    8
  }

  match (rows, picture.is_halved) {
    (4, false) => sample_blocks<4, 1>(picture, x, y, edit levels)
    (6, false) => sample_blocks<6, 1>(picture, x, y, edit levels)
    (_, false) => sample_blocks<8, 1>(picture, x, y, edit levels)
    (4, true) => sample_blocks<4, 2>(picture, x, y, edit levels)
    (6, true) => sample_blocks<6, 2>(picture, x, y, edit levels)
    (_, true) => sample_blocks<8, 2>(picture, x, y, edit levels)
  }
}

// With four `rows`, each sample has its own square of pixels. With more, four samples share one.
simd fn sample_blocks<rows, shrink>(picture: Layer, x: Axis, y: Axis, edit levels: [Level]) {
  (group, columns) = if rows == 4 { (1, 4) } else { (4, 8) }
  (pixels, stride) = (picture.pixels, picture.stride)
  last = pixels.size - (shrink * rows - 1) * stride - shrink * columns
  block_bytes = 256 * shrink * shrink
  var across = lanes_of(x, group == 4, 1), down = lanes_of(y, group == 4, 2)
  var at_x = x.corner(group), at_y = y.corner(group)
  (step_x, step_y) = (group * x.step, group * y.step)
  var ring = [u8(0); (lead + 1) * 256 * shrink * shrink]
  blocks = levels.size / block_size
  for block in 0..blocks + lead {
    if block < blocks {
      edit copied = ring.chunk(block & lead, block_bytes)
      for window in 0..4 {
        for k in 0..4 / group {
          at = shrink *% ((at_y >> fraction_bits) *% stride +% (at_x >> fraction_bits))
          if not (0 <= at <= last) { panic("a clear block's windows are in the photo") }
          copy_square(pixels, stride, at, rows, shrink, edit copied[place_of(window, k, shrink)..])
          (at_x, at_y) = (at_x +% step_x, at_y +% step_y)
        }
      }
    }

    if block >= lead {
      windows = windows_of(ring.chunk((block - lead) & lead, block_bytes), shrink)
      interpolate(windows, across, down, edit levels.chunk(block - lead, block_size))
      for k in 0..block_size {
        across.corners[k] = across.corners[k] +% u32.wrap(x.step)
        down.corners[k] = down.corners[k] +% u32.wrap(y.step)
      }
    }
  }
}

inline fn copy_square(pixels: [u8], stride: Size, at: Int, rows: Int, shrink: Int, edit to: [u8]) {
  size = shrink * if rows == 4 { 4 } else { 8 }
  for row in 0..shrink * rows {
    (from, start) = (at + row * stride, row_offset(row, shrink))
    to[start..start + size].copy_from(pixels[from..from + size])
  }
}

// Where the pixels for a quarter of a window are copied to.
inline fn place_of(window: Int, quarter: Int, shrink: Int) -> Int {
  shrink * (64 * shrink * window + 32 * (quarter / 2) + 4 * (quarter % 2))
}

// In a halved layer, each row of a window is made from two of the photo's. All the upper ones come
// first, and then all the lower.
inline fn row_offset(row: Int, shrink: Int) -> Int {
  if shrink == 1 { 8 * row } else { 16 * (row / 2) + 128 * (row % 2) }
}

inline fn windows_of(copied: [u8], shrink: Int) -> [[u8; 64]; 4] {
  require 1 <= shrink <= 2, copied.size == 256 * shrink * shrink

  var windows = [[u8(0); 64]; 4]
  for window in 0..4 {
    if shrink == 1 {
      for k in 0..64 { windows[window][k] = copied[64 * window + k] }
    } else {
      at = 256 * window
      windows[window] = halve_vector(copied[at..at + 128], copied[at + 128..at + 256])
    }
  }

  windows
}

// Gives each sample its own square, and leaves out the rows that aren't in the photo. No sample of
// the line takes those in.
simd fn sample_at_rim(picture: Layer, x: Axis, y: Axis, edit levels: [Level]) {
  if picture.is_halved {
    sample_rim_blocks(picture, x, y, 2, edit levels)
  } else {
    sample_rim_blocks(picture, x, y, 1, edit levels)
  }
}

inline fn sample_rim_blocks(picture: Layer, x: Axis, y: Axis, shrink: Int, edit levels: [Level]) {
  require 1 <= shrink <= 2

  (pixels, stride, size) = (picture.pixels, picture.stride, 4 * shrink)
  var copied = [u8(0); 1024]
  var at_x = x.corner(1), at_y = y.corner(1)
  for first in 0..levels.size by block_size {
    for k in 0..block_size {
      at = shrink * ((at_y >> fraction_bits) * stride + (at_x >> fraction_bits))
      if 0 <= at <= pixels.size - (size - 1) * stride - size {
        copy_square(pixels, stride, at, 4, shrink, edit copied[place_of(k / 4, k % 4, shrink)..])
      } else {
        for row in 0..size {
          from = at + row * stride
          to = place_of(k / 4, k % 4, shrink) + row_offset(row, shrink)
          if 0 <= from < pixels.size {
            some_pixels = pixels[from..].first_items(size)
            copied[to..to + some_pixels.size].copy_from(some_pixels)
          }
        }
      }

      (at_x, at_y) = (at_x + x.step, at_y + y.step)
    }

    (across, down) = (lanes_of(x.skip(first), false, 1), lanes_of(y.skip(first), false, 2))
    interpolate(
      windows_of(copied[..256 * shrink * shrink], shrink),
      across,
      down,
      edit levels[first..first + block_size],
    )
  }
}

// Sums each sample's three taps.
inline fn interpolate(windows: [[u8; 64]; 4], across: Lanes, down: Lanes, edit levels: [Level]) {
  require levels.size == block_size

  // This puts back what's taken from the rows below.
  var totals = [i32(3 << 23); block_size]
  for tap in 0..3 {
    // The low byte is the position's fraction, and the next is the place of its pixel in the
    // window.
    var xs = [u32(0); 16], ys = [u32(0); 16]
    for k in 0..16 {
      x = (across.corners[k] & fraction_mask) +% across.taps[tap][k]
      y = (down.corners[k] & fraction_mask) +% down.taps[tap][k]
      xs[k] = (x >> (lane_bits - 8)) | ((y >> (lane_bits - 11)) & 0x3800)
      ys[k] = y >> (lane_bits - 8)
    }

    // Each sample picks its four pixels: the upper right and left, and then the lower.
    (x_bytes, y_bytes) = (bytes_of(xs), bytes_of(ys))
    var places = [u8(0); 64], picked = [u8(0); 64]
    for k in 0..64 {
      places[k] = x_bytes[k / 4 * 4 + 1] +% u8(1 - k % 2 + k / 2 % 2 * 8)
    }

    for group in 0..4 {
      window = windows[group]
      for k in 0..64 {
        picked[k] = if k / 16 == group { window[Int(places[k] & 63)] } else { picked[k] }
      }
    }

    // Each row is blended to 256 times a gray level, less 2^15 so that it fits an i16.
    var rows = [i16(0); 32], weights = [i16(0); 32]
    var pairs = [u16(0); 32], rights = [u16(0); 32], downs = [i16(0); 32]
    for k in 0..32 {
      pairs[k] = u16(picked[2 * k]) | (u16(picked[2 * k + 1]) << 8)
    }

    for k in 0..32 {
      (rights[k], downs[k]) = (u16(x_bytes[k / 2 * 4]), i16(y_bytes[k / 2 * 4]))
    }

    for k in 0..32 {
      rise = (pairs[k] & 255) -% (pairs[k] >> 8)
      rows[k] = i16.wrap(((pairs[k] & 0xff00) ^ 0x8000) +% rise *% rights[k])
      weights[k] = if is_lower[k] == 1 { downs[k] } else { 256 -% downs[k] }
    }

    for k in 0..16 {
      totals[k] = totals[k] +% (
        i32(rows[2 * k]) * i32(weights[2 * k]) +% i32(rows[2 * k + 1]) * i32(weights[2 * k + 1])
      )
    }
  }

  var narrow = [i16(0); block_size]
  for k in 0..block_size { narrow[k] = i16.wrap(totals[k] >> 14) }
  for k in 0..block_size { levels[k] = narrow[k] }
}

inline fn bytes_of(words: [u32; 16]) -> [u8; 64] {
  var bytes = [u8(0); 64]
  for k in 0..16 {
    for j in 0..4 { bytes[4 * k + j] = u8.wrap(words[k] >> (8 * j)) }
  }

  bytes
}

// The compiler makes one masked instruction of a choice by this, and several of one by `k % 2`.
const is_lower: [i16; 32] = [
  0, 1, 0, 1, 0, 1, 0, 1, 0, 1, 0, 1, 0, 1, 0, 1, 0, 1, 0, 1, 0, 1, 0, 1, 0, 1, 0, 1, 0, 1, 0, 1,
]
