// Measures the edges in four tiles at once, in vectors.

part proofs/tensors

import ./layer { Layer, Side, alike, weigh_pairs }

pub const tile_size = 16

// The pixels that four tiles in a row take in.
pub const span = 4 * tile_size + 2

// How far ahead of the tiles each row is fetched. Memory can't follow so many rows by itself.
const lead = 256

// Whether it's one tile high.
pub spec fn is_strip(strip: Layer) -> Bool { strip.height == tile_size + 1 and not strip.is_halved }

spec fn rise(strip: Layer, x: Int, y: Int) -> Int { strip.gray(x + 1, y) - strip.gray(x - 1, y) }

spec fn level(strip: Layer, x: Int, y: Int) -> Int {
  3 * strip.gray(x - 1, y) + 10 * strip.gray(x, y) + 3 * strip.gray(x + 1, y)
}

spec fn gradient_x(strip: Layer, x: Int, y: Int) -> Int {
  claim result.abs() <= 16 * 255

  3 * rise(strip, x, y - 1) + 10 * rise(strip, x, y) + 3 * rise(strip, x, y + 1)
}

spec fn gradient_y(strip: Layer, x: Int, y: Int) -> Int {
  claim result.abs() <= 16 * 255

  level(strip, x, y + 1) - level(strip, x, y - 1)
}

pub type Term = xx | yy | xy

const max_product = 16 * 255 * 16 * 255

spec fn times(a: Int, b: Int) -> Int {
  opaque

  claim if a.abs() <= 16 * 255 and b.abs() <= 16 * 255 { result.abs() <= max_product }

  a * b
}

spec fn product(strip: Layer, x: Int, y: Int, term: Term) -> Int {
  claim result.abs() <= max_product

  match term {
    :xx => times(gradient_x(strip, x, y), gradient_x(strip, x, y))
    :yy => times(gradient_y(strip, x, y), gradient_y(strip, x, y))
    :xy => times(gradient_x(strip, x, y), gradient_y(strip, x, y))
  }
}

// The sum of the products in the four columns after `left`, on the first few odd rows.
spec fn lane_sum(strip: Layer, left: Int, rows: Int, term: Term) -> Int {
  claim result.abs() <= 4 * max(rows, 0) * max_product

  if rows <= 0 { return 0 }
  y = 2 * rows - 1
  lane_sum(strip, left, rows - 1, term)
    + product(strip, left + 1, y, term)
    + product(strip, left + 2, y, term)
    + product(strip, left + 3, y, term)
    + product(strip, left + 4, y, term)
}

// One term of the structure tensor of the tile that starts after column `left`.
pub spec fn tensor(strip: Layer, left: Int, term: Term) -> Int {
  opaque

  claim result.abs() <= 128 * max_product

  lane_sum(strip, left, 8, term)
    + lane_sum(strip, left + 4, 8, term)
    + lane_sum(strip, left + 8, 8, term)
    + lane_sum(strip, left + 12, 8, term)
}

// Sums over each of four tiles of the products of each pixel's gradient (x, y), which make its
// structure tensor.
pub data Tensors { xx: [i32; 4], yy: [i32; 4], xy: [i32; 4] }

// Uses Scharr's filter, whose direction stays true even for very narrow stripes, on every other row
// of pixels. Even and odd columns have a vector each.
pub inline fn measure_four(strip: Layer, left: Side) -> Tensors {
  proved require is_strip(strip), not strip.is_turned, left + span <= strip.width

  claim every k in 0..4 {
    result.xx[k] == tensor(strip, left + tile_size * k, :xx)
      and result.yy[k] == tensor(strip, left + tile_size * k, :yy)
      and result.xy[k] == tensor(strip, left + tile_size * k, :xy)
  }

  (pixels, width) = (strip.pixels[left..], strip.stride)

  // With this one test, no row needs its own.
  if pixels.size < tile_size * width + span { never }

  var xx = [i32(0); 16], yy = [i32(0); 16], xy = [i32(0); 16]
  var above = [filter_row(pixels[..span], 0), filter_row(pixels[..span], 1)]
  for y in 0..tile_size / 2 {
    invariant is_filtered(above[0], strip, left, 2 * y)
      and is_filtered(above[1], strip, left + 1, 2 * y)
    invariant are_sums(xx, strip, left, y, :xx)
      and are_sums(yy, strip, left, y, :yy)
      and are_sums(xy, strip, left, y, :xy)

    pixels.prefetch((2 * y + 1) * width + lead)
    pixels.prefetch((2 * y + 2) * width + lead)
    middle = pixels[(2 * y + 1) * width..(2 * y + 1) * width + span]
    lower = pixels[(2 * y + 2) * width..(2 * y + 2) * width + span]
    prove is_row(middle, strip, left, 2 * y + 1) and is_row(lower, strip, left, 2 * y + 2)
    below = [filter_row(lower, 0), filter_row(lower, 1)]
    prove is_filtered(below[0], strip, left, 2 * y + 2)
      and is_filtered(below[1], strip, left + 1, 2 * y + 2)

    (even, odd) =
      (gradients(above[0], middle, below[0], 0), gradients(above[1], middle, below[1], 1))
    prove are_gradients(even, strip, left + 1, 2 * y + 1)
      and are_gradients(odd, strip, left + 2, 2 * y + 1)
    xx = add_row(xx, even.dx, even.dx, odd.dx, odd.dx)
    yy = add_row(yy, even.dy, even.dy, odd.dy, odd.dy)
    xy = add_row(xy, even.dx, even.dy, odd.dx, odd.dy)
    above = below
  }

  Tensors { xx: totals(xx), yy: totals(yy), xy: totals(xy) }
}

spec fn is_row(pixels: [u8], strip: Layer, left: Int, y: Int) -> Bool {
  pixels.size == span and every x in 0..span { pixels[x] == strip.gray(left + x, y) }
}

spec fn is_filtered(row: FilteredRow, strip: Layer, left: Int, y: Int) -> Bool {
  every k in 0..32 {
    row.slope[k] == 3 * rise(strip, left + 2 * k + 1, y)
      and row.level[k] == level(strip, left + 2 * k + 1, y)
  }
}

spec fn are_gradients(found: Gradients, strip: Layer, left: Int, y: Int) -> Bool {
  every k in 0..32 {
    found.dx[k] == gradient_x(strip, left + 2 * k, y)
      and found.dy[k] == gradient_y(strip, left + 2 * k, y)
  }
}

spec fn are_sums(sums: [i32; 16], strip: Layer, left: Int, rows: Int, term: Term) -> Bool {
  every k in 0..16 { sums[k] == lane_sum(strip, left + 4 * k, rows, term) }
}

type Gradients { dx: [i16; 32], dy: [i16; 32] }

// A gradient is at most 16 * 255, and 128 squares of that fit in an i32, so nothing wraps.
inline fn gradients(
  above: FilteredRow,
  middle: [u8],
  below: FilteredRow,
  parity: Int,
) -> Gradients {
  require middle.size == span, 0 <= parity <= 1

  claim every k in 0..32 {
    result.dx[k]
        == above.slope[k]
          + below.slope[k]
          + 10 * (Int(middle[2 * k + parity + 2]) - middle[2 * k + parity])
      and result.dy[k] == below.level[k] - above.level[k]
  }

  (left, right) = (weigh_one(middle[..64], parity, 10), weigh_one(middle[2..], parity, 10))
  var dx = [i16(0); 32], dy = [i16(0); 32]
  for k in 0..32 {
    dx[k] = above.slope[k] +% below.slope[k] +% (right[k] -% left[k])
    dy[k] = below.level[k] -% above.level[k]
  }

  Gradients { dx, dy }
}

inline fn weigh_one(pixels: [u8], parity: Int, weight: i8) -> [i16; 32] {
  require pixels.size == 64, 0 <= parity <= 1, 0 <= weight <= 10

  claim every k in 0..32 { result[k] == Int(weight) * pixels[2 * k + parity] }

  weigh_pairs(pixels, if parity == 0 { weight } else { 0 }, if parity == 0 { 0 } else { weight })
}

// For three pixels in a row, `slope` weighs them by -3, 0 and 3, and `level` by 3, 10 and 3.
type FilteredRow { slope: [i16; 32], level: [i16; 32] }
  claim every k in 0..32 {
    Int(@slope[k]).abs() <= 3 * 255 and 0 <= @level[k] <= 16 * 255
  }

inline fn filter_row(pixels: [u8], parity: Int) -> FilteredRow {
  require pixels.size == span, 0 <= parity <= 1

  claim every k in 0..32 {
    result.slope[k] == 3 * (Int(pixels[2 * k + parity + 2]) - pixels[2 * k + parity])
      and result.level[k]
        == 3 * pixels[2 * k + parity]
          + 10 * pixels[2 * k + parity + 1]
          + 3 * pixels[2 * k + parity + 2]
  }

  (left, right) = (weigh_one(pixels[..64], parity, 3), weigh_one(pixels[2..], parity, 3))
  two = if parity == 0 { weigh_pairs(pixels[..64], 3, 10) } else { weigh_pairs(pixels[2..], 10, 3) }
  var slopes = [i16(0); 32], levels = [i16(0); 32]
  for k in 0..32 {
    slopes[k] = right[k] -% left[k]
    levels[k] = two[k] +% if parity == 0 { right[k] } else { left[k] }
  }

  FilteredRow { slope: slopes, level: levels }
}

inline fn add_row(
  sums: [i32; 16],
  a: [i16; 32],
  b: [i16; 32],
  c: [i16; 32],
  d: [i16; 32],
) -> [i32; 16] {
  claim every k in 0..16 {
    result[k] == i32.wrap(
      sums[k]
        + times(a[2 * k], b[2 * k])
        + times(a[2 * k + 1], b[2 * k + 1])
        + times(c[2 * k], d[2 * k])
        + times(c[2 * k + 1], d[2 * k + 1])
    )
  }

  add_products(add_products(sums, a, b), c, d)
}

inline fn add_products(sums: [i32; 16], a: [i16; 32], b: [i16; 32]) -> [i32; 16] {
  claim every k in 0..16 {
    result[k] == i32.wrap(sums[k] + times(a[2 * k], b[2 * k]) + times(a[2 * k + 1], b[2 * k + 1]))
  }

  var added = [i32(0); 16]
  for k in 0..16 {
    added[k] = sums[k] +% (i32(a[2 * k]) * i32(b[2 * k]) +% i32(a[2 * k + 1]) * i32(b[2 * k + 1]))
  }

  added
}

// Adds up each tile's four lanes.
inline fn totals(sums: [i32; 16]) -> [i32; 4] {
  claim every k in 0..4 {
    result[k] == i32.wrap(sums[4 * k] + sums[4 * k + 1] + sums[4 * k + 2] + sums[4 * k + 3])
  }

  var pairs = [i32(0); 16], fours = [i32(0); 16], all = [i32(0); 4]
  for k in 0..16 { pairs[k] = sums[k] +% sums[k ^ 1] }
  for k in 0..16 { fours[k] = pairs[k] +% pairs[k ^ 2] }
  for k in 0..4 { all[k] = fours[4 * k] }
  all
}
