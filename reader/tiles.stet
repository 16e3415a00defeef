// The pass over every pixel, in vectors. It finds the small tiles whose edges are strong and face
// one way, in a photo and in its halving, and makes the photo at a quarter of its size.
//
// The halving is only ever made a band at a time, in one core's cache. Keeping all of it would cost
// more than the scan lines lose by working out their own pixels.

import masks
import parallel
import ./layer { Layer, weigh_pairs }
import ./vector { Vector }

pub const tile_size = 16

// The share of a tile's edge energy that has to face one way. Noise alone gives about 0.15.
const min_coherence = 0.45

// The energy that faces one way, which is about that of stripes five gray levels deep.
const min_strength = 130_000.0

// `facing` is a unit vector at twice the angle that the tile's edges face. Doubling makes the two
// sides of a bar agree, so that these can be averaged.
pub data Tile { column: u32, row: u32, facing: Vector }

// Tiles start one pixel in from the top left, since a gradient needs a pixel's neighbors. Only the
// striped ones are listed, row by row.
pub data Grid { columns: Size, rows: Size, striped: List<Tile> }

// Two rows of the photo's tiles, one of its halving's, and the quarter's pixels in the same place.
type Band { striped: [List<Tile>; 2], quarter: List<u8> }

pub type Measured { bands: List<Band> }

pub fn measure(whole: Layer) -> Measured {
  require not whole.is_halved, whole.width >= tile_size + 2, whole.height >= tile_size + 2

  count = (whole.height / 2).ceil_div(tile_size)
  Measured { bands: parallel.filled_by(count, number => measure_band(whole, number)) }
}

fn measure_band(whole: Layer, number: Size) -> Band {
  var large = List<Tile>(), small = List<Tile>()
  for row in 2 * number..min(2 * number + 2, tile_count(whole.height)) {
    measure_row(whole.rows(row * tile_size, tile_size + 1), row, edit large)
  }

  half = whole.halved()
  first = number * tile_size
  rendered = half.rows(first, min(tile_size + 1, half.height - first)).render()
  halved = Layer.of(rendered)
  if number < tile_count(half.height) { measure_row(halved, number, edit small) }
  Band { striped: [large, small], quarter: halved.halved().render().pixels }
}

fn tile_count(size: Size) -> Size { max(size - 2, 0) / tile_size }

// Returns the tiles of the layer that was measured, or of its halving.
pub fn Measured.grid(self, measured: Layer) -> Grid {
  var striped = List<Tile>()
  striped.reserve(@bands.sum(band => band.striped[Int(measured.is_halved)].size))
  for band in @bands { striped.extend(band.striped[Int(measured.is_halved)]) }

  Grid { columns: tile_count(measured.width), rows: tile_count(measured.height), striped }
}

// Adds the pixels of the photo halved twice.
pub fn Measured.add_quarter(self, edit pixels: List<u8>) {
  for band in @bands { pixels.extend(band.quarter) }
}

// How far ahead of the tiles each row is fetched. Memory can't follow so many rows by itself.
const lead = 256

// The pixels that four tiles in a row take in.
const span = 4 * tile_size + 2

// Adds the striped tiles of a strip that's one tile high.
fn measure_row(strip: Layer, row: Size, edit striped: List<Tile>) {
  columns = tile_count(strip.width)
  used = columns * tile_size + 2
  pixels = strip.pixels[if strip.is_turned { strip.width - used } else { 0 }..]
  before = striped.size
  if columns >= 4 {
    measure_wide_row(pixels, strip.stride, columns, u32(row), edit striped)
  } else {
    var padded = [u8(0); (tile_size + 1) * span]
    for y in 0..=tile_size {
      padded[y * span..][..used].copy_from(pixels[y * strip.stride..][..used])
    }

    measure_wide_row(padded, span, 4, u32(row), edit striped)
    striped.retain(tile => tile.column < columns)
  }

  // Turning a tile negates both parts of each gradient, which leaves their products as they are.
  if strip.is_turned {
    striped[before..].reverse()
    for edit tile in striped[before..] { tile.column = u32(columns - 1) - tile.column }
  }
}

simd fn measure_wide_row(
  pixels: [u8],
  width: Size,
  columns: Size,
  row: u32,
  edit striped: List<Tile>,
) {
  require columns >= 4

  for start in 0..columns by 4 {
    // The last four overlap those before them.
    first = min(start, columns - 4)
    sums = measure_four(pixels[first * tile_size..], width)
    var xs = [0.0; 4], ys = [0.0; 4], needed = [0.0; 4], found: u64 = 0
    for k in 0..4 {
      (xs[k], ys[k]) = (F64(sums.xx[k]) - F64(sums.yy[k]), 2.0 * F64(sums.xy[k]))
      share = min_coherence * (F64(sums.xx[k]) + F64(sums.yy[k]))
      needed[k] = if share > min_strength { share } else { min_strength }
    }

    for k in 0..4 {
      found |= if xs[k] * xs[k] + ys[k] * ys[k] >= needed[k] * needed[k] { u64(1) << k } else { 0 }
    }

    while found != 0 {
      k = masks.first_set_bit(found)
      found = masks.clear_first_set_bit(found)
      if first + k < start { continue }
      doubled = Vector { x: xs[k], y: ys[k] }
      striped.push(Tile {
        column: u32(first + k),
        row,
        facing: doubled.times(1.0 / doubled.length()),
      })
    }
  }
}

// Sums over each of four tiles of the products of each pixel's gradient (x, y), which make its
// structure tensor.
type Tensors { xx: [i32; 4], yy: [i32; 4], xy: [i32; 4] }

// Uses Scharr's filter, whose direction stays true even for very narrow stripes, on every other row
// of pixels. Even and odd columns have a vector each.
inline fn measure_four(pixels: [u8], width: Size) -> Tensors {
  require pixels.size >= tile_size * width + span

  var xx = [i32(0); 16], yy = [i32(0); 16], xy = [i32(0); 16]
  var above = [filter_row(pixels[..span], 0), filter_row(pixels[..span], 1)]
  for y in 0..tile_size / 2 {
    pixels.prefetch((2 * y + 1) * width + lead)
    pixels.prefetch((2 * y + 2) * width + lead)
    middle = pixels[(2 * y + 1) * width..(2 * y + 1) * width + span]
    lower = pixels[(2 * y + 2) * width..(2 * y + 2) * width + span]
    for parity in 0..2 {
      (left, right) = (weigh_one(middle[..64], parity, 10), weigh_one(middle[2..], parity, 10))
      below = filter_row(lower, parity)

      // A gradient is at most 16 * 255, and 128 squares of that fit in an i32, so nothing wraps.
      var dx = [i16(0); 32], dy = [i16(0); 32]
      for k in 0..32 {
        dx[k] = above[parity].slope[k] +% below.slope[k] +% (right[k] -% left[k])
        dy[k] = below.level[k] -% above[parity].level[k]
      }

      add_products(edit xx, dx, dx)
      add_products(edit yy, dy, dy)
      add_products(edit xy, dx, dy)
      above[parity] = below
    }
  }

  Tensors { xx: totals(xx), yy: totals(yy), xy: totals(xy) }
}

inline fn weigh_one(pixels: [u8], parity: Int, weight: i8) -> [i16; 32] {
  require pixels.size == 64

  weigh_pairs(pixels, if parity == 0 { weight } else { 0 }, if parity == 0 { 0 } else { weight })
}

// For three pixels in a row, `slope` weighs them by -3, 0 and 3, and `level` by 3, 10 and 3.
type FilteredRow { slope: [i16; 32], level: [i16; 32] }

inline fn filter_row(pixels: [u8], parity: Int) -> FilteredRow {
  require pixels.size == span

  (left, right) = (weigh_one(pixels[..64], parity, 3), weigh_one(pixels[2..], parity, 3))
  two = if parity == 0 { weigh_pairs(pixels[..64], 3, 10) } else { weigh_pairs(pixels[2..], 10, 3) }
  var slope = [i16(0); 32], level = [i16(0); 32]
  for k in 0..32 {
    slope[k] = right[k] -% left[k]
    level[k] = two[k] +% if parity == 0 { right[k] } else { left[k] }
  }

  FilteredRow { slope, level }
}

inline fn add_products(edit sums: [i32; 16], a: [i16; 32], b: [i16; 32]) {
  for k in 0..16 {
    sums[k] = sums[k] +% (i32(a[2 * k]) * i32(b[2 * k]) +% i32(a[2 * k + 1]) * i32(b[2 * k + 1]))
  }
}

// Adds up each tile's four lanes.
inline fn totals(sums: [i32; 16]) -> [i32; 4] {
  var pairs = [i32(0); 16], fours = [i32(0); 16], all = [i32(0); 4]
  for k in 0..16 { pairs[k] = sums[k] +% sums[k ^ 1] }
  for k in 0..16 { fours[k] = pairs[k] +% pairs[k ^ 2] }
  for k in 0..4 { all[k] = fours[4 * k] }
  all
}
