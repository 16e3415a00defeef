// The pass over every pixel, in vectors. It finds the small tiles whose edges are strong and face
// one way, and halves the photo while its rows are at hand.
//
// With `is_turned`, it treats a photo as if it were upside down, but leaves its pixels where they
// are. So what's left over is at the top and the left, and the halved photo is still to be turned.

import masks
import parallel
import ./photo { Photo }
import ./vector { Vector }

pub const tile_size = 16

// The share of a tile's edge energy that has to face one way. Noise alone gives about 0.15.
const min_coherence = 0.45

// The energy that faces one way, which is about that of stripes five gray levels deep.
const min_strength = 130_000.0

// `facing` is a unit vector at twice the angle that the tile's edges face. Doubling makes the two
// sides of a bar agree, so that these can be averaged.
pub data Tile { column: u32, row: u32, facing: Vector }

// Tiles start one pixel in from the top left, since a gradient needs a pixel's neighbors. Only the
// striped ones are listed, row by row.
pub data Grid { columns: Size, rows: Size, striped: List<Tile> }

// Also returns the photo at half its size, with each pixel the mean of four. That averages noise
// away, and brings a large label down to the size that the later filters are made for.
pub fn measure_and_halve(picture: Photo, is_turned: Bool) -> (Grid, Photo) {
  require picture.width >= tile_size + 2, picture.height >= tile_size + 2

  (width, height) = (picture.width / 2, picture.height / 2)
  (columns, rows) = ((picture.width - 2) / tile_size, (picture.height - 2) / tile_size)
  odd = if is_turned { picture.height % 2 * picture.width + picture.width % 2 } else { 0 }
  spare_rows = picture.height - 1 - rows * tile_size
  spare_columns = picture.width - 2 - columns * tile_size
  corner = if is_turned { spare_rows * picture.width + spare_columns } else { 0 }

  band_size = tile_size * picture.width
  var halved = List.filled(width * height, u8(0))
  var bands = List.filled(height.ceil_div(tile_size / 2), List<Tile>())
  parallel.each_index(bands.size, row => {
    edit out = halved.chunk_up_to(row, tile_size / 2 * width)
    halve_band(picture.pixels[odd + row * band_size..], picture.width, edit out)
    if row < rows {
      band = picture.pixels[corner + row * band_size..]
      bands[row] = measure_band(band, picture.width, columns, u32(row))
    }
  })

  var striped = bands.flatten()

  // Turning a tile negates both parts of each gradient, which leaves their products as they are.
  if is_turned {
    striped.reverse()
    for edit tile in striped {
      (tile.column, tile.row) = (u32(columns - 1) - tile.column, u32(rows - 1) - tile.row)
    }
  }

  (Grid { columns, rows, striped }, photo.of(width, height, halved))
}

simd fn halve_band(pixels: [u8], width: Size, edit out: [u8]) {
  require width >= 2

  half = width / 2
  for row in 0..out.size / half {
    upper = pixels[2 * row * width..][..2 * half]
    lower = pixels[(2 * row + 1) * width..][..2 * half]
    edit to = out.chunk(row, half)
    if half < 64 {
      for x in 0..half {
        total =
          u16(upper[2 * x]) + u16(upper[2 * x + 1]) + u16(lower[2 * x]) + u16(lower[2 * x + 1])
        to[x] = u8((total + 2) >> 2)
      }
    } else {
      // The last vector overlaps the one before it.
      for start in 0..half by 64 {
        x = min(start, half - 64)
        halve_vector(upper[2 * x..2 * x + 128], lower[2 * x..2 * x + 128], edit to[x..x + 64])
      }
    }
  }
}

inline fn halve_vector(upper: [u8], lower: [u8], edit out: [u8]) {
  require upper.size == 128, lower.size == 128, out.size == 64

  var means = [i16(0); 64]
  for part in 0..2 {
    above = weigh_pairs(upper[64 * part..64 * part + 64], 1, 1)
    below = weigh_pairs(lower[64 * part..64 * part + 64], 1, 1)

    // This adds 2 and divides by 4, in the form that's one instruction.
    for k in 0..32 {
      means[32 * part + k] = i16((i32(above[k] +% below[k]) * 8192 + 16_384) >> 15)
    }
  }

  for k in 0..64 { out[k] = u8.wrap(means[k]) }
}

// Returns a weighted sum of each pair of pixels. No weights here reach the clamp, which is only
// there to make this one instruction.
inline fn weigh_pairs(pixels: [u8], first: i8, second: i8) -> [i16; 32] {
  require pixels.size == 64

  var weights = [i8(0); 64], sums = [i16(0); 32]
  for k in 0..64 {
    weights[k] = if k % 2 == 0 { first } else { second }
  }

  for k in 0..32 {
    sum = i32(pixels[2 * k]) * i32(weights[2 * k])
      + i32(pixels[2 * k + 1]) * i32(weights[2 * k + 1])
    sums[k] = i16(sum.clamp(-32_768, 32_767))
  }

  sums
}

// The pixels that four tiles in a row take in.
const span = 4 * tile_size + 2

// Returns the striped tiles in the row that `pixels` starts with.
fn measure_band(pixels: [u8], width: Size, columns: Size, row: u32) -> List<Tile> {
  if columns >= 4 { return measure_wide_band(pixels, width, columns, row) }

  used = columns * tile_size + 2
  var padded = [u8(0); (tile_size + 1) * span]
  for y in 0..=tile_size {
    padded[y * span..][..used].copy_from(pixels[y * width..][..used])
  }

  measure_wide_band(padded, span, 4, row).filter(tile => tile.column < columns)
}

simd fn measure_wide_band(pixels: [u8], width: Size, columns: Size, row: u32) -> List<Tile> {
  require columns >= 4

  var striped = List<Tile>()
  for start in 0..columns by 4 {
    // The last four overlap those before them.
    first = min(start, columns - 4)
    sums = measure_four(pixels[first * tile_size..], width, (tile_size + 1) * width + 240 * start)
    var xs = [0.0; 4], ys = [0.0; 4], needed = [0.0; 4], found: u64 = 0
    for k in 0..4 {
      (xs[k], ys[k]) = (F64(sums.xx[k]) - F64(sums.yy[k]), 2.0 * F64(sums.xy[k]))
      share = min_coherence * (F64(sums.xx[k]) + F64(sums.yy[k]))
      needed[k] = if share > min_strength { share } else { min_strength }
    }

    for k in 0..4 {
      found |= if xs[k] * xs[k] + ys[k] * ys[k] >= needed[k] * needed[k] { u64(1) << k } else { 0 }
    }

    while found != 0 {
      k = masks.first_set_bit(found)
      found = masks.clear_first_set_bit(found)
      if first + k < start { continue }
      doubled = Vector { x: xs[k], y: ys[k] }
      striped.push(Tile {
        column: u32(first + k),
        row,
        facing: doubled.times(1.0 / doubled.length()),
      })
    }
  }

  striped
}

// Sums over each of four tiles of the products of each pixel's gradient (x, y), which make its
// structure tensor.
type Tensors { xx: [i32; 4], yy: [i32; 4], xy: [i32; 4] }

// Uses Scharr's filter, whose direction stays true even for very narrow stripes, on every other row
// of pixels. Even and odd columns have a vector each. Meanwhile it fetches a kilobyte from `ahead`.
inline fn measure_four(pixels: [u8], width: Size, ahead: Int) -> Tensors {
  require pixels.size >= tile_size * width + span

  var xx = [i32(0); 16], yy = [i32(0); 16], xy = [i32(0); 16]
  var above = [filter_row(pixels[..span], 0), filter_row(pixels[..span], 1)]
  for y in 0..tile_size / 2 {
    pixels.prefetch(ahead +% 128 * y)
    pixels.prefetch(ahead +% 128 * y +% 64)
    middle = pixels[(2 * y + 1) * width..(2 * y + 1) * width + span]
    lower = pixels[(2 * y + 2) * width..(2 * y + 2) * width + span]
    for parity in 0..2 {
      (left, right) = (weigh_one(middle[..64], parity, 10), weigh_one(middle[2..], parity, 10))
      below = filter_row(lower, parity)

      // A gradient is at most 16 * 255, and 128 squares of that fit in an i32, so nothing wraps.
      var dx = [i16(0); 32], dy = [i16(0); 32]
      for k in 0..32 {
        dx[k] = above[parity].slope[k] +% below.slope[k] +% (right[k] -% left[k])
        dy[k] = below.level[k] -% above[parity].level[k]
      }

      add_products(edit xx, dx, dx)
      add_products(edit yy, dy, dy)
      add_products(edit xy, dx, dy)
      above[parity] = below
    }
  }

  Tensors { xx: totals(xx), yy: totals(yy), xy: totals(xy) }
}

inline fn weigh_one(pixels: [u8], parity: Int, weight: i8) -> [i16; 32] {
  require pixels.size == 64

  weigh_pairs(pixels, if parity == 0 { weight } else { 0 }, if parity == 0 { 0 } else { weight })
}

// For three pixels in a row, `slope` weighs them by -3, 0 and 3, and `level` by 3, 10 and 3.
type FilteredRow { slope: [i16; 32], level: [i16; 32] }

inline fn filter_row(pixels: [u8], parity: Int) -> FilteredRow {
  require pixels.size == span

  (left, right) = (weigh_one(pixels[..64], parity, 3), weigh_one(pixels[2..], parity, 3))
  two = if parity == 0 { weigh_pairs(pixels[..64], 3, 10) } else { weigh_pairs(pixels[2..], 10, 3) }
  var slope = [i16(0); 32], level = [i16(0); 32]
  for k in 0..32 {
    slope[k] = right[k] -% left[k]
    level[k] = two[k] +% if parity == 0 { right[k] } else { left[k] }
  }

  FilteredRow { slope, level }
}

inline fn add_products(edit sums: [i32; 16], a: [i16; 32], b: [i16; 32]) {
  for k in 0..16 {
    sums[k] = sums[k] +% (i32(a[2 * k]) * i32(b[2 * k]) +% i32(a[2 * k + 1]) * i32(b[2 * k + 1]))
  }
}

// Adds up each tile's four lanes.
inline fn totals(sums: [i32; 16]) -> [i32; 4] {
  var pairs = [i32(0); 16], fours = [i32(0); 16], all = [i32(0); 4]
  for k in 0..16 { pairs[k] = sums[k] +% sums[k ^ 1] }
  for k in 0..16 { fours[k] = pairs[k] +% pairs[k ^ 2] }
  for k in 0..4 { all[k] = fours[4 * k] }
  all
}
