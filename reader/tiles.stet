// The pass over every pixel, in vectors. It finds the small tiles whose edges are strong and face
// one way, in a photo and in its halving, and makes the photo at a quarter of its size.
//
// The halving is only ever made a band at a time, in one core's cache. Keeping all of it would cost
// more than the scan lines lose by working out their own pixels.

part proofs/tiles

import parallel
import ./layer { Layer, Side, alike, pixel_at }
import ./photo { Photo }
import ./tensors { is_strip, span, tensor, tile_size }
import ./vector { Vector }

// The share of a tile's edge energy that has to face one way. Noise alone gives about 0.15.
const min_coherence = 0.45

// The energy that faces one way, which is about that of stripes five gray levels deep.
const min_strength = 130_000.0

// `facing` is a unit vector at twice the angle that the tile's edges face. Doubling makes the two
// sides of a bar agree, so that these can be averaged.
pub data Tile { column: u32, row: u32, facing: Vector }

// Tiles start one pixel in from the top left, since a gradient needs a pixel's neighbors. Only the
// striped ones are listed, row by row.
pub type Grid {
  pub readonly columns: Side,
  pub readonly rows: Side,
  pub readonly striped: List<Tile>,
}
  claim are_within(@striped, @columns, @rows)

pub spec fn are_within(tiles: [Tile], columns: Int, rows: Int) -> Bool {
  every tile in tiles { tile.column < columns and tile.row < rows }
}

// Two rows of the photo's tiles, one of its halving's, and the quarter's pixels in the same place.
type Band { large: List<Tile>, small: List<Tile>, quarter: List<u8> }

spec fn is_band(band: Band, number: Int, width: Side, height: Side) -> Bool {
  are_within(band.large, tile_count(width), tile_count(height))
    and are_within(band.small, tile_count(width / 2), tile_count(height / 2))
    and band.quarter.size == width / 4 * min(tile_size / 2, height / 4 - number * (tile_size / 2))
}

pub type Measured { pub readonly width: Side, pub readonly height: Side, bands: List<Band> }
  claim @bands.size == (@height / 2).ceil_div(tile_size)
  claim every number, band in @bands { is_band(band, number, @width, @height) }

pub spec fn can_measure(whole: Layer) -> Bool {
  not whole.is_halved and whole.width >= tile_size + 2 and whole.height >= tile_size + 2
}

pub fn measure(whole: Layer) -> Measured {
  proved require can_measure(whole)

  claim result.width == whole.width and result.height == whole.height
  claim every number, band in result.bands {
    measure_band(whole, number) returns _ and identical(band, measure_band(whole, number))
  }

  bands = parallel.filled_by(
    (whole.height / 2).ceil_div(tile_size),
    number => measure_band(whole, number),
  )
  Measured { width: whole.width, height: whole.height, bands }
}

fn has_band(whole: Layer, number: Side) -> Bool {
  not whole.is_halved and number * tile_size < whole.height / 2
}

fn measure_band(whole: Layer, number: Side) -> Band {
  require has_band(whole, number)

  claim is_band(result, number, whole.width, whole.height)

  large = tiles_in_row(whole, 2 * number) + tiles_in_row(whole, 2 * number + 1)
  half = whole.halved()
  first = number * tile_size
  rendered = half.rows(first, min(tile_size + 1, half.height - first)).render()
  halved = Layer.of(rendered)
  small = if number < tile_count(half.height) { measure_row(halved, number) } else { List<Tile>() }
  Band { large, small, quarter: halved.halved().render().pixels }
}

// Past the last whole row, there are none.
fn tiles_in_row(whole: Layer, row: Side) -> List<Tile> {
  proved require not whole.is_halved

  claim are_within(result, tile_count(whole.width), tile_count(whole.height))

  if row >= tile_count(whole.height) { return [] }
  measure_row(whole.rows(row * tile_size, tile_size + 1), row)
}

fn tile_count(size: Side) -> Side { max(size - 2, 0) / tile_size }

// Returns the tiles of the layer that was measured, or of its halving.
pub fn Measured.grid(self, is_halved: Bool) -> Grid {
  (width, height) = if is_halved { (@width / 2, @height / 2) } else { (@width, @height) }
  var striped = List<Tile>()
  for band in @bands {
    striped.extend(if is_halved { band.small } else { band.large })
  }

  Grid { columns: tile_count(width), rows: tile_count(height), striped }
}

// Returns the photo halved twice. Its pixels go in `room`.
pub fn Measured.quarter(self, take room: List<u8>) -> Photo {
  claim result.width == @width / 4 and result.height == @height / 4

  var pixels = room
  pixels.clear()
  for number, band in @bands {
    invariant pixels.size == @width / 4 * min(number * (tile_size / 2), @height / 4)

    pixels.extend(band.quarter)
  }

  photo.of(@width / 4, @height / 4, pixels)
}

// Returns the striped tiles of a strip that's one tile high.
fn measure_row(strip: Layer, row: Side) -> List<Tile> {
  proved require is_strip(strip)

  claim identical(result, tiles_from(strip, 0, row, tile_count(strip.width)))

  columns = tile_count(strip.width)
  if columns == 0 { return [] }

  used = columns * tile_size + 2
  (stored, left) = (strip.unturned(), if strip.is_turned { strip.width - used } else { 0 })
  var striped = if columns >= 4 {
    measure_wide_row(stored, left, columns, row)
  } else {
    padded = pad(stored, left, used)
    proof same_tiles(Layer.of(padded), 0, stored, left, row, columns)
    measure_wide_row(Layer.of(padded), 0, columns, row)
  }

  if not strip.is_turned { return striped }

  proof turned_tiles(strip, row, columns)
  turn(edit striped, columns)
  striped
}

// Returns `used` columns of a narrow strip, with black after them to make four tiles.
fn pad(strip: Layer, left: Side, used: Side) -> Photo {
  proved require is_strip(strip), not strip.is_turned, used <= span, left + used <= strip.width

  claim result.width == span and result.height == tile_size + 1
  claim every y in 0..tile_size + 1 {
    every x in 0..used {
      pixel_at(result.pixels, y * span + x) == strip.gray(left + x, y)
    }
  }

  var padded = List.filled((tile_size + 1) * span, u8(0))
  for row in 0..tile_size + 1 {
    padded[row * span..][..used].copy_from(strip.pixels[row * strip.stride + left..][..used])
  }

  photo.of(span, tile_size + 1, padded)
}

// Puts a row's tiles in the places that they have when it's upside down.
fn turn(edit striped: List<Tile>, columns: Side) {
  proved require every tile in striped { tile.column < columns }

  claim is_turned(striped, old striped, columns)

  striped.reverse()
  for at in 0..striped.size { striped[at].column = u32(columns - 1 - striped[at].column) }
}

simd fn measure_wide_row(strip: Layer, left: Side, columns: Side, row: Side) -> List<Tile> {
  proved require is_strip(strip), not strip.is_turned
  proved require left + max(columns, 4) * tile_size + 2 <= strip.width

  claim identical(result, tiles_from(strip, left, row, columns))

  var striped = List<Tile>()
  for group in 0..columns.ceil_div(4) {
    invariant identical(striped, tiles_from(strip, left, row, min(4 * group, columns)))

    // The last four overlap those before them.
    first = min(4 * group, max(columns - 4, 0))
    sums = tensors.measure_four(strip, left + first * tile_size)
    var xs = [0.0; 4], ys = [0.0; 4], needed = [0.0; 4], found: u64 = 0
    for k in 0..4 {
      (xs[k], ys[k]) = (F64(sums.xx[k]) - F64(sums.yy[k]), 2.0 * F64(sums.xy[k]))
      needed[k] = needed_strength(sums.xx[k], sums.yy[k])
    }

    for k in 0..4 {
      found |= if xs[k] * xs[k] + ys[k] * ys[k] >= needed[k] * needed[k] { u64(1) << k } else { 0 }
    }

    prove every k in 0..4 {
      ((found >> k) & 1 == 1) == is_striped(sums.xx[k], sums.yy[k], sums.xy[k])
    }

    if found == 0 {
      prove every column in 4 * group..min(4 * group + 4, columns) + 1 {
        identical(striped, tiles_from(strip, left, row, column))
      }

      continue
    }

    for column in 4 * group..min(4 * group + 4, columns) {
      invariant identical(striped, tiles_from(strip, left, row, column))

      k = column - first
      if (found >> k) & 1 == 1 {
        striped.push(Tile { column: u32(column), row: u32(row), facing: unit(xs[k], ys[k]) })
      }
    }
  }

  striped
}

inline fn needed_strength(xx: i32, yy: i32) -> F64 {
  share = min_coherence * (F64(xx) + F64(yy))
  if share > min_strength { share } else { min_strength }
}

inline fn unit(x: F64, y: F64) -> Vector {
  doubled = Vector { x, y }
  doubled.times(1.0 / doubled.length())
}
