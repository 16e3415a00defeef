// The two passes over every pixel, both in vectors: halving a photo, and measuring how strong the
// edges in each small tile are and which way they face.
//
// With `is_turned`, they treat a photo as if it were upside down, but leave its pixels where they
// are. So what's left over is at the top and the left, and a halved photo is still to be turned.

import ./photo { Photo }

pub const tile_size = 16

// Sums over a tile of the products of each pixel's gradient (x, y), which make its structure
// tensor.
pub data Tile { xx: i32, yy: i32, xy: i32 }

// Tiles start one pixel in from the top left, since a gradient needs a pixel's neighbors.
pub data Grid { columns: Size, rows: Size, tiles: List<Tile> } where tiles.size == columns * rows

// Returns the photo at half its size, with each pixel the mean of four. That averages noise away,
// and brings a large label down to the size that the later filters are made for.
pub fn halve(picture: Photo, is_turned: Bool) -> Photo {
  (width, height) = (picture.width / 2, picture.height / 2)
  (left, top) = if is_turned { (picture.width % 2, picture.height % 2) } else { (0, 0) }
  var pixels = List.filled(width * height, u8(0))
  for row in 0..height {
    upper = picture.pixels.chunk(top + 2 * row, picture.width)[left..]
    lower = picture.pixels.chunk(top + 2 * row + 1, picture.width)[left..]
    halve_row(upper, lower, edit pixels[row * width..(row + 1) * width])
  }

  photo.of(width, height, pixels)
}

simd fn halve_row(upper: [u8], lower: [u8], edit out: [u8]) {
  require 2 * out.size <= upper.size, 2 * out.size <= lower.size

  for x in 0..out.size {
    total = u16(upper[2 * x]) + u16(upper[2 * x + 1]) + u16(lower[2 * x]) + u16(lower[2 * x + 1])
    out[x] = u8((total + 2) >> 2)
  }
}

pub fn measure(picture: Photo, is_turned: Bool) -> Grid {
  width = picture.width
  (columns, rows) = (max(width - 2, 0) / tile_size, max(picture.height - 2, 0) / tile_size)
  left = if is_turned { width - 2 - columns * tile_size } else { 0 }
  var tiles = List<Tile>()
  tiles.reserve(columns * rows)
  for row in 0..rows {
    top = if is_turned { picture.height - 1 - (rows - row) * tile_size } else { row * tile_size }
    band = picture.pixels[top * width + max(left, 0)..(top + tile_size + 1) * width]
    measure_band(band, width, columns, edit tiles)
  }

  // Turning a tile negates both parts of each gradient, which leaves their products as they are.
  if is_turned { tiles.reverse() }
  Grid { columns, rows, tiles }
}

// Measures one row of tiles, with a lane for each column of a tile. It uses Scharr's filter, whose
// direction stays true even for very narrow stripes, on every other row of pixels.
simd fn measure_band(band: [u8], width: Size, columns: Size, edit tiles: List<Tile>) {
  for column in 0..columns {
    var xx = [i32(0); 8], yy = [i32(0); 8], xy = [i32(0); 8]
    var at = column * tile_size
    var above = filter_row(band[at..at + 18])
    for _ in 0..tile_size / 2 {
      middle = filter_row(band[at + width..at + width + 18])
      at += 2 * width
      below = filter_row(band[at..at + 18])

      // A gradient is at most 16 * 255, and 128 squares of that fit in an i32, so nothing wraps.
      var x = [i16(0); 16], y = [i16(0); 16]
      for k in 0..16 {
        x[k] = 3 *% (above.slope[k] +% below.slope[k]) +% 10 *% middle.slope[k]
        y[k] = below.level[k] -% above.level[k]
      }

      add_products(edit xx, x, x)
      add_products(edit yy, y, y)
      add_products(edit xy, x, y)
      above = below
    }

    tiles.push(Tile { xx: total(xx), yy: total(yy), xy: total(xy) })
  }
}

type FilteredRow { slope: [i16; 16], level: [i16; 16] }

inline fn filter_row(pixels: [u8]) -> FilteredRow {
  require pixels.size == 18

  var slope = [i16(0); 16], level = [i16(0); 16]
  for k in 0..16 {
    (left, center, right) = (i16(pixels[k]), i16(pixels[k + 1]), i16(pixels[k + 2]))
    slope[k] = right - left
    level[k] = 3 * (left + right) + 10 * center
  }

  FilteredRow { slope, level }
}

inline fn add_products(edit sums: [i32; 8], a: [i16; 16], b: [i16; 16]) {
  for k in 0..8 {
    sums[k] = sums[k] +% (i32(a[2 * k]) * i32(b[2 * k]) +% i32(a[2 * k + 1]) * i32(b[2 * k + 1]))
  }
}

inline fn total(sums: [i32; 8]) -> i32 {
  var all: i32 = 0
  for k in 0..8 { all = all +% sums[k] }
  all
}
