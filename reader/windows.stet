// Copies the pixels around a block of samples to four windows, which vectors can pick from.
//
// With four `rows`, each sample has its own square of pixels, which is a quarter of a window. With
// more, four samples share a whole one. In a halved layer, `shrink` is 2, and a window is made from
// 16 by 16 of the photo's pixels.

part proofs/windows

import ./interpolate { Windows, pixel_in }
import ./layer { Layer, halve_vector, mean_of, pixel_at }

// In a halved layer, each row of a window is made from two of the photo's. All the upper ones come
// first, and then all the lower.
inline fn row_offset(row: Int, shrink: Int) -> Int {
  if shrink == 1 { 8 * row } else { 16 * (row / 2) + 128 * (row % 2) }
}

// Where the pixels for sample k's square are copied to.
inline fn place_of(k: Int, shrink: Int) -> Int {
  require 0 <= k < 16, 1 <= shrink <= 2

  shrink * (64 * shrink * (k / 4) + 32 * (k / 2 % 2) + 4 * (k % 2))
}

// The gray level that a window will have at a point.
pub spec fn copied_at(copied: [u8], shrink: Int, window: Int, column: Int, row: Int) -> Int {
  if shrink == 1 { return pixel_at(copied, 64 * window + 8 * row + column) }
  at = 256 * window + 16 * row + 2 * column
  mean_of(
    pixel_at(copied, at),
    pixel_at(copied, at + 1),
    pixel_at(copied, at + 128),
    pixel_at(copied, at + 129),
  )
}

pub spec fn columns_of(rows: Int) -> Int {
  if rows == 4 { 4 } else { 8 }
}

// Whether a point of the square at (left, top) is in the layer. Only a small square is ever
// clipped.
pub spec fn is_copied(
  picture: Layer,
  rows: Int,
  left: Int,
  top: Int,
  column: Int,
  row: Int,
) -> Bool {
  rows != 4
    or 0 <= left and left + column < picture.width and 0 <= top and top + row < picture.height
}

// Whether sample k's square has the layer's pixels from (left, top), as far as the layer has any.
pub spec fn holds(copied: [u8], picture: Layer, rows: Int, k: Int, left: Int, top: Int) -> Bool {
  every row in 0..rows {
    every column in 0..columns_of(rows) {
      if is_copied(picture, rows, left, top, column, row) {
        copied_at(copied, picture.shrink(), k / 4, 4 * (k % 2) + column, 4 * (k / 2 % 2) + row)
          == picture.stored(left + column, top + row)
      }
    }
  }
}

// Whether the gray levels for the samples before k are the same.
pub spec fn keeps(before: [u8], after: [u8], shrink: Int, k: Int) -> Bool {
  every window in 0..4 {
    every row in 0..8 {
      every column in 0..8 {
        if 4 * window + 2 * (row / 4) + column / 4 < k {
          copied_at(after, shrink, window, column, row)
            == copied_at(before, shrink, window, column, row)
        }
      }
    }
  }
}

// Whether sample k has a square of this size, as the first of its group.
pub spec fn is_shape(picture: Layer, rows: Int, shrink: Int, k: Int) -> Bool {
  shrink == picture.shrink()
    and 0 <= k < 16
    and (rows == 4 or (rows == 6 or rows == 8) and k % 4 == 0)
}

// Copies the square whose top left is pixel `at` of the photo.
pub inline fn copy_square(
  picture: Layer,
  at: Int,
  rows: Int,
  shrink: Int,
  k: Int,
  edit copied: [u8],
) {
  proved require is_shape(picture, rows, shrink, k), copied.size == 256 * shrink * shrink
  proved require 0 <= at,
    at + (shrink * rows - 1) * picture.stride + shrink * columns_of(rows) <= picture.pixels.size

  claim has_rows(copied, picture, at, rows, shrink, k, shrink * rows)
  claim keeps_bytes(old copied, copied, shrink, k)

  size = shrink * if rows == 4 { 4 } else { 8 }
  for row in 0..shrink * rows {
    invariant has_rows(copied, picture, at, rows, shrink, k, row)

    (from, to) = (at + row * picture.stride, place_of(k, shrink) + row_offset(row, shrink))
    prove every byte in to..to + size { owner(byte, shrink) >= k }

    copied[to..to + size].copy_from(picture.pixels[from..from + size])
  }
}

// The same for a square that may stick out of the photo, whose other pixels are left as they were.
pub inline fn copy_clipped_square(picture: Layer, at: Int, shrink: Int, k: Int, edit copied: [u8]) {
  proved require is_shape(picture, 4, shrink, k), copied.size == 256 * shrink * shrink
  proved require at.abs() <= 1 << 62

  claim has_rows(copied, picture, at, 4, shrink, k, shrink * 4)
  claim keeps_bytes(old copied, copied, shrink, k)

  for row in 0..shrink * 4 {
    invariant keeps_bytes(old copied, copied, shrink, k)

    (from, to) = (at + row * picture.stride, place_of(k, shrink) + row_offset(row, shrink))
    if 0 <= from < picture.pixels.size {
      some_pixels = picture.pixels[from..].first_items(shrink * 4)
      copied[to..to + some_pixels.size].copy_from(some_pixels)
    }
  }
}

// Where one of the photo's rows goes, for sample k's square.
pub spec fn byte_place(k: Int, shrink: Int, row: Int) -> Int {
  if shrink == 1 {
    64 * (k / 4) + 32 * (k / 2 % 2) + 4 * (k % 2) + 8 * row
  } else {
    256 * (k / 4) + 64 * (k / 2 % 2) + 8 * (k % 2) + 16 * (row / 2) + 128 * (row % 2)
  }
}

// Whether the first `count` of the photo's rows have been copied to sample k's square.
pub spec fn has_rows(
  copied: [u8],
  picture: Layer,
  at: Int,
  rows: Int,
  shrink: Int,
  k: Int,
  count: Int,
) -> Bool {
  every row in 0..count {
    every column in 0..shrink * columns_of(rows) {
      if rows != 4 or 0 <= at and at + row * picture.stride + column < picture.pixels.size {
        pixel_at(copied, byte_place(k, shrink, row) + column)
          == pixel_at(picture.pixels, at + row * picture.stride + column)
      }
    }
  }
}

// The sample whose quarter of a window this byte is for.
pub spec fn owner(byte: Int, shrink: Int) -> Int {
  if shrink == 1 {
    byte / 64 * 4 + byte / 32 % 2 * 2 + byte / 4 % 2
  } else {
    byte / 256 * 4 + byte / 64 % 2 * 2 + byte / 8 % 2
  }
}

// Whether the bytes for the samples before k are the same.
pub spec fn keeps_bytes(before: [u8], after: [u8], shrink: Int, k: Int) -> Bool {
  before.size == after.size and every byte in 0..before.size {
    if owner(byte, shrink) < k { after[byte] == before[byte] }
  }
}

pub inline fn windows_of(copied: [u8], shrink: Int) -> Windows {
  require 1 <= shrink <= 2, copied.size == 256 * shrink * shrink

  claim every window in 0..4 {
    every row in 0..8 {
      every column in 0..8 {
        pixel_in(result, window, column, row) == copied_at(copied, shrink, window, column, row)
      }
    }
  }

  var windows = [[u8(0); 64]; 4]
  for window in 0..4 {
    invariant every done in 0..window {
      every k in 0..64 { windows[done][k] == copied_at(copied, shrink, done, k, 0) }
    }

    if shrink == 1 {
      for k in 0..64 { windows[window][k] = copied[64 * window + k] }
    } else {
      at = 256 * window
      windows[window] = halve_vector(copied[at..at + 128], copied[at + 128..at + 256])
    }
  }

  windows
}
