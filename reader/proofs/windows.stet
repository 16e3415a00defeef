// Why the bytes that are copied give a window the layer's pixels, and later copies leave them
// there.

part of windows

pub proof fn rows_are_held(
  copied: [u8],
  picture: Layer,
  rows: Int,
  shrink: Int,
  k: Int,
  left: Int,
  top: Int,
) {
  require is_shape(picture, rows, shrink, k)
  require has_rows(
    copied,
    picture,
    shrink * (top * picture.stride + left),
    rows,
    shrink,
    k,
    shrink * rows,
  )

  claim holds(copied, picture, rows, k, left, top)

  prove every row in 0..rows {
    every column in 0..columns_of(rows) {
      if is_copied(picture, rows, left, top, column, row) {
        copied_at(copied, shrink, k / 4, 4 * (k % 2) + column, 4 * (k / 2 % 2) + row)
          == picture.stored(left + column, top + row)
      }
    }
  } by {
    if is_copied(picture, rows, left, top, column, row) {
      spec stride = picture.stride
      spec at = shrink * (top * stride + left)

      if shrink == 1 {} else {
        prove pixel_at(copied, byte_place(k, 2, 2 * row) + 2 * column)
          == pixel_at(picture.pixels, at + 2 * row * stride + 2 * column)
        prove pixel_at(copied, byte_place(k, 2, 2 * row + 1) + 2 * column)
          == pixel_at(picture.pixels, at + (2 * row + 1) * stride + 2 * column)
      }
    }
  }
}

pub proof fn pixel_is_held(
  copied: [u8],
  picture: Layer,
  rows: Int,
  k: Int,
  left: Int,
  top: Int,
  column: Int,
  row: Int,
) {
  require holds(copied, picture, rows, k, left, top),
    0 <= column < columns_of(rows),
    0 <= row < rows
  require is_copied(picture, rows, left, top, column, row)

  claim copied_at(copied, picture.shrink(), k / 4, 4 * (k % 2) + column, 4 * (k / 2 % 2) + row)
    == picture.stored(left + column, top + row)
}

pub proof fn still_holds(
  before: [u8],
  after: [u8],
  picture: Layer,
  rows: Int,
  shrink: Int,
  k: Int,
  later: Int,
  left: Int,
  top: Int,
) {
  require is_shape(picture, rows, shrink, k), is_shape(picture, rows, shrink, later), k < later
  require before.size == 256 * shrink * shrink
  require keeps_bytes(before, after, shrink, later), holds(before, picture, rows, k, left, top)

  claim holds(after, picture, rows, k, left, top)

  prove keeps(before, after, shrink, later)
}
