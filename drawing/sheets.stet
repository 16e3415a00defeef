// Draws sheets of clean labels.

import ../code/number { Number }
import ../reader/photo { Photo }
import ../sample
import ./retouch

// Whole labels with their margins, row by row.
pub fn sheet(numbers: [Number], columns: Int, module_size: Int = 3) -> Photo {
  labels = numbers.map(number => sample.clean(number, module_size))
  (across, down) = (labels[0].width, labels[0].height)
  (width, height) = (columns * across, labels.size / columns * down)
  photo.of(width, height, List.filled_by(width * height, at => {
    (x, y) = (at % width, at / width)
    labels[y / down * columns + x / across].pixels[y % down * across + x % across]
  }))
}

// Labels whose bars touch, each 20 modules tall at 3 pixels a module.
pub fn column(numbers: [Number]) -> Photo {
  rows = numbers.map(number => sample.clean(number, 3).pixels[60 * 417..61 * 417].repeat(60))
  photo.of(417, 60 * numbers.size, rows.flatten())
}

// Paints a strap down one of a column's labels.
pub fn strap_row(picture: Photo, row: Int, left: Int, width: Int, gray: u8 = 0) -> Photo {
  retouch.painted(picture, left, 60 * row, left + width, 60 * row + 60, gray)
}
