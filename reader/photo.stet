// A gray photo, row by row from the top left. 0 is black, and 255 is white.
pub type Photo {
  pub readonly width: Size,
  pub readonly height: Size,
  pub readonly pixels: List<u8>,
} where pixels.size == width * height

pub Photo is Equal

// The pixels don't fill a photo of the given width and height.
pub data WrongSize { width: Int, height: Int, pixel_count: Int }

pub WrongSize is Shown {
  fn text(self) -> Text {
    "{@pixel_count} pixels don't make a photo of {@width} by {@height}"
  }
}

pub fn Photo.new(width: Int, height: Int, take pixels: List<u8>) -> Photo fails WrongSize {
  wrong = WrongSize { width, height, pixel_count: pixels.size }
  columns = Size.of(width) else fail wrong
  rows = Size.of(height) else fail wrong
  if i128(columns) * i128(rows) != pixels.size { fail wrong }
  Photo { width: columns, height: rows, pixels }
}

// For this package's own pictures, where a wrong size would be a bug.
pub fn of(width: Size, height: Size, take pixels: List<u8>) -> Photo {
  require pixels.size == width * height

  Photo { width, height, pixels }
}

// Returns the photo turned by half a circle.
pub fn Photo.upside_down(self) -> Photo {
  Photo { width: @width, height: @height, pixels: @pixels.reversed() }
}
