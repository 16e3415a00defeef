// A gray photo, row by row from the top left. 0 is black, and 255 is white.
pub type Photo {
  pub readonly width: Size,
  pub readonly height: Size,
  pub readonly pixels: List<u8>,
} where pixels.size == width * height

pub Photo is Equal

// The pixels don't fill a photo of the given width and height.
pub data WrongSize { width: Int, height: Int, pixel_count: Int }

pub WrongSize is Shown {
  fn text(self) -> Text {
    "{@pixel_count} pixels don't make a photo of {@width} by {@height}"
  }
}

pub fn Photo.new(width: Int, height: Int, take pixels: List<u8>) -> Photo fails WrongSize {
  claim succeeds
    == (0 <= width <= 1 << 56 and 0 <= height <= 1 << 56 and width * height == (old pixels).size)
  claim if succeeds {
    (result.width, result.height) == (width, height) and result.pixels == old pixels
  }

  wrong = WrongSize { width, height, pixel_count: pixels.size }
  columns = Size.of(width) else fail wrong
  rows = Size.of(height) else fail wrong
  if i128(columns) * i128(rows) != pixels.size { fail wrong }
  Photo { width: columns, height: rows, pixels }
}

// For this package's own pictures, where a wrong size would be a bug.
pub fn of(width: Size, height: Size, take pixels: List<u8>) -> Photo {
  require pixels.size == width * height

  Photo { width, height, pixels }
}

// Returns the photo turned by half a circle.
pub fn Photo.upside_down(self) -> Photo {
  claim result.width == @width and result.height == @height and result.pixels == @pixels.reversed()

  Photo { width: @width, height: @height, pixels: @pixels.reversed() }
}

// Picks one of a photo and its upside-down twin, by which has the darker pixel where they first
// differ. It's true of the one that isn't picked.
pub simd fn needs_turning(picture: Photo) -> Bool {
  claim result == any at in 0..picture.pixels.size { turns_at(picture.pixels, at) }

  pixels = picture.pixels[..]

  // Nearly every photo differs at once, but a blank one never does.
  var start: Size = 0
  while start + 64 <= pixels.size and mirrors_block(pixels, start) {
    invariant every before in 0..start { pixels[before] == pixels[pixels.size - 1 - before] }

    start += 64
  }

  for at in start..pixels.size {
    opposite = pixels[pixels.size - 1 - at]
    if pixels[at] != opposite { return pixels[at] > opposite }
  }

  false
}

// Whether the 64 pixels from `start` are the same as those opposite them.
inline fn mirrors_block(pixels: [u8], start: Size) -> Bool {
  require start + 64 <= pixels.size

  claim if result {
    every at in start..start + 64 { pixels[at] == pixels[pixels.size - 1 - at] }
  }

  var differing: u8 = 0
  for k in 0..64 {
    differing = max(differing, pixels[start + k] ^ pixels[pixels.size - 1 - start - k])
  }

  differing == 0
}

pub spec fn turns_at(pixels: [u8], at: Int) -> Bool {
  0 <= at < pixels.size
    and pixels[at] > pixels[pixels.size - 1 - at]
    and every before in 0..at { pixels[before] == pixels[pixels.size - 1 - before] }
}

// Exactly one of the two is picked, unless they're the same.
pub proof fn one_twin_is_picked(picture: Photo) {
  claim picture.upside_down().upside_down() == picture
  claim picture.upside_down() == picture
    or needs_turning(picture) != needs_turning(picture.upside_down())

  (pixels, turned) = (picture.pixels[..], picture.upside_down().pixels[..])
  if range_list(0, pixels.size).find_where(at => pixels[at] != turned[at]) is some(first) {
    prove every at in 0..first { pixels[at] == turned[at] }
  }
}
