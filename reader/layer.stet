// A photo as the reader sees it at one scale. It may be upside down, or at half its size, without
// any pixel having been moved.

import ./photo { Photo }

// At half size, each pixel is the mean of four. That averages noise away, and brings a large label
// down to the size that the filters are made for.
pub type Layer {
  pub readonly width: Size,
  pub readonly height: Size,
  pub readonly is_turned: Bool,
  pub readonly is_halved: Bool,
  // The photo's pixels, from the first that the layer takes in, and how many are in each row.
  pub readonly pixels: [u8],
  pub readonly stride: Size,
}

pub fn Layer.of(picture: Photo, is_turned: Bool = false, is_halved: Bool = false) -> Layer {
  (width, height) = (picture.width, picture.height)
  whole = Layer {
    width,
    height,
    is_turned,
    is_halved: false,
    pixels: picture.pixels,
    stride: width,
  }

  if is_halved { whole.halved() } else { whole }
}

// An odd row or column is left over at the bottom or the right. When the layer is turned, that's
// the photo's top or left.
pub fn Layer.halved(self) -> Layer {
  require not @is_halved

  skipped = if @is_turned and @height >= 2 { @height % 2 * @stride + @width % 2 } else { 0 }
  Layer {
    ..self,
    width: @width / 2,
    height: @height / 2,
    is_halved: true,
    pixels: @pixels[skipped..],
  }
}

// Returns `count` of the layer's rows, from row `first`.
pub fn Layer.rows(self, first: Size, count: Size) -> Layer {
  top = if @is_turned { @height - first - count } else { first }
  Layer { ..self, height: count, pixels: @pixels[top * @stride * @shrink()..] }
}

// How many of the photo's pixels are along the side of one of the layer's.
pub inline fn Layer.shrink(self) -> Int { 1 + Int(@is_halved) }

// Works out a halved layer's pixels. If it's turned, they're still to be turned.
pub simd fn Layer.render(self) -> List<u8> {
  require @is_halved

  width = @width
  var all = List.filled(width * @height, u8(0))
  for row in 0..@height {
    upper = @pixels[2 * row * @stride..][..2 * width]
    lower = @pixels[(2 * row + 1) * @stride..][..2 * width]
    edit out = all.chunk(row, width)
    if width < 64 {
      for x in 0..width {
        above = u16(upper[2 * x]) + u16(upper[2 * x + 1])
        out[x] = u8((above + u16(lower[2 * x]) + u16(lower[2 * x + 1]) + 2) >> 2)
      }
    } else {
      // The last vector overlaps the one before it.
      for start in 0..width by 64 {
        x = min(start, width - 64)
        means = halve_vector(upper[2 * x..2 * x + 128], lower[2 * x..2 * x + 128])
        edit to = out[x..x + 64]
        for k in 0..64 { to[k] = means[k] }
      }
    }
  }

  all
}

// Returns the means of 64 squares of four pixels.
pub inline fn halve_vector(upper: [u8], lower: [u8]) -> [u8; 64] {
  require upper.size == 128, lower.size == 128

  var means = [i16(0); 64]
  for part in 0..2 {
    above = weigh_pairs(upper[64 * part..64 * part + 64], 1, 1)
    below = weigh_pairs(lower[64 * part..64 * part + 64], 1, 1)

    // This adds 2 and divides by 4, in the form that's one instruction.
    for k in 0..32 {
      means[32 * part + k] = i16((i32(above[k] +% below[k]) * 8192 + 16_384) >> 15)
    }
  }

  var bytes = [u8(0); 64]
  for k in 0..64 { bytes[k] = u8.wrap(means[k]) }
  bytes
}

// Returns a weighted sum of each pair of pixels. No weights here reach the clamp, which is only
// there to make this one instruction.
pub inline fn weigh_pairs(pixels: [u8], first: i8, second: i8) -> [i16; 32] {
  require pixels.size == 64

  var weights = [i8(0); 64], sums = [i16(0); 32]
  for k in 0..64 {
    weights[k] = if k % 2 == 0 { first } else { second }
  }

  for k in 0..32 {
    sum = i32(pixels[2 * k]) * i32(weights[2 * k])
      + i32(pixels[2 * k + 1]) * i32(weights[2 * k + 1])
    sums[k] = i16(sum.clamp(-32_768, 32_767))
  }

  sums
}
