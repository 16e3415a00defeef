// A photo as the reader sees it at one scale. It may be upside down, or at half its size, without
// any pixel having been moved.

part proofs/layer

import ./photo { Photo }

// The sampler's fixed point has no room for the lines of a photo that's wider or taller than this.
pub const max_side = 1 << 26
pub type Side = Int where 0 <= it <= max_side

// At half size, each pixel is the mean of four. That averages noise away, and brings a large label
// down to the size that the filters are made for.
pub type Layer {
  pub readonly width: Side,
  pub readonly height: Side,
  pub readonly is_turned: Bool,
  pub readonly is_halved: Bool,
  // The photo's pixels, from the first that the layer takes in, and how many are in each row.
  pub readonly pixels: [u8],
  pub readonly stride: Side,
}
  where if is_halved {
    2 * width <= stride and (height == 0 or (2 * height - 1) * stride + 2 * width <= pixels.size)
  } else {
    width == stride and height * stride <= pixels.size
  }

pub spec fn pixel_at(pixels: [u8], at: Int) -> Int {
  if 0 <= at < pixels.size { pixels[at] } else { 0 }
}

pub spec fn mean_of(a: Int, b: Int, c: Int, d: Int) -> Int { (a + b + c + d + 2) / 4 }

// The layer's gray level at a point, if it weren't turned.
pub spec fn Layer.stored(self, x: Int, y: Int) -> Int {
  claim 0 <= result <= 255

  at = y * @stride + x
  if not @is_halved { return pixel_at(@pixels, at) }
  mean_of(
    pixel_at(@pixels, 2 * at),
    pixel_at(@pixels, 2 * at + 1),
    pixel_at(@pixels, 2 * at + @stride),
    pixel_at(@pixels, 2 * at + @stride + 1),
  )
}

// The gray level that the reader sees at a point. Every stage's claims are in terms of this.
pub spec fn Layer.gray(self, x: Int, y: Int) -> Int {
  if @is_turned { @stored(@width - 1 - x, @height - 1 - y) } else { @stored(x, y) }
}

pub fn Layer.pixel(self, x: Int, y: Int) -> Int {
  require 0 <= x < @width, 0 <= y < @height

  claim result == @gray(x, y)

  if @is_turned { @stored_pixel(@width - 1 - x, @height - 1 - y) } else { @stored_pixel(x, y) }
}

fn Layer.stored_pixel(self, x: Int, y: Int) -> Int {
  require 0 <= x < @width, 0 <= y < @height

  claim result == @stored(x, y)

  at = y * @stride + x
  if not @is_halved { return @pixels[at] }

  (upper, lower) = (2 * at, 2 * at + @stride)
  (
    Int(@pixels[upper]) + Int(@pixels[upper + 1]) + Int(@pixels[lower]) + Int(@pixels[lower + 1])
      + 2
  ) / 4
}

// Whether two layers show the same picture, however each keeps it.
pub spec fn alike(one: Layer, other: Layer) -> Bool {
  (one.width, one.height, one.is_halved) == (other.width, other.height, other.is_halved)
    and every y in 0..one.height {
      every x in 0..one.width { one.gray(x, y) == other.gray(x, y) }
    }
}

pub fn Layer.of(picture: Photo, is_turned: Bool = false) -> Layer {
  require picture.width <= max_side, picture.height <= max_side

  claim result.width == picture.width and result.height == picture.height
  claim result.is_turned == is_turned and not result.is_halved

  (width, height) = (picture.width, picture.height)
  Layer { width, height, is_turned, is_halved: false, pixels: picture.pixels, stride: width }
}

// An odd row or column is left over at the bottom or the right. When the layer is turned, that's
// the photo's top or left.
pub fn Layer.halved(self) -> Layer {
  require not @is_halved

  claim result.width == @width / 2 and result.height == @height / 2
  claim result.is_turned == @is_turned and result.is_halved
  claim every y in 0..result.height {
    every x in 0..result.width {
      result.gray(x, y) == mean_of(
        @gray(2 * x, 2 * y),
        @gray(2 * x + 1, 2 * y),
        @gray(2 * x, 2 * y + 1),
        @gray(2 * x + 1, 2 * y + 1),
      )
    }
  }

  skipped = if @is_turned and @height >= 2 { @height % 2 * @stride + @width % 2 } else { 0 }
  Layer {
    ..self,
    width: @width / 2,
    height: @height / 2,
    is_halved: true,
    pixels: @pixels[skipped..],
  }
}

// Returns `count` of the layer's rows, from row `first`.
pub fn Layer.rows(self, first: Side, count: Side) -> Layer {
  require count > 0, first + count <= @height

  claim result.width == @width and result.height == count
  claim result.is_turned == @is_turned and result.is_halved == @is_halved
  claim every y in 0..count {
    every x in 0..@width { result.gray(x, y) == @gray(x, first + y) }
  }

  top = if @is_turned { @height - first - count } else { first }
  Layer { ..self, height: count, pixels: @pixels[top * @stride * @shrink()..] }
}

// Returns the same pixels, the way up that they're stored.
pub inline fn Layer.unturned(self) -> Layer { Layer { ..self, is_turned: false } }

// How many of the photo's pixels are along the side of one of the layer's.
pub inline fn Layer.shrink(self) -> Int {
  if @is_halved { 2 } else { 1 }
}

// Works out a halved layer's pixels, the way up that the reader sees them.
pub simd fn Layer.render(self) -> Photo {
  require @is_halved

  claim result.width == @width and result.height == @height
  claim every y in 0..@height {
    every x in 0..@width { pixel_at(result.pixels, y * @width + x) == @gray(x, y) }
  }

  width = @width
  var all = List.filled(width * @height, u8(0))
  for row in 0..@height {
    from = if @is_turned { @height - 1 - row } else { row }
    upper = @pixels[2 * from * @stride..][..2 * width]
    lower = @pixels[(2 * from + 1) * @stride..][..2 * width]
    halve_row(upper, lower, @is_turned, edit all.chunk(row, width))
  }

  photo.of(width, @height, all)
}

pub spec fn mean_at(upper: [u8], lower: [u8], x: Int) -> Int {
  mean_of(
    pixel_at(upper, 2 * x),
    pixel_at(upper, 2 * x + 1),
    pixel_at(lower, 2 * x),
    pixel_at(lower, 2 * x + 1),
  )
}

inline fn halve_row(upper: [u8], lower: [u8], is_turned: Bool, edit out: [u8]) {
  require upper.size == 2 * out.size, lower.size == 2 * out.size

  claim is_halved_up_to(out, out.size, upper, lower, is_turned)

  width = out.size
  if width < 64 {
    for x in 0..width {
      above = u16(upper[2 * x]) + u16(upper[2 * x + 1])
      out[x] = u8((above + u16(lower[2 * x]) + u16(lower[2 * x + 1]) + 2) >> 2)
    }

    if is_turned { out.reverse() }
  } else {
    // The last vector overlaps the one before it.
    for part in 0..width.ceil_div(64) {
      invariant is_halved_up_to(out, min(64 * part, width), upper, lower, is_turned)

      x = min(64 * part, width - 64)
      from = if is_turned { width - 64 - x } else { x }
      means = halve_vector(upper[2 * from..2 * from + 128], lower[2 * from..2 * from + 128])
      edit to = out[x..x + 64]
      if is_turned {
        for k in 0..64 { to[k] = means[63 - k] }
      } else {
        for k in 0..64 { to[k] = means[k] }
      }
    }
  }
}

spec fn is_halved_up_to(out: [u8], end: Int, upper: [u8], lower: [u8], is_turned: Bool) -> Bool {
  end <= out.size and every x in 0..end {
    out[x] == mean_at(upper, lower, if is_turned { out.size - 1 - x } else { x })
  }
}

// Returns the means of 64 squares of four pixels.
pub inline fn halve_vector(upper: [u8], lower: [u8]) -> [u8; 64] {
  require upper.size == 128, lower.size == 128

  claim every k in 0..64 { result[k] == mean_at(upper, lower, k) }

  var means = [i16(0); 64]
  for part in 0..2 {
    above = weigh_pairs(upper[64 * part..64 * part + 64], 1, 1)
    below = weigh_pairs(lower[64 * part..64 * part + 64], 1, 1)

    // This adds 2 and divides by 4, in the form that's one instruction.
    for k in 0..32 {
      means[32 * part + k] = i16((i32(above[k] +% below[k]) * 8192 + 16_384) >> 15)
    }
  }

  var bytes = [u8(0); 64]
  for k in 0..64 { bytes[k] = u8.wrap(means[k]) }
  bytes
}

// Returns a weighted sum of each pair of pixels. No weights here reach the clamp, which is only
// there to make this one instruction.
pub inline fn weigh_pairs(pixels: [u8], first: i8, second: i8) -> [i16; 32] {
  require pixels.size == 64

  claim if -64 <= first <= 64 and -64 <= second <= 64 {
    every k in 0..32 {
      result[k] == Int(first) * pixels[2 * k] + Int(second) * pixels[2 * k + 1]
    }
  }

  var weights = [i8(0); 64], sums = [i16(0); 32]
  for k in 0..64 {
    weights[k] = if k % 2 == 0 { first } else { second }
  }

  for k in 0..32 {
    sum = i32(pixels[2 * k]) * i32(weights[2 * k])
      + i32(pixels[2 * k + 1]) * i32(weights[2 * k + 1])
    sums[k] = i16(sum.clamp(-32_768, 32_767))
  }

  sums
}
