// Changes a photo that has been drawn.

import random { Rng }
import ../reader/photo { Photo }
import ./chance { between, within }

// Paints a rectangle in one gray.
pub fn painted(picture: Photo, left: Int, top: Int, right: Int, bottom: Int, gray: u8) -> Photo {
  photo.of(picture.width, picture.height, List.filled_by(picture.pixels.size, at => {
    is_inside = left <= at % picture.width < right and top <= at / picture.width < bottom
    if is_inside { gray } else { picture.pixels[at] }
  }))
}

// Paints a black strap from the photo's top to its bottom.
pub fn strapped(picture: Photo, left: Int, width: Int) -> Photo {
  painted(picture, left, 0, left + width, picture.height, 0)
}

// Squeezes a photo's gray levels into `depth` of them, from `darkest` up, as glare or dusk does.
pub fn faded(picture: Photo, darkest: Int, depth: Int) -> Photo {
  pixels = picture.pixels.map(gray => u8(darkest + Int(gray) * depth / 255))
  photo.of(picture.width, picture.height, pixels)
}

pub fn negative(picture: Photo) -> Photo {
  photo.of(picture.width, picture.height, picture.pixels.map(gray => 255 - gray))
}

// Swaps left and right.
pub fn mirrored(picture: Photo) -> Photo {
  rows = List.filled_by(picture.height, y => picture.pixels.chunk(y, picture.width).reversed())
  photo.of(picture.width, picture.height, rows.flatten())
}

// Keeps the photo's top left.
pub fn cropped(picture: Photo, width: Size, height: Size) -> Photo {
  rows = List.filled_by(height, y => picture.pixels.chunk(y, picture.width)[..width].list())
  photo.of(width, height, rows.flatten())
}

// Turns a photo clockwise by some degrees, on a gray ground that's just large enough.
pub fn turned(picture: Photo, turn: F64) -> Photo {
  (long, tall) = (F64(picture.width), F64(picture.height))
  (cos, sin) = (turn.to_radians().cos(), turn.to_radians().sin())
  width = (long * cos.abs() + tall * sin.abs() + 20.0).to_int() else panic("too wide")
  height = (long * sin.abs() + tall * cos.abs() + 20.0).to_int() else panic("too tall")
  photo.of(width, height, List.filled_by(width * height, at => {
    (x, y) = (F64(at % width - width / 2), F64(at / width - height / 2))
    u = (x * cos + y * sin + long / 2.0).to_int(0, picture.width - 1) else return u8(140)
    v = (y * cos - x * sin + tall / 2.0).to_int(0, picture.height - 1) else return u8(140)
    picture.pixels[v * picture.width + u]
  }))
}

// Smears a photo over `length` pixels in any direction, and adds some noise.
pub fn shaken(picture: Photo, length: F64, edit rng: Rng) -> Photo {
  (width, height, turn) = (picture.width, picture.height, within(edit rng, 90.0).to_radians())
  taps = List.filled_by(12, at => {
    distance = length * (F64(at) - 5.5) / 12.0
    (x, y) = (distance * turn.cos(), distance * turn.sin())
    y.round().to_int_clamped(-height, height) * width + x.round().to_int_clamped(-width, width)
  })

  photo.of(width, height, List.filled_by(picture.pixels.size, at => {
    total = taps.sum(tap => Int(picture.pixels[(at + tap).clamp(0, picture.pixels.size - 1)]))
    u8((F64(total) / 12.0 + between(edit rng, -2.5, 3.5)).to_int_clamped(0, 255))
  }))
}
