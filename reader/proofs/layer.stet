// Why layers that show the same picture still do when they're halved, cut or rendered.

part of layer

// Reading a photo as turned is the same as turning it first.
pub proof fn turned_is_alike(picture: Photo, twin: Photo) {
  require picture.width <= max_side, picture.height <= max_side
  require twin.width == picture.width,
    twin.height == picture.height,
    twin.pixels == picture.pixels.reversed()

  claim alike(Layer.of(picture, true), Layer.of(twin))
}

pub proof fn alike_halves(one: Layer, other: Layer) {
  require alike(one, other), not one.is_halved

  claim alike(one.halved(), other.halved())
}

pub proof fn alike_rows(one: Layer, other: Layer, first: Side, count: Side) {
  require alike(one, other), count > 0, first + count <= one.height

  claim alike(one.rows(first, count), other.rows(first, count))
}

pub proof fn alike_renders(one: Layer, other: Layer) {
  require alike(one, other), one.is_halved

  claim one.render() == other.render()

  prove every at in 0..one.width * one.height {
    one.render().pixels[at] == other.render().pixels[at]
  } by {
    spec (x, y) = (at % one.width, at / one.width)
    prove pixel_at(one.render().pixels, y * one.width + x) == one.gray(x, y)
  }
}
