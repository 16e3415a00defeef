// A point or a direction, in pixels. Points are measured in two ways:
// - In a layer, each pixel's center has whole coordinates. Areas and scan lines are placed so.
// - In the photo, they're from its top left corner, so that's the same point at every scale.
//   Courses, stretches and all of the list's points are placed so.
pub data Vector { x: F64, y: F64 }

pub fn Vector.plus(self, other: Vector) -> Vector { Vector { x: @x + other.x, y: @y + other.y } }

pub fn Vector.minus(self, other: Vector) -> Vector { Vector { x: @x - other.x, y: @y - other.y } }

pub fn Vector.times(self, factor: F64) -> Vector { Vector { x: @x * factor, y: @y * factor } }

pub fn Vector.dot(self, other: Vector) -> F64 { @x * other.x + @y * other.y }

pub fn Vector.length(self) -> F64 { @dot(self).sqrt() }

pub fn Vector.quarter_turn(self) -> Vector { Vector { x: -@y, y: @x } }

const half_pixel = Vector { x: 0.5, y: 0.5 }

// Takes a point in a layer to the photo. `scale` is how many of the photo's pixels one of the
// layer's stands for.
pub fn Vector.to_photo(self, scale: F64) -> Vector { @plus(half_pixel).times(scale) }

// Takes a point in the photo to a layer.
pub fn Vector.to_layer(self, scale: F64) -> Vector { @times(1.0 / scale).minus(half_pixel) }
