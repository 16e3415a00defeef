// A camera's view of something flat, which says where a drawn label's corners truly are.

import random { Rng }
import ../reader/photo { Photo }
import ../reader/vector { Vector }
import ../sample { Label }

// Points on the flat thing are in modules from its center. The angles are as in `sample.Label`.
pub data Pose { center: Vector, module_size: F64, turn: F64, yaw: F64, pitch: F64, distance: F64 }

pub fn Pose.of(label: Label, picture: Photo) -> Pose {
  Label { x, y, module_size, turn, yaw, pitch, .. } = label
  center = Vector { x: F64(picture.width) / 2.0 + x, y: F64(picture.height) / 2.0 + y }
  Pose { center, module_size, turn, yaw, pitch, distance: 320.0 }
}

// A point is seen at (x * right + y * down) / (1 + depth . point) from the center.
fn Pose.axes(self) -> (Vector, Vector, Vector) {
  (turn, yaw, pitch) = (@turn.to_radians(), @yaw.to_radians(), @pitch.to_radians())
  unit = Vector { x: turn.cos(), y: turn.sin() }.times(@module_size)
  right = unit.times(yaw.cos()).minus(unit.quarter_turn().times(yaw.sin() * pitch.sin()))
  depth = Vector { x: yaw.sin() * pitch.cos(), y: pitch.sin() }.times(1.0 / @distance)
  (right, unit.quarter_turn().times(pitch.cos()), depth)
}

pub fn Pose.in_photo(self, point: Vector) -> Vector {
  (right, down, depth) = @axes()
  @center.plus(right.times(point.x).plus(down.times(point.y)).times(1.0 / (1.0 + depth.dot(point))))
}

// Returns the corners of bars that are centered on (x, y).
pub fn Pose.corners(self, x: F64, y: F64, height: F64) -> List<Vector> {
  [(-1.0, -1.0), (1.0, -1.0), (1.0, 1.0), (-1.0, 1.0)].map(((end, side)) => {
    @in_photo(Vector { x: x + 61.5 * end, y: y + height / 2.0 * side })
  })
}

// Lays a print of 3 pixels a module over a photo, and adds some noise.
pub fn Pose.shoot(self, print: Photo, backdrop: Photo, edit rng: Rng) -> Photo {
  (right, down, depth) = @axes()
  photo.of(backdrop.width, backdrop.height, List.filled_by(backdrop.pixels.size, at => {
    var total = 0.0
    for (dx, dy) in [(0.125, 0.375), (0.375, 0.875), (0.625, 0.125), (0.875, 0.625)] {
      seen = Vector { x: F64(at % backdrop.width) + dx, y: F64(at / backdrop.width) + dy }
      offset = seen.minus(@center)
      (a, b) = (right.minus(offset.times(depth.x)), down.minus(offset.times(depth.y)))
      scale = 3.0 / a.quarter_turn().dot(b)
      x = offset.quarter_turn().dot(b) * scale + F64(print.width) / 2.0
      y = a.quarter_turn().dot(offset) * scale + F64(print.height) / 2.0
      if x.floor().to_int(0, print.width - 1) is some(column)
          and y.floor().to_int(0, print.height - 1) is some(row) {
        total += 20.0 + 0.8 * F64(print.pixels[row * print.width + column])
      } else {
        total += F64(backdrop.pixels[at])
      }
    }

    u8((total / 4.0 + 6.0 * rng.float()).to_int_clamped(0, 255))
  }))
}
