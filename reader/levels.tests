import random
import ./areas { Area }
import ./photo { Photo }
import ../reference/plain
import ./vector { Vector }

fn area_facing(degrees: Int) -> Area {
  angle = F64(degrees).to_radians()
  centers =
    [Vector { x: 8.0, y: 8.0 }, Vector { x: 56.0, y: 8.0 }, Vector { x: 24.0, y: 56.0 }].list()
  Area { centers, across: Vector { x: angle.cos(), y: angle.sin() } }
}

fn layer_of(picture: Photo, is_turned: Bool, is_halved: Bool) -> Layer {
  if is_halved { Layer.of(picture, is_turned).halved() } else { Layer.of(picture, is_turned) }
}

// The lines run from rim to rim, so their first and last windows stick out of the photo.
fn check_sweep(picture: Photo, is_halved: Bool, degrees: Int, shear: F64) {
  var levels = List<Level>()
  (turned, seen) = (picture.upside_down(), if is_halved { plain.halve(picture) } else { picture })
  for line in lines.sweep(seen.width, seen.height, area_facing(degrees), shear, 1000.0) {
    expected = plain.sample(line, seen)
    sample(line, layer_of(picture, false, is_halved), edit levels)
    expect levels == expected
    sample(line, layer_of(turned, true, is_halved), edit levels)
    expect levels == expected
  }
}

test "the vector sampler agrees with a plain one" (
  degrees: i8,
  lean: i8,
  seed: Int,
  is_halved: Bool,
) {
  var rng = random.new(seed)
  shrink = 1 + Int(is_halved)
  (width, height) = (shrink * 70 + rng.below(2), shrink * 66 + rng.below(2))
  pixels = if seed == 0 { List.filled(width * height, u8(255)) } else { rng.bytes(width * height) }
  check_sweep(Photo(width, height, pixels), is_halved, degrees, F64(lean) / 64.0)
}

test "the vector sampler agrees with a plain one on a line of many blocks" {
  var rng = random.new(1)
  check_sweep(Photo(400, 66, rng.bytes(400 * 66)), each(false, true), 5, 0.0)
}

test "the samplers agree where four samples only just fit a window, or are far apart" {
  (degrees, shear) = (each(0, 45, 90, -90), each(0.66, 1.33, 4.0 / 3.0, -1.34, 1.17, 2.0, 9.0))
  var rng = random.new(2)
  check_sweep(Photo(90, 86, rng.bytes(90 * 86)), each(false, true), degrees, shear)
}
