import random
import ./areas { Area }
import ./plain
import ./vector { Vector }

fn area_facing(degrees: Int) -> Area {
  angle = F64(degrees).to_radians()
  centers =
    [Vector { x: 8.0, y: 8.0 }, Vector { x: 56.0, y: 8.0 }, Vector { x: 24.0, y: 56.0 }].list()
  Area { centers, across: Vector { x: angle.cos(), y: angle.sin() } }
}

// The lines run from rim to rim, so their first and last windows stick out of the photo.
fn check_sweep(picture: Photo, degrees: Int, shear: F64) {
  var levels = List<Level>()
  turned = picture.upside_down()
  for line in lines.sweep(picture, area_facing(degrees), shear, 1000.0) {
    expected = plain.sample(line, picture)
    sample(line, picture, false, edit levels)
    expect levels == expected
    sample(line, turned, true, edit levels)
    expect levels == expected
  }
}

test "the vector sampler agrees with a plain one" (degrees: i8, lean: i8, seed: Int) {
  var rng = random.new(seed)
  picture =
    Photo(70, 66, if seed == 0 { List.filled(70 * 66, u8(255)) } else { rng.bytes(70 * 66) })
  check_sweep(picture, degrees, F64(lean) / 64.0)
}

test "so it does on a line of many blocks" {
  var rng = random.new(1)
  check_sweep(Photo(400, 66, rng.bytes(400 * 66)), 5, 0.0)
}

test "and where four samples only just fit a window, or are far apart" {
  (degrees, shear) = (each(0, 45, 90, -90), each(1.33, 4.0 / 3.0, -1.34, 1.17, 2.0, 9.0))
  var rng = random.new(2)
  check_sweep(Photo(70, 66, rng.bytes(70 * 66)), degrees, shear)
}
