import ./levels { Level }
import ./photo { Photo }
import ./levels

// A photo whose brightness is x + 2y, so that any point's true level is known.
fn ramp(width: Size, height: Size) -> Photo {
  Photo(width, height, List.filled_by(width * height, at => u8(at % width + 2 * (at / width))))
}

fn area_facing(degrees: Int) -> Area {
  angle = F64(degrees).to_radians()
  centers =
    [Vector { x: 8.0, y: 8.0 }, Vector { x: 56.0, y: 8.0 }, Vector { x: 24.0, y: 56.0 }].list()
  Area { centers, across: Vector { x: angle.cos(), y: angle.sin() } }
}

test "lines at any angle stay in the photo, and sample it where they say" {
  slope = ramp(70, 66)
  picture = Layer.of(slope)
  var grays = List<levels.Level>()
  for degrees in -90..=90 by 15 {
    for shear in [0.0, 0.5, -2.0] {
      found = sweep(picture, area_facing(degrees), shear, 1000.0)
      expect found.size >= 8
      for line in found {
        levels.sample(line, picture, edit grays)
        expect grays.size == line.count
        for at, level in grays {
          point = line.start.plus(line.step.times(F64(at)))
          expect F64(level).is_near(12.0 * (point.x + 2.0 * point.y), 1.2)
        }
      }
    }
  }
}

test "the lines of a sweep are at least four pixels apart" (degrees: i8, lean: i8) {
  found = sweep(Layer.of(ramp(70, 66)), area_facing(degrees), F64(lean) / 64.0, 20.0)
  for at in 1..found.size {
    gap = found[at].start.plus(found[at - 1].start.times(-1.0))
    expect gap.dot(found[at].step.quarter_turn()) / found[at].step.length() > 3.999
  }
}
