import random
import ./layer { Layer }
import ./levels
import ./photo { Photo }
import ./interpolate

// A photo whose brightness is x + 2y, so that any point's true level is known.
fn ramp(width: Size, height: Size) -> Photo {
  Photo(width, height, List.filled_by(width * height, at => u8(at % width + 2 * (at / width))))
}

fn area_facing(degrees: Int) -> Area {
  angle = F64(degrees).to_radians()
  centers =
    [Vector { x: 8.0, y: 8.0 }, Vector { x: 56.0, y: 8.0 }, Vector { x: 24.0, y: 56.0 }].list()
  Area { centers, across: Vector { x: angle.cos(), y: angle.sin() } }
}

test "lines at any angle stay in the photo, and sample it where they say" {
  slope = ramp(70, 66)
  picture = Layer.of(slope)
  var grays = List<interpolate.Level>()
  for degrees in -90..=90 by 15 {
    for shear in [0.0, 0.5, -2.0] {
      found = sweep(70, 66, area_facing(degrees), shear, 1000.0)
      expect found.size >= 8
      for line in found {
        levels.sample(line, picture, edit grays)
        expect grays.size == line.count
        for at, level in grays {
          point = line.start.plus(line.step.times(F64(at)))
          expect F64(level).is_near(12.0 * (point.x + 2.0 * point.y), 1.2)
        }
      }
    }
  }
}

test "the lines of a sweep are at least four pixels apart" (degrees: i8, lean: i8) {
  found = sweep(70, 66, area_facing(degrees), F64(lean) / 64.0, 20.0)
  for at in 1..found.size {
    gap = found[at].start.plus(found[at - 1].start.times(-1.0))
    expect gap.dot(found[at].step.quarter_turn()) / found[at].step.length() > 3.999
  }
}

// The lines that `sweep` proposes, with none of its checks.
fn unchecked_starts(width: Side, height: Side, area: Area, shear: F64) -> List<Vector> {
  side = area.across.quarter_turn()
  step = area.across.plus(side.times(shear))
  (first, last) = area.extent(area.across)
  (top, bottom) = area.extent(side.plus(area.across.times(-shear)))
  var starts = List<Vector>(), offset = top - 8.0
  while offset <= bottom + 8.0 {
    origin = side.times(offset)
    (left, right) = span_inside(origin.x, step.x, width)
    (upper, lower) = span_inside(origin.y, step.y, height)
    from = max(first - 40.0, max(left, upper))
    if min(last + 40.0, min(right, lower)) - from >= 1.0 {
      starts.push(origin.plus(step.times(from)))
    }

    offset += max(4.0 * step.length(), min((bottom - top) / 40.0, 12.0))
  }

  starts
}

test "the checks turn no line away, even in the far corner of the largest photo" (
  degrees: i8,
  lean: i8,
  seed: Int,
) {
  var rng = random.new(seed)
  for (width, height) in [(18, 18), (70, 18), (4000, 3000), (max_side, 18), (max_side, max_side)] {
    centers = List.filled_by(6, _ => Vector {
      x: F64(width - 9 - rng.below(min(width - 16, 900))),
      y: F64(height - 9 - rng.below(min(height - 16, 900))),
    })

    (area, shear) = (Area { ..area_facing(degrees), centers }, F64(lean) / 16.0)
    found = sweep(width, height, area, shear, 40.0)
    expect found.map(line => line.start) == unchecked_starts(width, height, area, shear)
  }
}

test "an area with no sensible direction gets no lines" {
  shear = each(F64.infinity(), 0.0 / 0.0, 1e30)
  expect sweep(70, 66, area_facing(10), shear, 40.0).is_empty()
}
