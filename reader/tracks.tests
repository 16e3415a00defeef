import ../code/number { Number }
import ../drawing/sheets
import ../sample
import ./photo { Photo }

// Follows a symbol down a label of 3 pixels a module. The course drifts right by `lean` at each
// step.
fn end_of(picture: Photo, place: Int, lean: F64 = 0.0) -> Vector {
  course = Course {
    center: Vector { x: 73.5 + 33.0 * F64(place), y: 21.0 },
    span: Vector { x: 33.0, y: 0.0 },
    stride: Vector { x: lean, y: 6.0 },
  }

  expect course.depth() == 1
  follow(Layer.of(picture).halved(), course).last() else panic("it starts in the photo")
}

test "a track ends with its bars, even if its course is 10 degrees out" {
  place = each(0..9)
  end = end_of(sample.clean(Number(123_456_789)), place, each(-1.0, 0.0, 1.0))
  expect end.x.is_near(73.5 + 33.0 * F64(place), 1.5) and end.y == 141.0
}

test "a track only runs on into the next label if that shares its symbol" {
  place = each(0..9)
  end = end_of(sheets.column([Number(123_456_780), Number(123_456_781)]), place)
  expect end.y == if place < 4 { 111.0 } else { 57.0 }
}
