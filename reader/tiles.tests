import random
import ./plain

type Side = Int where 0 <= it <= 100

test "the vector passes agree with plain ones" (width: Side, height: Side, seed: Int) {
  var rng = random.new(seed)
  picture = Photo(width, height, rng.bytes(width * height))
  expect halve(picture, false) == plain.halve(picture)
  expect halve(picture.upside_down(), true).upside_down() == plain.halve(picture)
  expect measure(picture, false).tiles == plain.tiles_of(picture)
  expect measure(picture.upside_down(), true).tiles == plain.tiles_of(picture)
}

test "the strongest edges that there can be don't overflow" {
  (right, down) = each((1, 0), (0, 1), (1, 1), (3, 1))
  pixels = List.filled_by(18 * 18, at => u8((at % 18 * right + at / 18 * down) / 2 % 2 * 255))
  expect measure(Photo(18, 18, pixels), false).tiles == plain.tiles_of(Photo(18, 18, pixels))
}
