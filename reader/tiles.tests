import random
import ../reference/plain

fn plain_grid(picture: Photo) -> Grid {
  (columns, rows) = ((picture.width - 2) / 16, (picture.height - 2) / 16)
  var striped = List<Tile>()
  for at, tensor in plain.tensors_of(picture) {
    facing = plain.facing(tensor) else continue
    striped.push(Tile { column: u32(at % columns), row: u32(at / columns), facing })
  }

  Grid { columns, rows, striped }
}

fn check(picture: Photo) {
  (halved, turned) = (plain.halve(picture), picture.upside_down())
  (large, small, quarter) = (plain_grid(picture), plain_grid(halved), plain.halve(halved))
  for whole in [Layer.of(picture), Layer.of(turned, true)] {
    measured = measure(whole)
    expect measured.grid(false) == large
    expect measured.grid(true) == small
    expect measured.quarter([]) == quarter
  }
}

type Width = Int where 18 <= it <= 300
type Height = Int where 18 <= it <= 80

test "the vector passes agree with plain ones" (width: Width, height: Height, seed: Int) {
  var rng = random.new(seed)
  check(Photo(width, height, rng.bytes(width * height)))

  // With this much noise, some tiles are striped and some aren't.
  (right, down) = (rng.below(30), rng.below(30))
  check(Photo(width, height, List.filled_by(width * height, at => {
    u8((at % width * right + at / width * down) / 50 % 2 * 50 + rng.below(150))
  })))
}

test "every tile's sums are exact, whether or not it's striped" (seed: Int) {
  var rng = random.new(seed)
  picture = Photo(66, 18, rng.bytes(66 * 18))
  sums = tensors.measure_four(Layer.of(picture), 0)
  expect plain.tensors_of(picture)
    == List.filled_by(4, k => plain.Tensor { xx: sums.xx[k], yy: sums.yy[k], xy: sums.xy[k] })
}

test "the strongest edges that there can be don't overflow" {
  (right, down) = each((1, 0), (0, 1), (1, 1), (3, 1))
  check(Photo(18, 18, List.filled_by(18 * 18, at => {
    u8((at % 18 * right + at / 18 * down) / 2 % 2 * 255)
  })))
}
