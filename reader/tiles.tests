import random

fn Photo.at(self, x: Int, y: Int) -> Int { Int(@pixels[y * @width + x]) }

fn plain_halve(picture: Photo) -> Photo {
  var pixels = List<u8>()
  for y in 0..picture.height - 1 by 2 {
    for x in 0..picture.width - 1 by 2 {
      upper = picture.at(x, y) + picture.at(x + 1, y)
      pixels.push(u8((upper + picture.at(x, y + 1) + picture.at(x + 1, y + 1) + 2) / 4))
    }
  }

  Photo(picture.width / 2, picture.height / 2, pixels)
}

fn plain_tile(picture: Photo, left: Int, top: Int) -> Tile {
  var xx = 0, yy = 0, xy = 0
  for y in top..top + 16 by 2 {
    for x in left..left + 16 {
      var dx = 0, dy = 0
      for (offset, weight) in [(-1, 3), (0, 10), (1, 3)] {
        dx += weight * (picture.at(x + 1, y + offset) - picture.at(x - 1, y + offset))
        dy += weight * (picture.at(x + offset, y + 1) - picture.at(x + offset, y - 1))
      }

      (xx, yy, xy) = (xx + dx * dx, yy + dy * dy, xy + dx * dy)
    }
  }

  Tile { xx: i32(xx), yy: i32(yy), xy: i32(xy) }
}

fn plain_tiles(picture: Photo) -> List<Tile> {
  var tiles = List<Tile>()
  for top in 1..picture.height - 16 by 16 {
    for left in 1..picture.width - 16 by 16 { tiles.push(plain_tile(picture, left, top)) }
  }

  tiles
}

type Side = Int where 0 <= it <= 100

test "the vector passes agree with plain ones" (width: Side, height: Side, seed: Int) {
  var rng = random.new(seed)
  picture = Photo(width, height, rng.bytes(width * height))
  expect halve(picture) == plain_halve(picture)
  expect measure(picture).tiles == plain_tiles(picture)
}

test "the strongest edges that there can be don't overflow" {
  (right, down) = each((1, 0), (0, 1), (1, 1), (3, 1))
  pixels = List.filled_by(18 * 18, at => u8((at % 18 * right + at / 18 * down) / 2 % 2 * 255))
  expect measure(Photo(18, 18, pixels)).tiles == plain_tiles(Photo(18, 18, pixels))
}
