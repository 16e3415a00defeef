// Cuts a group of tiles into pieces that could each be one label.
//
// Labels that are close together share a group if their bars face the same way, though their
// lengths may run quite differently. Each is convex, so a straight cut can part any two.

import math { pi }
import ./tiles { Tile }
import ./vector { Vector }

// A cut has to leave at most this share of a group's footprint.
const max_left = 0.85

// That's enough for a huddle of several labels.
const max_rounds = 4

// Returns no pieces if the group is already in one.
pub fn of(group: [Tile]) -> List<List<Tile>> {
  var done = List<List<Tile>>(), open = halves(group)
  for _ in 1..max_rounds {
    for piece in take open.take() {
      smaller = halves(piece)
      if smaller.is_empty() { done.push(piece) } else { open.append(smaller) }
    }
  }

  done + open
}

// Two of the smallest labels that can be read have more tiles than this.
const min_tiles = 80

// Cuts are tried in a few directions, on a sample of the tiles.
const direction_count = 6
const sample_size = 64

// Returns what's on each side of the best cut, or nothing if none is worth making.
fn halves(group: [Tile]) -> List<List<Tile>> {
  if group.size < min_tiles { return [] }

  var sampled = List<Tile>(), whole = Spread {}
  for at in 0..group.size by group.size / sample_size {
    sampled.push(group[at])
    whole = whole.plus(Spread.of(group[at]))
  }

  // No cut leaves much less than the tiles themselves.
  limit = max_left * whole.footprint()
  if F64(group.size) >= limit { return [] }

  cuts = List.filled_by(direction_count, at => {
    angle = pi * F64(at) / F64(direction_count)
    best_cut(sampled, Vector { x: angle.cos(), y: angle.sin() }, whole)
  })

  some(cut) = cuts.min_by(one => one.footprint) else return []
  if not (cut.footprint < limit) { return [] }
  [true, false].map(side => group.filter(tile => (cut.bands.index_of(tile) <= cut.last) == side))
}

// It parts the bands up to `last` from the rest. `footprint` is the sum of the two sides'.
type Cut { bands: Bands, last: Int, footprint: F64 }

fn best_cut(group: [Tile], direction: Vector, whole: Spread) -> Cut {
  bands = whole.bands(direction)
  var spreads = [Spread {}; band_count]
  for tile in group {
    at = bands.index_of(tile)
    spreads[at] = spreads[at].plus(Spread.of(tile))
  }

  var best = Cut { bands, last: 0, footprint: F64.infinity() }, before = Spread {}
  for last, spread in spreads {
    if spread.count == 0.0 { continue }
    before = before.plus(spread)
    footprint = before.footprint() + whole.plus(before, -1.0).footprint()
    if footprint < best.footprint { best = Cut { bands, last, footprint } }
  }

  best
}

const band_count = 24

// Parallel strips, between any two of which a cut may go. The outermost have no outer edge.
type Bands { per_tile: Vector, at_origin: F64 }

fn Bands.index_of(self, tile: Tile) -> Int {
  claim 0 <= result < band_count

  (@at_origin + position(tile).dot(@per_tile)).to_int_clamped(0, band_count - 1)
}

fn position(tile: Tile) -> Vector { Vector { x: F64(tile.column), y: F64(tile.row) } }

// Sums over the positions of some tiles.
type Spread {
  count: F64 = 0.0,
  x: F64 = 0.0,
  y: F64 = 0.0,
  xx: F64 = 0.0,
  xy: F64 = 0.0,
  yy: F64 = 0.0,
}

fn Spread.of(tile: Tile) -> Spread {
  Vector { x, y } = position(tile)
  Spread { count: 1.0, x, y, xx: x * x, xy: x * y, yy: y * y }
}

fn Spread.plus(self, other: Spread, times: F64 = 1.0) -> Spread {
  Spread {
    count: @count + times * other.count,
    x: @x + times * other.x,
    y: @y + times * other.y,
    xx: @xx + times * other.xx,
    xy: @xy + times * other.xy,
    yy: @yy + times * other.yy,
  }
}

// Returns the variances in x and in y, and the covariance. One tile's own variance is a twelfth.
fn Spread.variances(self) -> (F64, F64, F64) {
  (x, y) = (@x / @count, @y / @count)
  (@xx / @count - x * x + 1.0 / 12.0, @yy / @count - y * y + 1.0 / 12.0, @xy / @count - x * y)
}

// How many tiles would fill a parallelogram that's spread as widely. For one label, at any slant,
// that's about how many there are.
fn Spread.footprint(self) -> F64 {
  if @count == 0.0 { return 0.0 }
  (xx, yy, xy) = @variances()
  12.0 * (xx * yy - xy * xy).sqrt()
}

// Returns bands that go two standard deviations to each side of the mean, in this direction.
fn Spread.bands(self, direction: Vector) -> Bands {
  (xx, yy, xy) = @variances()
  Vector { x, y } = direction
  deviation = (xx * x * x + 2.0 * xy * x * y + yy * y * y).sqrt()
  per_tile = direction.times(F64(band_count) / (4.0 * deviation))
  Bands {
    per_tile,
    at_origin: F64(band_count) / 2.0 - per_tile.dot(Vector { x: @x, y: @y }) / @count,
  }
}
