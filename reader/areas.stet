// Finds where a label may be, by joining nearby tiles whose edges are strong and face one way.

import ./tiles { Grid, Tile, tile_size }
import ./vector { Vector }

// The share of a tile's edge energy that has to face one way. Noise alone gives about 0.15.
const min_coherence = 0.45

// The energy that faces one way, which is about that of stripes five gray levels deep.
const min_strength = 130_000.0

// The cosine of twice the angle by which a tile may differ from its area. That's 22 degrees, since
// perspective makes a label's bars fan out.
const min_agreement = 0.72

// Tiles this far apart are still joined, so that an area can span a thin smudge.
const max_gap = 2

const min_tiles = 6

pub data Area {
  // The centers of its tiles.
  centers: List<Vector>,
  // The unit vector that crosses its stripes at a right angle.
  across: Vector,
}

// Returns a unit vector at twice the angle that the tile's edges face, or none if they're weak or
// face many ways. Doubling makes the two sides of a bar agree, so that these can be averaged.
fn facing(tile: Tile) -> Vector? {
  doubled = Vector { x: F64(tile.xx) - F64(tile.yy), y: 2.0 * F64(tile.xy) }
  needed = max(min_strength, min_coherence * (F64(tile.xx) + F64(tile.yy)))
  if doubled.dot(doubled) < needed * needed { return none }
  doubled.times(1.0 / doubled.length())
}

pub fn find(grid: Grid) -> List<Area> {
  var unclaimed = grid.tiles.map(facing), areas = List<Area>(), members = List<Int>()
  for seed in 0..unclaimed.size {
    var total = unclaimed[seed].take() else continue
    members.clear()
    members.push(seed)

    var next = 0
    while next < members.size {
      (column, row) = (members[next] % grid.columns, members[next] / grid.columns)
      needed = min_agreement * total.length()
      var joined = Vector { x: 0.0, y: 0.0 }
      for y in max(row - max_gap, 0)..min(row + max_gap + 1, grid.rows) {
        for x in max(column - max_gap, 0)..min(column + max_gap + 1, grid.columns) {
          at = y * grid.columns + x
          if unclaimed[at] is some(direction) and direction.dot(total) >= needed {
            joined = joined.plus(direction)
            unclaimed[at] = none
            members.push(at)
          }
        }
      }

      total = total.plus(joined)
      next += 1
    }

    if members.size >= min_tiles {
      angle = total.y.atan2(total.x) / 2.0
      centers = members.map(at => center_of(at % grid.columns, at / grid.columns))
      areas.push(Area { centers, across: Vector { x: angle.cos(), y: angle.sin() } })
    }
  }

  areas
}

fn center_of(column: Int, row: Int) -> Vector {
  Vector { x: (F64(column) + 0.5) * F64(tile_size), y: (F64(row) + 0.5) * F64(tile_size) }
}

// How far the area's long axis moves along the stripes for each pixel that it moves across them.
// It's 0 for a label that faces the camera, but a slant shears the label, and scan lines have to
// follow.
pub fn Area.shear(self) -> F64 {
  along = @across.quarter_turn()
  mean = @centers.sum(center => center.dot(@across)) / F64(@centers.size)
  spread = @centers.sum(center => (center.dot(@across) - mean).powi(2))
  lean = @centers.sum(center => (center.dot(@across) - mean) * center.dot(along))

  // The 1 is for tiles that lie along a single stripe, and so have no spread.
  lean / (spread + 1.0)
}

// Returns the least and the greatest product of a tile's center with `axis`.
pub fn Area.extent(self, axis: Vector) -> (F64, F64) {
  var low = F64.infinity(), high = -F64.infinity()
  for center in @centers {
    (low, high) = (min(low, center.dot(axis)), max(high, center.dot(axis)))
  }

  (low, high)
}
