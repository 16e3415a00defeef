// Finds where a label may be, by joining nearby tiles whose edges are strong and face one way.

import masks
import ./tensors { tile_size }
import ./tiles { Grid, Tile }
import ./vector { Vector }

// The cosine of twice the angle by which a tile may differ from its area. That's 22 degrees, since
// perspective makes a label's bars fan out.
const min_agreement = 0.72

// Tiles this far apart are still joined, so that an area can span a thin smudge.
const max_gap = 2

const min_tiles = 6

pub data Area {
  // The centers of its tiles.
  centers: List<Vector>,
  // The unit vector that crosses its stripes at a right angle.
  across: Vector,
}

// The striped tiles that no area has yet.
type Unclaimed {
  // A bit for each tile, in rows of `stride` with a border of `max_gap` that's always clear.
  stride: Size,
  words: List<u64>,
  // Which bits were set at first, and how many came before each word. They find a bit's tile.
  striped: List<u64>,
  counts: List<Size>,
}

const reach = 2 * max_gap + 1

fn Unclaimed.of(grid: Grid) -> Unclaimed {
  stride = grid.columns + 2 * max_gap
  var words = List.filled((grid.rows + 2 * max_gap) * stride / 64 + 2, u64(0))
  for tile in grid.striped {
    at = bit_of(tile, stride)
    words[at >> 6] |= u64(1) << (at & 63)
  }

  var counts = List.filled(words.size, Size(0))
  for at in 1..words.size { counts[at] = counts[at - 1] + words[at - 1].count_ones() }
  Unclaimed { stride, words: copy words, striped: words, counts }
}

inline fn bit_of(tile: Tile, stride: Size) -> Int {
  (Int(tile.row) + max_gap) * stride + Int(tile.column) + max_gap
}

inline fn Unclaimed.has(self, at: Int) -> Bool { (@words[at >> 6] >> (at & 63)) & 1 == 1 }

inline fn Unclaimed.remove(edit self, at: Int) { @words[at >> 6] &= ~(u64(1) << (at & 63)) }

// Where this bit's tile is in the grid's list.
inline fn Unclaimed.rank(self, at: Int) -> Int {
  @counts[at >> 6] + (@striped[at >> 6] & ((u64(1) << (at & 63)) - 1)).count_ones()
}

// Returns the square of bits whose top left is `corner`, with a byte for each row.
inline fn Unclaimed.square(self, corner: Int) -> u64 {
  var bits: u64 = 0
  for y in 0..reach {
    at = corner + y * @stride
    (low, high) = (@words[at >> 6], @words[(at >> 6) + 1])
    row = (low >> (at & 63)) | ((high <<% 1) <<% (63 - (at & 63)))
    bits |= (row & ((1 << reach) - 1)) << (8 * y)
  }

  bits
}

pub fn find(grid: Grid) -> List<Area> {
  var unclaimed = Unclaimed.of(grid), areas = List<Area>(), members = List<Int>()
  stride = unclaimed.stride
  for seed, first in grid.striped {
    if not unclaimed.has(bit_of(first, stride)) { continue }
    unclaimed.remove(bit_of(first, stride))
    members.clear()
    members.push(seed)

    var total = first.facing, next = 0
    while next < members.size {
      corner = bit_of(grid.striped[members[next]], stride) - max_gap * stride - max_gap
      needed = min_agreement * total.length()
      var joined = Vector { x: 0.0, y: 0.0 }, nearby = unclaimed.square(corner)
      while nearby != 0 {
        k = masks.first_set_bit(nearby)
        nearby = masks.clear_first_set_bit(nearby)
        at = corner + (k >> 3) * stride + (k & 7)
        other = unclaimed.rank(at)
        if grid.striped[other].facing.dot(total) >= needed {
          joined = joined.plus(grid.striped[other].facing)
          unclaimed.remove(at)
          members.push(other)
        }
      }

      total = total.plus(joined)
      next += 1
    }

    if members.size >= min_tiles {
      angle = total.y.atan2(total.x) / 2.0
      centers = members.map(at => center_of(grid.striped[at]))
      areas.push(Area { centers, across: Vector { x: angle.cos(), y: angle.sin() } })
    }
  }

  areas
}

fn center_of(tile: Tile) -> Vector {
  Vector { x: (F64(tile.column) + 0.5) * F64(tile_size), y: (F64(tile.row) + 0.5) * F64(tile_size) }
}

// How far the area's long axis moves along the stripes for each pixel that it moves across them.
// It's 0 for a label that faces the camera, but a slant shears the label, and scan lines have to
// follow.
pub fn Area.shear(self) -> F64 {
  along = @across.quarter_turn()
  mean = @centers.sum(center => center.dot(@across)) / F64(@centers.size)
  spread = @centers.sum(center => (center.dot(@across) - mean).powi(2))
  lean = @centers.sum(center => (center.dot(@across) - mean) * center.dot(along))

  // The 1 is for tiles that lie along a single stripe, and so have no spread.
  lean / (spread + 1.0)
}

// Returns the least and the greatest product of a tile's center with `axis`.
pub fn Area.extent(self, axis: Vector) -> (F64, F64) {
  var low = F64.infinity(), high = -F64.infinity()
  for center in @centers {
    (low, high) = (min(low, center.dot(axis)), max(high, center.dot(axis)))
  }

  (low, high)
}
