// Finds where a label may be, by joining nearby tiles whose edges are strong and face one way.

import masks
import ./layer { max_side }
import ./tensors { tile_size }
import ./tiles { Grid, Tile }
import ./vector { Vector }

// The cosine of twice the angle by which a tile may differ from its area. That's 22 degrees, since
// perspective makes a label's bars fan out.
const min_agreement = 0.72

// Tiles this far apart are still joined, so that an area can span a thin smudge.
const max_gap = 2

const min_tiles = 6

// The tiles of the smallest label that can be read span more pixels than this.
const min_label_length = 150.0

pub data Area {
  // The centers of its tiles.
  centers: List<Vector>,
  // The unit vector that crosses its stripes at a right angle.
  across: Vector,
}

// The striped tiles that no area has yet.
type Unclaimed {
  // A bit for each tile, in rows of `stride` with a border of `max_gap` that's always clear.
  stride: Stride,
  words: List<u64>,
  // Which bits were set at first, and how many came before each word. They find a bit's tile.
  striped: List<u64>,
  counts: List<Size>,
}
  claim @words.size == @striped.size and @counts.size == @striped.size
  claim every word in 0..@words.size { is_subset(@words[word], @striped[word]) }

spec fn is_subset(some_bits: u64, all: u64) -> Bool {
  every k in 0..64 {
    if has_bit(some_bits, k) { has_bit(all, k) }
  }
}

type Stride = Int where 2 * max_gap <= it <= max_side + 2 * max_gap

const reach = 2 * max_gap + 1

// Whether it has a bit for each of the grid's places, and no more are set than the grid has tiles.
spec fn Unclaimed.is_for(self, grid: Grid) -> Bool {
  @stride == grid.columns + 2 * max_gap
    and @striped.size == (grid.rows + 2 * max_gap) * @stride / 64 + 2
    and @counts.size == @striped.size
    and every word in 0..@striped.size {
      @counts[word] + @striped[word].count_ones() <= grid.striped.size
    }
}

spec fn count_bits(words: [u64]) -> Int { words.sum(word => word.count_ones()) }

fn Unclaimed.of(grid: Grid) -> Unclaimed {
  claim result.is_for(grid)

  stride = grid.columns + 2 * max_gap
  var words = List.filled((grid.rows + 2 * max_gap) * stride / 64 + 2, u64(0))
  for done, tile in grid.striped {
    invariant count_bits(words) <= done

    at = bit_of(tile, grid)
    words[at >> 6] = with_bit(words[at >> 6], at & 63)
  }

  var counts = List.filled(words.size, Size(0))
  for at in 1..words.size {
    invariant every word in 0..at { counts[word] == count_bits(words[..word]) }

    counts[at] = counts[at - 1] + words[at - 1].count_ones()
  }

  Unclaimed { stride, words: copy words, striped: words, counts }
}

inline fn with_bit(word: u64, bit: Int) -> u64 {
  require 0 <= bit < 64

  claim result.count_ones() <= word.count_ones() + 1

  word | (u64(1) << bit)
}

inline fn bit_of(tile: Tile, grid: Grid) -> Int {
  proved require tile.column < grid.columns, tile.row < grid.rows

  spec stride = grid.columns + 2 * max_gap
  claim max_gap * stride + max_gap <= result < (grid.rows + max_gap) * stride - max_gap

  (Int(tile.row) + max_gap) * (grid.columns + 2 * max_gap) + Int(tile.column) + max_gap
}

inline fn Unclaimed.has(self, at: Int) -> Bool { (@words[at >> 6] >> (at & 63)) & 1 == 1 }

inline fn Unclaimed.remove(edit self, at: Int) {
  proved require 0 <= at, at >> 6 < @words.size

  claim @stride == old @stride and @striped == old @striped and @counts == old @counts

  @words[at >> 6] = without_bit(@words[at >> 6], at & 63)
}

inline fn without_bit(word: u64, bit: Int) -> u64 {
  require 0 <= bit < 64

  claim is_subset(result, word)

  word & ~(u64(1) << bit)
}

// Whether this bit was set at first.
spec fn Unclaimed.is_tile(self, at: Int) -> Bool {
  0 <= at and at >> 6 < @striped.size and (@striped[at >> 6] >> (at & 63)) & 1 == 1
}

// Where this bit's tile is in the grid's list.
inline fn Unclaimed.rank(self, at: Int) -> Int {
  proved require @is_tile(at)

  claim 0 <= result < @counts[at >> 6] + @striped[at >> 6].count_ones()

  @counts[at >> 6] + count_below(@striped[at >> 6], at & 63)
}

inline fn count_below(word: u64, bit: Int) -> Int {
  require 0 <= bit < 64

  claim 0 <= result <= 64 and if (word >> bit) & 1 == 1 { result < word.count_ones() }

  (word & ((u64(1) << bit) - 1)).count_ones()
}

// Returns the square of bits whose top left is `corner`, with a byte for each row.
inline fn Unclaimed.square(self, corner: Int) -> u64 {
  proved require 0 <= corner, (corner + (reach - 1) * @stride) / 64 + 1 < @words.size

  claim every k in 0..64 {
    if has_bit(result, k) { @is_tile(corner + (k >> 3) * @stride + (k & 7)) }
  }

  var bits: u64 = 0
  for y in 0..reach {
    row = @row_from(corner + y * @stride)
    bits = with_row(bits, row, y)
  }

  bits
}

inline fn Unclaimed.row_from(self, at: Int) -> u64 {
  proved require 0 <= at, at / 64 + 1 < @words.size

  claim every k in 0..64 {
    if has_bit(result, k) { @is_tile(at + k) }
  }

  row = join(@words[at >> 6], @words[(at >> 6) + 1], at & 63)

  row
}

// Returns the 64 bits of two words that start at `shift`.
inline fn join(low: u64, high: u64, shift: Int) -> u64 {
  require 0 <= shift < 64

  claim every k in 0..64 {
    has_bit(result, k)
      == if shift + k < 64 { has_bit(low, shift + k) } else { has_bit(high, shift + k - 64) }
  }

  (low >> shift) | ((high <<% 1) <<% (63 - shift))
}

inline fn with_row(bits: u64, row: u64, y: Int) -> u64 {
  require 0 <= y < reach

  claim every k in 0..64 {
    if has_bit(result, k) { has_bit(bits, k) or k >> 3 == y and has_bit(row, k & 7) }
  }

  bits | ((row & ((1 << reach) - 1)) << (8 * y))
}

// Returns the tiles of each area.
pub fn find(grid: Grid) -> List<List<Tile>> {
  var unclaimed = Unclaimed.of(grid), groups = List<List<Tile>>(), members = List<Int>()
  stride = unclaimed.stride
  for seed, first in grid.striped {
    invariant unclaimed.is_for(grid)

    if not unclaimed.has(bit_of(first, grid)) { continue }
    unclaimed.remove(bit_of(first, grid))
    members.clear()
    members.push(seed)

    // A tile only joins once.
    var total = first.facing
    for next in 0..grid.striped.size {
      invariant unclaimed.is_for(grid)
        and every member in members { 0 <= member < grid.striped.size }

      if next >= members.size { break }
      corner = bit_of(grid.striped[members[next]], grid) - max_gap * stride - max_gap
      needed = min_agreement * total.length()
      var joined = Vector { x: 0.0, y: 0.0 }, nearby = unclaimed.square(corner)
      while nearby != 0 {
        invariant unclaimed.is_for(grid)
          and every member in members { 0 <= member < grid.striped.size }
        invariant every k in 0..64 {
          if has_bit(nearby, k) { unclaimed.is_tile(corner + (k >> 3) * stride + (k & 7)) }
        }

        k = masks.first_set_bit(nearby)
        nearby = masks.clear_first_set_bit(nearby)
        at = corner + (k >> 3) * stride + (k & 7)
        other = unclaimed.rank(at)
        if grid.striped[other].facing.dot(total) >= needed {
          joined = joined.plus(grid.striped[other].facing)
          unclaimed.remove(at)
          members.push(other)
        }
      }

      total = total.plus(joined)
    }

    if members.size >= min_tiles { groups.push(members.map(at => grid.striped[at])) }
  }

  groups
}

pub fn Area.of(group: [Tile]) -> Area {
  angle = group.sum(tile => tile.facing.y).atan2(group.sum(tile => tile.facing.x)) / 2.0
  Area { centers: group.map(center_of), across: Vector { x: angle.cos(), y: angle.sin() } }
}

fn center_of(tile: Tile) -> Vector {
  Vector { x: (F64(tile.column) + 0.5) * F64(tile_size), y: (F64(tile.row) + 0.5) * F64(tile_size) }
}

// How far the area's long axis moves along the stripes for each pixel that it moves across them.
// It's 0 for a label that faces the camera, but a slant shears the label, and scan lines have to
// follow.
pub fn Area.shear(self) -> F64 {
  along = @across.quarter_turn()
  mean = @centers.sum(center => center.dot(@across)) / F64(@centers.size)
  spread = @centers.sum(center => (center.dot(@across) - mean).powi(2))
  lean = @centers.sum(center => (center.dot(@across) - mean) * center.dot(along))

  // The 1 is for tiles that lie along a single stripe, and so have no spread.
  lean / (spread + 1.0)
}

// How far it goes across its stripes, in pixels.
pub fn Area.length(self) -> F64 {
  (first, last) = @extent(@across)
  last - first
}

// Whether it's long enough for a whole label, as a lone edge isn't.
pub fn Area.could_hold_label(self) -> Bool { @length() > min_label_length }

// Returns the least and the greatest product of a tile's center with `axis`.
pub fn Area.extent(self, axis: Vector) -> (F64, F64) {
  var low = F64.infinity(), high = -F64.infinity()
  for center in @centers {
    (low, high) = (min(low, center.dot(axis)), max(high, center.dot(axis)))
  }

  (low, high)
}
