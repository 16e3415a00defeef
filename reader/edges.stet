// Filters a scan line's gray levels, in vectors, to find the boundaries between bars and spaces.

import masks
import ./levels { Level }

// The weights of the differences between the levels that are one and two samples to each side. The
// sharp filter parts narrow stripes, and the smooth one stands more noise.
pub table Filter | near: i16 | far: i16 {
  sharp          | 8         | 0
  smooth         | 4         | 3
}

const reach = 2
const block_size = 16

// No slope under this is an edge. It's about that of a step of four gray levels.
const min_slope = 160

// Keeps its buffers from one line to the next.
pub type EdgeFinder {
  // A block of zeros comes before and after the line's own slopes.
  slopes: List<i16> = [],
  // The steepest slope in each block.
  peaks: List<i16> = [],
  // Where each bar starts and ends, in samples.
  pub readonly edges: List<F64> = [],
}

pub fn EdgeFinder.new() -> EdgeFinder { EdgeFinder {} }

// Sets `edges` to those of a line.
pub fn EdgeFinder.run(edit self, levels: [Level], filter: Filter) {
  @edges.clear()
  count = levels.size - 2 * reach
  if count <= 0 { return }

  @slopes.clear()
  @slopes.grow_to(count.round_up(block_size) + 2 * block_size, 0)
  differentiate(levels, filter, edit @slopes[block_size..block_size + count])
  measure_blocks(@slopes, edit @peaks)
  pick_edges(@slopes, @peaks, edit @edges)
}

// The weights' sizes add up to no more than 10, so a slope fits in an i16 and nothing wraps.
simd fn differentiate(levels: [Level], filter: Filter, edit slopes: [i16]) {
  require levels.size == slopes.size + 2 * reach

  (near, far) = (filter.near, filter.far)
  for at in 0..slopes.size {
    slopes[at] = near *% (levels[at + 3] - levels[at + 1]) +% far *% (levels[at + 4] - levels[at])
  }
}

simd fn measure_blocks(slopes: [i16], edit peaks: List<i16>) {
  peaks.clear()
  for block in 0..slopes.size / block_size {
    row = slopes[block * block_size..(block + 1) * block_size]
    var peak: i16 = 0
    for k in 0..block_size { peak = max(peak, max(row[k], 0 -% row[k])) }
    peaks.push(peak)
  }
}

// An edge is a slope that's steeper than its neighbors, and isn't dwarfed by any nearby. Judging it
// by what's nearby lets the light change along the line.
simd fn pick_edges(slopes: [i16], peaks: [i16], edit edges: List<F64>) {
  var last_slope: i16 = 0
  for block in 1..peaks.size - 1 {
    needed = max(max(peaks[block - 1], max(peaks[block], peaks[block + 1])) / 6, min_slope)
    if peaks[block] < needed { continue }

    row = slopes[block * block_size - 1..(block + 1) * block_size + 1]
    var found = u64(masks.bitmask_x16(k => is_edge(row[k], row[k + 1], row[k + 2], needed)))
    while found != 0 {
      k = masks.first_set_bit(found)
      found = masks.clear_first_set_bit(found)
      slope = row[k + 1]
      position = F64((block - 1) * block_size + k + reach) + summit(row[k], slope, row[k + 2])

      // Bars and spaces take turns, so of two edges in a row that go the same way, the steeper
      // wins.
      if (slope < 0) == (edges.size % 2 == 0) {
        edges.push(position)
        last_slope = slope
      } else if slope.abs() > last_slope.abs() and edges.size > 0 {
        edges[edges.size - 1] = position
        last_slope = slope
      }
    }
  }

  edges.truncate(edges.size / 2 * 2)  // A bar that runs off the line is no use.
}

inline fn is_edge(before: i16, slope: i16, after: i16, needed: i16) -> Bool {
  rises = (slope >= needed) & (slope > before) & (slope >= after)
  falls = (slope <= 0 -% needed) & (slope < before) & (slope <= after)
  rises | falls
}

// Where the parabola through three slopes is steepest, as an offset from the middle one.
inline fn summit(before: i16, slope: i16, after: i16) -> F64 {
  0.5 * (F64(before) - F64(after)) / (F64(before) - 2.0 * F64(slope) + F64(after))
}
