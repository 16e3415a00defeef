// Filters a scan line's gray levels, in vectors, to find the boundaries between bars and spaces.

import masks
import ./interpolate { Level }

// The weights of the differences between the levels that are one and two samples to each side. The
// sharp filter parts narrow stripes, and the smooth one stands more noise.
pub table Filter | near: i16 | far: i16 {
  sharp          | 8         | 0
  smooth         | 4         | 3
}

const reach = 2

// An edge is judged against the steepest slope in its block, and in the block to each side.
const block_size = 16

// No slope under this is an edge. It's about that of a step of four gray levels.
const min_slope = 160

// How many zeros come before and after the slopes, so that whole vectors can be loaded anywhere.
const pad = 32

// Summits are listed this many at a time, which leaves few branches to predict.
const batch = 6

// A buffer grows by this much more than it has to, since the next line is much like the last.
const headroom = 64

// How many infinities `fenced` has after a line's edges.
pub const fence_size = 24

// Keeps its buffers from one line to the next. They only grow, and their ends hold leftovers.
pub type EdgeFinder {
  slopes: List<i16> = [],
  // For each slope, the steepest in its block.
  peaks: List<i16> = [],
  // A summit is a slope that's steeper than its neighbors. There's a bit here for each slope.
  marks: List<u64> = [],
  // Each summit's sample, and the four slopes from the one before it.
  samples: List<u32> = [],
  summits: List<i16> = [],
  // The summits' own slopes, side by side.
  heights: List<i16> = [],
  positions: List<F64> = [],
  count: Size = 0,
}
  claim @peaks.size == @slopes.size and @marks.size == @slopes.size / 64
  claim @summits.size == 4 * @samples.size
  claim @heights.size == @samples.size and @positions.size == @samples.size

// Whether it has been given a line.
pub fn EdgeFinder.has_run(self) -> Bool { 1 + @count + fence_size <= @positions.size }

pub fn EdgeFinder.new() -> EdgeFinder { EdgeFinder {} }

// Where each bar of the last line starts and ends, in samples.
pub fn EdgeFinder.edges(self) -> [F64] {
  require @has_run()

  @positions[1..1 + @count]
}

// The same, with minus infinity before them, and infinities after.
pub fn EdgeFinder.fenced(self) -> [F64] {
  require @has_run()

  claim result.size > fence_size

  @positions[..1 + @count + fence_size]
}

// Finds the edges of a line.
pub fn EdgeFinder.run(edit self, levels: [Level], filter: Filter) {
  require levels.size <= 1 << 30

  claim @has_run()

  size = max(levels.size - 2 * reach, 0).round_up(64) + 2 * pad
  if @slopes.size < size {
    @slopes.grow_to(size + headroom, 0)
    @peaks.grow_to(size + headroom, 0)
    @marks.grow_to((size + headroom) / 64, 0)
  }

  edit marks = @marks[..size / 64 - 1]
  differentiate(levels, filter, edit @slopes[..size], edit @peaks[..size])
  found = mark_summits(@slopes[..size], @peaks[..size], edit marks)

  room = found.round_up(32) + 2 * pad
  if @samples.size < room {
    @samples.grow_to(room + headroom, 0)
    @summits.grow_to(4 * (room + headroom), 0)
    @heights.grow_to(room + headroom, 0)
    @positions.grow_to(room + headroom, 0.0)
  }

  list_summits(@slopes[..size], marks, edit @samples, edit @summits)
  @count = pick_edges(found, @samples, @summits, edit @heights, edit @positions)
}

// Leaves the first `pad` slopes and peaks as the zeros that they are.
simd fn differentiate(levels: [Level], filter: Filter, edit slopes: [i16], edit peaks: [i16]) {
  require peaks.size == slopes.size, slopes.size % 32 == 0
  require slopes.size >= max(levels.size - 2 * reach, 0) + 2 * pad

  var at: Size = 0
  while at + 36 <= levels.size {
    found = slopes_of(levels[at..at + 36], filter)
    store(found, edit slopes[pad + at..pad + at + 32])
    store(block_peaks(found), edit peaks[pad + at..pad + at + 32])
    at += 32
  }

  // The rest is the end of a vector that stops where the line does, moved down to its start.
  rest = max(levels.size - 2 * reach - at, 0)
  var last = [i16(0); 32]
  if at > 0 {
    found = slopes_of(levels[levels.size - 36..], filter)
    for k in 0..32 {
      from = u16(k) +% u16.wrap(32 - rest)
      last[k] = if from < 32 { found[Int(from & 31)] } else { 0 }
    }
  } else {
    var found = [i16(0); 32]
    for k in 0..rest { found[k] = slope_at(levels, k, filter) }
    last = found
  }

  store(last, edit slopes[pad + at..pad + at + 32])
  store(block_peaks(last), edit peaks[pad + at..pad + at + 32])
  for start in pad + at + 32..slopes.size by 32 {
    store([0; 32], edit slopes[start..start + 32])
    store([0; 32], edit peaks[start..start + 32])
  }
}

inline fn slopes_of(levels: [Level], filter: Filter) -> [i16; 32] {
  require levels.size == 36

  var slopes = [i16(0); 32]
  for k in 0..32 { slopes[k] = slope_at(levels, k, filter) }
  slopes
}

// The weights' sizes add up to no more than 10, so a slope fits in an i16 and nothing wraps.
inline fn slope_at(levels: [Level], at: Size, filter: Filter) -> i16 {
  require at + 2 * reach < levels.size

  filter.near *% (levels[at + 3] - levels[at + 1]) +% filter.far *% (levels[at + 4] - levels[at])
}

inline fn store(row: [i16; 32], edit to: [i16]) {
  require to.size == 32

  for k in 0..32 { to[k] = row[k] }
}

inline fn block_peaks(slopes: [i16; 32]) -> [i16; 32] {
  var peaks = [i16(0); 32]
  for k in 0..32 { peaks[k] = max(slopes[k], 0 -% slopes[k]) }
  for round in 0..4 {
    var others = [i16(0); 32]
    for k in 0..32 { others[k] = peaks[k ^ (1 << round)] }
    for k in 0..32 { peaks[k] = max(peaks[k], others[k]) }
  }

  peaks
}

spec fn count_bits(words: [u64]) -> Int { words.sum(word => word.count_ones()) }

// Marks the slopes that are steeper than their neighbors, and aren't dwarfed by any nearby. Judging
// them by what's nearby lets the light change along the line. Returns how many there are.
simd fn mark_summits(slopes: [i16], peaks: [i16], edit marks: [u64]) -> Size {
  require peaks.size == slopes.size, slopes.size == 64 * marks.size + 2 * pad

  claim result == count_bits(marks) and result <= 64 * marks.size

  var count: Size = 0
  for word in 0..marks.size {
    invariant count == count_bits(marks[..word]) and count <= 64 * word

    at = pad + 64 * word
    (row, nearby) = (slopes[at - 1..at + 65], peaks[at - block_size..at + 64 + block_size])
    marks[word] =
      u64(summit_mask(row[..34], nearby[..64])) | (u64(summit_mask(row[32..], nearby[32..])) << 32)
    count += marks[word].count_ones()
  }

  count
}

simd fn list_summits(slopes: [i16], marks: [u64], edit samples: [u32], edit summits: [i16]) {
  require slopes.size == 64 * marks.size + 2 * pad, summits.size == 4 * samples.size
  proved require count_bits(marks) + batch <= samples.size, marks.size <= 1 << 25

  var count: Size = 0
  for word in 0..marks.size {
    invariant count == count_bits(marks[..word])

    row = slopes[pad + 64 * word - 1..pad + 64 * word + 67]
    first = u32(64 * word + reach)
    var found = marks[word]

    // A batch's spare places are written over by the next word's.
    end = count + found.count_ones()
    while count < end {
      edit some_samples = samples[count..count + batch]
      edit some_summits = summits[4 * count..4 * (count + batch)]
      for j in 0..batch {
        k = masks.first_set_bit(found)
        found = masks.clear_first_set_bit(found)
        some_samples[j] = first +% u32(k)
        some_summits[4 * j..4 * j + 4].copy_from(row[k..k + 4])
      }

      count += batch
    }

    count = end
  }
}

inline fn summit_mask(row: [i16], peaks: [i16]) -> u32 {
  require row.size == 34, peaks.size == 64

  var needed = [i16(0); 32]
  for k in 0..32 {
    peak = u16.wrap(max(peaks[k], max(peaks[k + block_size], peaks[k + 2 * block_size])))
    needed[k] = max(i16(peak / 6), min_slope)
  }

  masks.bitmask_x32(k => {
    (before, slope, after) = (row[k], row[k + 1], row[k + 2])
    rises = slope >= max(needed[k], max(before +% 1, after))
    falls = slope <= min(0 -% needed[k], min(before -% 1, after))
    rises | falls
  })
}

// Bars and spaces take turns, so of several summits in a row that go the same way, only the first
// of the steepest is an edge. Writes the edges as `fenced` has them, and returns their number.
simd fn pick_edges(
  count: Size,
  samples: [u32],
  summits: [i16],
  edit heights: [i16],
  edit positions: [F64],
) -> Size {
  require (count + 31) / 32 * 32 + 2 * pad <= samples.size, summits.size == 4 * samples.size
  require heights.size == samples.size, positions.size == samples.size

  claim result <= count.round_up(32)

  for at in 0..count by 32 {
    row = summits[4 * at..4 * at + 128]
    left = i16(min(count - at, 32))
    var found = [i16(0); 32]
    for k in 0..32 { found[k] = row[4 * k + 1] }
    for k in 0..32 {
      found[k] = if i16(k) < left { found[k] } else { 0 }
    }

    store(found, edit heights[pad + at..pad + at + 32])
  }

  end = pad + count.round_up(32)
  store([0; 32], edit heights[end..end + 32])

  // A line that starts inside a bar has its first edge written where the fence goes.
  var next: Size = Int(count == 0 or summits[1] < 0)
  for block in 0..count.ceil_div(32) {
    at = 32 * block
    winners = steepest_of_runs(heights, pad + at)
    (some_samples, some_summits) = (samples[at..at + 32], summits[4 * at..4 * at + 128])
    edit out = positions[next..next + 32]
    var written = 0
    for part in 0..4 {
      var found = [0.0; 8]
      for k in 0..8 {
        j = 8 * part + k
        found[k] = F64(some_samples[j])
          + offset(some_summits[4 * j], some_summits[4 * j + 1], some_summits[4 * j + 2])
      }

      mask = u8.wrap(winners >> (8 * part))
      order = set_bits[Int(mask)]
      var packed = [0.0; 8]
      for k in 0..8 { packed[k] = found[Int(order[k] & 7)] }
      edit to = out[written..written + 8]
      for k in 0..8 { to[k] = packed[k] }
      written += mask.count_ones()
    }

    next += written
  }

  edge_count = (next - 1) / 2 * 2  // A bar that runs off the line is no use.
  positions[0] = -F64.infinity()
  positions[1 + edge_count..1 + edge_count + fence_size].fill(F64.infinity())
  edge_count
}

// Returns a bit for each of 32 heights that no other in its run beats. Zeros end the first and the
// last run. Each looks further to both sides, until it's beaten or has seen all of its run.
inline fn steepest_of_runs(heights: [i16], at: Size) -> u32 {
  row = heights[at..at + 32]
  var signs = [i16(0); 32], own = [i16(0); 32]
  for k in 0..32 { signs[k] = (row[k] >> 15) | 1 }
  for k in 0..32 { own[k] = row[k] *% signs[k] }

  var winners = masks.bitmask_x32(k => own[k] > 0)
  var goes_back = winners, goes_on = winners
  for distance in 1..heights.size {
    if distance > 3 and winners & (goes_back | goes_on) == 0 { break }

    // Once a side's runs have all ended, it doesn't matter what's loaded there.
    (back, on) = (max(at - distance, 0), min(at + distance, heights.size - 32))
    (earlier, later) = (heights[back..back + 32], heights[on..on + 32])
    goes_back &= masks.bitmask_x32(k => earlier[k] *% signs[k] > 0)
    goes_on &= masks.bitmask_x32(k => later[k] *% signs[k] > 0)
    winners &= ~(goes_back & masks.bitmask_x32(k => earlier[k] *% signs[k] >= own[k]))
    winners &= ~(goes_on & masks.bitmask_x32(k => later[k] *% signs[k] > own[k]))
  }

  winners
}

// Where the parabola through three slopes is steepest, as an offset from the middle one.
inline fn offset(before: i16, slope: i16, after: i16) -> F64 {
  0.5 * F64(i32(before) - i32(after)) / F64(i32(before) + i32(after) - 2 * i32(slope))
}

// For each byte, the places of its set bits.
const set_bits: [[u8; 8]; 256] = list_set_bits()

fn list_set_bits() -> [[u8; 8]; 256] {
  var places: [[u8; 8]; 256] = [[0; 8]; 256]
  for byte in 0..256 {
    var count = 0
    for bit in 0..8 {
      if (byte >> bit) & 1 == 1 {
        places[byte][count] = u8(bit)
        count += 1
      }
    }
  }

  places
}
