// How symbols are printed as stripes, and how measured stripes are matched to a symbol again.
//
// Widths are in modules, the width of the narrowest stripe. A label is a head guard, nine symbols
// and a tail guard. It starts and ends with a dark bar, and bars and spaces take turns.

import ./number { Number }
import ./symbols { Symbol, encode, place_count, symbol_count }

pub const symbol_modules = 11
pub const symbol_stripes = 6

// Each guard is listed from the outside of the label inward. Its wide bar tells which end it is.
pub const head_guard = [5, 2, 2, 2]
pub const tail_guard = [2, 2, 5, 2, 2]

pub const label_modules = head_guard.sum() + place_count * symbol_modules + tail_guard.sum()

// No label that can be read seems taller than this many modules, however it's slanted.
pub const max_slanted_height = 92.0

pub type Pattern = [Int; symbol_stripes]

// The build checks that each pattern fills a symbol.
type Patterns = List<Pattern>
  where it.size == symbol_count and it.all(pattern => fills_symbol(pattern))

fn fills_symbol(pattern: Pattern) -> Bool {
  pattern.all(width => 1 <= width <= 4) and pattern.sum() == symbol_modules
}

pub const patterns: Patterns = all_patterns()[..symbol_count].list()

// Lists in order the ways to fill a symbol with stripes of one to four modules, of which an odd
// number are dark. That last rule means that moving one edge by a module never makes another
// symbol.
fn all_patterns() -> List<Pattern> {
  var found = List<Pattern>()
  for choice in 0..4096 {
    var pattern: Pattern = [0; symbol_stripes]
    for at in 0..symbol_stripes { pattern[at] = 1 + ((choice >> (10 - 2 * at)) & 3) }
    dark = pattern[0] + pattern[2] + pattern[4]
    if pattern.sum() == symbol_modules and dark % 2 == 1 { found.push(pattern) }
  }

  found
}

// Returns the widths of a label's stripes from left to right, starting with a bar.
pub fn widths(number: Number) -> List<Int> {
  claim result.sum() == label_modules and every width in result { 1 <= width <= 5 }

  var stripes = head_guard.list()
  for place, symbol in encode(number) {
    invariant stripes.sum() == head_guard.sum() + place * symbol_modules
    invariant every width in stripes { 1 <= width <= 5 }

    stripes.extend(patterns[symbol])
  }

  stripes + tail_guard.reversed()
}

// Edges are compared in steps of this fraction of a module.
const steps = 32

type Offset = Int where 0 <= it <= symbol_modules * steps

// The misfit of five errors is five times the sum of their squares, less the square of the sum of
// the first, third and fifth. Ink that has spread, or glare, moves the far edge of all three bars
// alike, so that forgives most of the error that they share.
inline fn misfit(errors: [Offset; 5]) -> Int {
  [a, b, c, d, e] = errors
  5 * (a * a + b * b + c * c + d * d + e * e) - (a + c + e) * (a + c + e)
}

// Multiplied out, the misfit of measured edges from a pattern's is the misfit of each from zero,
// plus a product for each edge. These are the patterns' parts of that, scaled to leave seven bits
// for the symbol. Each word holds two edges, and the last pattern is repeated to fill whole
// vectors.
type Terms { own: [i32; lanes], edges: [[u32; lanes]; 3] }

const lanes = 112
const terms = pattern_terms()

fn pattern_terms() -> Terms {
  var all = Terms { own: [0; lanes], edges: [[0; lanes]; 3] }
  for lane in 0..lanes {
    var offsets: [Offset; 5] = [0; 5]
    for edge in 0..5 {
      offsets[edge] = steps * patterns[min(lane, symbol_count - 1)][..edge + 1].sum()
    }

    [a, b, c, d, e] = offsets
    for at, (low, high) in [(a, b), (c, d), (e, 0)] {
      all.edges[at][lane] = pack(-64 * low, -64 * high)
    }

    all.own[lane] = i32(128 * misfit(offsets) + lane)
  }

  all
}

// The largest misfit that still counts as a symbol, which is about one edge that's out by three
// quarters of a module.
const max_misfit = 3 * steps * steps

// Returns the symbol whose stripes are most like those between these seven edges, or none if they
// are like no symbol. The edges go from the label's head to its tail, and may rise or fall.
pub inline fn match_symbol(edges: [F64; 7]) -> Symbol? {
  scale = F64(symbol_modules * steps) / (edges[6] - edges[0])
  var measured: [Offset; 5] = [0; 5]
  for edge in 0..5 {
    offset = (edges[edge + 1] - edges[0]) * scale + 0.5
    measured[edge] = try offset.to_int(0, symbol_modules * steps)
  }

  best = best_fit(measured) + 128 * misfit(measured)
  if best >> 7 <= max_misfit { Symbol.of(best & 127) } else { none }
}

// Returns the least of the patterns' terms, with the symbol that has it in the low seven bits. No
// sum passes 2^30, so nothing wraps.
inline fn best_fit(measured: [Offset; 5]) -> Int {
  [a, b, c, d, e] = measured
  spread = a + c + e
  factors = [
    pack(20 * a - 4 * spread, 20 * b),
    pack(20 * c - 4 * spread, 20 * d),
    pack(20 * e - 4 * spread, 0),
  ]
  var best = [i32.max_value(); 16]
  for block in 0..lanes / 16 {
    var sums = [i32(0); 16]
    for k in 0..16 { sums[k] = terms.own[16 * block + k] }
    for pair in 0..3 {
      for k in 0..16 {
        sums[k] = sums[k] +% dot(terms.edges[pair][16 * block + k], factors[pair])
      }
    }

    for k in 0..16 { best[k] = min(best[k], sums[k]) }
  }

  var least = i32.max_value()
  for k in 0..16 { least = min(least, best[k]) }
  least
}

// Puts two numbers that each fit an i16 in one word.
inline fn pack(low: Int, high: Int) -> u32 { u32(u16.wrap(low)) | (u32(u16.wrap(high)) << 16) }

inline fn dot(one: u32, other: u32) -> i32 {
  i32(i16.wrap(one)) * i32(i16.wrap(other)) +% i32(i16.wrap(one >> 16)) * i32(i16.wrap(other >> 16))
}
