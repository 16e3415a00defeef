// How symbols are printed as stripes, and how measured stripes are matched to a symbol again.
//
// Widths are in modules, the width of the narrowest stripe. A label is a head guard, nine symbols
// and a tail guard. It starts and ends with a dark bar, and bars and spaces take turns.

import ./number { Number }
import ./symbols { Symbol, encode, place_count, symbol_count }

pub const symbol_modules = 11
pub const symbol_stripes = 6

// Each guard is listed from the outside of the label inward. Its wide bar tells which end it is.
pub const head_guard = [5, 2, 2, 2]
pub const tail_guard = [2, 2, 5, 2, 2]

pub const label_modules = head_guard.sum() + place_count * symbol_modules + tail_guard.sum()

pub type Pattern = [Int; symbol_stripes]

pub const patterns: List<Pattern> = all_patterns()[..symbol_count].list()

// Lists in order the ways to fill a symbol with stripes of one to four modules, of which an odd
// number are dark. That last rule means that moving one edge by a module never makes another
// symbol.
fn all_patterns() -> List<Pattern> {
  var found = List<Pattern>()
  for choice in 0..4096 {
    var pattern: Pattern = [0; symbol_stripes]
    for at in 0..symbol_stripes { pattern[at] = 1 + ((choice >> (10 - 2 * at)) & 3) }
    dark = pattern[0] + pattern[2] + pattern[4]
    if pattern.sum() == symbol_modules and dark % 2 == 1 { found.push(pattern) }
  }

  found
}

// Returns the widths of a label's stripes from left to right, starting with a bar.
pub fn widths(number: Number) -> List<Int> {
  var stripes = head_guard.list()
  for symbol in encode(number) { stripes.extend(patterns[symbol]) }
  stripes + tail_guard.reversed()
}

// Edges are compared in steps of this fraction of a module.
const steps = 32

type Offset = i32 where 0 <= it <= symbol_modules * steps

// For each of the five edges inside a symbol, where each pattern has it. The last pattern is
// repeated to fill whole vectors.
const lanes = 104
const inner_edges: [[Offset; lanes]; 5] = edge_offsets()

fn edge_offsets() -> [[Offset; lanes]; 5] {
  var offsets: [[Offset; lanes]; 5] = [[0; lanes]; 5]
  for lane in 0..lanes {
    pattern = patterns[min(lane, symbol_count - 1)]
    for edge in 0..5 { offsets[edge][lane] = i32(steps * pattern[..edge + 1].sum()) }
  }

  offsets
}

// The largest misfit that still counts as a symbol, which is about one edge that's out by three
// quarters of a module.
const max_misfit = 3 * steps * steps

// Returns the symbol whose stripes are most like those between these seven edges, or none if they
// are like no symbol. The edges go from the label's head to its tail, and may rise or fall.
pub fn match_symbol(edges: [F64; 7]) -> Symbol? {
  scale = F64(symbol_modules * steps) / (edges[6] - edges[0])
  var measured: [Offset; 5] = [0; 5]
  for edge in 0..5 {
    offset = (edges[edge + 1] - edges[0]) * scale + 0.5
    measured[edge] = i32(try offset.to_int(0, symbol_modules * steps))
  }

  best = best_fit(measured)
  if best / 128 <= max_misfit { Int(best % 128) } else { none }
}

// Returns the least misfit times 128, plus the symbol that has it.
simd fn best_fit(measured: [Offset; 5]) -> i32 {
  var best = i32.max_value()
  for lane in 0..lanes {
    a = measured[0] - inner_edges[0][lane]
    b = measured[1] - inner_edges[1][lane]
    c = measured[2] - inner_edges[2][lane]
    d = measured[3] - inner_edges[3][lane]
    e = measured[4] - inner_edges[4][lane]

    // Ink that has spread, or glare, moves the far edge of all three bars alike. So most of the
    // error that they share is forgiven.
    spread = a + c + e
    misfit = 5 * (a * a + b * b + c * c + d * d + e * e) - spread * spread
    best = min(best, misfit * 128 + i32(lane))
  }

  best
}
