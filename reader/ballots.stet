// Turns one scan line's bar edges into symbols. A walk starts at each guard that the line crosses,
// and steps over whatever it can't read, so a smudged line still has a vote on the rest.

import ../code/stripes { head_guard, match_symbol, symbol_modules, symbol_stripes, tail_guard }
import ../code/symbols { Place, Symbol, place_count }

// What one walk along a scan line saw.
pub data Ballot {
  // Tells the lines of a sweep apart. A line that crosses both guards casts two ballots.
  line: Int,
  symbols: [Symbol?; place_count],
}

// How many modules a guard's edge may be out by.
const guard_tolerance = 0.7

// The blank modules that a guard needs outside it. Without them, some runs of symbols would pass
// for a guard of a slightly different size.
const min_margin = 5.5

// How much wider or narrower than the one before a symbol may be, since perspective changes sizes.
const width_tolerance = 0.16

// After more unread symbols in a row than this, a walk can't tell which place it has come to.
const max_missed = 3

// Adds a ballot for each guard on a line, whichever way up its label is. `edges` is left mirrored.
pub fn cast(line: Int, edit edges: [F64], edit ballots: List<Ballot>) {
  for _ in 0..2 {
    for first in 0..edges.size - 5 by 2 {
      if guard_size(edges, first, head_guard) is some(size) {
        keep(line, walk(edges, first + head_guard.size, size, is_forward: true), edit ballots)
      } else if guard_size(edges, first, tail_guard) is some(size) {
        keep(line, walk(edges, first + tail_guard.size, size, is_forward: false), edit ballots)
      }
    }

    edges.reverse()
    for edit edge in edges { edge = -edge }
  }
}

// Narrow stripes can look like a small guard, and then one symbol often matches by chance.
fn keep(line: Int, symbols: [Symbol?; place_count], edit ballots: List<Ballot>) {
  if symbols.count(symbol => symbol is not none) >= 2 { ballots.push(Ballot { line, symbols }) }
}

// If this guard starts at edge `first`, returns how wide a symbol next to it would be. It measures
// a bar and a space together, which is the same however the ink has spread.
inline fn guard_size(edges: [F64], first: Int, guard: [Int]) -> F64? {
  module_size = (edges[first + 4] - edges[first]) / F64(guard[..4].sum())
  if first > 0 and edges[first] - edges[first - 1] < min_margin * module_size { return none }
  for at in 0..guard.size - 1 {
    pair = edges[first + at + 2] - edges[first + at]
    error = pair - F64(guard[at] + guard[at + 1]) * module_size
    if error.abs() > guard_tolerance * module_size { return none }
  }

  F64(symbol_modules) * module_size
}

// Reads symbols from the guard that ends at edge `start`, going toward the label's other end.
fn walk(edges: [F64], start: Int, first_width: F64, is_forward: Bool) -> [Symbol?; place_count] {
  var symbols: [Symbol?; place_count] = [none; place_count]
  var at = start, expected = edges[start], width = first_width, missed = 0
  for step in 0..place_count {
    // Only every other edge goes the right way to start a symbol.
    while at + 2 < edges.size and edges[at + 2] - expected < expected - edges[at] { at += 2 }
    if at + symbol_stripes >= edges.size or missed > max_missed { break }

    // The longer it is since a symbol was read, the less sure the place of the next one is.
    is_in_step = (edges[at] - expected).abs() < width * (0.12 + 0.08 * F64(missed))
    measured = edges[at + symbol_stripes] - edges[at]
    fits = (measured - width).abs() < width * (width_tolerance + 0.03 * F64(missed))
    if is_in_step and fits and symbol_at(edges[at..], is_forward) is some(symbol) {
      symbols[if is_forward { step } else { place_count - 1 - step }] = symbol
      at += symbol_stripes
      (expected, width, missed) = (edges[at], measured, 0)
    } else {
      expected += width
      missed += 1
    }
  }

  symbols
}

fn symbol_at(edges: [F64], is_forward: Bool) -> Symbol? {
  var head_first = [0.0; 7]
  for at in 0..7 {
    head_first[at] = edges[if is_forward { at } else { 6 - at }]
  }

  match_symbol(head_first)
}
