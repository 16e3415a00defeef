// Turns one scan line's bar edges into symbols. A walk starts at each guard that the line crosses,
// and steps over whatever it can't read, so a smudged line still has a vote on the rest.

import masks
import ../code/partial { Partial }
import ../code/stripes { head_guard, match_symbol, symbol_modules, symbol_stripes, tail_guard }
import ../code/symbols { Place, Symbol, place_count }
import ./edges { fence_size }

// What one walk along a scan line saw.
pub data Ballot {
  // Tells the lines of a sweep apart. A line that crosses both guards casts two ballots.
  line: Int,
  symbols: Partial,
  // The line's sample that's nearest to the middle of each symbol that was read.
  samples: [u32; place_count] = [0; place_count],
}

// The part of a line from the middle of a ballot's first symbol to the middle of its last. `from`
// and `to` are in samples, and `to` is the lesser if the line meets the label's tail first.
pub data Span { first: Place, last: Place, from: F64, to: F64 }

// Returns none if it has no symbols.
pub fn Ballot.span(self) -> Span? {
  first = try @symbols.find_where(symbol => symbol is not none)
  last = try @symbols.find_last_where(symbol => symbol is not none)
  Span { first, last, from: F64(@samples[first]), to: F64(@samples[last]) }
}

// The samples from each symbol to the next.
pub fn Span.symbol_step(self) -> F64 { (@to - @from) / F64(@last - @first) }

// In samples. Working it out from `symbol_step` would round twice, which can tip a tie.
pub fn Span.module_size(self) -> F64 {
  (@to - @from).abs() / F64((@last - @first) * symbol_modules)
}

// How many modules a guard's edge may be out by.
const guard_tolerance = 0.7

// The blank modules that a guard needs outside it. Without them, some runs of symbols would pass
// for a guard of a slightly different size.
const min_margin = 5.5

// How much wider or narrower than the one before a symbol may be, since perspective changes sizes.
const width_tolerance = 0.16

// After more unread symbols in a row than this, a walk can't tell which place it has come to.
const max_missed = 3

// A ballot takes at least a guard and two symbols.
const min_edges = head_guard.size + 2 * symbol_stripes + 1

// Keeps its buffers from one line to the next.
pub type Caster {
  pub ballots: List<Ballot> = [],
  // The first edge of each possible guard, on the line as it is and on the line mirrored.
  forward: List<Size> = [],
  backward: List<Size> = [],
  mirrored: List<F64> = [],
}

pub fn Caster.new() -> Caster { Caster {} }

// Adds a ballot for each guard on a line, whichever way up its label is. It takes the line's edges
// with the infinities that `EdgeFinder.fenced` puts around them.
pub simd fn Caster.cast(edit self, line: Int, fenced: [F64]) {
  require fenced.size > fence_size

  claim adds_only(old @ballots, @ballots, line)

  count = fenced.size - 1 - fence_size
  if count < min_edges { return }

  @forward.clear()
  @backward.clear()
  for start in 0..count - 4 by 64 {
    invariant have_room(@forward, count) and have_room(@backward, count)

    var found: u64 = 0
    for at in start..min(start + 64, count - 4) by 8 {
      found |= possible_guards(fenced[at..at + 14]) <<% ((at - start) & 63)
    }

    while found != 0 {
      first = start + masks.first_set_bit(found)
      found = masks.clear_first_set_bit(found)
      if first + 4 >= count { break }
      if first % 2 == 0 {
        if first + min_edges <= count { @forward.push(first) }
      } else if first + 5 >= min_edges {
        @backward.push(count - 5 - first)
      }
    }
  }

  // Ties between ballots go to the earlier, so they're cast in the order that a walk would meet
  // them.
  for first in @forward { try_guard(line, fenced[1..], first, edit @ballots) }

  if @backward.is_empty() { return }

  @mirrored.grow_to(count + fence_size, 0.0)
  mirror(fenced, count, edit @mirrored)
  for first in reverse @backward {
    try_guard(line, @mirrored[..count + fence_size], first, edit @ballots)
  }
}

// Whether the earlier ballots are as they were, and all the new ones have this line's number.
pub spec fn adds_only(before: [Ballot], after: [Ballot], line: Int) -> Bool {
  before.is_prefix_of(after) and every at in before.size..after.size { after[at].line == line }
}

spec fn have_room(guards: [Size], edge_count: Int) -> Bool {
  every first in guards { first + min_edges <= edge_count }
}

// Returns a bit for each of eight edges in a row that could be the first of a guard's five. At an
// even edge it looks for one that faces forward, and at an odd edge backward. It passes a little
// more than `guard_size` does. The row starts one edge early.
inline fn possible_guards(row: [F64]) -> u64 {
  require row.size == 14

  var spans = [0.0; 8], margins = [0.0; 8], outers = [0.0; 8], inners = [0.0; 8]
  for k in 0..8 {
    (before, after) = (row[k + 1] - row[k], row[k + 6] - row[k + 5])
    (left, right) = (row[k + 3] - row[k + 1], row[k + 5] - row[k + 3])
    spans[k] = row[k + 5] - row[k + 1]
    margins[k] = if is_odd[k] == 1 { after } else { before }

    // Either guard has one pair of 7 modules and one of 4, which are 1.5 to each side of half.
    outers[k] = (if is_odd[k] == 1 { right } else { left }) - 0.5 * spans[k]
    inners[k] = (row[k + 4] - row[k + 2]) - 0.5 * spans[k]
  }

  var found: u8 = 0
  for k in 0..8 {
    least = spans[k] * ((1.49 - guard_tolerance) / 11.0)
    most = spans[k] * ((1.51 + guard_tolerance) / 11.0)
    is_possible = (margins[k] >= spans[k] * ((min_margin - 0.01) / 11.0))
      & (outers[k] * inners[k] < 0.0)
      & (outers[k].abs() >= least)
      & (outers[k].abs() <= most)
      & (inners[k].abs() >= least)
      & (inners[k].abs() <= most)
    found |= if is_possible { u8(1) << k } else { 0 }
  }

  found
}

const is_odd: [Int; 8] = [0, 1, 0, 1, 0, 1, 0, 1]

// Writes the edges as they'd be from the line's other end, with infinities after them.
inline fn mirror(fenced: [F64], count: Size, edit out: [F64]) {
  require count >= 8

  // The last vector overlaps the one before it.
  for start in 0..count by 8 {
    at = min(start, count - 8)
    row = fenced[count - at - 7..count - at + 1]
    edit to = out[at..at + 8]
    for k in 0..8 { to[k] = -row[7 - k] }
  }

  out[count..count + fence_size].fill(F64.infinity())
}

// Here and below, `edges` has infinities after it, but not before.
simd fn try_guard(line: Int, edges: [F64], first: Size, edit ballots: List<Ballot>) {
  require first + min_edges + fence_size <= edges.size

  claim adds_only(old ballots, ballots, line)

  head_size = guard_size(edges, first, head_guard)
  size = head_size else guard_size(edges, first, tail_guard) else return
  is_forward = head_size is not none
  start = first + if is_forward { head_guard.size } else { tail_guard.size }
  if walk(line, edges, start, size, is_forward) is some(ballot) { ballots.push(ballot) }
}

// If this guard starts at edge `first`, returns how wide a symbol next to it would be. It measures
// a bar and a space together, which is the same however the ink has spread.
inline fn guard_size(edges: [F64], first: Int, guard: [Int]) -> F64? {
  module_size = (edges[first + 4] - edges[first]) / F64(guard[..4].sum())
  if first > 0 and edges[first] - edges[first - 1] < min_margin * module_size { return none }
  for at in 0..guard.size - 1 {
    pair = edges[first + at + 2] - edges[first + at]
    error = pair - F64(guard[at] + guard[at + 1]) * module_size
    if error.abs() > guard_tolerance * module_size { return none }
  }

  F64(symbol_modules) * module_size
}

// Reads symbols from the guard that ends at edge `start`, going toward the label's other end.
// Narrow stripes can look like a small guard, and then one symbol often matches by chance, so it
// returns none unless two do.
inline fn walk(line: Int, edges: [F64], start: Int, first_width: F64, is_forward: Bool) -> Ballot? {
  var symbols: Partial = [none; place_count], samples = [u32(0); place_count]
  var at = start, expected = edges[start], width = first_width, missed = 0, read_count = 0
  for step in 0..place_count {
    if at + symbol_stripes >= edges.size - fence_size { break }

    // The longer it is since a symbol was read, the less sure the place of the next one is.
    row = edges[at..at + 7]
    is_in_step = (row[0] - expected).abs() < width * (0.12 + 0.08 * F64(missed))
    measured = row[symbol_stripes] - row[0]
    fits = (measured - width).abs() < width * (width_tolerance + 0.03 * F64(missed))
    if is_in_step & fits and symbol_at(row, is_forward) is some(symbol) {
      place = if is_forward { step } else { place_count - 1 - step }
      symbols[place] = symbol

      // A mirrored line's edges are negative.
      samples[place] = u32(((row[0] + 0.5 * measured).abs() + 0.5).to_int_clamped(0, 1 << 30))
      at += symbol_stripes
      (expected, width, missed) = (row[symbol_stripes], measured, 0)
      read_count += 1
    } else {
      expected += width
      missed += 1
      if missed > max_missed { break }
      at = nearest(edges, at, expected)
    }
  }

  if read_count >= 2 { Ballot { line, symbols, samples } } else { none }
}

// Returns the edge that's nearest to `position`, from `start` on. Only every other edge goes the
// right way to start a symbol.
inline fn nearest(edges: [F64], start: Int, position: F64) -> Int {
  var at = start
  while at + 18 <= edges.size {
    row = edges[at..at + 18]
    is_passed = masks.bitmask_x16(k => row[k + 2] - position < position - row[k])
    passed = (is_passed & 0x5555).count_ones()
    at += 2 * passed
    if passed < 8 { break }
  }

  at
}

inline fn symbol_at(edges: [F64], is_forward: Bool) -> Symbol? {
  [a, b, c, d, e, f, g] = edges else panic("a symbol has seven edges")
  match_symbol(if is_forward { [a, b, c, d, e, f, g] } else { [g, f, e, d, c, b, a] })
}
