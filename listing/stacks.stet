// Sorts a sweep's ballots by where they were cast. A stack is those that line up along the bars,
// which is one label, or a column of them.

import ../code/partial { Partial, compare, known_count }
import ../code/stripes { symbol_modules }
import ../code/symbols { Place, place_count }
import ../reader/ballots { Ballot }
import ../reader/lines { Line }
import ../reader/sweep { Depth, Sweep }
import ../reader/vector { Vector }

// Where a line's sample is in the original photo, from its top left corner.
pub fn point_at(line: Line, depth: Depth, sample: u32) -> Vector {
  line.start.plus(line.step.times(F64(sample))).to_photo(F64(1 << depth))
}

// What one line saw of one label, from both of its ends. Sizes are in the sweep's pixels.
pub data Crossing {
  ballot: Ballot,
  // Where the line meets the label's middle symbol, across the bars and along them.
  x: F64,
  y: F64,
  // It's negative if the line meets the label's tail first.
  module_size: F64,
  // If it was regrouped, how many lines further on each symbol was seen than the one before.
  drift: F64 = 0.0,
}

// Returns the line that's reached at `place`, by drifting from `line` at the middle symbol.
pub fn drifted(line: Int, place: Place, drift: F64) -> Int {
  (F64(line) + (drift * F64(place - place_count / 2)).round()).to_int_clamped()
}

// Returns none if the ballot has no symbols, or no such line.
fn Crossing.of(ballot: Ballot, lines: [Line]) -> Crossing? {
  line = try lines.get(ballot.line)
  span = try ballot.span()
  sample = span.from + F64(place_count / 2 - span.first) * span.symbol_step()
  middle = line.start.plus(line.step.times(sample))
  Crossing {
    ballot,
    x: -middle.dot(line.side.quarter_turn()),
    y: middle.dot(line.side),
    module_size: span.symbol_step() / F64(symbol_modules),
  }
}

pub fn fullest_of(crossings: [Crossing]) -> Crossing? {
  crossings.max_by(crossing => known_count(crossing.ballot.symbols))
}

// How many modules apart the two are, along the bars.
pub fn Crossing.gap_to(self, other: Crossing) -> F64 { ((other.y - @y) / @module_size).abs() }

// Crossings that are more modules apart than this are taken to be on different labels.
pub const max_gap = 44.0

// In perspective, a label's two ends can disagree by this many modules on where its middle is.
const max_shift = 20.0

// The bars may be this far off a sweep's own direction, which is 22 degrees.
const max_lean = 0.4

fn Crossing.lines_up_with(self, other: Crossing) -> Bool {
  0.5 < other.module_size / @module_size < 2.0
    and @gap_to(other) <= max_gap
    and ((other.x - @x) / @module_size).abs() < max_shift + max_lean * @gap_to(other)
}

// A symbol is this many modules from where another line saw it, at most, unless the bars lean.
const max_slip = 3.0

// On one label, no step from symbol to symbol is this many times as long as the next or the last.
const max_stretch = 1.5

// Whether the symbols of both lie as one label's would. A label that's stuck on a larger one lines
// up with that one, and may share some of its symbols, or leave its end in view.
pub fn Crossing.is_in_step_with(self, other: Crossing, lines: [Line]) -> Bool {
  slip = (max_slip + max_lean * @gap_to(other)) * @module_size.abs()
  if @x.is_near(other.x, slip) and (other.module_size / @module_size).is_near(1.0, 0.1) {
    return true
  }

  // Perspective or a ripple may part the two that much, so each symbol has to be looked at.
  var last: (F64, F64)? = none, last_step: F64? = none
  for place in 0..place_count {
    other_x = other.x_at(place, lines)
    x = @x_at(place, lines) else other_x else continue
    if other_x is some(seen) and not x.is_near(seen, slip) { return false }

    if last is some((last_place, last_x)) {
      step = (x - last_x) / (F64(place) - last_place)
      if last_step is some(before) and not (1.0 / max_stretch < step / before < max_stretch) {
        return false
      }

      last_step = step
    }

    last = (F64(place), x)
  }

  true
}

// Where it saw this place's symbol, across the bars.
fn Crossing.x_at(self, place: Place, lines: [Line]) -> F64? {
  if @ballot.symbols[place] is none { return none }
  line = try lines.get(drifted(@ballot.line, place, @drift))
  F64(@ballot.samples[place]) - line.start.dot(line.side.quarter_turn())
}

// Each stack's crossings are in the order of their lines.
pub fn find(swept: Sweep) -> List<List<Crossing>> {
  var all = List<List<Crossing>>()
  for cast in swept.ballots.chunks_by(ballot => ballot.line) {
    for crossing in crossings_of(cast, swept.lines) {
      if stack_for(crossing, all) is some(at) {
        all[at].push(crossing)
      } else {
        all.push([crossing])
      }
    }
  }

  all
}

// Picks the longest stack that it lines up with. A short one may be strays from a false guard, and
// so may a stack's very last crossing.
fn stack_for(crossing: Crossing, all: [List<Crossing>]) -> Size? {
  claim if result is some(at) { at < all.size }

  var best: Size? = none, most = 0
  for at, stack in all {
    if stack.size > most and stack.last_items(4).any(last => last.lines_up_with(crossing)) {
      (best, most) = (at, stack.size)
    }
  }

  best
}

// Joins those of one line's ballots that are in the same place, and don't differ.
fn crossings_of(cast: [Ballot], lines: [Line]) -> List<Crossing> {
  var all = List<Crossing>()
  for ballot in cast {
    next = Crossing.of(ballot, lines) else continue
    found = all.find_where(known => {
      known.lines_up_with(next)
        and compare(known.ballot.symbols, ballot.symbols).different == 0
        and known.is_in_step_with(next, lines)
    })

    if found is some(at) {
      all[at] = Crossing.of(join(all[at].ballot, ballot), lines) else continue
    } else {
      all.push(next)
    }
  }

  all
}

fn join(one: Ballot, other: Ballot) -> Ballot {
  var both = one
  for place in 0..place_count {
    if one.symbols[place] is none {
      (both.symbols[place], both.samples[place]) = (other.symbols[place], other.samples[place])
    }
  }

  both
}

// Symbols that were seen for fewer modules than this may miss each other by chance.
const min_step = 3.0

// On one label, at least this share of a symbol lies beside the next, even at a steep slant.
const min_overlap = 0.4

// Returns whether there's a step before each place, so that its symbol was only seen above or below
// the one before, and not beside it. That's how the parts of different labels in a column lie.
// `along` takes a point on the lines to its distance along the bars, in modules.
pub fn steps_in(
  nearby: [Crossing],
  symbols: Partial,
  lines: [Line],
  along: Vector,
) -> [Bool; place_count] {
  var tops = [F64.infinity(); place_count], bottoms = [-F64.infinity(); place_count]
  for crossing in nearby {
    line = lines.get(crossing.ballot.line) else continue
    for place in 0..place_count {
      if crossing.ballot.symbols[place] != symbols[place] { continue }
      y = line.start.plus(line.step.times(F64(crossing.ballot.samples[place]))).dot(along)
      if y < tops[place] { tops[place] = y }
      if y > bottoms[place] { bottoms[place] = y }
    }
  }

  var found = [false; place_count]
  for place in 1..place_count {
    shorter = min(bottoms[place - 1] - tops[place - 1], bottoms[place] - tops[place])
    overlap = min(bottoms[place - 1], bottoms[place]) - max(tops[place - 1], tops[place])
    found[place] = shorter >= min_step and overlap < min_overlap * shorter
  }

  found
}
