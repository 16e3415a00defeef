// Decides whether the guess at a patch's number may be listed.
//
// The seal stops any mix of two labels, but three or more can have all the symbols of a fourth
// between them. A line that runs askew over a column of labels can see most of them in a row.

import ../code/number { Number }
import ../code/partial { compare }
import ../code/symbols { Place, Symbols, encode, min_symbols, place_count }
import ../reader/ballots { Ballot }
import ../reader/sweep { Sweep }
import ../reader/vector { Vector }
import ../reader/votes { supports }
import ./patches { Patch }
import ./sameness { is_other_nearby, outshines }
import ./stacks

// How many of these symbols the ballot has.
pub spec fn shared_count(ballot: Ballot, own: Symbols) -> Int {
  range_list(0, place_count).count(place => ballot.symbols[place] == own[place])
}

// Whether separate lines saw each of the number's symbols, and one walk saw five of them.
pub spec fn bears_out(swept: Sweep, number: Number) -> Bool {
  supports(swept.ballots, number)
    and any ballot in swept.ballots { shared_count(ballot, encode(number)) >= min_symbols }
}

// Returns the patch's guess if separate lines support it, and one line saw five of its symbols
// that lie side by side, and that no neighbor accounts for. A neighbor may not have been made out
// well enough for that, so among other labels a patchy number takes more.
pub fn settle(patch: Patch, all: [Patch], sweeps: [Sweep]) -> Number? {
  claim if result is some(number) {
    any swept in sweeps { bears_out(swept, number) }
  }

  number = try patch.guess
  swept = try sweeps.get(patch.sweep)
  if not votes.is_supported(swept.ballots, number) { return none }

  own = encode(number)
  is_suspect = is_patchy(patch) and all.any(other => is_other_nearby(other.face, patch.face))
  first = swept.ballots.partition_point(ballot => ballot.line < patch.first_line)
  for ballot in swept.ballots[first..] {
    if ballot.line > patch.last_line { break }
    if is_suspect and longest_run(ballot, patch) < min_run { continue }
    if vouches_for(ballot, swept, own, patch, all) { return number }
  }

  none
}

// Lines that cross from label to label only see a mix in steps, or in a band narrower than this.
const min_solid_height = 30.0

fn is_patchy(patch: Patch) -> Bool {
  is_solid = patch.face.is_plain()
    and patch.face.region.height() > min_solid_height
    and not patch.steps.has(true)
  patch.face.is_garbled or not (patch.face.is_steady or is_solid)
}

// A line nearly always loses a symbol where it crosses a label's margin. To see this many in a row
// on one label that isn't the number's, it would have to misread three.
const min_run = 7

// How many of the patch's symbols the ballot has in a row, with no gap or step.
fn longest_run(ballot: Ballot, patch: Patch) -> Int {
  var run = 0, longest = 0
  for place in 0..place_count {
    if patch.steps[place] { run = 0 }
    run = if ballot.symbols[place] == patch.face.symbols[place] { run + 1 } else { 0 }
    longest = max(longest, run)
  }

  longest
}

fn vouches_for(ballot: Ballot, swept: Sweep, own: Symbols, patch: Patch, all: [Patch]) -> Bool {
  claim if result { shared_count(ballot, own) >= min_symbols }

  line = swept.lines.get(ballot.line) else return false
  var own_count = 0
  for place in 0..place_count {
    invariant own_count <= range_list(0, place).count(done => ballot.symbols[done] == own[done])

    if patch.steps[place] and own_count < min_symbols { own_count = 0 }
    if ballot.symbols[place] != own[place] { continue }
    point = stacks.point_at(line, swept.depth, ballot.samples[place])
    if patch.face.region.covers(point)
        and not all.any(other => accounts_for(other, patch, place, point)) {
      own_count += 1
    }
  }

  own_count >= min_symbols
}

// Whether `other` is a different label, which has the patch's symbol in this place and covers the
// point where it was seen.
fn accounts_for(other: Patch, patch: Patch, place: Place, point: Vector) -> Bool {
  other.face.symbols[place] == patch.face.symbols[place]
    and other.face.region.covers(point)
    and compare(other.face.symbols, patch.face.symbols).same < min_symbols
    and (other.guess is not none or outshines(other.face, patch.face))
}

// However many labels a sweep crosses, it bears out no other number, if each walk reads truly and
// stays on one label.
pub proof fn labels_never_blend(swept: Sweep, in_view: [Number], found: Number) {
  require bears_out(swept, found)
  require every ballot in swept.ballots {
    any label in in_view { is_part_of(ballot, encode(label)) }
  }

  claim in_view.has(found)

  prove every ballot in swept.ballots {
    every label in in_view {
      if is_part_of(ballot, encode(label)) and shared_count(ballot, encode(found)) >= min_symbols {
        label == found
      }
    }
  } by {
    symbols.five_symbols_tell_the_number(label, found)
  }
}

pub spec fn is_part_of(ballot: Ballot, label: Symbols) -> Bool {
  every place in 0..place_count {
    ballot.symbols[place] is none or ballot.symbols[place] == label[place]
  }
}
