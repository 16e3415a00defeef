// Decides whether the guess at a patch's number may be listed.
//
// The seal stops any mix of two labels, but three or more can have all the symbols of a fourth
// between them. A line that runs askew over a column of labels can see most of them in a row.

import ../code/number { Number }
import ../code/symbols { Place, Symbols, encode, place_count }
import ../reader/ballots { Ballot }
import ../reader/leads { min_symbols }
import ../reader/sweep { Sweep }
import ../reader/vector { Vector }
import ../reader/votes { supports }
import ./patches { Patch }
import ./stacks

// Returns the patch's number if separate lines support it, and one line saw five of its symbols
// that no neighbor accounts for.
pub fn settle(patch: Patch, all: [Patch], sweeps: [Sweep]) -> Number? {
  number = try patch.number
  swept = try sweeps.get(patch.sweep)
  if not is_supported(swept.ballots, number) { return none }

  symbols = encode(number)
  first = swept.ballots.partition_point(ballot => ballot.line < patch.first_line)
  for ballot in swept.ballots[first..] {
    if ballot.line > patch.last_line { break }
    if vouches_for(ballot, swept, symbols, patch, all) { return number }
  }

  none
}

fn is_supported(ballots: [Ballot], number: Number) -> Bool {
  claim result == supports(ballots, number)

  for place, symbol in encode(number) {
    if not votes.has_two_lines(ballots, place, symbol) { return false }
  }

  true
}

fn vouches_for(ballot: Ballot, swept: Sweep, symbols: Symbols, patch: Patch, all: [Patch]) -> Bool {
  line = swept.lines.get(ballot.line) else return false
  var own_count = 0
  for place in 0..place_count {
    if ballot.symbols[place] != symbols[place] { continue }
    point = stacks.point_at(line, swept.depth, ballot.samples[place])
    if patch.region.covers(point)
        and not all.any(other => accounts_for(other, patch, place, point)) {
      own_count += 1
    }
  }

  own_count >= min_symbols
}

// Whether `other` is a different label, which has the patch's symbol in this place and covers the
// point where it was seen.
fn accounts_for(other: Patch, patch: Patch, place: Place, point: Vector) -> Bool {
  other.symbols[place] == patch.symbols[place]
    and other.region.covers(point)
    and stacks.compare(other.symbols, patch.symbols).0 < min_symbols
    and (other.number is not none or is_plainly_another(other, patch))
}

// A patch with no number may be a scrap of the same label, or may itself be a mix.
fn is_plainly_another(other: Patch, patch: Patch) -> Bool {
  stacks.compare(other.symbols, patch.symbols).1 > 0 and other.clarity > patch.clarity
}
