// Puts patches together into labels. One label has a patch in each sweep that crossed it, at each
// scale, and more if a smudge divides it or a ripple garbles it.

import ../code/number { Number }
import ../code/partial { Comparison, compare, known_count }
import ../code/symbols { min_symbols, place_count }
import ./face { Face, HasFace }
import ./patches { Patch }
import ./region { Region }
import ./sameness { Tie, disowns, is_part_of, lies_between, lies_on }
import ./stacks { Crossing }

// A patch whose guess has been checked, with any others that have joined it. Without a number, it
// takes a closer look to tell whether it's a label.
pub data Candidate {
  // It's only there if it may be listed.
  number: Number?,
  face: Face,
  // Where to take that look. Each is in the sweep with that index.
  witnesses: List<(Size, Crossing)>,
}

pub Candidate is HasFace {
  fn its_face(self) -> read Face { @face }
}

pub fn Candidate.of(patch: Patch, number: Number?) -> Candidate {
  Candidate { number, face: patch.face, witnesses: [(patch.sweep, patch.witness)] }
}

spec fn adds_no_number(before: [Candidate], after: [Candidate]) -> Bool {
  every label in after {
    any candidate in before { candidate.number == label.number }
  }
}

// Returns one candidate for each label with five symbols. It's the clearest, with any that add to
// it.
pub fn gather(all: [Candidate]) -> List<Candidate> {
  claim adds_no_number(all, result)

  var found = List<Candidate>()
  for candidate in take all.sorted_by(
    candidate => (candidate.number is none, not candidate.face.is_sealed(), -candidate.face.clarity)
  ) {
    invariant adds_no_number(all, found)

    match fate_of(candidate, found, all) {
      :dropped => {}
      :new_label => found.push(candidate)
      :backs(at) => back(edit found[at], candidate)
      :extends(at, both) => {
        // It's backed first, since the symbols that it adds aren't evidence for it.
        back(edit found[at], candidate)
        extend(edit found[at].face, candidate.face, both)
      }
    }
  }

  found.retain(label => known_count(label.face.symbols) >= min_symbols)
  found
}

// What becomes of a candidate, given the labels that were found before it.
type Fate =
  | dropped
  | new_label
  // It's more evidence of the label with this index.
  | backs(Size)
  // It also adds symbols or bars to that label, which then has this region.
  | extends(Size, Region)

fn fate_of(candidate: Candidate, found: [Candidate], all: [Candidate]) -> Fate {
  claim if result is :backs(at) | :extends(at, _) { at < found.size }

  if is_already_read(candidate, found) or is_false_copy(candidate.face, found, all) {
    return :dropped
  }

  at = nearest_with_band(candidate.face, found) else return :new_label
  (part, label) = (candidate.face, found[at].face)
  is_inside = label.region.covers(part.region.middle())
  if not is_inside and all.any(other => lies_between(other.face, part, label)) { return :new_label }
  if not adds_to(part, label, found) { return :backs(at) }
  if label.region.joined(part.region) is some(both) { return :extends(at, both) }

  // Together they're too tall for one label. If its middle is within reach, it has only run on.
  if label.region.could_reach(part.region.middle()) { :dropped } else { :new_label }
}

// A small label with a number of its own may lie on a large one.
fn is_already_read(candidate: Candidate, found: [Candidate]) -> Bool {
  lies_on(candidate.face, found, label => {
    label.number is not none
      and (candidate.number == label.number
        or candidate.number is none and is_part_of(candidate.face, label.face, :overlap))
  })
}

// Whether the face passes for more of a label that was read, but lies on a different one.
fn is_false_copy(part: Face, found: [Candidate], all: [Candidate]) -> Bool {
  label = found.first_where(label => {
    label.number is not none and compare(label.face.symbols, part.symbols).same >= min_symbols
  }) else return false

  lies_on(part, all, other => disowns(other.face, part, label.face))
}

// Returns the index of the nearest label that the face is a band of.
fn nearest_with_band(part: Face, found: [Candidate]) -> Size? {
  claim if result is some(at) { at < found.size }

  var nearest: Size? = none, least = F64.infinity()
  for at, label in found {
    distance = label.face.region.middle().minus(part.region.middle()).length()
    tie = if label.number is none { Tie.band_of_unread } else { Tie.band_of_read }
    if distance < least and is_part_of(part, label.face, tie) { (nearest, least) = (at, distance) }
  }

  nearest
}

// Whether the part has symbols that the label lacks, or is on bars that no label has yet.
fn adds_to(part: Face, label: Face, found: [Candidate]) -> Bool {
  Comparison { same, different } = compare(label.symbols, part.symbols)

  // What a plain, steady label lacks is hidden, so a scrap that has it has strayed onto a neighbor.
  is_complete = label.is_steady and label.is_plain()
  if not is_complete and same + different < known_count(part.symbols) { return true }

  same >= min_symbols
    and not lies_on(part, found, other => known_count(other.face.symbols) >= min_symbols)
}

fn extend(edit label: Face, part: Face, take both: Region) {
  label.region = both
  for place in 0..place_count {
    label.symbols[place] = label.symbols[place] else part.symbols[place]
  }
}

fn back(edit label: Candidate, candidate: Candidate) {
  claim label.number == old label.number

  if candidate.face.is_steady
      and compare(label.face.symbols, candidate.face.symbols).same >= min_symbols {
    label.face.is_steady = true
  }

  label.witnesses.extend(candidate.witnesses)
}
