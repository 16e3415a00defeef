// Puts patches together into labels. One label has a patch in each sweep that crossed it, at each
// scale, and more if a smudge divides it or a ripple garbles it.

import ../code/symbols { place_count }
import ../reader/leads { min_symbols }
import ./patches { Patch }
import ./stacks { compare, known_count }

// Returns a patch for each label with five symbols. It's the clearest, with any that add to it.
pub fn gather(all: [Patch]) -> List<Patch> {
  var found = List<Patch>()
  for patch in take all.sorted_by(patch => (patch.number is none, -patch.clarity)) {
    middle = patch.region.middle()
    is_scrap = patch.number is none
      and found.any(label => label.region.covers(middle) and not is_part_of(patch, label, all))
    if is_scrap { continue }

    if edit found.first_where(label => is_part_of(patch, label, all)) is some(label) {
      absorb(edit label, patch)
    } else {
      found.push(patch)
    }
  }

  found.retain(label => known_count(label.symbols) >= min_symbols)
  found
}

fn is_part_of(patch: Patch, label: Patch, all: [Patch]) -> Bool {
  pairing = label.region.pair_with(patch.region) else return false
  if differ(label, patch) { return false }
  pairing.gap <= 0.0
    or not all.any(other => other.region.covers(pairing.between) and differ(label, other))
}

// A ripple can garble a band of a label that's up to this many modules tall.
const max_garbled = 14.0

// Whether they're plainly different labels.
fn differ(label: Patch, patch: Patch) -> Bool {
  (same, different) = compare(label.symbols, patch.symbols)
  same < min_symbols
    and different > 0
    and (patch.number is not none or patch.region.height() > max_garbled)
}

fn absorb(edit label: Patch, patch: Patch) {
  // A few symbols that match a number could as well be its neighbor's.
  (same, different) = compare(label.symbols, patch.symbols)
  if same < min_symbols and (label.number is not none or different > 0) { return }

  label.stretches.extend(patch.stretches)
  adds_symbols = same + different < known_count(patch.symbols)
  if adds_symbols or not label.region.covers(patch.region.middle()) {
    label.region = label.region.joined(patch.region)
    for place in 0..place_count {
      label.symbols[place] = label.symbols[place] else patch.symbols[place]
    }
  }
}
