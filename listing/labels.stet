// Puts patches together into labels. One label has a patch in each sweep that crossed it, at each
// scale, and more if a smudge divides it.

import ../reader/leads { min_symbols }
import ./patches { Patch }
import ./stacks { compare }

// Returns a patch for each label. It's the label's clearest, with any that add to it.
pub fn gather(all: [Patch]) -> List<Patch> {
  var found = List<Patch>()
  for patch in take all.sorted_by(patch => -patch.clarity) {
    if edit found.first_where(label => is_part_of(patch, label, all)) is some(label) {
      if not label.region.covers(patch.region.middle()) {
        label.region = label.region.joined(patch.region)
      }
    } else {
      found.push(patch)
    }
  }

  found
}

fn is_part_of(patch: Patch, label: Patch, all: [Patch]) -> Bool {
  if differ(label, patch) { return false }
  pairing = label.region.pair_with(patch.region) else return false
  pairing.gap <= 0.0
    or not all.any(other => differ(label, other) and other.region.covers(pairing.between))
}

fn differ(label: Patch, patch: Patch) -> Bool {
  compare(label.symbols, patch.symbols).0 < min_symbols
}
