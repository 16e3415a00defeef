// Puts patches together into labels. One label has a patch in each sweep that crossed it, at each
// scale, and more if a smudge divides it or a ripple garbles it.

import ../code/partial { Comparison, Partial, compare, known_count }
import ../code/symbols { min_symbols, place_count }
import ./apart { belies, is_pieced_from, stands_apart }
import ./face { Face }
import ./patches { Patch }
import ./region { Region }

pub spec fn adds_no_number(before: [Patch], after: [Patch]) -> Bool {
  every label in after {
    any patch in before { patch.number == label.number }
  }
}

// Returns a patch for each label with five symbols. It's the clearest, with any that add to it.
pub fn gather(all: [Patch]) -> List<Patch> {
  claim adds_no_number(all, result)

  var found = List<Patch>()
  for patch in take all.sorted_by(
    patch => (patch.number is none, not patch.face.is_sealed(), -patch.face.clarity)
  ) {
    invariant adds_no_number(all, found)

    // A small label with a number of its own may lie on a large one.
    is_accounted_for = lies_on(patch, found, label => {
      label.number is not none
        and (patch.number == label.number
          or patch.number is none and not stands_apart(patch, label))
    })

    if is_accounted_for or is_false_copy(patch, found, all) { continue }
    if not add_to_any(edit found, patch, all) { found.push(patch) }
  }

  found.retain(label => known_count(label.face.symbols) >= min_symbols)
  found
}

// Whether the patch passes for more of a label that was read, but lies on a different one.
fn is_false_copy(patch: Patch, found: [Patch], all: [Patch]) -> Bool {
  label = found.first_where(label => {
    label.number is not none and compare(label.face.symbols, patch.face.symbols).same >= min_symbols
  }) else return false

  lies_on(patch, all, other => belies(other, patch) and stands_apart(other, label))
}

// Gives each label its new regions, unless they would take in a label with another number.
pub fn with_regions(found: [Patch], regions: [List<Region>]) -> List<Patch> {
  require regions.size == found.size

  claim adds_no_number(found, result)

  var all = List<Patch>()
  for at, label in found {
    if regions[at].any(bars => intrudes(bars, label, found)) {
      all.push(label)
    } else {
      all.append(regions[at].map(bars => Patch {
        ..label,
        face: Face { ..label.face, region: bars },
      }))
    }
  }

  all
}

fn intrudes(bars: Region, label: Patch, found: [Patch]) -> Bool {
  label.face.is_sealed() and found.any(other => {
    bars.covers(other.face.region.middle())
      and other.face.is_sealed()
      and other.face.symbols != label.face.symbols
  })
}

// Leaves out each that has no number, and is a garbled part of an earlier one.
pub fn without_scraps(take found: List<Patch>) -> List<Patch> {
  claim adds_no_number(old found, result)

  var kept = List<Patch>()
  for label in take found {
    if label.number is not none or not is_scrap(label, kept) { kept.push(label) }
  }

  kept
}

// Leaves out each that has come to the same bars as an earlier one, and has no other number.
pub fn without_repeats(take found: List<Patch>) -> List<Patch> {
  claim adds_no_number(old found, result)

  var kept = List<Patch>()
  for patch in take found {
    if not kept.any(label => repeats(patch, label) and not stands_apart(patch, label)) {
      kept.push(patch)
    }
  }

  kept
}

// Leaves out each outline of a number that only takes in a neighbor's share of its symbols.
pub fn without_overruns(take found: List<Patch>) -> List<Patch> {
  claim adds_no_number(old found, result)

  if found.size < 2 { return found }
  found.filter(patch => {
    is_a_copy(patch, found)
      or not found.any(other => other.number == patch.number and is_a_copy(other, found))
  })
}

// Whether five of its symbols were seen outside any other outline of its number, if it has one.
fn is_a_copy(patch: Patch, found: [Patch]) -> Bool {
  middle = patch.face.region.middle()
  nearby = found.filter(other => {
    other.number is not none
      and other.number == patch.number
      and other.face.region.middle() != middle
      and not other.face.region.is_far_from(middle)
  })

  if nearby.is_empty() { return true }
  var counts = [0.0; place_count]
  for spot in patch.face.region.spots {
    if not nearby.any(other => other.face.region.covers(spot.point)) { counts[spot.place] += 1.0 }
  }

  counts.count(count => count >= 2.0) >= min_symbols
}

fn repeats(patch: Patch, label: Patch) -> Bool {
  if patch.number is not none and patch.number != label.number { return false }

  (one, other) = (label.face.region, patch.face.region)
  (has_other, has_one) = (one.covers(other.middle()), other.covers(one.middle()))
  if has_other and has_one { return true }

  (forth, back) = (one.ends_past(other.middle()), other.ends_past(one.middle()))
  links = max(forth, back)

  // A pen stroke may break one symbol's stripes. Neighbors are linked too, wherever they share a
  // symbol, and maybe where one looks alike.
  is_unbroken = forth + 1 >= known_count(label.face.symbols)
    and back + 1 >= known_count(patch.face.symbols)
    and links > compare(label.face.symbols, patch.face.symbols).same + 1
  is_rippled = one.is_rippled or other.is_rippled
  if links >= min_symbols and (is_unbroken or is_rippled) { return true }

  // Anything less could be one of two neighbors that has run on into the other.
  (has_other or has_one or is_rippled and links > 0) and not plainly_differ(label, patch)
}

// Returns the symbols of each label. Neighbors that share symbols may have been joined into one, so
// each steady patch counts too, unless it may be a band that a lone label's ripples have garbled.
//
// Lines that run askew may make out only scraps of the labels that they cross. With `is_strict`,
// every scrap counts if there are several labels.
pub fn all_in_view(found: [Patch], surveyed: [Patch], is_strict: Bool) -> List<Partial> {
  var all = found.map(label => label.face.symbols)
  if found is [only] and only.face.region.is_rippled { return all }

  for patch in surveyed {
    is_label = patch.face.is_steady and known_count(patch.face.symbols) >= min_symbols
    if is_label or is_strict and found.size >= 2 { all.push(patch.face.symbols) }
  }

  all
}

// Whether a third of the patch is on the chosen labels.
fn lies_on(patch: Patch, found: [Patch], is_chosen: fn(Patch) -> Bool) -> Bool {
  points = patch.face.region.some_points()
  var uncovered = copy points
  for label in found {
    if uncovered.any(point => label.face.region.covers(point)) and is_chosen(label) {
      uncovered.retain(point => not label.face.region.covers(point))
    }
  }

  3 * uncovered.size <= 2 * points.size
}

// Returns whether it was part of the nearest label that it fits.
fn add_to_any(edit found: List<Patch>, patch: Patch, all: [Patch]) -> Bool {
  claim adds_no_number(old found, found)

  var nearest: Size? = none, least = F64.infinity()
  for at, label in found {
    distance = label.face.region.middle().minus(patch.face.region.middle()).length()
    if distance < least and fits(label, patch) and not stands_apart(patch, label) {
      (nearest, least) = (at, distance)
    }
  }

  at = nearest else return false
  is_new_ground = not lies_on(patch, found, label => known_count(label.face.symbols) >= min_symbols)
  add_to(edit found[at], patch, is_new_ground, all)
}

fn fits(label: Patch, patch: Patch) -> Bool {
  lines_up = label.face.region.lines_up_with(patch.face.region)
  if not (lines_up or label.face.region.could_reach(patch.face.region.middle())) { return false }

  // A few symbols that match a number could as well be its neighbor's.
  Comparison { same, different } = compare(label.face.symbols, patch.face.symbols)
  if label.number is not none { return same >= min_symbols }

  // Without a number, any symbol that differs may be the next label's.
  if different == 0 { return lines_up or same >= min_symbols }
  same >= min_symbols and label.face.region.covers(patch.face.region.middle())
}

fn add_to(edit label: Patch, patch: Patch, is_new_ground: Bool, all: [Patch]) -> Bool {
  claim label.number == old label.number

  is_inside = label.face.region.covers(patch.face.region.middle())
  if not is_inside and all.any(other => lies_between(other, label, patch)) { return false }

  Comparison { same, different } = compare(label.face.symbols, patch.face.symbols)

  // What a plain, steady label lacks is hidden, so a scrap that has it has strayed onto a neighbor.
  is_complete = label.face.is_steady and label.face.is_plain()
  adds_symbols = not is_complete and same + different < known_count(patch.face.symbols)
  if adds_symbols or is_new_ground and same >= min_symbols {
    label.face.region = label.face.region.joined(patch.face.region)
      else return label.face.region.could_reach(patch.face.region.middle())
    for place in 0..place_count {
      label.face.symbols[place] = label.face.symbols[place] else patch.face.symbols[place]
    }
  }

  label.face.is_steady = label.face.is_steady or patch.face.is_steady and same >= min_symbols
  label.witnesses.extend(patch.witnesses)
  true
}

// Whether `other` is a different label that parts the two.
fn lies_between(other: Patch, label: Patch, patch: Patch) -> Bool {
  other.face.region.covers(label.face.region.middle().plus(patch.face.region.middle()).times(0.5))
    and not other.face.region.covers(label.face.region.middle())
    and not other.face.region.covers(patch.face.region.middle())
    and other.face.is_sealed()
    and plainly_differ(label, other)
}

fn is_scrap(patch: Patch, kept: [Patch]) -> Bool {
  if is_pieced_from(patch, kept) { return true }
  lies_on(patch, kept, label => not stands_apart(patch, label)) or kept.any(label => {
    is_near = label.face.region.could_reach(patch.face.region.middle())
      or patch.face.region.could_reach(label.face.region.middle())
    is_near
      and (not plainly_differ(label, patch) or label.face.is_garbled and not patch.face.is_sealed())
      and not stands_apart(patch, label)
  })
}

fn plainly_differ(one: Patch, other: Patch) -> Bool {
  Comparison { same, different } = compare(one.face.symbols, other.face.symbols)
  same < min_symbols and different > 0 and is_sound(one) and is_sound(other)
}

fn is_sound(patch: Patch) -> Bool { patch.face.is_steady or patch.face.is_sealed() }
