// Puts patches together into labels. One label has a patch in each sweep that crossed it, at each
// scale, and more if a smudge divides it or a ripple garbles it.

import ../code/number { Number }
import ../code/partial { Comparison, Partial, compare, known_count }
import ../code/symbols { min_symbols, place_count }
import ./face { Face }
import ./patches { Patch }
import ./region { Region }
import ./sameness { Tie, disowns, is_part_of, is_pieced_from, lies_between, lies_on }

pub spec fn adds_no_number(before: [Patch], after: [Patch]) -> Bool {
  every label in after {
    any patch in before { patch.number == label.number }
  }
}

// Returns a patch for each label with five symbols. It's the clearest, with any that add to it.
pub fn gather(all: [Patch]) -> List<Patch> {
  claim adds_no_number(all, result)

  var found = List<Patch>()
  for patch in take all.sorted_by(
    patch => (patch.number is none, not patch.face.is_sealed(), -patch.face.clarity)
  ) {
    invariant adds_no_number(all, found)

    match fate_of(patch, found, all) {
      :dropped => {}
      :new_label => found.push(patch)
      :backs(at) => back(edit found[at], patch)
      :extends(at, both) => {
        // It's backed first, since the symbols that it adds aren't evidence for it.
        back(edit found[at], patch)
        extend(edit found[at].face, patch.face, both)
      }
    }
  }

  found.retain(label => known_count(label.face.symbols) >= min_symbols)
  found
}

// What becomes of a patch, given the labels that were found before it.
type Fate =
  | dropped
  | new_label
  // It's more evidence of the label with this index.
  | backs(Size)
  // It also adds symbols or bars to that label, which then has this region.
  | extends(Size, Region)

fn fate_of(patch: Patch, found: [Patch], all: [Patch]) -> Fate {
  claim if result is :backs(at) | :extends(at, _) { at < found.size }

  if is_already_read(patch, found) or is_false_copy(patch.face, found, all) { return :dropped }

  at = nearest_with_band(patch.face, found) else return :new_label
  (part, label) = (patch.face, found[at].face)
  is_inside = label.region.covers(part.region.middle())
  if not is_inside and all.any(other => lies_between(other.face, part, label)) { return :new_label }
  if not adds_to(part, label, found) { return :backs(at) }
  if label.region.joined(part.region) is some(both) { return :extends(at, both) }

  // Together they're too tall for one label. If its middle is within reach, it has only run on.
  if label.region.could_reach(part.region.middle()) { :dropped } else { :new_label }
}

// A small label with a number of its own may lie on a large one.
fn is_already_read(patch: Patch, found: [Patch]) -> Bool {
  lies_on(patch.face, found, label => {
    label.number is not none
      and (patch.number == label.number
        or patch.number is none and is_part_of(patch.face, label.face, :overlap))
  })
}

// Whether the face passes for more of a label that was read, but lies on a different one.
fn is_false_copy(part: Face, found: [Patch], all: [Patch]) -> Bool {
  label = found.first_where(label => {
    label.number is not none and compare(label.face.symbols, part.symbols).same >= min_symbols
  }) else return false

  lies_on(part, all, other => disowns(other.face, part, label.face))
}

// Returns the index of the nearest label that the face is a band of.
fn nearest_with_band(part: Face, found: [Patch]) -> Size? {
  claim if result is some(at) { at < found.size }

  var nearest: Size? = none, least = F64.infinity()
  for at, label in found {
    distance = label.face.region.middle().minus(part.region.middle()).length()
    tie = if label.number is none { Tie.band_of_unread } else { Tie.band_of_read }
    if distance < least and is_part_of(part, label.face, tie) { (nearest, least) = (at, distance) }
  }

  nearest
}

// Whether the part has symbols that the label lacks, or is on bars that no label has yet.
fn adds_to(part: Face, label: Face, found: [Patch]) -> Bool {
  Comparison { same, different } = compare(label.symbols, part.symbols)

  // What a plain, steady label lacks is hidden, so a scrap that has it has strayed onto a neighbor.
  is_complete = label.is_steady and label.is_plain()
  if not is_complete and same + different < known_count(part.symbols) { return true }

  same >= min_symbols
    and not lies_on(part, found, other => known_count(other.face.symbols) >= min_symbols)
}

fn extend(edit label: Face, part: Face, take both: Region) {
  label.region = both
  for place in 0..place_count {
    label.symbols[place] = label.symbols[place] else part.symbols[place]
  }
}

fn back(edit label: Patch, patch: Patch) {
  claim label.number == old label.number

  if patch.face.is_steady and compare(label.face.symbols, patch.face.symbols).same >= min_symbols {
    label.face.is_steady = true
  }

  label.witnesses.extend(patch.witnesses)
}

// Gives each label its new regions, unless they would take in a label with another number.
pub fn with_regions(found: [Patch], regions: [List<Region>]) -> List<Patch> {
  require regions.size == found.size

  claim adds_no_number(found, result)

  var all = List<Patch>()
  for at, label in found {
    if regions[at].any(bars => intrudes(bars, label, found)) {
      all.push(label)
    } else {
      all.append(regions[at].map(bars => Patch {
        ..label,
        face: Face { ..label.face, region: bars },
      }))
    }
  }

  all
}

fn intrudes(bars: Region, label: Patch, found: [Patch]) -> Bool {
  label.face.is_sealed() and found.any(other => {
    bars.covers(other.face.region.middle())
      and other.face.is_sealed()
      and other.face.symbols != label.face.symbols
  })
}

// Leaves out each that has no number, and is a garbled part of an earlier one.
pub fn without_scraps(take found: List<Patch>) -> List<Patch> {
  claim adds_no_number(old found, result)

  var kept = List<Patch>()
  for label in take found {
    if label.number is not none or not is_scrap(label.face, kept) { kept.push(label) }
  }

  kept
}

fn is_scrap(part: Face, kept: [Patch]) -> Bool {
  is_pieced_from(part, kept)
    or lies_on(part, kept, label => is_part_of(part, label.face, :overlap))
    or kept.any(label => is_part_of(part, label.face, :scrap))
}

// Leaves out each that has come to the same bars as an earlier one, and has no other number.
pub fn without_repeats(take found: List<Patch>) -> List<Patch> {
  claim adds_no_number(old found, result)

  var kept = List<Patch>()
  for patch in take found {
    is_repeat = kept.any(label => {
      (patch.number is none or patch.number == label.number)
        and is_part_of(patch.face, label.face, :same_bars)
    })

    if not is_repeat { kept.push(patch) }
  }

  kept
}

// Leaves out each outline of a number that only takes in a neighbor's share of its symbols.
pub fn without_overruns(take found: List<Patch>) -> List<Patch> {
  claim adds_no_number(old found, result)

  if found.size < 2 { return found }
  found.filter(patch => not is_overrun(patch, found))
}

// A number keeps all of its outlines if none has bars of its own.
fn is_overrun(patch: Patch, found: [Patch]) -> Bool {
  number = patch.number else return false
  not has_own_bars(patch.face.region, number, found)
    and found.any(
      other => other.number == number and has_own_bars(other.face.region, number, found)
    )
}

// Whether five of the region's symbols were seen outside the number's other outlines.
fn has_own_bars(bars: Region, number: Number, found: [Patch]) -> Bool {
  middle = bars.middle()
  nearby = found.filter(other => {
    other.number == number
      and other.face.region.middle() != middle
      and not other.face.region.is_far_from(middle)
  })

  if nearby.is_empty() { return true }
  var counts = [0.0; place_count]
  for spot in bars.spots {
    if not nearby.any(other => other.face.region.covers(spot.point)) { counts[spot.place] += 1.0 }
  }

  counts.count(count => count >= 2.0) >= min_symbols
}

// Returns the symbols of each label. Neighbors that share symbols may have been joined into one, so
// each steady patch counts too, unless it may be a band that a lone label's ripples have garbled.
//
// Lines that run askew may make out only scraps of the labels that they cross. With `is_strict`,
// every scrap counts if there are several labels.
pub fn all_in_view(found: [Patch], surveyed: [Patch], is_strict: Bool) -> List<Partial> {
  var all = found.map(label => label.face.symbols)
  if found is [only] and only.face.region.is_rippled { return all }

  for patch in surveyed {
    is_label = patch.face.is_steady and known_count(patch.face.symbols) >= min_symbols
    if is_label or is_strict and found.size >= 2 { all.push(patch.face.symbols) }
  }

  all
}
