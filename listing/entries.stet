// The labels that a list will have, and the last steps that sort them out.

import ../code/number { Number }
import ../code/partial { Partial, known_count }
import ../code/symbols { min_symbols, place_count }
import ../reader/advice { Reading }
import ./candidates { Candidate }
import ./face { Face, HasFace }
import ./patches { Patch }
import ./region { Region }
import ./sameness { is_part_of, is_pieced_from, lies_on }
import ./unread { Verdict }

// A label that will be listed, with its number or with why it wasn't read. Each copy has its own.
pub data Entry { reading: Reading, face: Face }

pub Entry is HasFace {
  fn its_face(self) -> read Face { @face }
}

// Returns none if it has no number, and a closer look didn't find a label.
pub fn Entry.of(take candidate: Candidate, verdict: Verdict?) -> Entry? {
  claim if result is some(entry) and entry.reading is :number(number) {
    (old candidate).number == number
  }

  var face = take candidate.face
  if candidate.number is some(number) { return Entry { reading: :number(number), face } }

  Verdict { advice, is_sharp } = try verdict
  face.is_indistinct = not is_sharp
  Entry { reading: :retake(advice), face }
}

pub spec fn adds_no_number(before: [Entry], after: [Entry]) -> Bool {
  every label in after {
    any entry in before { entry.reading == label.reading }
  }
}

// Gives each label its new regions, unless they would take in a label with another number.
pub fn with_regions(found: [Entry], regions: [List<Region>]) -> List<Entry> {
  require regions.size == found.size

  claim adds_no_number(found, result)

  var all = List<Entry>()
  for at, label in found {
    if regions[at].any(bars => intrudes(bars, label, found)) {
      all.push(label)
    } else {
      all.append(regions[at].map(bars => Entry {
        ..label,
        face: Face { ..label.face, region: bars },
      }))
    }
  }

  all
}

fn intrudes(bars: Region, label: Entry, found: [Entry]) -> Bool {
  label.face.is_sealed() and found.any(other => {
    bars.covers(other.face.region.middle())
      and other.face.is_sealed()
      and other.face.symbols != label.face.symbols
  })
}

// Leaves out each that has no number, and is a garbled part of an earlier one.
pub fn without_scraps(take found: List<Entry>) -> List<Entry> {
  claim adds_no_number(old found, result)

  var kept = List<Entry>()
  for label in take found {
    if label.reading is :number(_) or not is_scrap(label.face, kept) { kept.push(label) }
  }

  kept
}

fn is_scrap(part: Face, kept: [Entry]) -> Bool {
  is_pieced_from(part, kept)
    or lies_on(part, kept, label => is_part_of(part, label.face, :overlap))
    or kept.any(label => is_part_of(part, label.face, :scrap))
}

// Leaves out each that has come to the same bars as an earlier one, and has no other number.
pub fn without_repeats(take found: List<Entry>) -> List<Entry> {
  claim adds_no_number(old found, result)

  var kept = List<Entry>()
  for entry in take found {
    is_repeat = kept.any(label => {
      (entry.reading is :retake(_) or entry.reading == label.reading)
        and is_part_of(entry.face, label.face, :same_bars)
    })

    if not is_repeat { kept.push(entry) }
  }

  kept
}

// Leaves out each outline of a number that only takes in a neighbor's share of its symbols.
pub fn without_overruns(take found: List<Entry>) -> List<Entry> {
  claim adds_no_number(old found, result)

  if found.size < 2 { return found }
  found.filter(entry => not is_overrun(entry, found))
}

// A number keeps all of its outlines if none has bars of its own.
fn is_overrun(entry: Entry, found: [Entry]) -> Bool {
  :number(number) = entry.reading else return false
  not has_own_bars(entry.face.region, number, found)
    and found.any(
      other => other.reading == :number(number) and has_own_bars(other.face.region, number, found)
    )
}

// Whether five of the region's symbols were seen outside the number's other outlines.
fn has_own_bars(bars: Region, number: Number, found: [Entry]) -> Bool {
  middle = bars.middle()
  nearby = found.filter(other => {
    other.reading == :number(number)
      and other.face.region.middle() != middle
      and not other.face.region.is_far_from(middle)
  })

  if nearby.is_empty() { return true }
  var counts = [0.0; place_count]
  for spot in bars.spots {
    if not nearby.any(other => other.face.region.covers(spot.point)) { counts[spot.place] += 1.0 }
  }

  counts.count(count => count >= 2.0) >= min_symbols
}

// Returns the symbols of each label. Neighbors that share symbols may have been joined into one, so
// each steady patch counts too, unless it may be a band that a lone label's ripples have garbled.
//
// Lines that run askew may make out only scraps of the labels that they cross. With `is_strict`,
// every scrap counts if there are several labels.
pub fn all_in_view(found: [Entry], surveyed: [Patch], is_strict: Bool) -> List<Partial> {
  var all = found.map(label => label.face.symbols)
  if found is [only] and only.face.region.is_rippled { return all }

  for patch in surveyed {
    is_label = patch.face.is_steady and known_count(patch.face.symbols) >= min_symbols
    if is_label or is_strict and found.size >= 2 { all.push(patch.face.symbols) }
  }

  all
}
