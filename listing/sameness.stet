// Decides whether two faces are of one label. That's asked at four steps of making a list, and each
// step has different evidence to go by:
//
// 1. A guess is checked (doubt.stet). Nothing has been joined yet, so this only asks whether
//    another face is surely a different label's: `is_other_nearby` and `outshines`.
// 2. The faces of one label are gathered (candidates.stet). One is dropped for an `:overlap` with a
//    label that was read, or if another label `disowns` it. It joins a label that it's a band of,
//    unless another `lies_between` them.
// 3. Unread labels have had a closer look (entries.stet). One is dropped for an `:overlap`, as a
//    `:scrap`, or if it `is_pieced_from` several others.
// 4. Each label's stripes have been followed to their ends (entries.stet). One is dropped if it has
//    come to the `:same_bars` as another.

import ../code/partial { Comparison, compare, known_count }
import ../code/stripes { label_modules }
import ../code/symbols { min_symbols }
import ./apart { belies, share_on, stands_apart }
import ./face { Face, HasFace }

// What may tie a face to a label.
pub type Tie =
  // It's in the label's region, which the caller has found by `lies_on`.
  | overlap
  // It's in line with a label that has a number, or with one that hasn't, and their symbols fit.
  | band_of_read
  | band_of_unread
  // It's within the label's reach, and may be the label's bars misread.
  | scrap
  // Their stripes were followed into each other's.
  | same_bars

// Every tie goes by outlines, and one label may be stuck inside another's. So none holds of a face
// that shows other symbols on bars of its own.
pub fn is_part_of(part: Face, label: Face, tie: Tie) -> Bool {
  is_tied = match tie {
    :overlap => true
    :band_of_read => is_band_of_read(part, label)
    :band_of_unread => is_band_of_unread(part, label)
    :scrap => is_scrap_of(part, label)
    :same_bars => has_bars_of(part, label)
  }

  is_tied and not stands_apart(part, label)
}

// A few symbols that match a number could as well be its neighbor's.
fn is_band_of_read(part: Face, label: Face) -> Bool {
  (label.region.lines_up_with(part.region) or label.region.could_reach(part.region.middle()))
    and compare(label.symbols, part.symbols).same >= min_symbols
}

fn is_band_of_unread(part: Face, label: Face) -> Bool {
  lines_up = label.region.lines_up_with(part.region)
  if not (lines_up or label.region.could_reach(part.region.middle())) { return false }

  // Without a number, any symbol that differs may be the next label's.
  Comparison { same, different } = compare(label.symbols, part.symbols)
  if different == 0 { return lines_up or same >= min_symbols }
  same >= min_symbols and label.region.covers(part.region.middle())
}

fn is_scrap_of(part: Face, label: Face) -> Bool {
  is_near =
    label.region.could_reach(part.region.middle()) or part.region.could_reach(label.region.middle())
  is_near and (not plainly_differ(label, part) or label.is_garbled and not part.is_sealed())
}

fn has_bars_of(part: Face, label: Face) -> Bool {
  (one, other) = (label.region, part.region)
  (has_other, has_one) = (one.covers(other.middle()), other.covers(one.middle()))
  if has_other and has_one { return true }

  (forth, back) = (one.ends_past(other.middle()), other.ends_past(one.middle()))
  links = max(forth, back)

  // A pen stroke may break one symbol's stripes. Neighbors are linked too, wherever they share a
  // symbol, and maybe where one looks alike.
  is_unbroken = forth + 1 >= known_count(label.symbols)
    and back + 1 >= known_count(part.symbols)
    and links > compare(label.symbols, part.symbols).same + 1
  is_rippled = one.is_rippled or other.is_rippled
  if links >= min_symbols and (is_unbroken or is_rippled) { return true }

  // Anything less could be one of two neighbors that has run on into the other.
  (has_other or has_one or is_rippled and links > 0) and not plainly_differ(label, part)
}

// Whether their symbols alone make them two labels. That takes both to have been read soundly.
fn plainly_differ(one: Face, other: Face) -> Bool {
  Comparison { same, different } = compare(one.symbols, other.symbols)
  same < min_symbols and different > 0 and is_sound(one) and is_sound(other)
}

fn is_sound(face: Face) -> Bool { face.is_steady or face.is_sealed() }

// Whether a third of the face is on the chosen labels.
pub fn lies_on<T: HasFace>(face: Face, all: [T], is_chosen: fn(T) -> Bool) -> Bool {
  points = face.region.some_points()
  var uncovered = copy points
  for label in all {
    bars = label.its_face().region
    if uncovered.any(point => bars.covers(point)) and is_chosen(label) {
      uncovered.retain(point => not bars.covers(point))
    }
  }

  3 * uncovered.size <= 2 * points.size
}

// Whether most of what the face shows was read on these labels between them. Lines that run far
// askew over a column make such a face, which stands apart from each of them.
pub fn is_pieced_from<T: HasFace + Copy>(face: Face, all: [T]) -> Bool {
  if not face.is_plain() { return false }

  points = face.region.some_points()
  crossed = all.filter(label => points.any(point => label.its_face().region.covers(point)))
  crossed.size >= 2
    and share_on(face, crossed.flat_map(label => label.its_face().region.spots)) > 0.5
}

// Whether `other` is a different label from the one that `part` passes for, and shows that `part`
// can't have that label's symbols.
pub fn disowns(other: Face, part: Face, label: Face) -> Bool {
  belies(other, part) and stands_apart(other, label)
}

// Whether `other` is a different label that's between the label and its part.
pub fn lies_between(other: Face, part: Face, label: Face) -> Bool {
  other.region.covers(label.region.middle().plus(part.region.middle()).times(0.5))
    and not other.region.covers(label.region.middle())
    and not other.region.covers(part.region.middle())
    and other.is_sealed()
    and plainly_differ(label, other)
}

// Whether `other` is a different label near this one, or a scrap of a neighbor with some of its
// symbols, and is too far off to be a band of the face's own label.
pub fn is_other_nearby(other: Face, face: Face) -> Bool {
  Comparison { same, different } = compare(other.symbols, face.symbols)
  if same >= min_symbols or different == 0 { return false }

  modules = other.region.middle().minus(face.region.middle()).length() / face.region.module_size()
  if modules > 2.0 * F64(label_modules) { return false }
  if other.is_steady and other.is_plain() and face.region.is_far_from(other.region.middle()) {
    return true
  }

  same >= 2
    and modules < F64(label_modules)
    and other.region.spots.any(spot => face.region.is_far_from(spot.point))
}

// Whether `other` has a different symbol, and is the clearer. A face with no number needs both to
// count as another label, since it may be a scrap of the same one, or may itself be a mix.
pub fn outshines(other: Face, face: Face) -> Bool {
  compare(other.symbols, face.symbols).different > 0 and other.clarity > face.clarity
}
