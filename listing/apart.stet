// Tells a label that lies on or beside another from that one's own bars, misread.
//
// Outlines can't settle that, since one label may be stuck inside another's. So this goes by the
// very bars on which each was read, and to which its stripes were followed. Only sameness.stet asks
// it, and says when.

import ../code/partial { compare, known_count, rules_out }
import ../code/symbols { place_count }
import ./face { Face }
import ./frame { Spot }

// Labels that cross at a greater angle than this cosine's have no bars in common.
const min_alignment = 0.7

// A few lines may misread a symbol or two at a label's rim, but not this many times in all.
const min_sightings = 10

// Whether the face plainly shows five symbols on bars of its own, and some aren't the label's.
pub fn stands_apart(face: Face, label: Face) -> Bool {
  if not face.is_plain() { return false }

  known = label.sure_symbols() else return false
  different = compare(face.shown, known).different
  (own, other) = (face.region, label.region)
  if different == 0 or own.is_rippled and other.is_rippled { return false }
  if own.across().dot(other.across()).abs() < min_alignment { return true }

  if share_on(face, other.spots) >= 1.0 / 3.0 { return false }

  // These are the symbols that differ, and whose stripes don't lead to the label's.
  var news = face.shown
  links = own.count_on(own.spots + own.trails, other.spots + other.trails)
  for place in 0..place_count {
    if known[place] is none or known[place] == news[place] or links[place] >= 2.0 {
      news[place] = none
    }
  }

  2 * known_count(news) > different
    and own.spots.count(spot => news[spot.place] is not none) >= min_sightings
}

// The share of its plain symbols' spots that are on the same bars as these.
pub fn share_on(face: Face, others: [Spot]) -> F64 {
  spots = face.region.spots.filter(spot => face.shown[spot.place] is not none)
  face.region.count_on(spots, others).sum() / F64(spots.size)
}

// Whether the symbols that `other` shows rule out the face's, given those that most of the face's
// own lines saw on the same bars.
pub fn belies(other: Face, face: Face) -> Bool {
  if compare(other.shown, face.symbols).different == 0 { return false }

  var counts = [0.0; place_count], most = 0.0, seen = other.shown
  for spot in face.region.spots {
    if other.region.covers(spot.point) { counts[spot.place] += 1.0 }
    most = max(most, counts[spot.place])
  }

  for place in 0..place_count {
    if 2.0 * counts[place] > most {
      seen[place] = face.symbols[place]
    } else if seen[place] == face.symbols[place] {
      seen[place] = none
    }
  }

  rules_out(seen, face.symbols)
}
