// Tells a label that lies on or beside another from that one's own bars, misread.
//
// Outlines can't settle that, since one label may be stuck inside another's. So this goes by the
// very bars on which each was read, and to which its stripes were followed.

import ../code/partial { compare, known_count, rules_out }
import ../code/symbols { place_count }
import ./frame { Spot }
import ./patches { Patch }

// Labels that cross at a greater angle than this cosine's have no bars in common.
const min_alignment = 0.7

// A few lines may misread a symbol or two at a label's rim, but not this many times in all.
const min_sightings = 10

// Whether the patch plainly shows five symbols on bars of its own, and some aren't the label's.
pub fn stands_apart(patch: Patch, label: Patch) -> Bool {
  if not patch.face.is_plain() { return false }

  known = if label.face.is_sealed() { label.face.symbols } else { label.face.shown }
  different = compare(patch.face.shown, known).different
  (own, other) = (patch.face.region, label.face.region)
  if different == 0 or own.is_rippled and other.is_rippled { return false }
  if own.across().dot(other.across()).abs() < min_alignment { return true }

  if share_on(patch, other.spots) >= 1.0 / 3.0 { return false }

  // These are the symbols that differ, and whose stripes don't lead to the label's.
  var news = patch.face.shown
  links = own.count_on(own.spots + own.trails, other.spots + other.trails)
  for place in 0..place_count {
    if known[place] is none or known[place] == news[place] or links[place] >= 2.0 {
      news[place] = none
    }
  }

  2 * known_count(news) > different
    and own.spots.count(spot => news[spot.place] is not none) >= min_sightings
}

// Whether most of what the patch shows was read on these labels between them. Lines that run far
// askew over a column make such a patch.
pub fn is_pieced_from(patch: Patch, found: [Patch]) -> Bool {
  if not patch.face.is_plain() { return false }

  points = patch.face.region.some_points()
  crossed = found.filter(label => points.any(point => label.face.region.covers(point)))
  crossed.size >= 2 and share_on(patch, crossed.flat_map(label => label.face.region.spots)) > 0.5
}

// The share of its plain symbols' spots that are on the same bars as these.
fn share_on(patch: Patch, others: [Spot]) -> F64 {
  spots = patch.face.region.spots.filter(spot => patch.face.shown[spot.place] is not none)
  patch.face.region.count_on(spots, others).sum() / F64(spots.size)
}

// Whether the symbols that `other` shows rule out the patch's, given those that most of the patch's
// own lines saw on the same bars.
pub fn belies(other: Patch, patch: Patch) -> Bool {
  if compare(other.face.shown, patch.face.symbols).different == 0 { return false }

  var counts = [0.0; place_count], most = 0.0, seen = other.face.shown
  for spot in patch.face.region.spots {
    if other.face.region.covers(spot.point) { counts[spot.place] += 1.0 }
    most = max(most, counts[spot.place])
  }

  for place in 0..place_count {
    if 2.0 * counts[place] > most {
      seen[place] = patch.face.symbols[place]
    } else if seen[place] == patch.face.symbols[place] {
      seen[place] = none
    }
  }

  rules_out(seen, patch.face.symbols)
}
