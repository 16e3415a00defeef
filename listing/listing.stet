// Lists the labels that a survey saw. Each starts as a `Patch` with a guess at its number, becomes
// a `Candidate` once that's checked, and an `Entry` once it has a number or advice.

part proofs/listing

import parallel
import ../code/number { Number }
import ../reader/advice { Advice }
import ../reader/counting { has_two }
import ../reader/look { Look }
import ../reader/mixes { Lineup }
import ../reader/photo { Photo }
import ../reader/survey { Survey }
import ../reader/sweep { Profile, Sweep }
import ../reader/vector { Vector }
import ./candidates { Candidate }
import ./closeups
import ./doubt
import ./entries { Entry }
import ./frame
import ./patches { Patch }
import ./region { Outline, Region, View }
import ./rims { Route }
import ./unread { Verdict }

// It has an outline for each copy of the label that's in view.
pub data ReadLabel { number: Number, outlines: List<Outline> }

// The advice is `:too_dark`, `:too_far`, `:cut_off`, `:blurred` or `:obscured`.
pub data UnreadLabel { advice: Advice, outline: Outline }

// The numbers are in order, smallest first, and there's at least one label.
pub type Listing = labels(List<ReadLabel>, List<UnreadLabel>) | retake(Advice)

// A line for each label, or else the advice.
pub Listing is Shown {
  fn text(self) -> Text {
    match self {
      :labels(numbered, others) =>
        (numbered.map(label => "{label}") + others.map(label => "{label}")).join("\n")
      :retake(why) => "{why}"
    }
  }
}

pub ReadLabel is Shown {
  fn text(self) -> Text {
    "{@number} at {@outlines.map(outline => "{outline}").join(" and at ")}"
  }
}

pub UnreadLabel is Shown {
  fn text(self) -> Text { "Not read at {@outline}: {@advice}" }
}

// Whether a sweep of the photo bears the number out, and the single read doesn't give another.
pub spec fn may_list(number: Number, seen: Survey, picture: Photo, singles: [Number]) -> Bool {
  is_allowed(number, singles) and any one: Sweep {
    seen.could_have(one, picture) and doubt.bears_out(one, number)
  }
}

spec fn may_list_all(found: [Entry], seen: Survey, picture: Photo, singles: [Number]) -> Bool {
  every entry in found {
    if entry.reading is :number(number) { may_list(number, seen, picture, singles) }
  }
}

pub spec fn is_within(listed: Listing, picture: Photo) -> Bool {
  view = View { width: picture.width, height: picture.height }
  :labels(numbered, others) = listed else return true
  (every label in numbered {
    every outline in label.outlines { view.holds(outline) }
  }) and every label in others { view.holds(label.outline) }
}

// Returns the list the way up that the photo was scanned, so a photo and its upside-down twin have
// the same one. Here and below, `singles` has the numbers that the single read goes by, with any
// repeats.
pub fn make(take seen: Survey, picture: Photo, singles: [Number]) -> Listing {
  proved require seen.is_of(picture)

  claim if result is :labels(numbered, _) {
    every label in numbered { may_list(label.number, old seen, picture, singles) }
  }

  claim is_within(result, picture)

  surveyed = patches.find(seen.sweeps, singles)
  match find(seen, picture, surveyed, singles) {
    :labels(found) => outline_all(found, view_of(picture))
    :nothing(why) => :retake(why)
  }
}

// Returns what the list would find, if the single read ruled out none of its numbers.
pub fn lineup(take seen: Survey, picture: Photo, singles: [Number]) -> Lineup {
  proved require seen.is_of(picture)

  surveyed = patches.find(seen.sweeps, singles)
  :labels(found) = find(seen, picture, surveyed, []) else return Lineup {}

  // To doubt a lone number too much only costs a retake. With two, the other would be returned.
  in_view = entries.all_in_view(found, surveyed, is_strict: not has_two(singles))
  Lineup { numbers: numbers_of(found), labels: in_view }
}

pub fn view_of(picture: Photo) -> View { View { width: picture.width, height: picture.height } }

type Finding = labels(List<Entry>) | nothing(Advice)

fn find(take seen: Survey, picture: Photo, surveyed: [Patch], singles: [Number]) -> Finding {
  proved require seen.is_of(picture)

  claim if result is :labels(found) { may_list_all(found, old seen, picture, singles) }

  found = labels_in(surveyed, seen, picture, singles)
  if found.is_empty() { return :nothing(advice_for(seen, picture, singles)) }

  first = seen.sweeps.size
  closer = seen.with_sweeps(picture, closeups.plan_all(found))
  :labels(in_full(refine(found, surveyed, first, closer, picture, singles), closer, picture))
}

// Finds the labels again, with the patches of any sweeps from `first` on.
fn refine(
  take found: List<Entry>,
  surveyed: [Patch],
  first: Size,
  closer: Survey,
  picture: Photo,
  singles: [Number],
) -> List<Entry> {
  proved require closer.is_of(picture)

  claim if may_list_all(old found, closer, picture, singles) {
    may_list_all(result, closer, picture, singles)
  }

  if first >= closer.sweeps.size { return found }

  all = with_patches_from(first, surveyed, closer.sweeps, singles)
  refined = labels_in(all, closer, picture, singles)
  if refined.is_empty() { found } else { refined }
}

// A rippled label's stripes are lost early, so its region may still be a band. Among other labels,
// the rest of it would pass for a neighbor's side, so they're followed again, more loosely.
fn in_full(found: [Entry], seen: Survey, picture: Photo) -> List<Entry> {
  claim entries.adds_no_number(found, result)

  once = to_rims(found, seen, picture)
  if has_band_among_others(once) { to_rims(once, seen, picture) } else { once }
}

fn has_band_among_others(found: [Entry]) -> Bool {
  found.size >= 2 and found.any(label => label.face.region.is_rippled_band())
}

// Takes each label's region to the ends of its bars. Bands of one label that were misread in
// different ways then lie on each other, and only the first is kept.
fn to_rims(found: [Entry], seen: Survey, picture: Photo) -> List<Entry> {
  claim entries.adds_no_number(found, result)

  whole = entries.with_regions(found, trace_all(found, seen, picture))
  entries.without_overruns(entries.without_repeats(whole))
}

fn trace_all(found: [Entry], seen: Survey, picture: Photo) -> List<List<Region>> {
  claim result.size == found.size
  claim every at, label in found {
    copies_in(label, seen, picture) returns _
      and identical(result[at], copies_in(label, seen, picture))
  }

  parallel.map(found, label => copies_in(label, seen, picture))
}

// Bands of two copies in line pass for one label, until they're followed to their ends.
fn copies_in(label: Entry, seen: Survey, picture: Photo) -> List<Region> {
  if label.face.region.is_settled() { return [label.face.region] }

  whole = traced(label.face.region, seen, picture)
  if label.reading is :retake(_) or not whole.is_too_tall() { return [whole] }

  (upper, lower) =
    (traced(whole.half(true), seen, picture), traced(whole.half(false), seen, picture))
  if upper.covers(lower.middle()) or lower.covers(upper.middle()) {
    [whole]
  } else {
    [upper, lower]
  }
}

fn traced(bars: Region, seen: Survey, picture: Photo) -> Region {
  routes = rims.plan(bars)
  rims.fit(bars, routes, follow_all(routes, seen, picture))
}

fn follow_all(routes: [Route], seen: Survey, picture: Photo) -> List<List<Vector>> {
  claim result.size == routes.size
  claim every at, route in routes {
    seen.follow(picture, route.course) returns _
      and identical(result[at], seen.follow(picture, route.course))
  }

  parallel.map(routes, route => seen.follow(picture, route.course))
}

fn with_patches_from(
  first: Size,
  known: [Patch],
  sweeps: [Sweep],
  singles: [Number],
) -> List<Patch> {
  require first <= sweeps.size

  known + patches.find(sweeps, singles, first)
}

fn advice_for(seen: Survey, picture: Photo, singles: [Number]) -> Advice {
  proved require seen.is_of(picture)

  if has_two(singles) { :several_labels } else { advice.explain(seen.describe(picture)) }
}

// Checks the patches' guesses, joins those of one label, and looks closely at any with no number.
fn labels_in(all: [Patch], seen: Survey, picture: Photo, singles: [Number]) -> List<Entry> {
  proved require seen.is_of(picture)

  claim may_list_all(result, seen, picture, singles)

  gathered = candidates.gather(settle_all(all, seen.sweeps, singles))
  entries.without_scraps(entries_of(gathered, explain_all(gathered, seen, picture)))
}

// Keeps each guess that may be listed.
fn settle_all(all: [Patch], sweeps: [Sweep], singles: [Number]) -> List<Candidate> {
  claim every candidate in result {
    if candidate.number is some(number) {
      is_allowed(number, singles) and any one in sweeps { doubt.bears_out(one, number) }
    }
  }

  all.map(patch => {
    settled = doubt.settle(patch, all, sweeps)
    is_listed = settled is some(number) and is_allowed(number, singles)
    Candidate.of(patch, if is_listed { settled } else { none })
  })
}

// If the single read gives a number, the list has no other.
fn is_allowed(number: Number, singles: [Number]) -> Bool {
  singles.is_empty() or singles.first() == number or has_two(singles)
}

fn explain_all(all: [Candidate], seen: Survey, picture: Photo) -> List<Verdict?> {
  proved require seen.is_of(picture)

  claim result.size == all.size
  claim every at, candidate in all {
    explain(candidate, seen, picture) returns _ and result[at] == explain(candidate, seen, picture)
  }

  all.map(candidate => explain(candidate, seen, picture))
}

fn explain(candidate: Candidate, seen: Survey, picture: Photo) -> Verdict? {
  proved require seen.is_of(picture)

  if candidate.number is not none { return none }
  unread.explain(candidate, profiles_of(candidate, seen, picture), view_of(picture))
}

fn profiles_of(candidate: Candidate, seen: Survey, picture: Photo) -> List<Profile?> {
  proved require seen.is_of(picture)

  claim result.size == candidate.witnesses.size
  claim every at, witness in candidate.witnesses {
    seen.profile(picture, witness.0, witness.1.ballot.line) returns _
      and identical(result[at], seen.profile(picture, witness.0, witness.1.ballot.line))
  }

  candidate.witnesses.map(witness => seen.profile(picture, witness.0, witness.1.ballot.line))
}

// Leaves out each candidate that has neither a number nor a verdict.
fn entries_of(take all: List<Candidate>, verdicts: [Verdict?]) -> List<Entry> {
  require verdicts.size == all.size

  claim every entry in result {
    if entry.reading is :number(number) {
      any candidate in old all { candidate.number == number }
    }
  }

  var found = List<Entry>()
  for at, candidate in take all {
    if Entry.of(candidate, verdicts[at]) is some(entry) { found.push(entry) }
  }

  found
}

fn outline_all(found: [Entry], view: View) -> Listing {
  :labels(read_labels(found, view), unread_labels(unread_in(found), view))
}

fn read_labels(found: [Entry], view: View) -> List<ReadLabel> {
  claim numbers_of(found) returns _ and result.size == numbers_of(found).size
  claim every at, label in result {
    label.number == numbers_of(found)[at]
      and copies_of(label.number, found) returns _
      and are_outlines_of(label.outlines, copies_of(label.number, found), view)
  }

  claim every label in result {
    every outline in label.outlines { view.holds(outline) }
  }

  numbers_of(found)
    .map(number => ReadLabel { number, outlines: outlines_of(copies_of(number, found), view) })
}

spec fn are_outlines_of(outlines: [Outline], all: [Region], view: View) -> Bool {
  outlines.size == all.size and every at in 0..all.size {
    all[at].outline(view) returns _ and outlines[at] == all[at].outline(view)
  }
}

fn outlines_of(all: [Region], view: View) -> List<Outline> {
  claim are_outlines_of(result, all, view)
  claim every outline in result { view.holds(outline) }

  all.map(bars => bars.outline(view))
}

fn numbers_of(found: [Entry]) -> List<Number> {
  claim every number in result {
    any entry in found { entry.reading == :number(number) }
  }

  numbers = found.filter_map(entry => if entry.reading is :number(number) { number } else { none })
  Set.of(numbers).keys().sorted_by(number => number.serial())
}

fn copies_of(number: Number, found: [Entry]) -> List<Region> {
  found.filter_map(entry => if entry.reading == :number(number) { entry.face.region } else { none })
}

fn unread_in(found: [Entry]) -> List<(Advice, Region)> {
  found.filter_map(entry => {
    :retake(why) = entry.reading else return none
    (why, entry.face.region)
  })
}

fn unread_labels(all: [(Advice, Region)], view: View) -> List<UnreadLabel> {
  claim result.size == all.size
  claim every at, label in result {
    label.advice == all[at].0
      and all[at].1.outline(view) returns _
      and label.outline == all[at].1.outline(view)
  }

  all.map(((why, bars)) => UnreadLabel { advice: why, outline: bars.outline(view) })
}

// Turns the list of a photo that was scanned upside down back to the photo's own way up.
pub fn turned(listed: Listing, picture: Photo) -> Listing {
  proved require is_within(listed, picture)

  claim is_within(result, picture) and are_turned(result, listed, picture)

  view = view_of(picture)
  :labels(numbered, others) = listed else return listed
  :labels(
    numbered.map(label => turned_label(label, view)),
    others.map(label => UnreadLabel { ..label, outline: view.turned(label.outline) }),
  )
}

fn turned_label(label: ReadLabel, view: View) -> ReadLabel {
  proved require every outline in label.outlines { view.holds(outline) }

  claim is_turned_label(result, label, view)
  claim every outline in result.outlines { view.holds(outline) }

  ReadLabel { number: label.number, outlines: label.outlines.map(outline => view.turned(outline)) }
}
