// Why a photo's list turns with it. It's made from the twin that was picked, and then turned.

part of listing

// Whether the two have the same numbers and advice in the same order, with each outline turned.
pub spec fn are_turned(one: Listing, other: Listing, picture: Photo) -> Bool {
  view = View { width: picture.width, height: picture.height }
  match (one, other) {
    (:labels(numbered, rest), :labels(twins, other_rest)) => numbered.size == twins.size
      and rest.size == other_rest.size
      and (every at in 0..numbered.size { is_turned_label(numbered[at], twins[at], view) })
      and every at in 0..rest.size {
        rest[at].advice == other_rest[at].advice
          and view.turns(rest[at].outline, other_rest[at].outline)
      }
    (:retake(why), :retake(other_why)) => why == other_why
    else => false
  }
}

spec fn is_turned_label(one: ReadLabel, other: ReadLabel, view: View) -> Bool {
  one.number == other.number
    and one.outlines.size == other.outlines.size
    and every at in 0..one.outlines.size { view.turns(one.outlines[at], other.outlines[at]) }
}

proof fn same_advice(
  one: Survey,
  other: Survey,
  picture: Photo,
  twin: Photo,
  candidate: Candidate,
) {
  require survey.see_alike(one, other, picture, twin)

  claim explain(candidate, one, picture) == explain(candidate, other, twin)

  if candidate.number is none {
    prove every at in 0..candidate.witnesses.size {
      identical(profiles_of(candidate, one, picture)[at], profiles_of(candidate, other, twin)[at])
    } by {
      spec (index, crossing) = candidate.witnesses[at]
      survey.turned_profile(one, other, picture, twin, index, crossing.ballot.line)
    }
  }
}

proof fn same_reasons(one: Survey, other: Survey, picture: Photo, twin: Photo, all: [Candidate]) {
  require survey.see_alike(one, other, picture, twin)

  claim explain_all(all, one, picture) == explain_all(all, other, twin)

  prove every at in 0..all.size {
    explain_all(all, one, picture)[at] == explain_all(all, other, twin)[at]
  } by {
    same_advice(one, other, picture, twin, all[at])
  }
}

proof fn same_labels(
  one: Survey,
  other: Survey,
  picture: Photo,
  twin: Photo,
  all: [Patch],
  singles: [Number],
) {
  require survey.see_alike(one, other, picture, twin)

  claim identical(labels_in(all, one, picture, singles), labels_in(all, other, twin, singles))

  same_reasons(one, other, picture, twin, candidates.gather(settle_all(all, one.sweeps, singles)))
}

proof fn same_refinement(
  one: Survey,
  other: Survey,
  picture: Photo,
  twin: Photo,
  found: List<Entry>,
  surveyed: [Patch],
  first: Size,
  singles: [Number],
) {
  require survey.see_alike(one, other, picture, twin)
  require refine(found, surveyed, first, one, picture, singles) returns _
  require refine(found, surveyed, first, other, twin, singles) returns _

  claim identical(
    refine(found, surveyed, first, one, picture, singles),
    refine(found, surveyed, first, other, twin, singles),
  )

  if first < one.sweeps.size {
    spec all = with_patches_from(first, surveyed, one.sweeps, singles)
    same_labels(one, other, picture, twin, all, singles)
  }
}

proof fn same_region(one: Survey, other: Survey, picture: Photo, twin: Photo, bars: Region) {
  require survey.see_alike(one, other, picture, twin)
  require traced(bars, one, picture) returns _, traced(bars, other, twin) returns _

  claim identical(traced(bars, one, picture), traced(bars, other, twin))

  spec routes = rims.plan(bars)
  prove every at in 0..routes.size {
    identical(follow_all(routes, one, picture)[at], follow_all(routes, other, twin)[at])
  } by {
    survey.turned_track(one, other, picture, twin, routes[at].course)
  }
}

proof fn same_copies(one: Survey, other: Survey, picture: Photo, twin: Photo, label: Entry) {
  require survey.see_alike(one, other, picture, twin)
  require copies_in(label, one, picture) returns _, copies_in(label, other, twin) returns _

  claim identical(copies_in(label, one, picture), copies_in(label, other, twin))

  if not label.face.region.is_settled() {
    same_region(one, other, picture, twin, label.face.region)

    // Both then have the same halves to follow.
    spec whole = traced(label.face.region, one, picture)
    if label.reading is :number(_) and whole.is_too_tall() {
      same_region(one, other, picture, twin, whole.half(true))
      same_region(one, other, picture, twin, whole.half(false))
    }
  }
}

proof fn same_rims(one: Survey, other: Survey, picture: Photo, twin: Photo, found: [Entry]) {
  require survey.see_alike(one, other, picture, twin)
  require to_rims(found, one, picture) returns _, to_rims(found, other, twin) returns _

  claim identical(to_rims(found, one, picture), to_rims(found, other, twin))

  prove every at in 0..found.size {
    identical(trace_all(found, one, picture)[at], trace_all(found, other, twin)[at])
  } by {
    same_copies(one, other, picture, twin, found[at])
  }
}

proof fn same_in_full(one: Survey, other: Survey, picture: Photo, twin: Photo, found: [Entry]) {
  require survey.see_alike(one, other, picture, twin)
  require in_full(found, one, picture) returns _, in_full(found, other, twin) returns _

  claim identical(in_full(found, one, picture), in_full(found, other, twin))

  same_rims(one, other, picture, twin, found)

  // Both then have the same bands to follow again.
  spec once = to_rims(found, one, picture)
  if has_band_among_others(once) { same_rims(one, other, picture, twin, once) }
}

proof fn same_finding(
  one: Survey,
  other: Survey,
  picture: Photo,
  twin: Photo,
  surveyed: [Patch],
  singles: [Number],
) {
  require survey.see_alike(one, other, picture, twin)
  require find(one, picture, surveyed, singles) returns _
  require find(other, twin, surveyed, singles) returns _

  claim identical(find(one, picture, surveyed, singles), find(other, twin, surveyed, singles))

  spec found = labels_in(surveyed, one, picture, singles)
  same_labels(one, other, picture, twin, surveyed, singles)
  if found.is_empty() {
    if not has_two(singles) { survey.turned_description(one, other, picture, twin) }
  } else {
    spec (first, plans) = (one.sweeps.size, closeups.plan_all(found))
    spec (closer, other_closer) = (one.with_sweeps(picture, plans), other.with_sweeps(twin, plans))
    survey.still_see_alike(one, other, picture, twin, plans)
    same_refinement(closer, other_closer, picture, twin, found, surveyed, first, singles)
    spec refined = refine(found, surveyed, first, closer, picture, singles)
    same_in_full(closer, other_closer, picture, twin, refined)
  }
}

pub proof fn same_lineup(
  one: Survey,
  other: Survey,
  picture: Photo,
  twin: Photo,
  singles: [Number],
) {
  require survey.see_alike(one, other, picture, twin)
  require lineup(one, picture, singles) returns _, lineup(other, twin, singles) returns _

  claim identical(lineup(one, picture, singles), lineup(other, twin, singles))

  same_finding(one, other, picture, twin, patches.find(one.sweeps, singles), [])
}

pub proof fn same_listing(
  one: Survey,
  other: Survey,
  picture: Photo,
  twin: Photo,
  singles: [Number],
) {
  require survey.see_alike(one, other, picture, twin)
  require make(one, picture, singles) returns _, make(other, twin, singles) returns _

  claim identical(make(one, picture, singles), make(other, twin, singles))

  spec surveyed = patches.find(one.sweeps, singles)
  same_finding(one, other, picture, twin, surveyed, singles)
}
