// The steps that prove smudge.stet's claims.

part of smudge

proof fn twins_read_alike(picture: Photo) {
  spec twin = picture.upside_down()
  claim if read(picture) returns upright {
    if read(twin) returns turned { turned == upright }
  }

  photo.one_twin_is_picked(picture)
  if twin != picture and read(picture) returns _ and read(twin) returns _ {
    if photo.needs_turning(picture) {
      turned_read(picture, twin)
    } else {
      turned_read(twin, picture)
    }
  }
}

proof fn turned_read(picture: Photo, twin: Photo) {
  require survey.are_twins(picture, twin),
    photo.needs_turning(picture),
    not photo.needs_turning(twin)
  require read(picture) returns _, read(twin) returns _

  claim read(picture) == read(twin)

  spec (one, other) = (survey.survey(picture), survey.survey(twin))
  survey.twins_survey_alike(picture, twin)
  single_read.same_count(one, other, picture, twin)
}

proof fn blends_are_misread(first: Number, second: Number) {
  claim every found: Number {
    every seen: List<Ballot> {
      if supports(seen, found) and found != first and found != second {
        votes.is_misread(seen, found, first, second)
      }
    }
  } by {
    votes.two_labels_never_blend(seen, first, second, found)
  }
}

proof fn all_listed_apart(picture: Photo) {
  spec seen = survey.survey(picture)
  claim if list(picture) returns listed {
    if listed is :labels(numbered, _) {
      every label in numbered { is_seen_apart(label.number, seen, picture) }
    }
  }

  // This keeps the search short enough for `stet add`.
  if list(picture) returns _ and list(picture) is :labels(numbered, _) {
    prove every label in numbered { is_seen_apart(label.number, seen, picture) } by {
      listed_apart(seen, picture, label.number)
    }
  }
}

spec fn is_seen_apart(number: Number, seen: Survey, picture: Photo) -> Bool {
  any one: Sweep {
    seen.at_depth(picture, one.depth) is some(scaled)
      and one.is_of(scaled)
      and doubt.bears_out(one, number)
      and every place in 0..place_count { one.is_seen_apart(scaled, place, encode(number)[place]) }
  }
}

proof fn listed_apart(seen: Survey, picture: Photo, number: Number) {
  require any one: Sweep {
    seen.could_have(one, picture) and doubt.bears_out(one, number)
  }

  claim is_seen_apart(number, seen, picture)
}

proof fn twins_list_alike(picture: Photo) {
  spec twin = picture.upside_down()
  claim if list(picture) returns upright {
    if list(twin) returns turned {
      twin == picture or listing.are_turned(upright, turned, picture)
    }
  }

  photo.one_twin_is_picked(picture)
  if twin != picture and list(picture) returns _ and list(twin) returns _ {
    if photo.needs_turning(picture) {
      turned_list(picture, twin)
    } else {
      turned_list(twin, picture)
    }
  }
}

proof fn turned_list(picture: Photo, twin: Photo) {
  require survey.are_twins(picture, twin),
    photo.needs_turning(picture),
    not photo.needs_turning(twin)
  require list(picture) returns _, list(twin) returns _

  claim listing.are_turned(list(picture), list(twin), picture)

  spec (one, other) = (survey.survey(picture), survey.survey(twin))
  survey.twins_see_alike(picture, twin)
  single_read.same_count(one, other, picture, twin)
  listing.same_listing(one, other, picture, twin, counted(one, picture))
}

proof fn twins_aim_alike(picture: Photo) {
  spec twin = picture.upside_down()
  claim if read_aimed(picture) returns upright {
    if read_aimed(twin) returns turned { turned == upright }
  }

  photo.one_twin_is_picked(picture)
  if twin != picture and read_aimed(picture) returns _ and read_aimed(twin) returns _ {
    if photo.needs_turning(picture) { turned_aim(picture, twin) } else { turned_aim(twin, picture) }
  }
}

proof fn turned_aim(picture: Photo, twin: Photo) {
  require survey.are_twins(picture, twin),
    photo.needs_turning(picture),
    not photo.needs_turning(twin)
  require read_aimed(picture) returns _, read_aimed(twin) returns _

  claim read_aimed(picture) == read_aimed(twin)

  spec (one, other) = (survey.survey(picture), survey.survey(twin))

  // Both make their lists from the same sweeps and the same numbers.
  survey.twins_see_alike(picture, twin)
  single_read.same_count(one, other, picture, twin)
  listing.same_listing(one, other, picture, twin, counted(one, picture))
  survey.turned_stripes(one, other, picture, twin)
  if read(picture) returns _ and read(twin) returns _ { turned_read(picture, twin) }
}

// The aimed read goes by the list as it was scanned, and what it finds holds of the turned one too.
proof fn aim_follows(picture: Photo) {
  claim if read_aimed(picture) returns aimed {
    if list(picture) returns listed {
      if layout_of(listed, picture) is some(layout) and not layout.is_empty() {
        is_answer_for(layout, aimed, has_stray_stripes(picture))
      } else {
        if read(picture) returns single { aimed == single }
      }
    }
  }

  if read_aimed(picture) returns _ and list(picture) returns _ {
    spec seen = survey.survey(picture)
    spec scanned = listing.make(seen, picture, counted(seen, picture))
    aim_follows_scan(picture, scanned)
    if seen.is_turned
        and layout_of(list(picture), picture) is some(upright)
        and layout_of(scanned, picture) is some(turned) {
      aim.same_when_turned(upright, turned, picture)
    }
  }
}

proof fn aim_follows_scan(picture: Photo, scanned: Listing) {
  spec seen = survey.survey(picture)

  require read_aimed(picture) returns _
  require identical(scanned, listing.make(seen, picture, counted(seen, picture)))

  claim if layout_of(scanned, picture) is some(layout) and not layout.is_empty() {
    is_answer_for(layout, read_aimed(picture), has_stray_stripes(picture))
  }

  claim if scanned is :retake(_)
      or layout_of(scanned, picture) is some(layout) and layout.is_empty() {
    if read(picture) returns single { read_aimed(picture) == single }
  }
}

spec fn is_answer_for(layout: Layout, aimed: Reading, is_stray: Bool) -> Bool {
  (if aimed is :number(number) { layout.stands_out(number) }) and every number: Number {
    if layout.stands_out(number) {
      if layout.is_off_all() and is_stray {
        aimed == :retake(:obscured)
      } else {
        aimed == :number(number)
      }
    }
  }
}
