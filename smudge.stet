// Finds and reads a striped parcel label in a poor photo.

pub module

must not panic

import ./code/number
import ./code/symbols { encode, place_count }
import ./listing/aim
import ./listing/distance
import ./listing/doubt
import ./listing/listing
import ./listing/region
import ./listing/unlisted
import ./reader/advice
import ./reader/ballots { Ballot }
import ./reader/leads { has_several, is_seen_whole }
import ./reader/mixes { Lineup }
import ./reader/photo
import ./reader/survey { Survey }
import ./reader/sweep { Sweep }
import ./reader/votes { supports }

pub type Advice = advice.Advice
pub type Digit = number.Digit
pub type Listing = listing.Listing
pub type Number = number.Number
pub type NumberError = number.NumberError
pub type Outline = region.Outline
pub type Point = region.Point
pub type Reading = advice.Reading
pub type ReadLabel = listing.ReadLabel
pub type Serial = number.Serial
pub type Photo = photo.Photo
pub type UnreadLabel = listing.UnreadLabel
pub type WrongSize = photo.WrongSize

// Returns the number on the label in a photo, or advice for taking a better one.
pub fn read(picture: Photo) -> Reading {
  claim follows_from(result, survey.survey(picture), picture)
  claim never panics
  claim terminates

  decide(survey.survey(picture), picture)
}

// Returns every label in a photo and where it is, or advice if there's none to list.
pub fn list(picture: Photo) -> Listing {
  claim listing.is_within(result, picture)
  claim never panics
  claim terminates

  seen = survey.survey(picture)
  singles = counted(seen, picture)
  listing.make(seen, picture, singles)
}

// Returns the number on the listed label that's nearest the photo's center, or advice. There's no
// number if the center is on other stripes. With no labels listed, it's the same as `read`.
pub fn read_aimed(picture: Photo) -> Reading {
  claim never panics
  claim terminates

  seen = survey.survey(picture)
  singles = counted(seen, picture)
  (stripes, is_turned) = (seen.center_stripes(picture), seen.is_turned)
  match listing.make(seen, picture, singles) {
    // The list should never be empty here, but that isn't proved.
    :labels(numbered, unread) =>
      aim.answer(numbered, unread, listing.view_of(picture), stripes, is_turned) else read(picture)
    // This is what `read` would say, without a second survey.
    :retake(why) => verdict(singles) else :retake(why)
  }
}

// The answer rests on numbers that the scan lines support, and overlooks none that has to count.
spec fn follows_from(reading: Reading, seen: Survey, picture: Photo) -> Bool {
  match reading {
    :number(found) => seen.supports(found) and every number: Number {
      if must_count(number, seen, picture) { number == found }
    }
    :retake(:several_labels) => any one: Number {
      any other: Number { one != other and seen.supports(one) and seen.supports(other) }
    }
    :retake(_) => every number: Number { not must_count(number, seen, picture) }
  }
}

spec fn must_count(number: Number, seen: Survey, picture: Photo) -> Bool {
  seen.must_count(number) and not is_mix(number, seen, picture)
}

// Whether the list would leave the number out, as pieced together from other labels in view.
spec fn is_mix(number: Number, seen: Survey, picture: Photo) -> Bool {
  seen.is_of(picture)
    and supported(seen, Lineup {}) returns _
    and listing.lineup(seen, picture, supported(seen, Lineup {})) returns _
    and listing.lineup(seen, picture, supported(seen, Lineup {})).is_mix(number)
}

fn decide(seen: Survey, picture: Photo) -> Reading {
  proved require seen.is_of(picture)

  claim follows_from(result, seen, picture)

  verdict(counted(seen, picture)) else :retake(advice.explain(seen.describe(picture)))
}

fn verdict(numbers: [Number]) -> Reading? {
  first = try numbers.first()
  if numbers.all(other => other == first) { :number(first) } else { :retake(:several_labels) }
}

// Returns the supported numbers, less any that's pieced together from the labels in view.
fn counted(seen: Survey, picture: Photo) -> List<Number> {
  proved require seen.is_of(picture)

  claim every number in result { seen.supports(number) }
  claim has_several(result) or every number: Number {
    if must_count(number, seen, picture) { result.has(number) }
  }

  claim if mixes.raise_doubt(supported(seen, Lineup {}), seen.sweeps) {
    every number in result { not is_mix(number, seen, picture) }
  }

  numbers = supported(seen, Lineup {})
  if not mixes.raise_doubt(numbers, seen.sweeps) { return numbers }

  without_mixes(numbers, seen, listing.lineup(seen, picture, numbers))
}

// It doesn't take the photo, so that it's plainly the same for a photo and its upside-down twin.
fn without_mixes(take numbers: List<Number>, seen: Survey, lineup: Lineup) -> List<Number> {
  if not numbers.any(number => lineup.is_mix(number)) { return numbers }

  // Lines that led to a mix may have led to none of the labels that it's made of.
  supported(seen, lineup) + lineup.numbers.filter(number => is_supported(number, seen))
}

fn is_supported(number: Number, seen: Survey) -> Bool {
  claim result == seen.supports(number)

  seen.sweeps.any(one => votes.is_supported(one.ballots, number))
}

// Returns the numbers that the sweeps bear out, but for the lineup's mixes.
fn supported(seen: Survey, lineup: Lineup) -> List<Number> {
  claim every number in result { seen.supports(number) and not lineup.is_mix(number) }
  claim has_several(result) or every number: Number {
    if seen.must_count(number) { result.has(number) or lineup.is_mix(number) }
  }

  pooled = numbers_in(seen.sweeps) else return follow_leads(seen.sweeps, lineup)
  pooled.filter(number => not lineup.is_mix(number))
}

// Returns what the sweeps found, with any repeats, or none if one was crowded.
fn numbers_in(sweeps: [Sweep]) -> List<Number>? {
  claim (result is none) == any one in sweeps { one.numbers is none }
  claim if result is some(all) {
    every number: Number {
      all.has(number) == any one in sweeps { supports(one.ballots, number) }
    }
  }

  var numbers = List<Number>()
  for one in sweeps { numbers.extend(try one.numbers) }
  numbers
}

// Returns the numbers that stand out in a crowded photo. What its other sweeps pooled is left out,
// since they're often nearly as crowded, and that's where false numbers are likeliest.
fn follow_leads(sweeps: [Sweep], lineup: Lineup) -> List<Number> {
  claim every number in result {
    not lineup.is_mix(number) and any one in sweeps { supports(one.ballots, number) }
  }

  claim has_several(result) or every one in sweeps {
    every number: Number {
      if supports(one.ballots, number) and is_seen_whole(one.ballots, number) {
        result.has(number) or lineup.is_mix(number)
      }
    }
  }

  var numbers = List<Number>()
  for one in sweeps {
    if one.numbers is some(pooled) and pooled.all(number => numbers.has(number)) { continue }
    leads.follow(one.ballots, edit numbers, lineup)
    if numbers.size >= 2 { break }
  }

  numbers
}

// Every photo, clean or not, gives exactly the same number or advice upside down.
pub proof fn same_upside_down(picture: Photo) {
  spec twin = picture.upside_down()
  claim if read(picture) returns upright {
    if read(twin) returns turned { turned == upright }
  }

  photo.one_twin_is_picked(picture)
  if twin != picture and read(picture) returns _ and read(twin) returns _ {
    if photo.needs_turning(picture) {
      turned_read(picture, twin)
    } else {
      turned_read(twin, picture)
    }
  }
}

proof fn turned_read(picture: Photo, twin: Photo) {
  require survey.are_twins(picture, twin),
    photo.needs_turning(picture),
    not photo.needs_turning(twin)
  require read(picture) returns _, read(twin) returns _

  claim read(picture) == read(twin)

  spec (one, other) = (survey.survey(picture), survey.survey(twin))
  survey.twins_survey_alike(picture, twin)
  same_count(one, other, picture, twin)
}

proof fn same_count(one: Survey, other: Survey, picture: Photo, twin: Photo) {
  require survey.see_alike(one, other, picture, twin)
  require counted(one, picture) returns _, counted(other, twin) returns _

  claim counted(one, picture) == counted(other, twin)

  // These steps keep the search short enough for `stet add`, which doesn't copy the saved proofs.
  spec numbers = supported(one, Lineup {})
  prove identical(numbers, supported(other, Lineup {}))
  if mixes.raise_doubt(numbers, one.sweeps) {
    listing.same_lineup(one, other, picture, twin, numbers)
    spec lineup = listing.lineup(one, picture, numbers)

    // The rest only reads the sweeps, which are the same.
    prove identical(without_mixes(numbers, one, lineup), without_mixes(numbers, other, lineup))
  }
}

// The driver is only told of several labels if two different numbers have been read.
pub proof fn several_means_two_numbers(picture: Photo) {
  claim if read(picture) returns reading {
    if reading is :retake(:several_labels) {
      any one: Number {
        any other: Number {
          one != other
            and survey.survey(picture).supports(one)
            and survey.survey(picture).supports(other)
        }
      }
    }
  }
}

// Each symbol of a number was read from the pixels along two lines of the photo, which are parallel
// and four pixels apart.
pub proof fn separate_lines_support(picture: Photo) {
  claim if read(picture) returns reading {
    if reading is :number(found) {
      any one in survey.survey(picture).sweeps {
        survey.survey(picture).at_depth(picture, one.depth) is some(scaled)
          and every place in 0..place_count {
            one.is_seen_apart(scaled, place, encode(found)[place])
          }
      }
    }
  }
}

// Whatever else is misread, the answer is never pieced together from the symbols of two labels. A
// third number takes a symbol of its own that's on neither, which two lines both saw, and it's only
// returned if neither label was read well enough that it has to count.
pub proof fn two_labels_never_blend(picture: Photo, first: Number, second: Number) {
  claim if read(picture) returns reading {
    if reading is :number(found) and found != first and found != second {
      not must_count(first, survey.survey(picture), picture)
        and not must_count(second, survey.survey(picture), picture)
        and any one in survey.survey(picture).sweeps {
          votes.is_misread(one.ballots, found, first, second)
        }
    }
  }

  prove every found: Number {
    every seen: List<Ballot> {
      if supports(seen, found) and found != first and found != second {
        votes.is_misread(seen, found, first, second)
      }
    }
  } by {
    votes.two_labels_never_blend(seen, first, second, found)
  }
}

// The same goes for each listed number as for the single read's. Its sweep may be a closer one.
pub proof fn separate_lines_support_the_list(picture: Photo) {
  claim if list(picture) returns listed {
    if listed is :labels(numbered, _) {
      every label in numbered {
        any one: Sweep {
          survey.survey(picture).at_depth(picture, one.depth) is some(scaled)
            and doubt.bears_out(one, label.number)
            and every place in 0..place_count {
              one.is_seen_apart(scaled, place, encode(label.number)[place])
            }
        }
      }
    }
  }

  // This keeps the search short enough for `stet add`.
  if list(picture) returns _ and list(picture) is :labels(numbered, _) {
    spec seen = survey.survey(picture)
    prove every label in numbered {
      any one: Sweep {
        seen.at_depth(picture, one.depth) is some(scaled)
          and doubt.bears_out(one, label.number)
          and every place in 0..place_count {
            one.is_seen_apart(scaled, place, encode(label.number)[place])
          }
      }
    } by {
      listed_apart(seen, picture, label.number)
    }
  }
}

proof fn listed_apart(seen: Survey, picture: Photo, number: Number) {
  require any one: Sweep {
    seen.could_have(one, picture) and doubt.bears_out(one, number)
  }

  claim any one: Sweep {
    seen.at_depth(picture, one.depth) is some(scaled)
      and doubt.bears_out(one, number)
      and every place in 0..place_count { one.is_seen_apart(scaled, place, encode(number)[place]) }
  }
}

// If the single read gives a number, the list has no other.
pub proof fn list_agrees_with_read(picture: Photo) {
  claim if read(picture) returns reading {
    if list(picture) returns listed {
      if reading is :number(found) and listed is :labels(numbered, _) {
        every label in numbered { label.number == found }
      }
    }
  }
}

// Upside down, a photo has the same numbers and advice in the same order, and each outline turns
// with it. One that's the same upside down can only give the same list.
pub proof fn list_turns_with_photo(picture: Photo) {
  spec twin = picture.upside_down()
  claim if list(picture) returns upright {
    if list(twin) returns turned {
      twin == picture or listing.are_turned(upright, turned, picture)
    }
  }

  photo.one_twin_is_picked(picture)
  if twin != picture and list(picture) returns _ and list(twin) returns _ {
    if photo.needs_turning(picture) {
      turned_list(picture, twin)
    } else {
      turned_list(twin, picture)
    }
  }
}

proof fn turned_list(picture: Photo, twin: Photo) {
  require survey.are_twins(picture, twin),
    photo.needs_turning(picture),
    not photo.needs_turning(twin)
  require list(picture) returns _, list(twin) returns _

  claim listing.are_turned(list(picture), list(twin), picture)

  spec (one, other) = (survey.survey(picture), survey.survey(twin))
  survey.twins_see_alike(picture, twin)
  same_count(one, other, picture, twin)
  listing.turned_listing(one, other, picture, twin, counted(one, picture))
}

// The aimed read gives a number just when that label is nearer the center than any other, by more
// than the margin, and the center isn't on stripes that are in no outline. If it is, that number
// gives way to the advice that part of the label is hidden. With no labels listed, it's the single
// read.
pub proof fn aim_goes_by_the_list(picture: Photo, number: Number) {
  claim if read_aimed(picture) returns aimed {
    if list(picture) returns listed {
      if listed is :labels(numbered, unread) and not aim.is_empty(numbered, unread) {
        if not aim.stands_out(number, numbered, unread, listing.view_of(picture)) {
          aimed != :number(number)
        } else if is_aimed_elsewhere(numbered, unread, picture) {
          aimed == :retake(:obscured)
        } else {
          aimed == :number(number)
        }
      } else {
        if read(picture) returns single { aimed == single }
      }
    }
  }
}

spec fn is_aimed_elsewhere(numbered: [ReadLabel], unread: [UnreadLabel], picture: Photo) -> Bool {
  (seen, view) = (survey.survey(picture), listing.view_of(picture))
  aim.are_in_view(numbered, unread, view)
    and aim.is_off_all(numbered, unread, view)
    and unlisted.has_stripes(seen.center_stripes(picture), numbered, view, seen.is_turned)
}

// If no label that was read is nearer the center than one that wasn't, there's no number.
pub proof fn aim_gives_no_neighbor(picture: Photo, pointed_at: UnreadLabel) {
  spec view = listing.view_of(picture)
  claim if read_aimed(picture) returns aimed {
    if list(picture) returns listed {
      if listed is :labels(numbered, unread) and unread.has(pointed_at) {
        aimed is :retake(_) or any label in numbered {
          any outline in label.outlines {
            distance.from_center(outline, view) < distance.from_center(pointed_at.outline, view)
          }
        }
      }
    }
  }
}

pub proof fn same_aim_upside_down(picture: Photo) {
  spec twin = picture.upside_down()
  claim if read_aimed(picture) returns upright {
    if read_aimed(twin) returns turned { turned == upright }
  }

  photo.one_twin_is_picked(picture)
  if twin != picture and read_aimed(picture) returns _ and read_aimed(twin) returns _ {
    if photo.needs_turning(picture) { turned_aim(picture, twin) } else { turned_aim(twin, picture) }
  }
}

proof fn turned_aim(picture: Photo, twin: Photo) {
  require survey.are_twins(picture, twin),
    photo.needs_turning(picture),
    not photo.needs_turning(twin)
  require read_aimed(picture) returns _, read_aimed(twin) returns _

  claim read_aimed(picture) == read_aimed(twin)

  spec (one, other) = (survey.survey(picture), survey.survey(twin))

  // Both make their lists from the same sweeps and the same numbers.
  survey.twins_see_alike(picture, twin)
  same_count(one, other, picture, twin)
  spec singles = counted(one, picture)
  listing.turned_listing(one, other, picture, twin, singles)
  if listing.make(one, picture, singles) is :labels(numbered, unread)
      and listing.make(other, twin, singles) is :labels(twins, other_unread) {
    aim.same_when_turned(numbered, unread, twins, other_unread, picture)
    spec view = listing.view_of(picture)
    if aim.choose(numbered, unread, view) is none { turned_read(picture, twin) }
    survey.turned_stripes(one, other, picture, twin)
    unlisted.same_when_turned(one.center_stripes(picture), numbered, twins, view)
  }
}
