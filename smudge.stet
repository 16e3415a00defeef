// Finds and reads a striped parcel label in a poor photo.

pub module

must not panic

part proofs/smudge

import ./code/number
import ./code/symbols { encode, place_count }
import ./listing/aim { Layout }
import ./listing/distance
import ./listing/doubt
import ./listing/listing
import ./listing/region
import ./listing/strays
import ./reader/advice
import ./reader/ballots { Ballot }
import ./reader/counting { verdict }
import ./reader/photo
import ./reader/survey { Survey }
import ./reader/sweep { Sweep }
import ./reader/votes { supports }
import ./single_read { counted, must_count }

pub type Advice = advice.Advice
pub type Digit = number.Digit
pub type Listing = listing.Listing
pub type Number = number.Number
pub type NumberError = number.NumberError
pub type Outline = region.Outline
pub type Point = region.Point
pub type Reading = advice.Reading
pub type ReadLabel = listing.ReadLabel
pub type Serial = number.Serial
pub type Photo = photo.Photo
pub type UnreadLabel = listing.UnreadLabel
pub type WrongSize = photo.WrongSize

// Returns the number on the label in a photo, or advice for taking a better one.
pub fn read(picture: Photo) -> Reading {
  claim follows_from(result, survey.survey(picture), picture)
  claim never panics
  claim terminates

  seen = survey.survey(picture)
  verdict(counted(seen, picture)) else :retake(advice.explain(seen.describe(picture)))
}

// Returns every label in a photo and where it is, or advice if there's none to list.
pub fn list(picture: Photo) -> Listing {
  claim listing.is_within(result, picture)
  claim never panics
  claim terminates

  seen = survey.survey(picture)
  (singles, is_turned) = (counted(seen, picture), seen.is_turned)
  scanned = listing.make(seen, picture, singles)
  if is_turned { listing.turned(scanned, picture) } else { scanned }
}

// Returns the number on the listed label that's nearest the photo's center, or advice. There's no
// number if the center is on other stripes. With no labels listed, it's the same as `read`.
pub fn read_aimed(picture: Photo) -> Reading {
  claim never panics
  claim terminates

  // The center is the same either way up, so the list isn't turned back.
  seen = survey.survey(picture)
  (singles, stripes) = (counted(seen, picture), seen.center_stripes(picture))
  match listing.make(seen, picture, singles) {
    // The list should never be empty here, but that isn't proved.
    :labels(numbered, unread) => aim.answer(
      Layout { numbered, unread, view: listing.view_of(picture) },
      stripes,
    ) else read(picture)
    // This is what `read` would say, without a second survey.
    :retake(why) => verdict(singles) else :retake(why)
  }
}

// The answer rests on numbers that the scan lines support, and overlooks none that has to count.
spec fn follows_from(reading: Reading, seen: Survey, picture: Photo) -> Bool {
  match reading {
    :number(found) => seen.supports(found) and every number: Number {
      if must_count(number, seen, picture) { number == found }
    }
    :retake(:several_labels) => any one: Number {
      any other: Number { one != other and seen.supports(one) and seen.supports(other) }
    }
    :retake(_) => every number: Number { not must_count(number, seen, picture) }
  }
}

// Every photo, clean or not, gives exactly the same number or advice upside down.
pub proof fn same_upside_down(picture: Photo) {
  spec twin = picture.upside_down()
  claim if read(picture) returns upright {
    if read(twin) returns turned { turned == upright }
  }

  twins_read_alike(picture)
}

// The driver is only told of several labels if two different numbers have been read.
pub proof fn several_means_two_numbers(picture: Photo) {
  claim if read(picture) returns reading {
    if reading is :retake(:several_labels) {
      any one: Number {
        any other: Number {
          one != other
            and survey.survey(picture).supports(one)
            and survey.survey(picture).supports(other)
        }
      }
    }
  }
}

// Each symbol of a number was read from the pixels along two lines of the photo, which are parallel
// and four pixels apart.
pub proof fn separate_lines_support(picture: Photo) {
  claim if read(picture) returns reading {
    if reading is :number(found) {
      any one in survey.survey(picture).sweeps {
        survey.survey(picture).at_depth(picture, one.depth) is some(scaled)
          and every place in 0..place_count {
            one.is_seen_apart(scaled, place, encode(found)[place])
          }
      }
    }
  }
}

// Whatever else is misread, the answer is never pieced together from the symbols of two labels. A
// third number takes a symbol of its own that's on neither, which two lines both saw, and it's only
// returned if neither label was read well enough that it has to count.
pub proof fn two_labels_never_blend(picture: Photo, first: Number, second: Number) {
  claim if read(picture) returns reading {
    if reading is :number(found) and found != first and found != second {
      not must_count(first, survey.survey(picture), picture)
        and not must_count(second, survey.survey(picture), picture)
        and any one in survey.survey(picture).sweeps {
          votes.is_misread(one.ballots, found, first, second)
        }
    }
  }

  blends_are_misread(first, second)
}

// Each listed number is borne out by a sweep of this photo, which may be a closer one than the
// survey's. All of that sweep's ballots were read from the photo's pixels, and one has five of the
// number's symbols. Each of the nine was read along two lines that are four pixels apart.
pub proof fn separate_lines_support_the_list(picture: Photo) {
  claim if list(picture) returns listed {
    if listed is :labels(numbered, _) {
      every label in numbered {
        any one: Sweep {
          survey.survey(picture).at_depth(picture, one.depth) is some(scaled)
            and one.is_of(scaled)
            and doubt.bears_out(one, label.number)
            and every place in 0..place_count {
              one.is_seen_apart(scaled, place, encode(label.number)[place])
            }
        }
      }
    }
  }

  all_listed_apart(picture)
}

// If the single read gives a number, the list has no other.
pub proof fn list_agrees_with_read(picture: Photo) {
  claim if read(picture) returns reading {
    if list(picture) returns listed {
      if reading is :number(found) and listed is :labels(numbered, _) {
        every label in numbered { label.number == found }
      }
    }
  }
}

// Upside down, a photo has the same numbers and advice in the same order, and each outline turns
// with it. One that's the same upside down can only give the same list.
pub proof fn list_turns_with_photo(picture: Photo) {
  spec twin = picture.upside_down()
  claim if list(picture) returns upright {
    if list(twin) returns turned {
      twin == picture or listing.are_turned(upright, turned, picture)
    }
  }

  twins_list_alike(picture)
}

// The aimed read gives a number just when that label is nearer the center than any other, by more
// than the margin, and the center isn't on stripes that are in no outline. If it is, that number
// gives way to the advice that part of the label is hidden. With no labels listed, it's the single
// read.
pub proof fn aim_goes_by_the_list(picture: Photo, number: Number) {
  claim if read_aimed(picture) returns aimed {
    if list(picture) returns listed {
      if layout_of(listed, picture) is some(layout) and not layout.is_empty() {
        if not layout.stands_out(number) {
          aimed != :number(number)
        } else if layout.is_off_all() and has_stray_stripes(picture) {
          aimed == :retake(:obscured)
        } else {
          aimed == :number(number)
        }
      } else {
        if read(picture) returns single { aimed == single }
      }
    }
  }

  aim_follows(picture)
}

spec fn layout_of(listed: Listing, picture: Photo) -> Layout? {
  :labels(numbered, unread) = listed else return none
  Layout { numbered, unread, view: listing.view_of(picture) }
}

// Whether the center is on stripes that run into no number's outline, as the photo was scanned.
spec fn has_stray_stripes(picture: Photo) -> Bool {
  seen = survey.survey(picture)
  counted(seen, picture) returns _
    and listing.make(seen, picture, counted(seen, picture)) returns _
    and listing.make(seen, picture, counted(seen, picture)) is :labels(numbered, _)
    and strays.has_stray(seen.center_stripes(picture), numbered)
}

// If no label that was read is nearer the center than one that wasn't, there's no number.
pub proof fn aim_gives_no_neighbor(picture: Photo, pointed_at: UnreadLabel) {
  spec view = listing.view_of(picture)
  claim if read_aimed(picture) returns aimed {
    if list(picture) returns listed {
      if listed is :labels(numbered, unread) and unread.has(pointed_at) {
        aimed is :retake(_) or any label in numbered {
          any outline in label.outlines {
            distance.from_center(outline, view) < distance.from_center(pointed_at.outline, view)
          }
        }
      }
    }
  }

  aim_follows(picture)
}

// The aimed read gives exactly the same number or advice upside down.
pub proof fn same_aim_upside_down(picture: Photo) {
  spec twin = picture.upside_down()
  claim if read_aimed(picture) returns upright {
    if read_aimed(twin) returns turned { turned == upright }
  }

  twins_aim_alike(picture)
}
