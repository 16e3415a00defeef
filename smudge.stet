// Finds and reads a striped parcel label in a poor photo.

pub module

import ./code/number
import ./reader/advice
import ./reader/ballots { Ballot }
import ./reader/photo
import ./reader/survey { Survey }
import ./reader/votes { supports }

pub type Advice = advice.Advice
pub type Digit = number.Digit
pub type Number = number.Number
pub type NumberError = number.NumberError
pub type Serial = number.Serial
pub type Photo = photo.Photo
pub type WrongSize = photo.WrongSize

pub type Reading = number(Number) | retake(Advice)

// Returns the number on the label in a photo, or advice for taking a better one.
pub fn read(picture: Photo) -> Reading {
  claim follows_from(result, survey.survey(picture))

  decide(survey.survey(picture), picture)
}

// A number is returned if it's the only one that the scan lines support. Two of them, or a sweep
// that's crowded with symbols, give `:several_labels`. Other advice means that there's none.
spec fn follows_from(reading: Reading, seen: Survey) -> Bool {
  match reading {
    :number(found) => not seen.is_crowded()
      and every number: Number { seen.supports(number) == (number == found) }
    :retake(:several_labels) => seen.is_crowded() or any one: Number {
      any other: Number { one != other and seen.supports(one) and seen.supports(other) }
    }
    :retake(_) => not seen.is_crowded() and every number: Number { not seen.supports(number) }
  }
}

fn decide(seen: Survey, picture: Photo) -> Reading {
  claim follows_from(result, seen)

  var numbers = List<Number>()
  for at, sweep in seen.sweeps {
    invariant every done in seen.sweeps[..at] { done.numbers is not none }
    invariant every number: Number {
      numbers.has(number) == any done in seen.sweeps[..at] { supports(done.ballots, number) }
    }

    numbers.extend(sweep.numbers else return :retake(:several_labels))
  }

  first = numbers.first() else return :retake(advice.explain(seen.describe(picture)))
  if numbers.all(other => other == first) { :number(first) } else { :retake(:several_labels) }
}

// Every photo, clean or not, gives exactly the same number or advice upside down. It's proved that
// both pick the same twin, but only tested that a turned layer is read as that twin would be.
pub proof fn same_upside_down(picture: Photo) {
  tested claim if read(picture) returns upright {
    if read(picture.upside_down()) returns turned { turned == upright }
  }

  photo.one_twin_is_picked(picture)
}

// If all that the scan lines agree on came from two labels, the answer is never a third number.
pub proof fn two_labels_never_blend(picture: Photo, first: Number, second: Number) {
  claim if read(picture) returns reading {
    if reading is :number(found)
        and survey.survey(picture).sweeps
          .all(sweep => votes.came_from(sweep.ballots, first, second)) {
      found == first or found == second
    }
  }

  prove every found: Number {
    every seen: List<Ballot> {
      if votes.came_from(seen, first, second) and supports(seen, found) {
        found == first or found == second
      }
    }
  } by {
    if votes.came_from(seen, first, second) and supports(seen, found) {
      votes.two_labels_never_blend(seen, first, second, found)
    }
  }
}
