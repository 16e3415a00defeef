// Finds the numbers that the single read goes by. The reader counts them, and the list is asked
// about any that could be a mix.

import ./code/number { Number }
import ./listing/listing
import ./reader/counting { supported, without_mixes }
import ./reader/leads { has_several }
import ./reader/mixes { Lineup }
import ./reader/photo { Photo }
import ./reader/survey { Survey }

// Whether the single read may not overlook this number.
pub spec fn must_count(number: Number, seen: Survey, picture: Photo) -> Bool {
  seen.must_count(number) and not is_mix(number, seen, picture)
}

// Whether the list would leave the number out, as pieced together from other labels in view.
spec fn is_mix(number: Number, seen: Survey, picture: Photo) -> Bool {
  seen.is_of(picture)
    and supported(seen, Lineup {}) returns _
    and listing.lineup(seen, picture, supported(seen, Lineup {})) returns _
    and listing.lineup(seen, picture, supported(seen, Lineup {})).is_mix(number)
}

// Returns the supported numbers, less any that's pieced together from the labels in view.
pub fn counted(seen: Survey, picture: Photo) -> List<Number> {
  proved require seen.is_of(picture)

  claim every number in result { seen.supports(number) }
  claim has_several(result) or every number: Number {
    if must_count(number, seen, picture) { result.has(number) }
  }

  claim if mixes.raise_doubt(supported(seen, Lineup {}), seen.sweeps) {
    every number in result { not is_mix(number, seen, picture) }
  }

  numbers = supported(seen, Lineup {})
  if not mixes.raise_doubt(numbers, seen.sweeps) { return numbers }

  without_mixes(numbers, seen, listing.lineup(seen, picture, numbers))
}

pub proof fn same_count(one: Survey, other: Survey, picture: Photo, twin: Photo) {
  require survey.see_alike(one, other, picture, twin)
  require counted(one, picture) returns _, counted(other, twin) returns _

  claim counted(one, picture) == counted(other, twin)

  // These steps keep the search short enough for `stet add`, which doesn't copy the saved proofs.
  spec numbers = supported(one, Lineup {})
  prove identical(numbers, supported(other, Lineup {}))
  if mixes.raise_doubt(numbers, one.sweeps) {
    listing.same_lineup(one, other, picture, twin, numbers)
    spec lineup = listing.lineup(one, picture, numbers)

    // The rest only reads the sweeps, which are the same.
    prove identical(without_mixes(numbers, one, lineup), without_mixes(numbers, other, lineup))
  }
}
