// Counts the numbers that a survey's sweeps support.

import ../code/number { Number }
import ./advice { Reading }
import ./leads { has_several, is_seen_whole }
import ./mixes { Lineup }
import ./survey { Survey }
import ./sweep { Sweep }
import ./votes { supports }

// Returns the single read's answer for the numbers that it counted, or none if there were none.
pub fn verdict(numbers: [Number]) -> Reading? {
  if has_two(numbers) { :retake(:several_labels) } else { :number(try numbers.first()) }
}

pub fn has_two(numbers: [Number]) -> Bool {
  numbers.first() is some(first) and numbers.any(other => other != first)
}

// Returns the numbers that the sweeps bear out, but for the lineup's mixes.
pub fn supported(seen: Survey, lineup: Lineup) -> List<Number> {
  claim every number in result { seen.supports(number) and not lineup.is_mix(number) }
  claim has_several(result) or every number: Number {
    if seen.must_count(number) { result.has(number) or lineup.is_mix(number) }
  }

  pooled = numbers_in(seen.sweeps) else return follow_leads(seen.sweeps, lineup)
  pooled.filter(number => not lineup.is_mix(number))
}

// Returns what the sweeps found, with any repeats, or none if one was crowded.
fn numbers_in(sweeps: [Sweep]) -> List<Number>? {
  claim (result is none) == any one in sweeps { one.numbers is none }
  claim if result is some(all) {
    every number: Number {
      all.has(number) == any one in sweeps { supports(one.ballots, number) }
    }
  }

  var numbers = List<Number>()
  for one in sweeps { numbers.extend(try one.numbers) }
  numbers
}

// Returns the numbers that stand out in a crowded photo. What its other sweeps pooled is left out,
// since they're often nearly as crowded, and that's where false numbers are likeliest.
fn follow_leads(sweeps: [Sweep], lineup: Lineup) -> List<Number> {
  claim every number in result {
    not lineup.is_mix(number) and any one in sweeps { supports(one.ballots, number) }
  }

  claim has_several(result) or every one in sweeps {
    every number: Number {
      if supports(one.ballots, number) and is_seen_whole(one.ballots, number) {
        result.has(number) or lineup.is_mix(number)
      }
    }
  }

  var numbers = List<Number>()
  for one in sweeps {
    if one.numbers is some(pooled) and pooled.all(number => numbers.has(number)) { continue }
    leads.follow(one.ballots, edit numbers, lineup)
    if numbers.size >= 2 { break }
  }

  numbers
}

// Drops the lineup's mixes from the numbers. It doesn't take the photo, so that it's plainly the
// same for a photo and its upside-down twin.
pub fn without_mixes(take numbers: List<Number>, seen: Survey, lineup: Lineup) -> List<Number> {
  if not numbers.any(number => lineup.is_mix(number)) { return numbers }

  // Lines that led to a mix may have led to none of the labels that it's made of.
  supported(seen, lineup) + lineup.numbers.filter(number => is_supported(number, seen))
}

fn is_supported(number: Number, seen: Survey) -> Bool {
  claim result == seen.supports(number)

  seen.sweeps.any(one => votes.is_supported(one.ballots, number))
}
