import random
import ../reference/plain
import ./made_up { ballot, stack }

const a = Number(123_456_789)
const b = Number(900_511_111)

fn found_in(ballots: [Ballot]) -> List<Number> {
  var numbers = List<Number>()
  follow(ballots, edit numbers)
  numbers
}

// Two lines for each of the parts, starting at line `first`.
fn parts_of(number: Number, parts: [Str], first: Int = 0) -> List<Ballot> {
  List.filled_by(2 * parts.size, at => ballot(first + at, number, parts[at / 2]))
}

test "a stack of any size gives two numbers" { expect found_in(stack(each(2..10))).size == 2 }

test "a whole line needs another's support in every place" (place: Place) {
  var partial = ballot(1, a)
  partial.symbols[place] = none
  expect found_in([ballot(0, a), ballot(0, a), partial]) == []
}

test "a lead has five symbols, and other lines fill its gaps" {
  expect found_in(parts_of(a, ["#####....", ".....##..", ".......##"])) == [a]
  expect found_in(parts_of(a, ["####.....", "...####..", ".....####"])) == []
}

test "a label with many lines doesn't fill the gaps of one with few" {
  many = List.filled_by(30, line => ballot(line, a))
  expect found_in(many + parts_of(b, ["######...", "...######"], 30)) == [a, b]
}

test "a symbol that one line misread is a gap" {
  var all = List.filled_by(9, line => ballot(line, a))
  for line in 0..9 { all[line].symbols[line] = 100 }
  expect found_in(all) == [a]
}

test "a crowd of doubtful symbols gives no number that it happens to support" (seed: Int) {
  var rng = random.new(seed), all = List<Ballot>()
  for place in 0..place_count {
    var junk = ballot(2 * place, b)
    for other in 0..place_count {
      if other != place { junk.symbols[other] = rng.below(symbol_count) }
    }

    all.extend([junk, Ballot { ..junk, line: junk.line + 1 }])
  }

  expect found_in(all) == []
  expect found_in(all + parts_of(a, ["#########"], 18)) == [a]
}

test "leads give the plain reader's first two numbers" (seed: Int) {
  var rng = random.new(seed)
  numbers = List.filled_by(1 + rng.below(6), _ => Number(rng.below(1_000_000_000)))
  (gaps, slips) = (0.6 * rng.float(), 0.4 * rng.float())
  all = List.filled_by(rng.below(60), _ => {
    var cast = ballot(rng.below(20), numbers[rng.below(numbers.size)])
    for edit symbol in cast.symbols {
      // With so few wrong symbols, lines often agree on one.
      if rng.chance(slips) { symbol = rng.below(4) }
      if rng.chance(gaps) { symbol = none }
    }

    cast
  })

  expect found_in(all) == Set.of(plain.follow_leads(all)).keys().first_items(2)
}
