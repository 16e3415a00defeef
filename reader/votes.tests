import random
import ../code/number { Serial }
import ../reference/plain
import ./made_up { ballot, stack }

const a = Number(123_456_789)
const b = Number(123_456_790)  // Its first four symbols are the same as a's.

test "two whole lines give a number" (serial: Serial) {
  expect pool([ballot(0, Number(serial)), ballot(1, Number(serial))]) == [Number(serial)]
}

test "one line gives no number, however often it votes" {
  expect pool([]) == []
  expect pool([ballot(0, a), ballot(0, a), ballot(0, a)]) == []
}

test "there's no number if only one line saw one of its places" (place: Place) {
  var partial = ballot(1, a)
  partial.symbols[place] = none
  expect pool([ballot(0, a), partial, Ballot { ..partial, line: 2 }]) == []
}

test "lines that each saw a part add up to the number" {
  parts = ["###......", "..####...", ".....####", "#####....", "......###"]
  expect pool(List.filled_by(5, line => ballot(line, a, parts[line]))) == [a]
}

test "misread symbols are outvoted, even if every line has one" {
  var all = List.filled_by(9, line => ballot(line, a))
  for line in 0..9 { all[line].symbols[line] = 100 }
  expect pool(all) == [a]
}

test "a label with few lines is found beside one with many" {
  expect pool(List.filled_by(20, line => ballot(line, if line < 18 { a } else { b }))) == [a, b]
}

test "the halves of two labels make no third number" (first: Serial, second: Serial, cut: Place) {
  (left, right) = ("#".repeat(cut).pad_end(9, '.'), ".".repeat(cut).pad_end(9, '#'))
  halves = List.filled_by(6, line => {
    if line < 3 { ballot(line, Number(first), left) } else { ballot(line, Number(second), right) }
  })

  found = pool(halves) else panic("two labels aren't a crowd")
  expect found.all(number => number == Number(first) or number == Number(second))
}

test "two halves make no third number when lines also agree on any one misread symbol" {
  other = Number(900_511_111)
  halves = List.filled_by(4, line => {
    if line < 2 { ballot(line, other, "#####....") } else { ballot(line, a, "..#######") }
  })

  for place in 0..place_count {
    for wrong in 0..symbol_count {
      var stray = Ballot { line: 4, symbols: [none; place_count] }
      stray.symbols[place] = wrong
      expect pool(halves + [stray, Ballot { ..stray, line: 5 }]) == []
    }
  }
}

test "a second label is found though more lines misread one of its symbols than read it" {
  var all = List.filled_by(8, line => ballot(line, if line < 3 { a } else { b }))
  for line in 3..6 { all[line].symbols[6] = 100 }
  expect pool(all) == [a, b]
}

test "three labels in one sweep are all found, and four are a crowd" {
  expect pool(stack(3))?.size == 3
  expect pool(stack(4)) is none
}

test "a crowd with a place that no two lines agree on has no number" {
  var all = stack(8)
  for edit cast in all { cast.symbols[8] = none }
  expect pool(all) == []
}

test "pooling finds the numbers that trying every choice does" (seed: Int) {
  var rng = random.new(seed)
  numbers = List.filled_by(1 + rng.below(12), _ => Number(rng.below(1_000_000_000)))
  (gaps, slips) = (0.7 * rng.float(), 0.2 * rng.float())
  all = List.filled_by(rng.below(60), _ => {
    var cast = ballot(rng.below(20), numbers[rng.below(numbers.size)])
    for edit symbol in cast.symbols {
      if rng.chance(slips) { symbol = rng.below(symbol_count) }
      if rng.chance(gaps) { symbol = none }
    }

    cast
  })

  expect pool(all) == plain.pool(all)
}
