// Pools the ballots of many scan lines. No line has to have read the whole label.

import masks
import ../code/number { Number }
import ../code/symbols {
  Place, Symbol, Symbols, decode, encode, is_sealed, place_count, seal_symbol, spells, symbol_count,
}
import ./ballots { Ballot }

// Whether two separate lines saw this symbol in this place.
pub spec fn is_seen_twice(ballots: [Ballot], place: Place, symbol: Symbol) -> Bool {
  any one in ballots {
    any other in ballots {
      one.line != other.line and one.symbols[place] == symbol and other.symbols[place] == symbol
    }
  }
}

// Whether separate lines saw every symbol of the number's label.
pub spec fn supports(ballots: [Ballot], number: Number) -> Bool {
  any seen: Symbols {
    spells(seen, number)
      and every place in 0..place_count { is_seen_twice(ballots, place, seen[place]) }
  }
}

// Returns each number that the ballots bear out. A search proposes symbols, and `confirm` decides.
pub fn pool(ballots: [Ballot]) -> List<Number> {
  claim every number in result { supports(ballots, number) }

  most = most_numbers(ballots)
  rows = if most == 0 { List<Row>() } else { ballots.map(row_of) }
  var numbers = List<Number>(), tried = Set<Row>()
  for seed in rows {
    if numbers.size == most { break }
    if tried.has(seed) { continue }
    tried.add(seed)
    proposed = propose(rows, seed) else continue
    number = confirm(ballots, proposed) else continue
    numbers.push_unique(number)
  }

  numbers
}

// Returns how many numbers could be spelled from the symbols that two lines saw, so that the search
// can stop once it has them all. That's nearly always 0 or 1. Returns none if counting them would
// be more work than the search.
fn most_numbers(ballots: [Ballot]) -> Int? {
  // Stray ballots seldom get as far as the middle.
  if not ballots.any(ballot => ballot.symbols[place_count / 2] is not none) { return 0 }

  var first_lines: [[Int?; symbol_count]; place_count] = [[none; symbol_count]; place_count]
  var is_agreed = [[false; symbol_count]; place_count]
  var agreed = [[u8(0); symbol_count]; place_count], counts = [0; place_count]
  for ballot in ballots {
    for place in 0..place_count {
      symbol = ballot.symbols[place] else continue
      if is_agreed[place][symbol] { continue }
      if first_lines[place][symbol] is some(line) and line != ballot.line {
        (is_agreed[place][symbol], agreed[place][counts[place]]) = (true, u8(symbol))
        counts[place] += 1
      } else {
        first_lines[place][symbol] = ballot.line
      }
    }
  }

  if counts.has(0) { return 0 }

  // The first five symbols settle the rest.
  choices = counts[0] * counts[1] * counts[2] * counts[3] * counts[4]
  if choices > 100 * ballots.size { return none }

  var total = 0
  for choice in 0..choices {
    var chosen: Symbols = [0; place_count], rest = choice, place = 0
    while place < place_count {
      if place < 5 {
        (chosen[place], rest) = (agreed[place][rest % counts[place]], rest / counts[place])
      } else {
        chosen[place] = seal_symbol(chosen, place)
        if not is_agreed[place][chosen[place]] { break }
      }

      place += 1
    }

    total += Int(place == place_count and decode(chosen) is not none)
  }

  total
}

// A ballot's symbols in one vector, with `unread` in its other lanes.
type Row = [u8; 16]

const unread = 255

fn row_of(ballot: Ballot) -> Row {
  var row: Row = [unread; 16]
  for place, symbol in ballot.symbols { row[place] = u8(symbol else unread) }
  row
}

// Returns the commonest symbol in each place, among the ballots that don't contradict `seed`.
// Leaving those out keeps one label from drowning another that the same lines cross.
simd fn propose(rows: [Row], seed: Row) -> Symbols? {
  allies = rows.filter(row => not contradict(row, seed))
  var proposed: Symbols = [0; place_count]
  for place in 0..place_count {
    var counts = [0; symbol_count], most = 0
    for row in allies {
      symbol = Symbol.of(row[place]) else continue
      counts[symbol] += 1
      if counts[symbol] > most { (most, proposed[place]) = (counts[symbol], symbol) }
    }

    if most == 0 { return none }
  }

  proposed
}

// Whether two ballots differ by more than the odd misread symbol.
inline fn contradict(one: Row, other: Row) -> Bool {
  shared = masks.bitmask_x16(k => max(one[k], other[k]) != unread)
  same = shared & masks.bitmask_x16(k => one[k] == other[k])
  3 * (shared ^ same).count_ones() > same.count_ones()
}

fn confirm(ballots: [Ballot], proposed: Symbols) -> Number? {
  claim if result is some(number) { supports(ballots, number) }

  number = try decode(proposed)
  for place in 0..place_count {
    if not has_two_lines(ballots, place, proposed[place]) { return none }
  }

  number
}

pub fn has_two_lines(ballots: [Ballot], place: Place, symbol: Symbol) -> Bool {
  claim result == is_seen_twice(ballots, place, symbol)

  first = ballots.find_where(ballot => ballot.symbols[place] == symbol) else return false
  ballots.any(ballot => ballot.symbols[place] == symbol and ballot.line != ballots[first].line)
}

// Whether each symbol that two lines agree on is in that place on one of these two labels.
pub spec fn came_from(ballots: [Ballot], first: Number, second: Number) -> Bool {
  every place in 0..place_count {
    every symbol: Symbol {
      if is_seen_twice(ballots, place, symbol) {
        symbol == encode(first)[place] or symbol == encode(second)[place]
      }
    }
  }
}

// Whichever line saw which part of two labels, the only numbers that they support are those two.
pub proof fn two_labels_never_blend(
  ballots: [Ballot],
  first: Number,
  second: Number,
  found: Number,
) {
  require came_from(ballots, first, second)
  require supports(ballots, found)

  claim found == first or found == second

  prove every seen: Symbols {
    if spells(seen, found)
        and every place in 0..place_count { is_seen_twice(ballots, place, seen[place]) } {
      seen == encode(first) or seen == encode(second)
    }
  } by {
    if spells(seen, found)
        and every place in 0..place_count { is_seen_twice(ballots, place, seen[place]) } {
      symbols.mixture_is_no_new_number(seen, encode(first), encode(second))
    }
  }
}
