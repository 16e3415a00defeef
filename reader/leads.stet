// Finds the numbers that stand out among ballots with too many doubtful symbols to try them all.
//
// A lead is a ballot with enough symbols to belong to just one label. Each is one guess at a
// number, and the seal plays no part in making it, so it has one chance in a billion of being
// false.

import masks
import ../code/number { Number }
import ../code/symbols {
  Place, Symbol, Symbols, decode, encode, min_symbols, place_count, symbol_count,
}
import ./ballots { Ballot }
import ./mixes { Lineup }
import ./votes { is_seen_twice, supports }

// Whether one walk along a line saw all of the number's label.
pub spec fn is_seen_whole(ballots: [Ballot], number: Number) -> Bool {
  any ballot in ballots {
    every place in 0..place_count { ballot.symbols[place] == encode(number)[place] }
  }
}

// Whether it has two different numbers, which is enough to settle the answer.
pub spec fn has_several(numbers: [Number]) -> Bool {
  numbers.size >= 2 and numbers[0] != numbers[1]
}

// Adds each new number that a lead comes to, until there are two. It passes over the lineup's
// mixes.
pub fn follow(ballots: [Ballot], edit numbers: List<Number>, lineup: Lineup = Lineup {}) {
  require numbers.size < 2

  claim (old numbers).is_prefix_of(numbers)
  claim every number in numbers {
    (old numbers).has(number) or supports(ballots, number) and not lineup.is_mix(number)
  }

  claim has_several(numbers)
    or numbers.size < 2 and every number: Number {
      if supports(ballots, number) and is_seen_whole(ballots, number) {
        numbers.has(number) or lineup.is_mix(number)
      }
    }

  rows = agreed_rows(ballots)
  leads = leads_in(rows)

  // A whole ballot of a supported number loses no symbol, so it's a lead with no gaps.
  prove every number: Number {
    if supports(ballots, number) and is_seen_whole(ballots, number) {
      any lead in leads { holds(lead, encode(number)) }
    }
  } by {
    prove any row in rows { holds(row, encode(number)) }
  }

  for at, lead in leads {
    invariant every number: Number {
      if any done in leads[..at] { holds(done, encode(number)) } {
        numbers.has(number) or lineup.is_mix(number)
      }
    }

    chosen = complete(lead, rows) else continue
    prove every place in 0..place_count { is_seen_twice(ballots, place, chosen[place]) }
    found = decode(chosen) else continue
    if not lineup.is_mix(found) { numbers.push_unique(found) }
    if numbers.size == 2 { return }
  }
}

// A ballot's symbols in one vector, with `unread` in its other lanes.
type Row = [u8; 16]

const unread = 255

spec fn holds(row: Row, symbols: Symbols) -> Bool {
  every place in 0..place_count { row[place] == symbols[place] }
}

spec fn agreed_lane(ballots: [Ballot], ballot: Ballot, place: Place) -> Int {
  if ballot.symbols[place] is some(symbol) and is_seen_twice(ballots, place, symbol) {
    symbol
  } else {
    unread
  }
}

// Leaves out each symbol that only one line saw.
fn agreed_rows(ballots: [Ballot]) -> List<Row> {
  claim result.size == ballots.size
  claim every at, ballot in ballots {
    every place in 0..place_count { result[at][place] == agreed_lane(ballots, ballot, place) }
  }

  is_agreed = List.filled_by(place_count, place => votes.agreement_in(ballots, place))
  ballots.map(ballot => {
    var row: Row = [unread; 16]
    for place in 0..place_count {
      if ballot.symbols[place] is some(symbol) and is_agreed[place][symbol] {
        row[place] = u8(symbol)
      }
    }

    row
  })
}

// Leaves out repeats.
fn leads_in(rows: [Row]) -> List<Row> {
  claim every lead in result { rows.has(lead) }
  claim every row in rows {
    if is_lead(row) { result.has(row) }
  }

  Set.of(rows.filter(is_lead)).keys()
}

fn is_lead(row: Row) -> Bool {
  claim if every place in 0..place_count { row[place] != unread } { result }

  masks.bitmask_x16(k => row[k] != unread).count_ones() >= min_symbols
}

// Fills each gap in a lead with the commonest symbol there, among the rows that don't contradict
// it. Leaving those out keeps one label from drowning another in the same sweep.
simd fn complete(lead: Row, rows: [Row]) -> Symbols? {
  claim if result is some(chosen) {
    every place in 0..place_count {
      lead[place] == chosen[place] or any row in rows { row[place] == chosen[place] }
    }
  }

  claim every whole: Symbols {
    if holds(lead, whole) { result == whole }
  }

  allies = rows.filter(row => not contradict(row, lead))
  var chosen: Symbols = [0; place_count]
  for place in 0..place_count {
    chosen[place] = Symbol.of(lead[place]) else try commonest(allies, place)
  }

  chosen
}

// Whether two rows differ by more than the odd misread symbol.
inline fn contradict(one: Row, other: Row) -> Bool {
  shared = masks.bitmask_x16(k => max(one[k], other[k]) != unread)
  same = shared & masks.bitmask_x16(k => one[k] == other[k])
  3 * (shared ^ same).count_ones() > same.count_ones()
}

// A tie goes to the symbol that got its votes first.
inline fn commonest(rows: [Row], place: Place) -> Symbol? {
  claim if result is some(symbol) {
    any row in rows { row[place] == symbol }
  }

  var counts = [0; symbol_count], best: Symbol? = none, most = 0
  for row in rows {
    symbol = Symbol.of(row[place]) else continue
    counts[symbol] += 1
    if counts[symbol] > most { (best, most) = (symbol, counts[symbol]) }
  }

  best
}
