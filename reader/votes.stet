// Pools the ballots of many scan lines. No line has to have read the whole label.

import ../code/number { Number }
import ../code/symbols { Place, Symbol, Symbols, decode, encode, place_count, seal, symbol_count }
import ./ballots { Ballot }

// Whether two separate lines saw this symbol in this place.
pub spec fn is_seen_twice(ballots: [Ballot], place: Place, symbol: Symbol) -> Bool {
  any one in ballots {
    any other in ballots {
      one.line != other.line and one.symbols[place] == symbol and other.symbols[place] == symbol
    }
  }
}

// Whether separate lines saw every symbol of the number's label.
pub spec fn supports(ballots: [Ballot], number: Number) -> Bool {
  every place in 0..place_count { is_seen_twice(ballots, place, encode(number)[place]) }
}

// About one in a billion ways to pick nine symbols is a label. Trying more than this many could
// turn up a number by chance, and would take too long on a sheet of labels.
const max_choices = 100_000

spec fn agreed_count(ballots: [Ballot], place: Place) -> Int {
  all_symbols().count(symbol => is_seen_twice(ballots, place, symbol))
}

// Whether lines agree on too many symbols to search. Four labels do that, but so can one that's
// wavy or dim, or stripes that are no label at all.
pub spec fn is_crowded(ballots: [Ballot]) -> Bool {
  agreed_count(ballots, 0) * agreed_count(ballots, 1) * agreed_count(ballots, 2)
      * agreed_count(ballots, 3) * agreed_count(ballots, 4) * agreed_count(ballots, 5)
      * agreed_count(ballots, 6) * agreed_count(ballots, 7) * agreed_count(ballots, 8)
    > max_choices
}

// Returns every number that the ballots bear out, or none if they're too crowded to tell.
pub fn pool(ballots: [Ballot]) -> List<Number>? {
  claim (result is none) == is_crowded(ballots)
  claim if result is some(numbers) {
    every number: Number { numbers.has(number) == supports(ballots, number) }
  }

  var agreed: [Agreed; place_count] = [[], [], [], [], [], [], [], [], []]
  for place in 0..place_count {
    agreed[place] = agreed_in(ballots, place)
    if agreed[place].is_empty() { return List<Number>() }
  }

  choices = agreed[0].size * agreed[1].size * agreed[2].size * agreed[3].size * agreed[4].size
  if choices * (agreed[5].size * agreed[6].size * agreed[7].size * agreed[8].size) > max_choices {
    return none
  }

  numbers_from(agreed)
}

// The symbols that two lines saw in one place. There's nearly always just one, or a few.
type Agreed = List<Symbol> where it.size <= symbol_count

spec fn all_symbols() -> [Int] { range_list(0, symbol_count) }

spec fn is_agreed_in(ballots: [Ballot], place: Place, agreed: [Symbol]) -> Bool {
  agreed.size == agreed_count(ballots, place)
    and every symbol: Symbol { agreed.has(symbol) == is_seen_twice(ballots, place, symbol) }
}

// Returns whether two lines saw each symbol in this place.
pub fn agreement_in(ballots: [Ballot], place: Place) -> [Bool; symbol_count] {
  claim every symbol: Symbol { result[symbol] == is_seen_twice(ballots, place, symbol) }

  var lines: [Int?; symbol_count] = [none; symbol_count], is_agreed = [false; symbol_count]
  for at, ballot in ballots {
    // It's the answer for the ballots so far.
    invariant every symbol: Symbol {
      is_agreed[symbol] == is_seen_twice(ballots[..at], place, symbol)
    }

    invariant every symbol: Symbol {
      if lines[symbol] is some(line) {
        any other in ballots[..at] { other.symbols[place] == symbol and other.line == line }
      } else {
        every other in ballots[..at] { other.symbols[place] != symbol }
      }
    }

    symbol = ballot.symbols[place] else continue
    if lines[symbol] is some(line) and line != ballot.line { is_agreed[symbol] = true }
    lines[symbol] = ballot.line
  }

  is_agreed
}

fn agreed_in(ballots: [Ballot], place: Place) -> Agreed {
  claim is_agreed_in(ballots, place, result)

  is_agreed = agreement_in(ballots, place)
  var agreed: Agreed = []
  for symbol in 0..symbol_count {
    invariant agreed.size
      == range_list(0, symbol).count(done => is_seen_twice(ballots, place, done))
    invariant every other: Symbol { agreed.has(other) == (other < symbol and is_agreed[other]) }

    if is_agreed[symbol] { agreed.push(symbol) }
  }

  agreed
}

fn is_among(chosen: Symbols, agreed: [Agreed; place_count]) -> Bool {
  claim result == every place in 0..place_count { agreed[place].has(chosen[place]) }

  for place in reverse 0..place_count {
    if not agreed[place].has(chosen[place]) { return false }
  }

  true
}

// Tries every choice of the first five symbols, which settle the rest.
fn numbers_from(agreed: [Agreed; place_count]) -> List<Number> {
  claim every number: Number { result.has(number) == is_among(encode(number), agreed) }

  var starts: List<Start> = [[0; 5]]
  for place in 0..5 {
    invariant every start: Start {
      if is_tried(start, place, agreed) { starts.has(start) }
    }

    spec before = starts
    starts = vary(starts, place, agreed[place])
    prove every start: Start {
      if is_tried(start, place + 1, agreed) { starts.has(start) }
    } by {
      spec earlier = replaced(start, place, 0)
      prove is_tried(earlier, place, agreed) and before.has(earlier)
    }
  }

  numbers = starts.filter_map(start => number_from(start, agreed))
  prove every number: Number {
    if is_among(encode(number), agreed) { numbers.has(number) }
  } by {
    spec own = encode(number)
    spec start = first_five(own)
    prove starts.has(start) and number_from(start, agreed) == number
  }

  numbers
}

type Start = [Symbol; 5]

spec fn first_five(all: Symbols) -> Start { [all[0], all[1], all[2], all[3], all[4]] }

// Whether lines agree on its first `count` symbols, and the rest are still 0.
spec fn is_tried(start: Start, count: Int, agreed: [Agreed; place_count]) -> Bool {
  every place in 0..5 {
    if place < count { agreed[place].has(start[place]) } else { start[place] == 0 }
  }
}

// Returns each start with each of the symbols in one place.
fn vary(starts: [Start], place: Place, choices: [Symbol]) -> List<Start> {
  require place < 5

  claim every start in starts {
    every symbol in choices { result.has(replaced(start, place, symbol)) }
  }

  starts.flat_map(start => choices.map(symbol => replaced(start, place, symbol)))
}

fn replaced(start: Start, place: Place, symbol: Symbol) -> Start {
  require place < 5

  var changed = start
  changed[place] = symbol
  changed
}

fn number_from(start: Start, agreed: [Agreed; place_count]) -> Number? {
  // Nearly every start fails at the seal's first symbol.
  [a, b, c, d, e] = start
  if not agreed[5].has(symbols.seal_symbol([a, b, c, d, e, 0, 0, 0, 0], 5)) { return none }

  chosen = seal(start)
  if is_among(chosen, agreed) { decode(chosen) } else { none }
}

pub fn has_two_lines(ballots: [Ballot], place: Place, symbol: Symbol) -> Bool {
  claim result == is_seen_twice(ballots, place, symbol)

  first = ballots.find_where(ballot => ballot.symbols[place] == symbol) else return false
  ballots.any(ballot => ballot.symbols[place] == symbol and ballot.line != ballots[first].line)
}

pub fn is_supported(ballots: [Ballot], number: Number) -> Bool {
  claim result == supports(ballots, number)

  for place, symbol in encode(number) {
    if not has_two_lines(ballots, place, symbol) { return false }
  }

  true
}

// Whether two lines agree on a symbol of `found` that neither label has in that place.
pub spec fn is_misread(ballots: [Ballot], found: Number, first: Number, second: Number) -> Bool {
  any place in 0..place_count {
    is_seen_twice(ballots, place, encode(found)[place])
      and encode(found)[place] != encode(first)[place]
      and encode(found)[place] != encode(second)[place]
  }
}

// Whichever line saw which part of two labels, their parts alone support no third number.
pub proof fn two_labels_never_blend(
  ballots: [Ballot],
  first: Number,
  second: Number,
  found: Number,
) {
  claim if supports(ballots, found) and found != first and found != second {
    is_misread(ballots, found, first, second)
  }

  if supports(ballots, found) and not is_misread(ballots, found, first, second) {
    symbols.mixture_is_no_new_number(encode(found), encode(first), encode(second))
  }
}
