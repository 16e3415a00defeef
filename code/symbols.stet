// The nine symbols that a label carries: the number's ten digits in five pairs, and then a seal of
// four more symbols.
//
// A check digit alone would pass one in ten mixtures of two labels. The seal is a Reed-Solomon
// code, so two different labels have the same symbol in at most four places. A mixture of two
// labels has to take at least five of its nine symbols from one of them, so it either is that label
// or is no label at all.

part proofs/seal

import ./number { Number }

pub const place_count = 9

// The seal needs a prime, and this is the first that has room for every pair of digits.
pub const symbol_count = 101

// The seal keeps any two labels from sharing this many symbols, so they're enough to tell a label.
pub const min_symbols = 5

pub type Place = Int where 0 <= it < place_count
pub type Symbol = Int where 0 <= it < symbol_count
pub type Symbols = [Symbol; place_count]

// Whether these are the symbols on this number's label.
pub spec fn spells(symbols: Symbols, number: Number) -> Bool {
  is_sealed(symbols) and every place in 0..5 {
    symbols[place] == 10 * number.digits[2 * place] + number.digits[2 * place + 1]
  }
}

pub spec fn is_sealed(symbols: Symbols) -> Bool {
  every place in 5..place_count { symbols[place] == seal_symbol(symbols, place) }
}

// Each symbol of the seal follows from the five before it. Adding `place` keeps a label that's read
// one symbol out of step from passing.
pub fn seal_symbol(symbols: Symbols, place: Place) -> Symbol {
  require place >= 5

  (a, b, c) = (symbols[place - 5], symbols[place - 4], symbols[place - 3])
  (d, e) = (symbols[place - 2], symbols[place - 1])
  (place + a - 5 * b + 10 * c - 10 * d + 5 * e).floor_mod(symbol_count)
}

// Adds the seal to the first five symbols.
pub fn seal(start: [Symbol; 5]) -> Symbols {
  claim is_sealed(result) and every place in 0..5 { result[place] == start[place] }

  var symbols: Symbols = [start[0], start[1], start[2], start[3], start[4], 0, 0, 0, 0]
  for place in 5..place_count { symbols[place] = seal_symbol(symbols, place) }
  symbols
}

pub fn encode(number: Number) -> Symbols {
  claim spells(result, number)

  var pairs: [Symbol; 5] = [0; 5]
  for place in 0..5 {
    pairs[place] = 10 * number.digits[2 * place] + number.digits[2 * place + 1]
  }

  seal(pairs)
}

// Returns none unless both the seal and the check digit hold.
pub fn decode(symbols: Symbols) -> Number? {
  claim if result is some(number) { spells(symbols, number) }
  claim every number: Number {
    if spells(symbols, number) { result == number }
  }

  for place in 5..place_count {
    if symbols[place] != seal_symbol(symbols, place) { return none }
  }

  [a, b, c, d, e, ..] = symbols
  if a > 99 or b > 99 or c > 99 or d > 99 or e > 99 { return none }
  Number.from_digits([
    a / 10,
    a % 10,
    b / 10,
    b % 10,
    c / 10,
    c % 10,
    d / 10,
    d % 10,
    e / 10,
    e % 10,
  ])
}

// A number has only one spelling.
pub proof fn spelling_is_unique(symbols: Symbols, number: Number) {
  about spells(symbols, number)
  claim spells(symbols, number) == (symbols == encode(number))
}

// However the symbols of two labels are mixed, they never spell a third number.
pub proof fn mixture_is_no_new_number(mixed: Symbols, first: Symbols, second: Symbols) {
  require is_sealed(mixed), is_sealed(first), is_sealed(second)
  require every place in 0..place_count {
    mixed[place] == first[place] or mixed[place] == second[place]
  }

  claim mixed == first or mixed == second

  if matches(mixed, first).count_of(true) >= min_symbols {
    five_matches_settle_it(mixed, first)
  } else {
    five_matches_settle_it(mixed, second)
  }
}

// No two numbers' labels have five symbols in common.
pub proof fn five_symbols_tell_the_number(one: Number, other: Number) {
  claim one == other
    or range_list(0, place_count).count(place => encode(one)[place] == encode(other)[place])
      < min_symbols

  if matches(encode(one), encode(other)).count_of(true) >= min_symbols {
    five_matches_settle_it(encode(one), encode(other))
  }
}
