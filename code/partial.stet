// What's known of a label's symbols, when some may be hidden or misread.

import ./number { Number }
import ./symbols { Symbol, Symbols, decode, encode, min_symbols, place_count }

pub type Partial = [Symbol?; place_count]

pub type PlaceCount = Int where 0 <= it <= place_count

pub fn known_count(symbols: Partial) -> PlaceCount { symbols.count(symbol => symbol is not none) }

pub fn spelling(number: Number) -> Partial {
  var symbols: Partial = [none; place_count]
  for place, symbol in encode(number) { symbols[place] = symbol }
  symbols
}

// Returns none unless all nine are known, and they spell a number.
pub fn number_of(symbols: Partial) -> Number? {
  var whole: Symbols = [0; place_count]
  for place in 0..place_count { whole[place] = try symbols[place] }
  decode(whole)
}

// In how many places two labels have the same symbol, and in how many a different one. A place
// that's unknown on either counts as neither.
pub data Comparison { same: PlaceCount, different: PlaceCount }

pub fn compare(one: Partial, other: Partial) -> Comparison {
  var same = 0, different = 0
  for place in 0..place_count {
    // Which places were read is too random to branch on.
    (symbol, rival) = (one[place] else -1, other[place] else -2)
    same += Int(symbol == rival)
    different += Int((min(symbol, rival) >= 0) & (symbol != rival))
  }

  Comparison { same, different }
}

// Whether a label that shows `seen` can't be one with these symbols. A strap's edge can turn a
// symbol into another, so one that's beside a hidden place is let off if six others match. Five
// wouldn't do, since a neighbor shares four, and the strap may have made the fifth.
pub fn rules_out(seen: Partial, symbols: Partial) -> Bool {
  Comparison { same, different } = compare(seen, symbols)
  if same <= min_symbols { return different > 0 }

  var clear = seen
  for place in 1..place_count {
    if seen[place - 1] is none or seen[place] is none {
      (clear[place - 1], clear[place]) = (none, none)
    }
  }

  compare(clear, symbols).different > 0
}
