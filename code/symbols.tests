import ./number { Serial }

// The seal starts with 11, since (5 + 12 - 170 + 560 - 780 + 485) % 101 is 11.
expect encode(Number(123_456_789)) == [12, 34, 56, 78, 97, 11, 29, 72, 84]

test "a number's symbols decode to it" (serial: Serial) {
  expect decode(encode(Number(serial))) == Number(serial)
}

test "a wrong symbol is refused" (serial: Serial, place: Place, wrong: Symbol) {
  var symbols = encode(Number(serial))
  is_changed = symbols[place] != wrong
  symbols[place] = wrong
  expect (decode(symbols) is none) == is_changed
}

fn sealed(pairs: [Symbol; 5]) -> Symbols {
  var symbols: Symbols = [0; place_count]
  symbols[..5].copy_from(pairs)
  for place in 5..place_count { symbols[place] = seal_symbol(symbols, place) }
  symbols
}

test "a good seal doesn't excuse a wrong check digit, or a pair that isn't two digits" {
  expect decode(sealed([12, 34, 56, 78, 97])) is not none
  expect decode(sealed([12, 34, 56, 78, 96])) is none
  expect decode(sealed([100, 0, 0, 0, 0])) is none
}

test "no mixture of two labels is a third" (first: Serial, step: u8) {
  (a, b) = (Number(first), Number((first + step) % 1_000_000_000))
  (from_a, from_b) = (encode(a), encode(b))
  for choice in 0..512 {
    var mixed = copy from_a
    for place in 0..place_count {
      if (choice >> place) % 2 == 1 { mixed[place] = from_b[place] }
    }

    if decode(mixed) is some(number) { expect number == a or number == b }
  }
}
