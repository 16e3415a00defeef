// Made-up ballots, for the tests of pooling and of leads.

import ../code/number { Number }
import ../code/partial { Partial }
import ../code/symbols { encode, place_count }
import ./ballots { Ballot }

// A ballot with the places that `shown` marks with a #, as in "####....#".
pub fn ballot(line: Int, number: Number, shown: Str = "#########") -> Ballot {
  var seen: Partial = [none; place_count]
  for place, symbol in encode(number) {
    if shown[place] == '#' { seen[place] = symbol }
  }

  Ballot { line, symbols: seen }
}

// Two whole ballots for each of `count` labels.
pub fn stack(count: Size) -> List<Ballot> {
  List.filled_by(2 * count, line => ballot(line, Number(111_111_111 * (line / 2) + 1_234_567)))
}
