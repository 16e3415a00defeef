import random
import ../code/number { Number, Serial }
import ../code/symbols { encode }
import ../reference/plain

// A label's edges, with each module `growth` times the size of the one before.
fn edges_of(number: Number, growth: F64 = 1.0) -> List<F64> {
  var edges: List<F64> = [10.0], position = 10.0, size = 3.0
  for width in stripes.widths(number) {
    for _ in 0..width { (position, size) = (position + size, size * growth) }
    edges.push(position)
  }

  edges
}

fn seen(edges: List<F64>) -> List<Partial> {
  var caster = Caster()
  caster.cast(7, [-F64.infinity()].list() + edges + List.filled(fence_size, F64.infinity()))
  expect caster.ballots == plain.cast(7, edges)
  caster.ballots.map(ballot => ballot.symbols)
}

fn all_but(number: Number, hidden: [Int]) -> Partial {
  var symbols: Partial = [none; place_count]
  for place, symbol in encode(number) {
    if not hidden.has(place) { symbols[place] = symbol }
  }

  symbols
}

// A false guard among the symbols may add a stray ballot, which the pooling has to outvote.
test "a line reads a label from each end, either way up and in perspective" (serial: Serial) {
  number = Number(serial)
  whole = all_but(number, [])
  for growth in [1.0, 1.005, 0.995] {
    edges = edges_of(number, growth)
    expect seen(edges).count(symbols => symbols == whole) == 2
    expect seen(edges.reversed().map(edge => 900.0 - edge)).count(symbols => symbols == whole) == 2
  }
}

test "a walk steps over a smudge, and reads what's past it" (serial: Serial, place: Place) {
  var edges = edges_of(Number(serial))
  edges.remove_range(5 + 6 * place, 9 + 6 * place)
  rest = all_but(Number(serial), [place])
  expect seen(edges).count(symbols => symbols == rest) == 2
}

test "half a label gives half a ballot" {
  number = Number(123_456_789)
  expect seen(edges_of(number)[..30].list()) == [all_but(number, [4, 5, 6, 7, 8])]
  expect seen(edges_of(number)[28..].list()) == [all_but(number, [0, 1, 2, 3])]
}

test "a ballot says where on its line each symbol is, from either end" {
  cast = plain.cast(7, edges_of(Number(123_456_789)))
  expect cast.size == 2
  for ballot in cast {
    expect ballot.samples == [60, 93, 126, 159, 192, 225, 258, 291, 324]
  }
}

expect seen(List.filled_by(100, at => F64(3 * at))).is_empty()
expect seen([]).is_empty()

// `seen` compares each with the plain walk.
test "shaky labels among stray edges give the plain ballots" (seed: Int) {
  var rng = random.new(seed), edges = List<F64>(), position = 0.0
  for _ in 0..3 {
    var widths = stripes.widths(Number(rng.below(1_000_000_000)))
    if rng.chance(0.5) { widths.reverse() }
    strays = List.filled_by(2 * rng.below(40), _ => 1 + rng.below(4))
    shake = rng.float()
    for width in [4 + rng.below(4)].list() + widths + strays {
      position += F64(width) + shake * (rng.float() - 0.5)
      edges.push(position)
      if rng.chance(0.02) {
        for _ in 0..2 * rng.below(12) {
          position += 0.01
          edges.push(position)
        }
      }
    }
  }

  _ = seen(edges)
}
