import ../reference/plain
import ./number { Serial }

expect all_patterns().size == 108
expect patterns[0] == [1, 1, 1, 1, 3, 4]
expect label_modules == 123

test "every label has 63 stripes in 123 modules" (serial: Serial) {
  expect widths(Number(serial)).size == 63
  expect widths(Number(serial)).sum() == 123
}

// The edges of a pattern whose bars are each `spread` modules too wide.
fn edges_of(pattern: Pattern, module_size: F64, spread: F64 = 0.0) -> [F64; 7] {
  var edges = [0.0; 7]
  for edge in 0..7 {
    edges[edge] = 500.0 + module_size * (F64(pattern[..edge].sum()) + F64(edge % 2) * spread)
  }

  edges
}

test "every symbol is matched at any size, in either direction, with fat or thin bars" {
  for symbol, pattern in patterns {
    for size in [1.5, 40.0, -3.0] {
      for spread in [0.0, 0.6, -0.6] {
        expect match_symbol(edges_of(pattern, size, spread)) == symbol
      }
    }
  }
}

test "an edge that's out by a third of a module doesn't change the symbol" {
  for symbol, pattern in patterns {
    for edge in 0..7 {
      for slip in [1.0, -1.0] {
        var edges = edges_of(pattern, 3.0)
        edges[edge] += slip
        expect match_symbol(edges) == symbol
      }
    }
  }
}

expect match_symbol(edges_of([6, 1, 1, 1, 1, 1], 3.0)) is none
expect match_symbol([7.0; 7]) is none

// Labels that are already printed have to stay readable, so the format mustn't drift.
test "a label's stripes are those that the format gives" {
  printed = widths(Number(123_456_789)).map(width => "{width}").join("")
  expect printed == "522211311412412121142123122132212111242112232122213131113222522"
}

test "any six stripes match as they do by the plain sum" (widths: [u8; 6], is_falling: Bool) {
  var edges = [0.0; 7]
  for at, width in widths {
    edges[at + 1] = edges[at] + F64(width) * if is_falling { -0.1 } else { 0.1 }
  }

  expect match_symbol(edges) == plain.match_symbol(edges)
}
