// Why two sealed labels that match in five places match in all nine. Modulo 101, the difference of
// their symbols is a polynomial of degree four in the place, and with five roots it has to be zero.

part of symbols

// A polynomial's value at x. Its constant term comes first.
spec fn value(terms: [Int], x: Int) -> Int {
  if terms.size == 0 { 0 } else { terms[0] + x * value(terms[1..], x) }
}

// The polynomial divided by (x - root), without the remainder.
spec fn quotient(terms: [Int], root: Int) -> [Int] {
  claim result.size == max(terms.size - 1, 0)

  if terms.size <= 1 { [] } else { [value(terms[1..], root)] + quotient(terms[1..], root) }
}

proof fn division(terms: [Int], root: Int, x: Int) {
  claim value(terms, x) == value(terms, root) + (x - root) * value(quotient(terms, root), x)

  if terms.size > 1 { division(terms[1..], root, x) }
}

// This is where it matters that 101 is prime.
proof fn cancel(gap: Int, n: Int) {
  require 1 <= gap <= 8, gap * n % 101 == 0

  claim n % 101 == 0 by { cases gap }
}

// A polynomial with as many roots as terms is zero in every place.
proof fn too_many_roots(terms: [Int], is_root: [Bool], x: Int) {
  require is_root.size <= 9, 0 <= x < 9, is_root.count_of(true) >= terms.size
  require every at in 0..is_root.size {
    if is_root[at] { value(terms, at) % 101 == 0 }
  }

  claim value(terms, x) % 101 == 0
  decreases is_root.size

  if terms.size > 0 {
    root = is_root.size - 1
    if is_root[root] {
      rest = quotient(terms, root)
      prove every at in 0..root {
        if is_root[at] { value(rest, at) % 101 == 0 }
      } by {
        division(terms, root, at)
        if is_root[at] { cancel(root - at, value(rest, at)) }
      }

      too_many_roots(rest, is_root[..root], x)

      // The quotient is zero everywhere, so the polynomial, which is a multiple of it, is too.
      division(terms, root, x)
    } else {
      too_many_roots(terms, is_root[..root], x)
    }
  }
}

// The polynomial that's 24 times a, b, c, d and e at 0, 1, 2, 3 and 4.
spec fn curve_through(a: Int, b: Int, c: Int, d: Int, e: Int) -> [Int] {
  [
    24 * a,
    -50 * a + 96 * b - 72 * c + 32 * d - 6 * e,
    35 * a - 104 * b + 114 * c - 56 * d + 11 * e,
    -10 * a + 36 * b - 48 * c + 28 * d - 6 * e,
    a - 4 * b + 6 * c - 4 * d + e,
  ]
}

spec fn difference(p: Symbols, q: Symbols) -> [Int] {
  curve_through(p[0] - q[0], p[1] - q[1], p[2] - q[2], p[3] - q[3], p[4] - q[4])
}

proof fn quartic(t: [Int], x: Int) {
  require t.size == 5

  claim value(t, x) == t[0] + x * (t[1] + x * (t[2] + x * (t[3] + x * t[4]))) by {
    unfold value(t, x) 6
  }
}

// How far the curve is from the difference that it stands for.
spec fn miss(p: Symbols, q: Symbols, place: Int) -> Int {
  require 0 <= place < 9

  value(difference(p, q), place) - 24 * (p[place] - q[place])
}

// The seal's rule is the one that continues any polynomial of degree four.
proof fn continues(t: [Int], x: Int) {
  require t.size == 5, 5 <= x < 9

  claim value(t, x)
    == value(t, x - 5)
      - 5 * value(t, x - 4)
      + 10 * value(t, x - 3)
      - 10 * value(t, x - 2)
      + 5 * value(t, x - 1)

  quartic(t, x)
}

proof fn curve_fits(p: Symbols, q: Symbols, place: Int) {
  require is_sealed(p), is_sealed(q), 0 <= place < 9

  claim miss(p, q, place) % 101 == 0
  decreases place

  if place < 5 {
    quartic(difference(p, q), place)
    prove miss(p, q, place) == 0 by { cases place }
  } else {
    curve_fits(p, q, place - 1)
    curve_fits(p, q, place - 2)
    curve_fits(p, q, place - 3)
    curve_fits(p, q, place - 4)
    curve_fits(p, q, place - 5)
    continues(difference(p, q), place)
    prove p[place] == seal_symbol(p, place) and q[place] == seal_symbol(q, place)
  }
}

proof fn roots_are_matches(p: Symbols, q: Symbols, place: Int) {
  require is_sealed(p), is_sealed(q), 0 <= place < 9

  claim (value(difference(p, q), place) % 101 == 0) == (p[place] == q[place])

  curve_fits(p, q, place)
}

spec fn matches(p: Symbols, q: Symbols) -> [Bool] {
  [
    p[0] == q[0],
    p[1] == q[1],
    p[2] == q[2],
    p[3] == q[3],
    p[4] == q[4],
    p[5] == q[5],
    p[6] == q[6],
    p[7] == q[7],
    p[8] == q[8],
  ]
}

proof fn five_matches_settle_it(p: Symbols, q: Symbols) {
  require is_sealed(p), is_sealed(q), matches(p, q).count_of(true) >= 5

  claim p == q

  prove every place in 0..9 {
    matches(p, q)[place] == (value(difference(p, q), place) % 101 == 0)
  } by {
    roots_are_matches(p, q, place)
  }

  prove every place in 0..9 { p[place] == q[place] } by {
    too_many_roots(difference(p, q), matches(p, q), place)
  }
}
