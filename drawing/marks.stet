// Marks that hide part of a label. They're measured in modules, from the label's center.

import random { Rng }
import ../sample { Smudge }
import ./chance { between, within }

// A band from a label's top to its bottom. A shade of 1 makes it glare.
pub fn strap(x: F64, width: F64, shade: F64 = 0.1) -> Smudge {
  Smudge { x, length: 400.0, width, turn: 90.0, shade }
}

// A strap down the middle of the symbol in this place.
pub fn strap_over(place: Int, width: F64 = 8.0, shade: F64 = 0.2) -> Smudge {
  strap(11.0 * F64(place) - 45.0, width, shade)
}

pub fn any_strap(edit rng: Rng) -> Smudge {
  strap(within(edit rng, 42.0), between(edit rng, 6.0, 20.0))
}

// It runs down a label, within `askew` degrees of the bars.
pub fn pen_stroke(edit rng: Rng, askew: F64) -> Smudge {
  stroke = strap(within(edit rng, 45.0), between(edit rng, 1.0, 3.0))
  Smudge { ..stroke, turn: 90.0 + within(edit rng, askew) }
}

// It runs along a label, and seldom hides all of a symbol.
pub fn streak(edit rng: Rng) -> Smudge {
  Smudge {
    x: within(edit rng, 45.0),
    y: within(edit rng, 15.0),
    length: between(edit rng, 30.0, 90.0),
    width: between(edit rng, 4.0, 10.0),
    turn: within(edit rng, 50.0),
    shade: rng.float(),
  }
}
