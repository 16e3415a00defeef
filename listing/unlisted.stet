// Tells whether stripes at the photo's center are other than those of a label that was read.
//
// A narrow gap between two labels is plain, but with their margins and bars it makes a row of
// stripes too.

import ../reader/center { Stretch }
import ../reader/vector { Vector }
import ./listing { ReadLabel }
import ./region { Outline, Point, View }

// The stretches are as the photo was scanned, which may have been upside down.
pub fn has_stripes(
  stretches: [Stretch],
  numbered: [ReadLabel],
  view: View,
  is_turned: Bool,
) -> Bool {
  stretches.any(stretch => is_clear(stretch, numbered, view, is_turned))
}

fn is_clear(stretch: Stretch, numbered: [ReadLabel], view: View, is_turned: Bool) -> Bool {
  numbered.all(label => {
    label.outlines.all(outline => not runs_into(stretch, as_scanned(outline, view, is_turned)))
  })
}

fn as_scanned(outline: Outline, view: View, is_turned: Bool) -> [Vector; 4] {
  [a, b, c, d] = outline.corners
  [
    scanned(a, view, is_turned),
    scanned(b, view, is_turned),
    scanned(c, view, is_turned),
    scanned(d, view, is_turned),
  ]
}

fn scanned(corner: Point, view: View, is_turned: Bool) -> Vector {
  x = if is_turned { i128(view.width) - corner.x } else { i128(corner.x) }
  y = if is_turned { i128(view.height) - corner.y } else { i128(corner.y) }
  Vector { x: F64(x), y: F64(y) }
}

fn runs_into(stretch: Stretch, corners: [Vector; 4]) -> Bool {
  [a, b, c, d] = corners
  [(a, b), (b, c), (c, d), (d, a)].any(((from, to)) => {
    side = Stretch { from, to }
    parts_ends(stretch, side) and parts_ends(side, stretch)
  })
}

// Whether the other's ends are on opposite sides of this one's line.
fn parts_ends(one: Stretch, other: Stretch) -> Bool {
  normal = one.to.minus(one.from).quarter_turn()
  other.from.minus(one.from).dot(normal) * other.to.minus(one.from).dot(normal) < 0.0
}

pub proof fn same_when_turned(
  stretches: [Stretch],
  numbered: List<ReadLabel>,
  twins: List<ReadLabel>,
  view: View,
) {
  require numbered.size == twins.size
  require every at in 0..numbered.size { listing.is_turned_label(numbered[at], twins[at], view) }

  claim has_stripes(stretches, numbered, view, true) == has_stripes(stretches, twins, view, false)

  prove every one: Outline {
    every other: Outline {
      if view.turns(one, other) {
        identical(as_scanned(one, view, true), as_scanned(other, view, false))
      }
    }
  }

  prove every stretch: Stretch {
    is_clear(stretch, numbered, view, true) == is_clear(stretch, twins, view, false)
  }
}
