// Tells whether stripes at the photo's center are stray, and not those of a label that was read.
//
// A narrow gap between two labels is plain, but with their margins and bars it makes a row of
// stripes too.

import ../reader/center { Stretch }
import ../reader/vector { Vector }
import ./listing { ReadLabel }
import ./region { Outline, Point }

// Whether any of the rows of stripes keeps clear of every number's outlines. Both have to be the
// way up that the photo was scanned.
pub fn has_stray(rows: [Stretch], numbered: [ReadLabel]) -> Bool {
  rows.any(row => numbered.all(label => label.outlines.all(outline => not runs_into(row, outline))))
}

fn runs_into(row: Stretch, outline: Outline) -> Bool {
  [a, b, c, d] = outline.corners
  [(a, b), (b, c), (c, d), (d, a)].any(((from, to)) => {
    side = Stretch { from: vector_of(from), to: vector_of(to) }
    parts_ends(row, side) and parts_ends(side, row)
  })
}

fn vector_of(corner: Point) -> Vector { Vector { x: F64(corner.x), y: F64(corner.y) } }

// Whether the other's ends are on opposite sides of this one's line.
fn parts_ends(one: Stretch, other: Stretch) -> Bool {
  normal = one.to.minus(one.from).quarter_turn()
  other.from.minus(one.from).dot(normal) * other.to.minus(one.from).dot(normal) < 0.0
}
