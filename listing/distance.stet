// How far a photo's center is from an outline.

import ./region { Outline, Point, View }

// From the photo's center, in half pixels. Those are whole even if a side is odd, so nothing is
// rounded until the last step, and a photo has the same distances upside down.
data Offset { x: Coordinate, y: Coordinate }

type Coordinate = Int where -(1 << 56) <= it <= 1 << 56

fn Offset.of(point: Point, view: View) -> Offset {
  proved require 0 <= point.x <= view.width, 0 <= point.y <= view.height

  Offset { x: 2 * point.x - view.width, y: 2 * point.y - view.height }
}

fn Offset.dot(self, other: Offset) -> i128 { i128(@x) * other.x + i128(@y) * other.y }

fn Offset.cross(self, other: Offset) -> i128 { i128(@x) * other.y - i128(@y) * other.x }

// In pixels. It's zero if the center is inside the outline.
pub fn from_center(outline: Outline, view: View) -> F64 {
  proved require view.holds(outline)

  [first, second, third, fourth] = outline.corners
  (a, b) = (Offset.of(first, view), Offset.of(second, view))
  (c, d) = (Offset.of(third, view), Offset.of(fourth, view))

  // The photo's rim may have dented the outline, so the center needn't be on one side of all four.
  if winding(a, b) + winding(b, c) + winding(c, d) + winding(d, a) != 0 { return 0.0 }
  min(min(to_side(a, b), to_side(b, c)), min(to_side(c, d), to_side(d, a))) / 2.0
}

// It's 2 or -2 if the side crosses the center's row, by which way round the center it goes, and
// half of that if it only touches the row. These cancel out in an outline that doesn't go right
// round.
fn winding(from: Offset, to: Offset) -> Int {
  Int(from.cross(to).sign()) * (from.y.sign() - to.y.sign()).abs()
}

// The distance to the side's nearest point, which may be one of its ends.
fn to_side(from: Offset, to: Offset) -> F64 {
  (from_squared, to_squared, both) = (from.dot(from), to.dot(to), from.dot(to))
  if both >= from_squared { return F64(from_squared).sqrt() }
  if both >= to_squared { return F64(to_squared).sqrt() }
  F64(from.cross(to).abs()) / F64(from_squared + to_squared - 2 * both).sqrt()
}
