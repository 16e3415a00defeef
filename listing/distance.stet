// How far a photo's center is from an outline.

import ./region { Outline, Point, View }

// In millionths of a pixel. They're whole so that a label that's exactly at the margin isn't lost
// to a float's last bit.
pub type Distance = Int where it >= 0

pub const one_pixel = 1_000_000

// From the photo's center, in half pixels. Those are whole even if a side is odd, so nothing is
// rounded until the last step, and a photo has the same distances upside down.
data Offset { x: Coordinate, y: Coordinate }

type Coordinate = Int where -(1 << 56) <= it <= 1 << 56

fn Offset.of(point: Point, view: View) -> Offset {
  proved require 0 <= point.x <= view.width, 0 <= point.y <= view.height

  Offset { x: 2 * point.x - view.width, y: 2 * point.y - view.height }
}

fn Offset.dot(self, other: Offset) -> i128 { i128(@x) * other.x + i128(@y) * other.y }

fn Offset.cross(self, other: Offset) -> i128 { i128(@x) * other.y - i128(@y) * other.x }

// It's zero if the center is inside the outline.
pub fn from_center(outline: Outline, view: View) -> Distance {
  proved require view.holds(outline)

  [a, b, c, d] = outline.corners
  to_shape(Offset.of(a, view), Offset.of(b, view), Offset.of(c, view), Offset.of(d, view))
}

fn to_shape(a: Offset, b: Offset, c: Offset, d: Offset) -> Distance {
  // The photo's rim may have dented the outline, so the center needn't be on one side of all four.
  if winding(a, b) + winding(b, c) + winding(c, d) + winding(d, a) != 0 { return 0 }
  halves = min(min(to_side(a, b), to_side(b, c)), min(to_side(c, d), to_side(d, a)))
  (halves * F64(one_pixel / 2)).round().to_int_clamped(0, Int.max_value())
}

// It's 2 or -2 if the side crosses the center's row, by which way round the center it goes, and
// half of that if it only touches the row. These cancel out in an outline that doesn't go right
// round.
fn winding(from: Offset, to: Offset) -> Int {
  Int(from.cross(to).sign()) * (from.y.sign() - to.y.sign()).abs()
}

// The distance to the side's nearest point, which may be one of its ends.
fn to_side(from: Offset, to: Offset) -> F64 {
  (from_squared, to_squared, both) = (from.dot(from), to.dot(to), from.dot(to))
  if both >= from_squared { return F64(from_squared).sqrt() }
  if both >= to_squared { return F64(to_squared).sqrt() }
  F64(from.cross(to).abs()) / F64(from_squared + to_squared - 2 * both).sqrt()
}

pub proof fn same_when_turned(one: Outline, other: Outline, view: View) {
  require view.holds(one), view.holds(other), view.turns(one, other)

  claim from_center(one, view) == from_center(other, view)

  spec (a, b) = (Offset.of(one.corners[0], view), Offset.of(one.corners[1], view))
  spec (c, d) = (Offset.of(one.corners[2], view), Offset.of(one.corners[3], view))
  prove Offset.of(other.corners[0], view) == a.turned()
  prove Offset.of(other.corners[1], view) == b.turned()
  prove Offset.of(other.corners[2], view) == c.turned()
  prove Offset.of(other.corners[3], view) == d.turned()
  same_shape(a, b, c, d)
}

proof fn same_shape(a: Offset, b: Offset, c: Offset, d: Offset) {
  claim to_shape(a, b, c, d) == to_shape(a.turned(), b.turned(), c.turned(), d.turned())

  same_side(a, b)
  same_side(b, c)
  same_side(c, d)
  same_side(d, a)
}

proof fn same_side(from: Offset, to: Offset) {
  claim winding(from, to) == winding(from.turned(), to.turned())
  claim identical(to_side(from, to), to_side(from.turned(), to.turned()))
}

spec fn Offset.turned(self) -> Offset { Offset { x: -@x, y: -@y } }
