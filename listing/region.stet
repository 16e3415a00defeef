// The part of a photo that a label's bars take up.

import ../code/stripes { label_modules }
import ../reader/vector { Vector }
import ./frame { Frame, Spot }

// It's the label's whole length, from the highest of the spots to the lowest.
pub type Region {
  spots: List<Spot>,
  frame: Frame,
  // The mean x of the spots, which is where the frame is surest.
  middle_x: F64,
  // These are `margin` beyond the spots.
  top: F64,
  bottom: F64,
  margin: F64,
}

// `guess` is roughly how many modules each pixel is toward the label's tail.
pub fn Region.fit(take spots: List<Spot>, guess: Vector, margin: F64) -> Region {
  posed = Frame.fit(spots, guess)
  var top = F64.infinity(), bottom = -F64.infinity()
  for spot in spots {
    y = posed.on_label(spot.point).y
    if y < top { top = y }
    if y > bottom { bottom = y }
  }

  middle_x = spots.sum(spot => frame.modules_to(spot.place)) / F64(spots.size)
  Region { spots, frame: posed, middle_x, top: top - margin, bottom: bottom + margin, margin }
}

// In modules.
pub fn Region.height(self) -> F64 { @bottom - @top }

// In pixels, near its middle.
pub fn Region.module_size(self) -> F64 { 1.0 / @frame.across.length() }

// The point in the photo that's halfway down the bars, `x` modules from the head.
pub fn Region.midline(self, x: F64) -> Vector {
  @frame.in_photo(Vector { x, y: (@top + @bottom) / 2.0 })
}

pub fn Region.covers(self, point: Vector) -> Bool {
  at = @frame.on_label(point)
  0.0 <= at.x <= F64(label_modules) and @top <= at.y <= @bottom
}

// A point among its spots.
pub fn Region.middle(self) -> Vector { @midline(@middle_x) }

// Returns the one region that has the spots of both.
pub fn Region.joined(self, other: Region) -> Region {
  Region.fit(@spots + other.spots, @frame.across, @margin)
}

// How another region lies beside this one, in modules along the bars.
pub data Pairing {
  // It's negative if they overlap.
  gap: F64,
  // The middle of that gap, in the photo.
  between: Vector,
}

// A label's bars are 44 modules tall, and seem this tall if it's slanted by 55 degrees. Two labels
// span at least 96.
const max_height = 78.0

// Returns none unless the two could be parts of one label, or of copies that touch.
pub fn Region.pair_with(self, other: Region) -> Pairing? {
  if not @lines_up_with(other) { return none }

  top = @frame.on_label(other.frame.in_photo(Vector { x: other.middle_x, y: other.top })).y
  bottom = @frame.on_label(other.frame.in_photo(Vector { x: other.middle_x, y: other.bottom })).y
  (upper, lower) = (min(@bottom, bottom), max(@top, top))
  if upper < lower and max(@bottom, bottom) - min(@top, top) > max_height { return none }

  between = @frame.in_photo(Vector { x: @middle_x, y: (upper + lower) / 2.0 })
  Pairing { gap: lower - upper, between }
}

// Whether the other's symbols are where this frame has them. It's less sure far from its own spots.
fn Region.lines_up_with(self, other: Region) -> Bool {
  shift = @frame.on_label(other.middle()).x - other.middle_x
  stretch = other.frame.across.dot(@frame.across) / @frame.across.dot(@frame.across)
  0.5 < stretch < 2.0 and shift.abs() < 11.0 + 0.25 * (other.middle_x - @middle_x).abs()
}

// In pixels from a photo's top left corner. Its bottom right corner is (width, height).
pub data Point { x: Int, y: Int }

pub Point is Shown {
  fn text(self) -> Text { "({@x}, {@y})" }
}

// The corners of a label's bars, in order round the rim.
pub data Outline { corners: [Point; 4] }

pub Outline is Shown {
  fn text(self) -> Text { "{@corners[0]}, {@corners[1]}, {@corners[2]}, {@corners[3]}" }
}

// A photo's size, and whether it was scanned upside down.
pub data View { width: Size, height: Size, is_turned: Bool }

pub fn View.shows(self, point: Vector) -> Bool {
  0.0 <= point.x <= F64(@width) and 0.0 <= point.y <= F64(@height)
}

// Outlines as much of the label as is in view, the way up that the photo was taken.
pub fn Region.outline(self, view: View) -> Outline {
  var head = 0, tail = label_modules
  while head < tail and not view.shows(@midline(F64(head))) { head += 1 }
  while head < tail and not view.shows(@midline(F64(tail))) { tail -= 1 }
  Outline {
    corners: [
      @corner(head, @top, view),
      @corner(tail, @top, view),
      @corner(tail, @bottom, view),
      @corner(head, @bottom, view),
    ],
  }
}

fn Region.corner(self, along: Int, down: F64, view: View) -> Point {
  point = @frame.in_photo(Vector { x: F64(along), y: down })
  x = point.x.round().to_int_clamped(0, view.width)
  y = point.y.round().to_int_clamped(0, view.height)
  if view.is_turned { Point { x: view.width - x, y: view.height - y } } else { Point { x, y } }
}
