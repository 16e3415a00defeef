// The part of a photo that a label's bars take up.

import ../code/stripes { label_modules, max_slanted_height }
import ../code/symbols { place_count }
import ../reader/vector { Vector }
import ./frame { Frame, Spot }

// In modules, as a label is printed.
pub const bar_height = 44.0

// It's the label's whole length, from the highest of the spots to the lowest.
pub type Region {
  pub readonly spots: List<Spot>,
  frame: Frame,
  top: F64,
  bottom: F64,
  // The step from one scan line to the next, in pixels.
  pitch: Vector,
  // Where its stripes were followed, where that ended, and whether they bent on the way.
  pub trails: List<Spot> = [],
  pub ends: List<Vector> = [],
  pub is_rippled: Bool = false,
}

// `guess` is roughly how many modules each pixel is toward the label's tail.
pub fn Region.fit(take spots: List<Spot>, guess: Vector, pitch: Vector) -> Region {
  posed = Frame.fit(spots, guess)
  var top = F64.infinity(), bottom = -F64.infinity()
  for spot in spots {
    y = posed.on_label(spot.point).y
    if y < top { top = y }
    if y > bottom { bottom = y }
  }

  // The bars end somewhere between the last line that saw them and the next.
  margin = posed.on_label(posed.origin.plus(pitch)).y.abs() / 2.0
  Region { spots, frame: posed, top: top - margin, bottom: bottom + margin, pitch }
}

// In modules.
pub fn Region.height(self) -> F64 { @bottom - @top }

pub fn Region.is_short(self) -> Bool { @height() < 0.9 * bar_height }

pub fn Region.is_rippled_band(self) -> Bool { @is_rippled and @is_short() }

// Whether its stripes have been followed as far as they can be.
pub fn Region.is_settled(self) -> Bool { not @ends.is_empty() and not @is_rippled_band() }

// How many modules apart the scan lines were.
pub fn Region.line_gap(self) -> F64 { @frame.on_label(@middle().plus(@pitch)).y.abs() }

// The unit vector that crosses the bars at a right angle, toward the tail.
pub fn Region.across(self) -> Vector { @frame.across.times(@module_size()) }

// Lines that are more modules apart than this, or more askew, can put a corner out by 6 modules.
const max_line_gap = 2.2
const max_skew = 0.1

// Whether its lines, which have this step, were too far apart or too askew to place it well.
pub fn Region.is_coarse(self, step: Vector) -> Bool {
  at = @frame.on_label(@middle().plus(step))

  // Lines are at least four pixels apart, so another sweep couldn't do much better than six.
  is_sparse = @line_gap() > max_line_gap and @pitch.length() > 6.0
  is_sparse or (at.y / (at.x - @frame.origin_x)).abs() > max_skew
}

// In pixels, near its middle.
pub fn Region.module_size(self) -> F64 { 1.0 / @frame.across.length() }

// The point in the photo that's halfway down the bars, `x` modules from the head.
pub fn Region.midline(self, x: F64) -> Vector {
  @frame.in_photo(Vector { x, y: (@top + @bottom) / 2.0 })
}

pub fn Region.covers(self, point: Vector) -> Bool {
  at = @frame.on_label(point)
  0.0 <= at.x <= F64(label_modules) and @top <= at.y <= @bottom
}

// A point among its spots.
pub fn Region.middle(self) -> Vector { @frame.origin }

// Returns ten of its spots, from all over it. An even stride could keep landing on one line.
pub fn Region.some_points(self) -> List<Vector> {
  if @spots.is_empty() { return [] }
  List.filled_by(10, count => {
    share = (F64(count + 1) * golden_ratio).floor_mod(1.0)
    @spots[(share * F64(@spots.size)).to_int_clamped(0, @spots.size - 1)].point
  })
}

const golden_ratio = 1.618034

// Returns the steps from a point that go one module toward the tail, and one down the bars.
pub fn Region.axes_at(self, point: Vector) -> (Vector, Vector) {
  Vector { x, y } = @frame.on_label(point)
  (
    @frame.in_photo(Vector { x: x + 1.0, y }).minus(point),
    @frame.in_photo(Vector { x, y: y + 1.0 }).minus(point),
  )
}

// Returns the same label's region, from spots that reach to within a module of its bars' ends.
pub fn Region.from_rim_to_rim(self, take spots: List<Spot>) -> Region {
  Region.fit(spots, @frame.across, @across().quarter_turn().times(@module_size()))
}

// Returns the one region that has the spots of both, or none if no label is that tall.
pub fn Region.joined(self, other: Region) -> Region? {
  both = Region.fit(@spots + other.spots, @frame.across, @pitch)
  is_unbroken = both.height() <= min(@height() + other.height() + 4.0, max_flat_height)
  if is_unbroken or both.height() <= both.max_height() { both } else { none }
}

// Whether no label is as tall as it is. A rippled one has no straight rim, so its ends count.
pub fn Region.is_too_tall(self) -> Bool {
  if not @is_rippled { return @height() > @max_height() }

  var top = @top, bottom = @bottom
  for end in @ends {
    y = @frame.on_label(end).y
    (top, bottom) = (min(top, y), max(bottom, y))
  }

  bottom - top > @max_height()
}

// Returns what's above its midline, or else what's below.
pub fn Region.half(self, is_upper: Bool) -> Region {
  middle = (@top + @bottom) / 2.0
  spots = @spots.filter(spot => (@frame.on_label(spot.point).y < middle) == is_upper)
  Region.fit(spots, @frame.across, @pitch)
}

// Two labels span at least 96 modules. This leaves room for a slant that doesn't show.
const max_flat_height = 78.0

// Labels seem shorter if their top or bottom leans away, and taller if an end does.
fn Region.max_height(self) -> F64 {
  lean = @frame.perspective()
  excess = lean.y.abs() - lean.x.abs()
  if excess.abs() < 0.0005 {
    max_flat_height
  } else if excess > 0.0 {
    60.0
  } else {
    max_slanted_height
  }
}

// Whether the other is close by, with its symbols where this frame has them. The frame is less sure
// far from its own spots.
pub fn Region.lines_up_with(self, other: Region) -> Bool {
  at = @frame.on_label(other.middle())
  stretch = other.frame.across.dot(@frame.across) / @frame.across.dot(@frame.across)
  0.5 < stretch < 2.0
    and other.across().dot(@across()) > 0.9
    and at.y.abs() < 2.0 * bar_height
    and at.x.is_near(
      other.frame.origin_x,
      11.0 + 0.25 * (other.frame.origin_x - @frame.origin_x).abs(),
    )
}

// Whether the point could be on this label, if the region is only a band of it.
pub fn Region.could_reach(self, point: Vector) -> Bool {
  at = @frame.on_label(point)
  0.0 <= at.x <= F64(label_modules) and max(@bottom, at.y) - min(@top, at.y) <= 1.15 * bar_height
}

// Whether the point can't be on this label, however that's slanted.
pub fn Region.is_far_from(self, point: Vector) -> Bool {
  at = @frame.on_label(point)
  is_in_line = at.x.is_near(F64(label_modules) / 2.0, 0.75 * F64(label_modules))
  not is_in_line or max(@bottom, at.y) - min(@top, at.y) > max_slanted_height
}

// How many of its ends are at least as far along the bars as the point.
pub fn Region.ends_past(self, point: Vector) -> Size {
  at = @frame.on_label(point)
  if not (0.0 <= at.x <= F64(label_modules)) { return 0 }
  @ends.count(end => @frame.on_label(end).y / at.y >= 1.0)
}

// Points that are at most this many modules apart along the bars are at the same height.
const max_rise = 2.0

// Returns how many of its own spots in each place are on the very bars of one of the others.
pub fn Region.count_on(self, own: [Spot], others: [Spot]) -> [F64; place_count] {
  var heights: [List<F64>; place_count] = [[], [], [], [], [], [], [], [], []]
  for spot in others {
    at = @frame.on_label(spot.point)
    heights[frame.place_at(at.x) else continue].push(at.y)
  }

  var counts = [0.0; place_count]
  for spot in own {
    y = @frame.on_label(spot.point).y
    if heights[spot.place].any(other => other.is_near(y, max_rise)) { counts[spot.place] += 1.0 }
  }

  counts
}

// In pixels from a photo's top left corner. Its bottom right corner is (width, height).
pub data Point { x: Int, y: Int }

pub Point is Shown {
  fn text(self) -> Text { "({@x}, {@y})" }
}

// The corners of a label's bars, in order round the rim.
pub data Outline { corners: [Point; 4] }

pub Outline is Shown {
  fn text(self) -> Text { "{@corners[0]}, {@corners[1]}, {@corners[2]}, {@corners[3]}" }
}

// A photo's size.
pub data View { width: Size, height: Size }

pub spec fn View.holds(self, outline: Outline) -> Bool {
  every corner in outline.corners { 0 <= corner.x <= @width and 0 <= corner.y <= @height }
}

// Whether turning the photo upside down takes each corner of one outline to the other's.
pub spec fn View.turns(self, one: Outline, other: Outline) -> Bool {
  every at in 0..4 {
    one.corners[at].x + other.corners[at].x == @width
      and one.corners[at].y + other.corners[at].y == @height
  }
}

pub fn View.shows(self, point: Vector) -> Bool {
  0.0 <= point.x <= F64(@width) and 0.0 <= point.y <= F64(@height)
}

// Returns where the outline is in the photo's upside-down twin.
pub fn View.turned(self, outline: Outline) -> Outline {
  proved require @holds(outline)

  claim @holds(result) and @turns(result, outline)

  [a, b, c, d] = outline.corners
  Outline { corners: [@opposite(a), @opposite(b), @opposite(c), @opposite(d)] }
}

fn View.opposite(self, point: Point) -> Point {
  proved require point.x >= 0, point.y >= 0

  Point { x: @width - point.x, y: @height - point.y }
}

// Outlines as much of the label as is in view.
pub fn Region.outline(self, view: View) -> Outline {
  claim view.holds(result)

  [a, b, c, d] = @corners(view)
  Outline { corners: [view.pixel_at(a), view.pixel_at(b), view.pixel_at(c), view.pixel_at(d)] }
}

fn Region.corners(self, view: View) -> [Vector; 4] {
  var head = 0, tail = label_modules
  while head < tail and not view.shows(@midline(F64(head))) { head += 1 }
  while head < tail and not view.shows(@midline(F64(tail))) { tail -= 1 }
  [
    @frame.in_photo(Vector { x: F64(head), y: @top }),
    @frame.in_photo(Vector { x: F64(tail), y: @top }),
    @frame.in_photo(Vector { x: F64(tail), y: @bottom }),
    @frame.in_photo(Vector { x: F64(head), y: @bottom }),
  ]
}

// Returns the nearest whole point that's in the photo.
fn View.pixel_at(self, point: Vector) -> Point {
  claim 0 <= result.x <= @width and 0 <= result.y <= @height

  x = point.x.round().to_int_clamped(0, @width)
  y = point.y.round().to_int_clamped(0, @height)
  Point { x, y }
}
