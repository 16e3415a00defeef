// Looks for stripes under a photo's center, whether or not they can be read.

part proofs/center

import ./interpolate { Level, levels_per_gray }
import ./layer { Layer, Side, alike }
import ./levels { level_at }
import ./lines { Line }
import ./vector { Vector }

// A line across some stripes, in pixels from the original photo's top left corner.
pub data Stretch { from: Vector, to: Vector }

// The center is on stripes if it's on one of this many in a row.
const stripe_count = 7

// In a layer that's shorter than this, the stripes of any label that fits are too narrow to show.
const min_length = 150

// Returns each row of stripes that the center is in. `center` is in the original's pixels, and
// `scale` is how many of those one of the layer's stands for.
pub fn stripes(picture: Layer, center: Vector, scale: F64) -> List<Stretch> {
  if not has_room(picture.width, picture.height) { return [] }

  grain = Grain.of(square_of(picture)) else return []
  lens = Lens.of(picture.width, picture.height, center, scale)
  rays = lens.strip(grain.across)
  lens.stretches(rays, sample_all(picture, rays), grain.contrast)
}

// The way that the stripes run is measured in a square of this many pixels a side.
const square_size = 16

fn has_room(width: Side, height: Side) -> Bool {
  max(width, height) >= min_length and min(width, height) >= square_size
}

type Square = List<Int> where it.size == square_size * square_size

// Returns the pixels around the center, row by row.
fn square_of(picture: Layer) -> Square {
  require has_room(picture.width, picture.height)

  claim every at in 0..square_size * square_size {
    result[at] == picture.gray(
      start_of(picture.width) + at % square_size,
      start_of(picture.height) + at / square_size,
    )
  }

  (left, top) = (start_of(picture.width), start_of(picture.height))
  List.filled_by(
    square_size * square_size,
    at => picture.pixel(left + at % square_size, top + at / square_size),
  )
}

fn start_of(side: Side) -> Int { (side - square_size) / 2 }

// A line to sample, with `reach` samples to each side of its middle one.
data Ray { middle: Vector, step: Vector, side: Vector, reach: Reach }

type Reach = Int where 0 <= it <= max_reach

// In a layer's pixels: how far a strip's lines reach, and how far apart they are.
const max_reach = 64
const strip_gap = 3.0

fn sample_all(picture: Layer, rays: [Ray]) -> List<List<Level>> {
  claim result.size == rays.size
  claim every at, ray in rays {
    sample(picture, ray) returns _ and identical(result[at], sample(picture, ray))
  }

  rays.map(ray => sample(picture, ray))
}

// Returns no levels if the ray sticks out of the photo.
fn sample(picture: Layer, ray: Ray) -> List<Level> {
  var grays = List<Level>()
  if ray.line(picture.width, picture.height) is some(line) {
    levels.sample(line, picture, edit grays)
  }

  grays
}

fn Ray.line(self, width: Side, height: Side) -> Line? {
  claim if result is some(line) { line.is_inside(width, height) }

  lines.place(@point_at(0.0), @step, @side, 2 * @reach + 1, width, height)
}

fn Ray.point_at(self, position: F64) -> Vector { @middle.plus(@step.times(position - F64(@reach))) }

// A layer's size, and where the photo's center is in it.
type Lens { width: F64, height: F64, center: Vector, scale: F64 }

fn Lens.of(width: Side, height: Side, center: Vector, scale: F64) -> Lens {
  Lens { width: F64(width), height: F64(height), center: center.to_layer(scale), scale }
}

// Returns three parallel lines. The middle one goes through the center.
fn Lens.strip(self, step: Vector) -> List<Ray> {
  side = step.quarter_turn()
  room = min((@width / 2.0 - 6.0) / step.x.abs(), (@height / 2.0 - 6.0) / step.y.abs())
  reach = room.to_int_clamped(0, max_reach)
  [-strip_gap, 0.0, strip_gap].map(gap => Ray {
    middle: @center.plus(side.times(gap)),
    step,
    side,
    reach,
  })
}

// The way that a square's edges face, and the grays between its darkest pixel and its lightest.
type Grain { across: Vector, contrast: F64 }

// The share of the edges' energy that has to face one way. Noise alone gives about 0.1.
const min_coherence = 0.5

// In gray levels.
const min_contrast = 8.0

// Returns none if it has no edges, or they face all ways.
fn Grain.of(square: Square) -> Grain? {
  var xx = 0.0, yy = 0.0, xy = 0.0, darkest = F64.infinity(), lightest = 0.0
  for y in 1..square_size {
    for x in 1..square_size {
      (at, above) = (y * square_size + x, (y - 1) * square_size + x)
      gray = F64(square[at])
      (falling, rising) = (gray - F64(square[above - 1]), F64(square[above]) - F64(square[at - 1]))
      (dx, dy) = (falling + rising, falling - rising)
      (xx, yy, xy) = (xx + dx * dx, yy + dy * dy, xy + dx * dy)
      if gray < darkest { darkest = gray }
      if gray > lightest { lightest = gray }
    }
  }

  doubled = Vector { x: xx - yy, y: 2.0 * xy }
  contrast = lightest - darkest
  if contrast < min_contrast or doubled.length() < min_coherence * (xx + yy) { return none }

  angle = doubled.y.atan2(doubled.x) / 2.0
  Grain { across: Vector { x: angle.cos(), y: angle.sin() }, contrast }
}

// No stripe is this many times as wide as the mean of its row, or wider than this share of the
// photo's longer side. That's more than a guard's wide bar, on a label that fills the photo.
const max_ratio = 3.0
const max_share = 0.05

// It takes the levels along each of the strip's rays.
fn Lens.stretches(self, rays: [Ray], strip: [List<Level>], contrast: F64) -> List<Stretch> {
  [_, ray, _] = rays else return []
  [before, grays, after] = strip else return []
  edges = edges_in(grays, contrast)
  var found = List<Stretch>()
  for last in stripe_count..edges.size {
    (from, to) = (edges[last - stripe_count], edges[last])
    if not (from - 0.5 <= F64(ray.reach) <= to + 0.5) { continue }

    var widest = 0.0
    for at in last - stripe_count..last { widest = max(widest, edges[at + 1] - edges[at]) }
    limit = min(max_ratio * (to - from) / F64(stripe_count), max_share * max(@width, @height))
    if widest <= limit and (goes_on(grays, before, from, to) or goes_on(grays, after, from, to)) {
      found.push(Stretch {
        from: ray.point_at(from).to_photo(@scale),
        to: ray.point_at(to).to_photo(@scale),
      })
    }
  }

  found
}

// A stripe differs from the next by at least this share of the contrast around the center. The
// reader's own edges are far fainter, since a label's pattern tells those from noise.
const min_swing = 0.3

// Returns where the levels have turned back by that much from each peak and each trough.
fn edges_in(grays: [Level], contrast: F64) -> List<F64> {
  swing = min_swing * contrast * F64(levels_per_gray)
  var edges = List<F64>(), is_light: Bool? = none, low = F64.infinity(), high = 0.0
  for at, gray in grays {
    level = F64(gray)
    if level < low { low = level }
    if level > high { high = level }
    has_risen = is_light != true and level - low >= swing
    if has_risen or is_light != false and high - level >= swing {
      edges.push(F64(at) - 0.5)
      (is_light, low, high) = (has_risen, level, level)
    }
  }

  edges
}

const min_correlation = 0.6

// Whether the stripes between these two positions on one line are on the other too.
fn goes_on(one: [Level], other: [Level], from: F64, to: F64) -> Bool {
  if one.size != other.size { return false }

  var count = 0.0, a = 0.0, b = 0.0, aa = 0.0, ab = 0.0, bb = 0.0
  for at in from.to_int_clamped(0, one.size)..to.to_int_clamped(0, one.size) {
    (x, y) = (F64(one[at]), F64(other[at]))
    (count, a, b) = (count + 1.0, a + x, b + y)
    (aa, ab, bb) = (aa + x * x, ab + x * y, bb + y * y)
  }

  (count * ab - a * b) / ((count * aa - a * a) * (count * bb - b * b)).sqrt() >= min_correlation
}
