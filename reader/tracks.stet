// Follows a few stripes along their length, by how they look. That still works where there's too
// much noise or blur to read them.

part proofs/tracks

import ./interpolate { Level }
import ./layer { Layer, Side, alike }
import ./levels { level_at }
import ./lines { Line }
import ./sweep { Depth }
import ./vector { Vector }

// Where to follow stripes from, in pixels from the original photo's top left corner. They're in a
// window that's centered on `center` and reaches over `span`. It moves by `stride` at each step.
pub data Course {
  center: Vector,
  span: Vector,
  stride: Vector,
  // Whether they only have to look as they did at the last step, since ripples stretch them.
  is_loose: Bool = false,
}

// In a layer's pixels. That's one and a half for each of a symbol's modules.
const min_span = 16.5

// The smallest scale that still shows the stripes has the least noise.
pub fn Course.depth(self) -> Depth { (@span.length() / min_span).log2().to_int_clamped(0, 32) }

// At two modules each, these cross a label whose end leans away by 70 degrees.
const max_steps = 70

// Returns the window's center at each step at which the stripes were still there. It takes the
// layer at the course's depth.
pub fn follow(picture: Layer, course: Course) -> List<Vector> {
  var track = Track { course, scale: F64(1 << course.depth()) }, grays = List<Level>()
  for _ in 0..max_steps {
    // A proof can compare two runs of a loop that has no early exit.
    line = track.next_line(picture.width, picture.height) else continue
    levels.sample(line, picture, edit grays)
    track.advance(grays)
  }

  track.points
}

// A line has a sample more at each end, so that the window can drift with stripes that fan out.
const window_size = 30

type Shift = Int where -1 <= it <= 1

// The share of each drift that later steps take too, since a course may be some degrees out.
const steering = 0.5

// Noise may spoil one step, but seldom two in a row.
const max_missed = 2

type Track {
  course: Course,
  // How many of the original's pixels one of the layer's stands for.
  scale: F64,
  points: List<Vector> = [],
  // The sum of the windows at those points, less their means, and the sum of their misfits.
  pattern: [F64; window_size] = [0.0; window_size],
  misfit: F64 = 0.0,
  missed: Size = 0,
}

// Returns none once the stripes have ended, or the photo has.
fn Track.next_line(self, width: Side, height: Side) -> Line? {
  claim if result is some(line) {
    line.is_inside(width, height) and line.count == window_size + 2 and @missed < max_missed
  }

  if @missed >= max_missed { return none }
  step = @course.span.times(1.0 / (@scale * F64(window_size)))
  center = @course.center.to_layer(@scale)
  start = center.minus(step.times(F64(window_size + 1) / 2.0))
  side = @course.stride.times(1.0 / @course.stride.length())
  lines.place(start, step, side, window_size + 2, width, height)
}

fn Track.advance(edit self, grays: [Level]) {
  require grays.size == window_size + 2, @missed < max_missed

  if @best_match(grays) is some(found) {
    for at in 0..window_size {
      level = F64(grays[1 + found.shift + at]) - found.mean
      @pattern[at] = level + if @course.is_loose { level * F64(@points.size) } else { @pattern[at] }
    }

    drift = @course.span.times(F64(found.shift) / F64(window_size))
    @course.center = @course.center.plus(drift)
    @course.stride = @course.stride.plus(drift.times(steering))
    @points.push(@course.center)
    (@misfit, @missed) = (@misfit + found.misfit, 0)
  } else {
    @missed += 1
  }

  @course.center = @course.center.plus(@course.stride)
}

// `misfit` is how far the window's correlation with the pattern falls short of 1.
type Match { shift: Shift, mean: F64, misfit: F64 }

// Stripes have ended when they fade to this share of their contrast.
const min_contrast = 0.3

// Returns none if the stripes aren't on this line.
fn Track.best_match(self, grays: [Level]) -> Match? {
  require grays.size == window_size + 2

  var best: Match? = none, least = @max_misfit()
  for shift in -1..=1 {
    var total = 0.0, squares = 0.0, product = 0.0, energy = 0.0
    for at in 0..window_size {
      gray = F64(grays[1 + shift + at])
      (total, squares) = (total + gray, squares + gray * gray)
      (product, energy) = (product + gray * @pattern[at], energy + @pattern[at] * @pattern[at])
    }

    mean = total / F64(window_size)
    if @points.is_empty() and shift == 0 { return Match { shift, mean, misfit: 0.0 } }

    misfit = 1.0 - product / ((squares - total * mean) * energy).sqrt()
    if misfit < least and product * F64(@points.size) > min_contrast * energy {
      (best, least) = (Match { shift, mean, misfit }, misfit)
    }
  }

  best
}

// A neighbor's symbol can look much like this one, so only as much is forgiven as the noise so far
// calls for.
fn Track.max_misfit(self) -> F64 {
  if @points.size < 2 or @course.is_loose {
    0.3
  } else {
    min(0.3, 0.06 + 2.5 * @misfit / F64(@points.size - 1))
  }
}
