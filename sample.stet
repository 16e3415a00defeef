// Draws labels: clean ones to print, and made-up photos to try the reader on.

pub module

must only panic explicitly

import math { tau }
import random
import ./code/stripes { label_modules }
import ./reader/photo
import ./smudge { Number, Photo }

// The size of the bars, and of the paper that they're printed on, in modules.
const bar_height = 44
const paper_width = label_modules + 16
const paper_height = bar_height + 8

// The share of the light that each surface reflects.
const paper_shade = 0.92
const ink_shade = 0.08
const cardboard_shade = 0.55

// How far the camera is from a label, in modules. It's close enough for strong perspective.
const camera_distance = 320.0

// How far apart the crests of a ripple are, in modules.
const wave_length = 40.0

pub type Finite = F64 where it.is_finite()
pub type Positive = F64 where it.is_finite() and it > 0.0
pub type Amount = F64 where it.is_finite() and it >= 0.0
pub type Share = F64 where 0.0 <= it <= 1.0

// In pixels. The reader can't tell apart stripes that are one pixel wide.
pub type PrintSize = Int where it >= 2

// In degrees. At 90, the label would be edge on.
pub type Slant = F64 where -90.0 < it < 90.0

// An oval streak with a soft rim. It's measured in modules, from the center of its label.
pub data Smudge {
  x: Finite = 0.0,
  y: Finite = 0.0,
  length: Positive = 30.0,
  width: Positive = 8.0,
  // Clockwise, in degrees. At 0, the streak runs along the label.
  turn: Finite = 0.0,
  // From 0 for black ink to 1 for glare or a scuff.
  shade: Share = 0.2,
}

pub data Label {
  number: Number,
  // How far the label's center is to the right of the photo's center, and below it, in pixels.
  x: Finite = 0.0,
  y: Finite = 0.0,
  // The width of the narrowest stripe in pixels, before any slant.
  module_size: Positive = 3.0,
  // Clockwise, in degrees.
  turn: Finite = 0.0,
  // How far the label's tail, and its bottom, lean away from the camera.
  yaw: Slant = 0.0,
  pitch: Slant = 0.0,
  smudges: List<Smudge> = [],
  // How far diagonal waves move the print from trough to crest, in modules, as on a soft bag.
  ripple: Amount = 0.0,
}

// Labels on a cardboard box. A later label covers an earlier one.
pub data Scene {
  labels: List<Label>,
  width: Size = 640,
  height: Size = 480,
  // How many other marks are on the box, such as tape, creases and lines of print.
  clutter: Size = 0,
  // 1 is daylight, and 0.15 is a dim doorway.
  light: Amount = 1.0,
  // The share of the light that's lost from the photo's left side to its right.
  shadow: Share = 0.0,
  // The standard deviations of the lens's blur in pixels, and of the sensor's noise in gray levels.
  blur: Amount = 0.0,
  noise: Amount = 0.0,
  // Chooses the clutter and the noise.
  seed: Int = 0,
}

// Returns a label to print, in black on white and with its margins. Each module is a square of
// `module_size` pixels.
pub fn clean(number: Number, module_size: PrintSize = 3) -> Photo {
  if module_size > 1 << 20 { too_large() }

  var bars = List.filled((paper_width - label_modules) / 2 * module_size, u8(255))
  widths = stripes.widths(number)
  for at, width in widths {
    invariant bars.size == (8 + widths[..at].sum()) * module_size

    bars.grow_by(width * module_size, if at % 2 == 0 { 0 } else { 255 })
  }

  (width, height) = (paper_width * module_size, paper_height * module_size)
  bars.grow_to(width, 255)
  margin = List.filled((paper_height - bar_height) / 2 * module_size * width, u8(255))
  photo.of(width, height, margin + bars.repeat(bar_height * module_size) + margin)
}

// Returns a photo of the scene. It's drawn from the top down, keeping only the rows that the blur
// still needs, since a shade takes eight times the memory of a pixel.
pub fn draw(scene: Scene) -> Photo {
  (width, height) = (scene.width, scene.height)
  if width == 0 or height == 0 { return photo.of(width, height, []) }

  var rng = random.new(scene.seed)
  scribbles = List.filled_by(scene.clutter, _ => Scribble.choose(edit rng, width, height))
  painters = scene.labels.map(label => Painter.of(label, width, height))
  (across, down) = (Blur.of(scene.blur, width), Blur.of(scene.blur, height))

  var kept = List.filled(min(down.weights.size, height), List.filled(width, 0.0))
  var shades = List.filled(width, 0.0), pixels = List<u8>(), next_row = 0
  pixels.reserve_exact(width.checked_mul(height) else too_large())
  for row in 0..height {
    invariant pixels.size == row * width
      and kept.size > 0
      and every line in kept { line.size == width }

    while next_row < min(row + down.radius + 1, height) {
      invariant kept.size > 0 and every line in kept { line.size == width }

      shades.fill(cardboard_shade)
      for scribble in scribbles { scribble.paint(next_row, edit shades) }
      for painter in painters { painter.paint(next_row, edit shades) }
      across.along_row(shades, edit kept[next_row % kept.size])
      next_row += 1
    }

    shades.fill(0.0)
    for at, weight in down.weights {
      source = kept[(row + at - down.radius).clamp(0, height - 1) % kept.size]
      for column in 0..width { shades[column] += weight * source[column] }
    }

    for column, total in shades {
      invariant pixels.size == row * width + column

      light = scene.light * (1.0 - scene.shadow * F64(column) / F64(width))
      noise = if scene.noise > 0.0 { scene.noise * rng.normal() } else { 0.0 }
      pixels.push(to_pixel(255.0 * (total / down.total_weight) * light + noise))
    }
  }

  photo.of(width, height, pixels)
}

fn too_large() -> never { panic("no memory could hold a picture of this size") }

type Blur { radius: Size, weights: List<F64>, total_weight: F64 } where weights.size > 0

fn Blur.of(sigma: F64, size: Size) -> Blur {
  if sigma == 0.0 { return Blur { radius: 0, weights: [1.0], total_weight: 1.0 } }

  radius = (3.0 * sigma).ceil().to_int_clamped(0, size)
  weights = List.filled_by(2 * radius + 1, at => (-0.5 * (F64(at - radius) / sigma).powi(2)).exp())
  Blur { radius, total_weight: weights.sum(), weights }
}

fn Blur.along_row(self, shades: [F64], edit blurred: [F64]) {
  require blurred.size == shades.size

  for column in 0..shades.size {
    var total = 0.0
    for at, weight in @weights {
      total += weight * shades[(column + at - @radius).clamp(0, shades.size - 1)]
    }

    blurred[column] = total / @total_weight
  }
}

// A square of pixels around a point, cut down to what's in the photo.
type Bounds { x: F64, y: F64, left: Size, right: Size, top: Size, bottom: Size }

// It goes `extra` pixels further to the right and down.
fn Bounds.around(x: F64, y: F64, reach: F64, extra: F64, width: Size, height: Size) -> Bounds {
  claim result.right <= width

  Bounds {
    x,
    y,
    left: pixel_at(x - reach, width),
    right: pixel_at(x + reach + extra, width),
    top: pixel_at(y - reach, height),
    bottom: pixel_at(y + reach + extra, height),
  }
}

// A band of one shade, which may be broken into dashes as a line of print is.
type Scribble {
  bounds: Bounds,
  half_length: F64,
  half_width: F64,
  turn: (F64, F64),
  dash: F64,
  shade: F64,
}

fn Scribble.choose(edit rng: random.Rng, width: Size, height: Size) -> Scribble {
  claim result.bounds.right <= width

  size = F64(max(width, height))
  (x, y) = (rng.float() * F64(width), rng.float() * F64(height))
  (half_length, half_width) = (size * (0.03 + 0.2 * rng.float()), size * 0.025 * rng.float())
  turn = cos_sin(360.0 * rng.float())
  dash = if rng.chance(0.5) { size * (0.003 + 0.01 * rng.float()) } else { size }
  bounds = Bounds.around(x, y, half_length + half_width, 0.0, width, height)
  Scribble { bounds, half_length, half_width, turn, dash, shade: rng.float() }
}

fn Scribble.paint(self, row: Int, edit shades: [F64]) {
  require @bounds.right <= shades.size

  if not (@bounds.top <= row < @bounds.bottom) { return }

  (cos, sin) = @turn
  for column in @bounds.left..@bounds.right {
    (x, y) = (F64(column) - @bounds.x, F64(row) - @bounds.y)
    (along, across) = (x * cos + y * sin, y * cos - x * sin)
    if along.abs() < @half_length and across.abs() < @half_width {
      if (along + @half_length).floor_mod(2.0 * @dash) < @dash { shades[column] = @shade }
    }
  }
}

fn to_pixel(level: F64) -> u8 { u8((level + 0.5).to_int_clamped(0, 255)) }

// What a label needs worked out before its rows are painted.
type Painter {
  bounds: Bounds,
  view: View,
  ink: Ink,
  smudges: List<Smudge>,
  smudge_turns: List<(F64, F64)>,
} where smudge_turns.size == smudges.size

type Ink = List<F64> where it.size == label_modules + 1

fn Painter.of(label: Label, width: Size, height: Size) -> Painter {
  claim result.bounds.right <= width

  // No part of the paper is further than this from its center, however it leans.
  reach = F64(paper_width) * 0.7 * label.module_size
  (x, y) = (F64(width) / 2.0 + label.x, F64(height) / 2.0 + label.y)
  Painter {
    bounds: Bounds.around(x, y, reach, 1.0, width, height),
    view: View.of(label),
    ink: ink_before(label.number),
    smudges: label.smudges,
    smudge_turns: label.smudges.map(smudge => cos_sin(smudge.turn)),
  }
}

fn Painter.paint(self, row: Int, edit shades: [F64]) {
  require @bounds.right <= shades.size

  if not (@bounds.top <= row < @bounds.bottom) { return }

  for column in @bounds.left..@bounds.right {
    (x, y) = (F64(column) + 0.5 - @bounds.x, F64(row) + 0.5 - @bounds.y)
    (u, v) = @view.on_label(x, y)
    if not (u.abs() < F64(paper_width) / 2.0 and v.abs() < F64(paper_height) / 2.0) { continue }

    // A pixel takes in the mean of the stripes that it covers.
    (right, below) = (@view.on_label(x + 1.0, y).0 - u, @view.on_label(x, y + 1.0).0 - u)
    inked = mean_ink(@ink, u + F64(label_modules) / 2.0, (right * right + below * below).sqrt())
    is_in_bars = v.abs() < F64(bar_height) / 2.0
    var shade = if is_in_bars { mix(paper_shade, ink_shade, inked) } else { paper_shade }
    for at, smudge in @smudges {
      shade = mix(shade, smudge.shade, smudge.cover(@smudge_turns[at], u, v))
    }

    shades[column] = shade
  }
}

// How much of what's at (u, v) this hides. That's all of it, but for the outer fifth of the oval.
fn Smudge.cover(self, turn: (F64, F64), u: F64, v: F64) -> F64 {
  along = ((u - @x) * turn.0 + (v - @y) * turn.1) / (@length / 2.0)
  across = ((v - @y) * turn.0 - (u - @x) * turn.1) / (@width / 2.0)
  (5.0 * (1.0 - (along * along + across * across).sqrt())).clamp(0.0, 1.0)
}

fn pixel_at(position: F64, size: Size) -> Int { position.to_int_clamped(0, size) }

fn mix(from: F64, to: F64, share: F64) -> F64 { from + (to - from) * share }

// For each boundary between modules, how many dark modules come before it.
fn ink_before(number: Number) -> Ink {
  var totals: List<F64> = [0.0], total = 0.0
  widths = stripes.widths(number)
  for at, width in widths {
    invariant totals.size == 1 + widths[..at].sum()

    for module in 0..width {
      invariant totals.size == 1 + widths[..at].sum() + module

      if at % 2 == 0 { total += 1.0 }
      totals.push(total)
    }
  }

  totals
}

// The dark share of the `span` modules around `u`, which is measured from the first bar.
fn mean_ink(ink: Ink, u: F64, span: F64) -> F64 {
  (ink_up_to(ink, u + span / 2.0) - ink_up_to(ink, u - span / 2.0)) / span
}

fn ink_up_to(ink: Ink, u: F64) -> F64 {
  at = u.to_int_clamped(0, label_modules - 1)
  mix(ink[at], ink[at + 1], (u - F64(at)).clamp(0.0, 1.0))
}

// A pinhole camera's view of a label, with the cosine and sine of each angle.
type View { module_size: F64, turn: (F64, F64), yaw: (F64, F64), pitch: (F64, F64), ripple: F64 }

fn View.of(label: Label) -> View {
  View {
    module_size: label.module_size,
    turn: cos_sin(label.turn),
    yaw: cos_sin(label.yaw),
    pitch: cos_sin(label.pitch),
    ripple: label.ripple,
  }
}

fn cos_sin(degrees: F64) -> (F64, F64) { (degrees.to_radians().cos(), degrees.to_radians().sin()) }

// Takes a point in the photo, in pixels from the label's center, to the label's own modules.
fn View.on_label(self, x: F64, y: F64) -> (F64, F64) {
  across = (x * @turn.0 + y * @turn.1) / @module_size
  down = (y * @turn.0 - x * @turn.1) / @module_size

  // The point (u, v) is seen at (u cos yaw, v cos pitch - u sin yaw sin pitch), divided by its
  // depth of 1 + u * depth_u + v * depth_v. That makes two linear equations for u and v.
  (depth_u, depth_v) = (@yaw.1 * @pitch.0 / camera_distance, @pitch.1 / camera_distance)
  (a, b) = (@yaw.0 - across * depth_u, -across * depth_v)
  (c, d) = (-@yaw.1 * @pitch.1 - down * depth_u, @pitch.0 - down * depth_v)
  determinant = a * d - b * c
  (u, v) = ((across * d - b * down) / determinant, (a * down - across * c) / determinant)
  if @ripple == 0.0 { return (u, v) }

  phase = (u + v) / 2.0.sqrt() * tau / wave_length
  (u + @ripple / 2.0 * phase.sin(), v + @ripple / 2.0 * phase.cos())
}
