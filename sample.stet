// Draws labels: clean ones to print, and made-up photos to try the reader on.

pub module

import ./code/stripes { label_modules }
import ./reader/photo
import ./smudge { Number, Photo }

// The size of the bars, and of the paper that they're printed on, in modules.
const bar_height = 44
const paper_width = label_modules + 16
const paper_height = bar_height + 8

// The share of the light that each surface reflects.
const paper_shade = 0.92
const ink_shade = 0.08
const cardboard_shade = 0.55

// How far the camera is from a label, in modules. It's close enough for strong perspective.
const camera_distance = 320.0

pub type Finite = F64 where it.is_finite()
pub type Positive = F64 where it.is_finite() and it > 0.0

// In degrees. At 90, the label would be edge on.
pub type Slant = F64 where -90.0 < it < 90.0

pub data Label {
  number: Number,
  // How far the label's center is to the right of the photo's center, and below it, in pixels.
  x: Finite = 0.0,
  y: Finite = 0.0,
  // The width of the narrowest stripe in pixels, before any slant.
  module_size: Positive = 3.0,
  // Clockwise, in degrees.
  turn: Finite = 0.0,
  // How far the label's tail, and its bottom, lean away from the camera.
  yaw: Slant = 0.0,
  pitch: Slant = 0.0,
}

// Labels on a cardboard box. A later label covers an earlier one.
pub data Scene { labels: List<Label>, width: Size = 640, height: Size = 480 }

// Returns a label to print, in black on white and with its margins. Each module is a square of
// `module_size` pixels.
pub fn clean(number: Number, module_size: Size = 3) -> Photo {
  var bars = List.filled((paper_width - label_modules) / 2 * module_size, u8(255))
  for at, width in stripes.widths(number) {
    bars.grow_by(width * module_size, if at % 2 == 0 { 0 } else { 255 })
  }

  (width, height) = (paper_width * module_size, paper_height * module_size)
  bars.grow_to(width, 255)
  margin = List.filled((paper_height - bar_height) / 2 * module_size * width, u8(255))
  photo.of(width, height, margin + bars.repeat(bar_height * module_size) + margin)
}

// Returns a photo of the scene.
pub fn draw(scene: Scene) -> Photo {
  var shades = List.filled(scene.width * scene.height, cardboard_shade)
  for label in scene.labels { paint(label, scene.width, scene.height, edit shades) }
  photo.of(scene.width, scene.height, shades.map(shade => to_pixel(255.0 * shade)))
}

fn to_pixel(level: F64) -> u8 { u8((level + 0.5).to_int_clamped(0, 255)) }

fn paint(label: Label, width: Size, height: Size, edit shades: [F64]) {
  view = View.of(label)
  ink = ink_before(label.number)

  // No part of the paper is further than this from its center, however it leans.
  reach = F64(paper_width) * 0.7 * label.module_size
  (center_x, center_y) = (F64(width) / 2.0 + label.x, F64(height) / 2.0 + label.y)
  for row in pixel_at(center_y - reach, height)..pixel_at(center_y + reach + 1.0, height) {
    for column in pixel_at(center_x - reach, width)..pixel_at(center_x + reach + 1.0, width) {
      (x, y) = (F64(column) + 0.5 - center_x, F64(row) + 0.5 - center_y)
      (u, v) = view.on_label(x, y)
      if not (u.abs() < F64(paper_width) / 2.0 and v.abs() < F64(paper_height) / 2.0) { continue }

      // A pixel takes in the mean of the stripes that it covers.
      (right, below) = (view.on_label(x + 1.0, y).0 - u, view.on_label(x, y + 1.0).0 - u)
      inked = mean_ink(ink, u + F64(label_modules) / 2.0, (right * right + below * below).sqrt())
      is_in_bars = v.abs() < F64(bar_height) / 2.0
      shades[row * width + column] = if is_in_bars {
        mix(paper_shade, ink_shade, inked)
      } else {
        paper_shade
      }
    }
  }
}

fn pixel_at(position: F64, size: Size) -> Int { position.to_int_clamped(0, size) }

fn mix(from: F64, to: F64, share: F64) -> F64 { from + (to - from) * share }

// For each boundary between modules, how many dark modules come before it.
fn ink_before(number: Number) -> List<F64> {
  var totals: List<F64> = [0.0], total = 0.0
  for at, width in stripes.widths(number) {
    for _ in 0..width {
      if at % 2 == 0 { total += 1.0 }
      totals.push(total)
    }
  }

  totals
}

// The dark share of the `span` modules around `u`, which is measured from the first bar.
fn mean_ink(ink: [F64], u: F64, span: F64) -> F64 {
  (ink_up_to(ink, u + span / 2.0) - ink_up_to(ink, u - span / 2.0)) / span
}

fn ink_up_to(ink: [F64], u: F64) -> F64 {
  at = u.to_int_clamped(0, label_modules - 1)
  mix(ink[at], ink[at + 1], (u - F64(at)).clamp(0.0, 1.0))
}

// A pinhole camera's view of a label, with the cosine and sine of each angle.
type View { module_size: F64, turn: (F64, F64), yaw: (F64, F64), pitch: (F64, F64) }

fn View.of(label: Label) -> View {
  View {
    module_size: label.module_size,
    turn: cos_sin(label.turn),
    yaw: cos_sin(label.yaw),
    pitch: cos_sin(label.pitch),
  }
}

fn cos_sin(degrees: F64) -> (F64, F64) { (degrees.to_radians().cos(), degrees.to_radians().sin()) }

// Takes a point in the photo, in pixels from the label's center, to the label's own modules.
fn View.on_label(self, x: F64, y: F64) -> (F64, F64) {
  across = (x * @turn.0 + y * @turn.1) / @module_size
  down = (y * @turn.0 - x * @turn.1) / @module_size

  // The point (u, v) is seen at (u cos yaw, v cos pitch - u sin yaw sin pitch), divided by its
  // depth of 1 + u * depth_u + v * depth_v. That makes two linear equations for u and v.
  (depth_u, depth_v) = (@yaw.1 * @pitch.0 / camera_distance, @pitch.1 / camera_distance)
  (a, b) = (@yaw.0 - across * depth_u, -across * depth_v)
  (c, d) = (-@yaw.1 * @pitch.1 - down * depth_u, @pitch.0 - down * depth_v)
  determinant = a * d - b * c
  ((across * d - b * down) / determinant, (a * down - across * c) / determinant)
}
