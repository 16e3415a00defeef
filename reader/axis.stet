// Where a scan line's samples are, in x or in y, as the whole numbers that the sampler works with.

import ./layer { Side, max_side }

// Positions are in fixed point, with this many bits after the point. Rounding a step then moves a
// line by less than its half pixel of clearance in a billion samples.
pub const fraction_bits = 30
pub const one_pixel = 1 << fraction_bits

// Interpolation rounds a position down to a 256th of a pixel, which is this much.
pub const grain = one_pixel / 256

pub const max_step = max_side * one_pixel

// The sampler goes up to a block of steps past the end of a line.
pub type Position = Int where -32 * max_step <= it <= 32 * max_step
pub type Step = Int where -max_step <= it <= max_step
pub type Offset = Int where -one_pixel <= it <= one_pixel

// No line across a photo has more samples than this.
pub type Count = Int where 1 <= it <= 2 * max_side

pub data Axis { start: Position, step: Step, side: Offset }

// Returns none if it's too far out for any photo.
pub fn Axis.of(start: F64, step: F64, side: F64) -> Axis? {
  Axis {
    start: try fixed(start).to_int(0, max_step),
    step: try fixed(step).to_int(-max_step, max_step),
    side: try fixed(side).to_int(-one_pixel, one_pixel),
  }
}

fn fixed(position: F64) -> F64 { (position * F64(one_pixel)).round() }

pub spec fn Axis.at(self, sample: Int) -> Int { @start + sample * @step }

// Whether the pixels on both sides of a sample's three taps are among `size`, either way up.
pub spec fn Axis.is_inside(self, sample: Int, size: Int) -> Bool {
  grain + @side.abs() <= @at(sample) < (size - 1) * one_pixel - @side.abs()
}

pub spec fn Axis.stays_inside(self, count: Int, size: Int) -> Bool {
  every sample in 0..count { @is_inside(sample, size) }
}

pub fn Axis.fits(self, count: Count, size: Side) -> Bool {
  claim result == @stays_inside(count, size)

  (first, last) = (i128(@start), i128(@start) + i128(count - 1) * i128(@step))
  grain + @side.abs() <= min(first, last)
    and max(first, last) < (size - 1) * one_pixel - @side.abs()
}

// Interpolation rounds down to a 256th of a pixel. Measuring from just under that far past the last
// pixel makes both ways up round to the same point.
pub spec fn far_side(size: Int) -> Int { (size - 1) * one_pixel + grain - 1 }

pub fn Axis.turned(self, size: Side) -> Axis {
  require 0 <= @start <= max_step

  claim result.side == @side
  claim every sample: Int { result.at(sample) == far_side(size) - @at(sample) }

  Axis { start: (size - 1) * one_pixel + grain - 1 - @start, step: -@step, side: @side }
}

// Whether it can skip any number of samples up to `count`.
pub spec fn Axis.reaches(self, count: Int) -> Bool {
  every sample in 0..count + 1 { @at(sample).abs() <= 32 * max_step }
}

pub inline fn Axis.skip(self, count: Int) -> Axis {
  proved require @at(count).abs() <= 32 * max_step

  claim result.step == @step and result.side == @side
  claim every sample: Int { result.at(sample) == @at(count + sample) }

  Axis { ..self, start: @start + count * @step }
}

// How far apart the taps of four samples can be, with a little for the bits that a lane leaves out.
pub fn Axis.span(self) -> Int { 3 * @step.abs() + 2 * @side.abs() + 16 }

// Whether four samples fit one window, with a pixel to spare for rounding and one to interpolate.
pub fn Axis.is_dense(self) -> Bool { @span() < 6 << fraction_bits }

// The least position that the first `count` samples take in.
pub inline fn Axis.corner(self, count: Int) -> Int {
  require 1 <= count <= 16

  @start + min(0, (count - 1) * @step) - @side.abs()
}
