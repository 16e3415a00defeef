// Samples the gray levels along a scan line, sixteen at a time.
//
// Vectors can't fetch pixels from all over a photo, but they can pick from 64 bytes at once. So the
// 8 by 8 pixels around each group of four samples are copied to a window, and picked from there.

part proofs/levels

import ./axis { Axis, far_side, fraction_bits, grain, max_step, one_pixel }
import ./interpolate { Lanes, Level, Windows, blend, block_size, lane_bits, pixel_in, tap_of }
import ./layer { Layer, alike }
import ./lines { Line }
import ./windows { columns_of, copied_at, holds, keeps_bytes }

// How many blocks ahead windows are copied, so that they have landed before vectors load them.
const lead = 3

// 65,536 times the gray level at a point between pixels.
spec fn gray_between(picture: Layer, x: Int, y: Int) -> Int {
  (column, row) = (x >> fraction_bits, y >> fraction_bits)
  blend(
    picture.gray(column, row),
    picture.gray(column + 1, row),
    picture.gray(column, row + 1),
    picture.gray(column + 1, row + 1),
    (x >> (fraction_bits - 8)).floor_mod(256),
    (y >> (fraction_bits - 8)).floor_mod(256),
  )
}

// The level of one sample of a line.
pub spec fn level_at(picture: Layer, x: Axis, y: Axis, at: Int) -> Int {
  opaque

  (
    gray_between(picture, x.at(at) - x.side, y.at(at) - y.side)
      + gray_between(picture, x.at(at), y.at(at))
      + gray_between(picture, x.at(at) + x.side, y.at(at) + y.side)
  ) >> 14
}

// Replaces `levels` with the line's samples.
pub fn sample(line: Line, picture: Layer, edit levels: List<Level>) {
  require line.x.fits(line.count, picture.width), line.y.fits(line.count, picture.height)

  claim levels.size == line.count
  claim every at in 0..line.count { levels[at] == level_at(picture, line.x, line.y, at) }

  x = if picture.is_turned { line.x.turned(picture.width) } else { line.x }
  y = if picture.is_turned { line.y.turned(picture.height) } else { line.y }
  prove x.stays_inside(line.count, picture.width) and y.stays_inside(line.count, picture.height)
  size = line.count.round_up(block_size)
  proof reaches_past_end(x, line.count, picture.width)
  levels.grow_to(size, 0)
  sample_stored(picture.unturned(), x, y, edit levels[..size])
  levels.truncate(line.count)

  prove every at in 0..line.count { levels[at] == level_at(picture, line.x, line.y, at) } by {
    if picture.is_turned { turned_level(picture, line.x, line.y, x, y, at) }
  }
}

// Whether samples `from..to` are right, apart from any that are outside the layer.
spec fn are_sampled(levels: [Level], picture: Layer, x: Axis, y: Axis, from: Int, to: Int) -> Bool {
  0 <= from and to <= levels.size and every at in from..to {
    if x.is_inside(at, picture.width) and y.is_inside(at, picture.height) {
      levels[at] == level_at(picture, x, y, at)
    }
  }
}

spec fn can_sample(picture: Layer, x: Axis, y: Axis, count: Int) -> Bool {
  not picture.is_turned and count % block_size == 0 and x.reaches(count) and y.reaches(count)
}

inline fn sample_stored(picture: Layer, x: Axis, y: Axis, edit levels: [Level]) {
  proved require can_sample(picture, x, y, levels.size)

  claim are_sampled(levels, picture, x, y, 0, levels.size)

  // A block's windows may stick out of the photo, though the line doesn't. Such blocks are at the
  // line's ends, and take more care.
  var from = 0, to = levels.size
  while from < to and not is_clear(picture, x.skip(from), y.skip(from)) {
    invariant from % block_size == 0 and 0 <= from <= to

    from += block_size
  }

  while from < to and not is_clear(picture, x.skip(to - block_size), y.skip(to - block_size)) {
    invariant to % block_size == 0 and from <= to <= levels.size

    to -= block_size
  }

  if from > 0 { sample_at_rim(picture, x, y, 0, from, edit levels) }
  if from < to {
    proof clear_between(picture, x, y, from, to)
    sample_inside(picture, x, y, from, to, edit levels)
  }

  if to < levels.size { sample_at_rim(picture, x, y, to, levels.size, edit levels) }
}

// The least and the greatest pixel that a window of the first block can start at.
fn block_range(along: Axis) -> (Int, Int) {
  (
    along.corner(block_size) >> fraction_bits,
    (along.start + max(0, (block_size - 1) * along.step)) >> fraction_bits,
  )
}

// Whether all that the first block could copy is among the photo's pixels. A window that goes past
// the left or the right only takes in another row's.
inline fn is_clear(picture: Layer, x: Axis, y: Axis) -> Bool {
  claim result == (is_clear_at(picture, x, y, 0) and is_clear_at(picture, x, y, block_size - 1))

  (left, right) = block_range(x)
  (top, bottom) = block_range(y)
  top >= 1
    and bottom + 10 <= picture.height
    and left >= -picture.width
    and right + 8 < 2 * picture.width
}

spec fn is_clear_at(picture: Layer, x: Axis, y: Axis, at: Int) -> Bool {
  one_pixel + y.side.abs() <= y.at(at) < (picture.height - 9) * one_pixel
    and x.side.abs() - picture.width * one_pixel <= x.at(at) < (2 * picture.width - 8) * one_pixel
}

spec fn is_run(levels: [Level], from: Int, to: Int) -> Bool {
  0 <= from < to <= levels.size and from % block_size == 0 and to % block_size == 0
}

// Six rows are enough for a line that isn't sheared.
fn sample_inside(picture: Layer, x: Axis, y: Axis, from: Size, to: Size, edit levels: [Level]) {
  proved require can_sample(picture, x, y, levels.size), is_run(levels, from, to)
  proved require every at in from..to { is_clear_at(picture, x, y, at) }

  claim are_sampled(levels, picture, x, y, from, to)
  claim every at in 0..from { levels[at] == (old levels)[at] }

  rows = if not (x.is_dense() and y.is_dense()) {
    4
  } else if y.span() < 4 << fraction_bits {
    6
  } else {
    8
  }

  match (rows, picture.is_halved) {
    (4, false) => sample_blocks<4, 1>(picture, x, y, from, to, edit levels)
    (6, false) => sample_blocks<6, 1>(picture, x, y, from, to, edit levels)
    (_, false) => sample_blocks<8, 1>(picture, x, y, from, to, edit levels)
    (4, true) => sample_blocks<4, 2>(picture, x, y, from, to, edit levels)
    (6, true) => sample_blocks<6, 2>(picture, x, y, from, to, edit levels)
    (_, true) => sample_blocks<8, 2>(picture, x, y, from, to, edit levels)
  }
}

// Whether squares of this many rows are large enough for the line.
spec fn suits(rows: Int, x: Axis, y: Axis) -> Bool {
  rows == 4 or (rows == 6 or rows == 8) and x.is_dense() and y.span() < (rows - 2) * one_pixel
}

// With four `rows`, each sample has its own square of pixels. With more, four samples share one.
simd fn sample_blocks<rows, shrink>(
  picture: Layer,
  x: Axis,
  y: Axis,
  from: Size,
  to: Size,
  edit levels: [Level],
) {
  proved require can_sample(picture, x, y, levels.size), is_run(levels, from, to)
  proved require every at in from..to { is_clear_at(picture, x, y, at) }
  proved require suits(rows, x, y), shrink == picture.shrink()

  claim are_sampled(levels, picture, x, y, from, to)
  claim every at in 0..from { levels[at] == (old levels)[at] }

  var across = lanes_of(x, from, rows != 4, 1), down = lanes_of(y, from, rows != 4, 2)
  var ring = [[u8(0); 256 * shrink * shrink]; lead + 1]
  group = if rows == 4 { 1 } else { 4 }
  var at_x = x.skip(from).corner(group), at_y = y.skip(from).corner(group)
  blocks = (to - from) / block_size
  for block in 0..blocks + lead {
    invariant at_x == corner_of(x, from + block_size * min(block, blocks), rows != 4)
    invariant at_y == corner_of(y, from + block_size * min(block, blocks), rows != 4)
    invariant are_lanes(across, x, from + block_size * max(block - lead, 0), rows != 4, 1)
    invariant are_lanes(down, y, from + block_size * max(block - lead, 0), rows != 4, 2)
    invariant every earlier in max(block - lead, 0)..min(block, blocks) {
      holds_block(ring[earlier % 4], picture, x, y, from + block_size * earlier, rows)
    }

    invariant are_sampled(levels, picture, x, y, from, from + block_size * max(block - lead, 0))

    if block < blocks {
      copy_block(
        picture,
        x,
        y,
        from + block_size * block,
        rows,
        shrink,
        edit at_x,
        edit at_y,
        edit ring[block & lead],
      )
    }

    if block >= lead {
      first = from + block_size * (block - lead)
      sample_block(
        picture,
        x,
        y,
        first,
        rows,
        shrink,
        ring[(block - lead) & lead],
        across,
        down,
        edit levels,
      )
      advance(edit across, x, first, rows != 4, 1)
      advance(edit down, y, first, rows != 4, 2)
    }
  }
}

// Moves (at_x, at_y) on to the corner of the next block's first square.
inline fn copy_block(
  picture: Layer,
  x: Axis,
  y: Axis,
  first: Size,
  rows: Int,
  shrink: Int,
  edit at_x: Int,
  edit at_y: Int,
  edit copied: [u8],
) {
  proved require suits(rows, x, y), shrink == picture.shrink(), copied.size == 256 * shrink * shrink
  proved require first % block_size == 0
  proved require every at in first..first + block_size { is_clear_at(picture, x, y, at) }
  proved require at_x == corner_of(x, first, rows != 4), at_y == corner_of(y, first, rows != 4)

  claim holds_block(copied, picture, x, y, first, rows)
  claim at_x == corner_of(x, first + block_size, rows != 4)
    and at_y == corner_of(y, first + block_size, rows != 4)

  (group, columns) = if rows == 4 { (1, 4) } else { (4, 8) }
  last = picture.pixels.size - (shrink * rows - 1) * picture.stride - shrink * columns
  for square in 0..block_size / group {
    invariant at_x == corner_of(x, first + group * square, rows != 4)
    invariant at_y == corner_of(y, first + group * square, rows != 4)
    invariant holds_first(copied, picture, x, y, first, rows, group * square)

    (k, left, top) = (group * square, at_x >> fraction_bits, at_y >> fraction_bits)
    prove is_clear_at(picture, x, y, first + k)
      and is_clear_at(picture, x, y, first + k + group - 1)
    proof square_is_in_photo(picture, rows, left, top)

    // With this one test, no row needs its own.
    at = shrink *% (top *% picture.stride +% left)
    if not (0 <= at <= last) { never }

    spec before = copied[..]
    windows.copy_square(picture, at, rows, shrink, k, edit copied)
    proof holds_one_more(before, copied, picture, x, y, first, rows, k)
    (at_x, at_y) = (at_x +% group * x.step, at_y +% group * y.step)
  }
}

// Gives each sample its own square, and leaves out the rows that aren't in the photo. No sample of
// the line takes those in.
simd fn sample_at_rim(
  picture: Layer,
  x: Axis,
  y: Axis,
  from: Size,
  to: Size,
  edit levels: [Level],
) {
  proved require can_sample(picture, x, y, levels.size), is_run(levels, from, to)

  claim are_sampled(levels, picture, x, y, from, to)
  claim every at in 0..from { levels[at] == (old levels)[at] }

  if picture.is_halved {
    sample_rim_blocks(picture, x, y, from, to, 2, edit levels)
  } else {
    sample_rim_blocks(picture, x, y, from, to, 1, edit levels)
  }
}

inline fn sample_rim_blocks(
  picture: Layer,
  x: Axis,
  y: Axis,
  from: Size,
  to: Size,
  shrink: Int,
  edit levels: [Level],
) {
  proved require can_sample(picture, x, y, levels.size), is_run(levels, from, to)
  proved require shrink == picture.shrink()

  claim are_sampled(levels, picture, x, y, from, to)
  claim every at in 0..from { levels[at] == (old levels)[at] }

  var room = [u8(0); 1024]
  edit copied = room[..256 * shrink * shrink]
  for block in 0..(to - from) / block_size {
    invariant are_sampled(levels, picture, x, y, from, from + block_size * block)

    first = from + block_size * block
    copy_rim_block(picture, x, y, first, shrink, edit copied)
    (across, down) = (lanes_of(x, first, false, 1), lanes_of(y, first, false, 2))
    sample_block(picture, x, y, first, 4, shrink, copied, across, down, edit levels)
  }
}

inline fn copy_rim_block(
  picture: Layer,
  x: Axis,
  y: Axis,
  first: Size,
  shrink: Int,
  edit copied: [u8],
) {
  proved require shrink == picture.shrink(), copied.size == 256 * shrink * shrink
  proved require first % block_size == 0,
    x.reaches(first + block_size),
    y.reaches(first + block_size)

  claim holds_block(copied, picture, x, y, first, 4)

  (stride, size) = (picture.stride, 4 * shrink)
  var at_x = x.skip(first).corner(1), at_y = y.skip(first).corner(1)
  for k in 0..block_size {
    invariant at_x == corner_of(x, first + k, false) and at_y == corner_of(y, first + k, false)

    prove x.at(first + k).abs() <= 32 * max_step and y.at(first + k).abs() <= 32 * max_step
    (left, top) = (at_x >> fraction_bits, at_y >> fraction_bits)
    at = shrink * (top * stride + left)
    spec before = copied[..]
    if 0 <= at <= picture.pixels.size - (size - 1) * stride - size {
      windows.copy_square(picture, at, 4, shrink, k, edit copied)
    } else {
      windows.copy_clipped_square(picture, at, shrink, k, edit copied)
    }

    proof holds_one_more(before, copied, picture, x, y, first, 4, k)
    (at_x, at_y) = (at_x + x.step, at_y + y.step)
  }
}

// Works out the block that starts at sample `first`, from the pixels that were copied for it.
inline fn sample_block(
  picture: Layer,
  x: Axis,
  y: Axis,
  first: Size,
  rows: Int,
  shrink: Int,
  copied: [u8],
  across: Lanes,
  down: Lanes,
  edit levels: [Level],
) {
  proved require not picture.is_turned, suits(rows, x, y), shrink == picture.shrink()
  proved require copied.size == 256 * shrink * shrink,
    holds_block(copied, picture, x, y, first, rows)
  proved require first % block_size == 0, first + block_size <= levels.size
  proved require are_lanes(across, x, first, rows != 4, 1), are_lanes(down, y, first, rows != 4, 2)

  claim are_sampled(levels, picture, x, y, first, first + block_size)
  claim every at in 0..first { levels[at] == (old levels)[at] }

  proof lanes_fit(across, x, first, rows != 4, 1)
  all = windows.windows_of(copied, shrink)
  interpolate.interpolate(all, across, down, edit levels[first..first + block_size])
  prove every at in first..first + block_size {
    if x.is_inside(at, picture.width) and y.is_inside(at, picture.height) {
      levels[at] == level_at(picture, x, y, at)
    }
  } by {
    if x.is_inside(at, picture.width) and y.is_inside(at, picture.height) {
      tap_is_right(picture, x, y, first, rows, copied, all, across, down, 0, at - first)
      tap_is_right(picture, x, y, first, rows, copied, all, across, down, 1, at - first)
      tap_is_right(picture, x, y, first, rows, copied, all, across, down, 2, at - first)
    }
  }
}

// Returns the lanes of the block that starts at sample `first`. On a line that isn't dense, each
// sample has a quarter of a window to itself. `half_bit` of its number says which half of the axis
// that's in.
inline fn lanes_of(whole: Axis, first: Size, is_dense: Bool, half_bit: Int) -> Lanes {
  proved require whole.at(first).abs() <= 32 * max_step, first % block_size == 0
  proved require not is_dense or whole.is_dense(), 1 <= half_bit <= 2

  claim are_lanes(result, whole, first, is_dense, half_bit)

  along = whole.skip(first)
  var lanes = Lanes { corners: [0; block_size], taps: [[0; block_size]; 3] }
  var steps = [0; block_size], corners = [0; block_size]
  corner = along.corner(if is_dense { 4 } else { 1 })
  for k in 0..block_size { steps[k] = k *% along.step }
  prove every k in 0..block_size {
    along.start + steps[k] == whole.at(first + k) and steps[k].abs() <= 15 * max_step
  }

  for k in 0..block_size {
    corners[k] = (corner +% if is_dense { steps[k / 4 * 4] } else { steps[k] }) >> 4
  }

  prove every k in 0..block_size {
    corners[k] == corner_of(whole, first + k, is_dense) >> 4 and corners[k].abs() <= 4 * max_step
  }

  for k in 0..block_size { lanes.corners[k] = u32.wrap(corners[k]) }
  for k in 0..block_size {
    corners[k] = corners[k] -% if is_dense or k & half_bit == 0 { 0 } else { 4 << lane_bits }
  }

  prove every k in 0..block_size {
    corners[k]
      == (corner_of(whole, first + k, is_dense) >> 4)
        - (half_of(k, is_dense, half_bit) << lane_bits)
  }

  for tap in 0..3 {
    start = along.start + (tap - 1) * along.side
    var offsets = [u32(0); block_size]
    for k in 0..block_size {
      offsets[k] = u32.wrap(((start +% steps[k]) >> 4) -% corners[k])
    }

    prove every k in 0..block_size {
      offsets[k] == tap_offset(whole, first, is_dense, half_bit, tap, k)
    } by {
      tap_is_near_corner(whole, first + k, is_dense, tap)
      prove start + steps[k] == tap_at(whole, first + k, tap)
    }

    lanes.taps[tap] = offsets
  }

  lanes
}

// Moves the lanes on by a block.
inline fn advance(edit lanes: Lanes, along: Axis, first: Size, is_dense: Bool, half_bit: Int) {
  proved require first % block_size == 0, are_lanes(lanes, along, first, is_dense, half_bit)

  claim are_lanes(lanes, along, first + block_size, is_dense, half_bit)

  for k in 0..block_size { lanes.corners[k] = lanes.corners[k] +% u32.wrap(along.step) }
  prove every k in 0..block_size {
    corner_of(along, first + block_size + k, is_dense) >> 4
      == (corner_of(along, first + k, is_dense) >> 4) + along.step
  }

  prove every tap in 0..3 {
    every k in 0..block_size {
      tap_at(along, first + block_size + k, tap) >> 4
        == (tap_at(along, first + k, tap) >> 4) + along.step
    }
  }
}
