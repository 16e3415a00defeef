// Why the windows and lanes give each sample's level, and why a turned layer's are the same.

part of levels

spec fn tap_at(along: Axis, at: Int, tap: Int) -> Int {
  along.at(at) + if tap == 0 { -along.side } else if tap == 1 { 0 } else { along.side }
}

// The least position that a sample's group takes in.
spec fn corner_of(along: Axis, at: Int, is_dense: Bool) -> Int {
  least = if is_dense {
    along.at(at.floor_div(4) * 4) + min(0, 3 * along.step)
  } else {
    along.at(at)
  }

  least - along.side.abs()
}

// How many pixels into its window sample k's square starts.
spec fn half_of(k: Int, is_dense: Bool, half_bit: Int) -> Int {
  if is_dense { 0 } else if half_bit == 1 { 4 * (k % 2) } else { 4 * (k / 2 % 2) }
}

spec fn tap_offset(
  along: Axis,
  first: Int,
  is_dense: Bool,
  half_bit: Int,
  tap: Int,
  k: Int,
) -> Int {
  (tap_at(along, first + k, tap) >> 4)
    - (corner_of(along, first + k, is_dense) >> 4)
    + (half_of(k, is_dense, half_bit) << lane_bits)
}

// Whether these are the lanes of the block that starts at sample `first`.
spec fn are_lanes(lanes: Lanes, along: Axis, first: Int, is_dense: Bool, half_bit: Int) -> Bool {
  opaque

  (every k in 0..block_size {
    lanes.corners[k] == (corner_of(along, first + k, is_dense) >> 4).floor_mod(1 << 32)
  })
    and every tap in 0..3 {
      every k in 0..block_size {
        lanes.taps[tap][k] == tap_offset(along, first, is_dense, half_bit, tap, k)
      }
    }
}

proof fn tap_is_near_corner(along: Axis, at: Int, is_dense: Bool, tap: Int) {
  claim 0
    <= tap_at(along, at, tap) - corner_of(along, at, is_dense)
    <= if is_dense { along.span() - 16 } else { 2 * one_pixel }
}

// A lane has its tap's position, measured from the pixel at its square's corner.
proof fn place_in_lane(
  lanes: Lanes,
  along: Axis,
  first: Int,
  is_dense: Bool,
  half_bit: Int,
  tap: Int,
  k: Int,
) {
  require are_lanes(lanes, along, first, is_dense, half_bit), 0 <= tap < 3, 0 <= k < block_size

  claim lanes.place(tap, k) >> lane_bits
    == (tap_at(along, first + k, tap) >> fraction_bits)
      - (corner_of(along, first + k, is_dense) >> fraction_bits)
      + half_of(k, is_dense, half_bit)
  claim (lanes.place(tap, k) >> (lane_bits - 8)).floor_mod(256)
    == (tap_at(along, first + k, tap) >> (fraction_bits - 8)).floor_mod(256)

  spec corner = corner_of(along, first + k, is_dense)
  prove lanes.corners[k] == (corner >> 4).floor_mod(1 << 32)
  prove lanes.taps[tap][k] == tap_offset(along, first, is_dense, half_bit, tap, k)
}

proof fn lanes_fit(lanes: Lanes, along: Axis, first: Int, is_dense: Bool, half_bit: Int) {
  require are_lanes(lanes, along, first, is_dense, half_bit), not is_dense or along.is_dense()

  claim lanes.fit()
}

spec fn holds_sample(
  copied: [u8],
  picture: Layer,
  x: Axis,
  y: Axis,
  first: Int,
  rows: Int,
  k: Int,
) -> Bool {
  opaque

  holds(
    copied,
    picture,
    rows,
    k,
    corner_of(x, first + k, rows != 4) >> fraction_bits,
    corner_of(y, first + k, rows != 4) >> fraction_bits,
  )
}

// Whether the squares of a block's first `count` samples have been copied.
spec fn holds_first(
  copied: [u8],
  picture: Layer,
  x: Axis,
  y: Axis,
  first: Int,
  rows: Int,
  count: Int,
) -> Bool {
  every k in 0..count {
    if rows == 4 or k % 4 == 0 { holds_sample(copied, picture, x, y, first, rows, k) }
  }
}

spec fn holds_block(copied: [u8], picture: Layer, x: Axis, y: Axis, first: Int, rows: Int) -> Bool {
  opaque

  holds_first(copied, picture, x, y, first, rows, block_size)
}

proof fn holds_one_more(
  before: [u8],
  after: [u8],
  picture: Layer,
  x: Axis,
  y: Axis,
  first: Int,
  rows: Int,
  k: Int,
) {
  spec shrink = picture.shrink()
  spec (left, top) = (
    corner_of(x, first + k, rows != 4) >> fraction_bits,
    corner_of(y, first + k, rows != 4) >> fraction_bits,
  )

  require windows.is_shape(picture, rows, shrink, k), before.size == 256 * shrink * shrink
  require holds_first(before, picture, x, y, first, rows, k), keeps_bytes(before, after, shrink, k)
  require windows.has_rows(
    after,
    picture,
    shrink * (top * picture.stride + left),
    rows,
    shrink,
    k,
    shrink * rows,
  )

  claim holds_first(after, picture, x, y, first, rows, k + if rows == 4 { 1 } else { 4 })

  windows.rows_are_held(after, picture, rows, shrink, k, left, top)
  prove every done in 0..k {
    if rows == 4 or done % 4 == 0 { holds_sample(after, picture, x, y, first, rows, done) }
  } by {
    if rows == 4 or done % 4 == 0 {
      prove holds_sample(before, picture, x, y, first, rows, done)
      windows.still_holds(
        before,
        after,
        picture,
        rows,
        shrink,
        done,
        k,
        corner_of(x, first + done, rows != 4) >> fraction_bits,
        corner_of(y, first + done, rows != 4) >> fraction_bits,
      )
    }
  }
}

proof fn square_is_in_photo(picture: Layer, rows: Int, left: Int, top: Int) {
  require 1 <= top <= picture.height - 10,
    -picture.width <= left <= 2 * picture.width - 9,
    4 <= rows <= 8

  spec at = picture.shrink() * (top * picture.stride + left)
  claim 0 <= top * picture.stride <= max_step
  claim 0 <= at
    and at + (picture.shrink() * rows - 1) * picture.stride + picture.shrink() * columns_of(rows)
      <= picture.pixels.size
}

proof fn tap_is_right(
  picture: Layer,
  x: Axis,
  y: Axis,
  first: Int,
  rows: Int,
  copied: [u8],
  all: Windows,
  across: Lanes,
  down: Lanes,
  tap: Int,
  k: Int,
) {
  require not picture.is_turned, suits(rows, x, y), 0 <= tap < 3, 0 <= k < block_size
  require 0 <= first, first % block_size == 0, holds_block(copied, picture, x, y, first, rows)
  require are_lanes(across, x, first, rows != 4, 1), are_lanes(down, y, first, rows != 4, 2)
  require x.is_inside(first + k, picture.width), y.is_inside(first + k, picture.height)
  require every window in 0..4 {
    every row in 0..8 {
      every column in 0..8 {
        pixel_in(all, window, column, row)
          == copied_at(copied, picture.shrink(), window, column, row)
      }
    }
  }

  claim tap_of(all, across, down, tap, k)
    == gray_between(picture, tap_at(x, first + k, tap), tap_at(y, first + k, tap))

  spec is_dense = rows != 4
  spec lead_k = if is_dense { k / 4 * 4 } else { k }
  spec (left, top) = (
    corner_of(x, first + k, is_dense) >> fraction_bits,
    corner_of(y, first + k, is_dense) >> fraction_bits,
  )
  spec (column, row) =
    (tap_at(x, first + k, tap) >> fraction_bits, tap_at(y, first + k, tap) >> fraction_bits)
  place_in_lane(across, x, first, is_dense, 1, tap, k)
  place_in_lane(down, y, first, is_dense, 2, tap, k)
  tap_is_near_corner(x, first + k, is_dense, tap)
  tap_is_near_corner(y, first + k, is_dense, tap)
  prove corner_of(y, first + lead_k, is_dense) == corner_of(y, first + k, is_dense)
  prove holds_sample(copied, picture, x, y, first, rows, lead_k)
  prove every right in 0..2 {
    every below in 0..2 {
      pixel_in(
        all,
        k / 4,
        (across.place(tap, k) >> lane_bits) + right,
        (down.place(tap, k) >> lane_bits) + below,
      ) == picture.gray(column + right, row + below)
    }
  } by {
    windows.pixel_is_held(
      copied,
      picture,
      rows,
      lead_k,
      left,
      top,
      column - left + right,
      row - top + below,
    )
  }
}

proof fn reaches_past_end(along: Axis, count: Int, size: Int) {
  require count >= 1, size <= layer.max_side, along.stays_inside(count, size)

  claim along.reaches(count + block_size)
}

proof fn clear_between(picture: Layer, x: Axis, y: Axis, from: Int, to: Int) {
  require is_clear_at(picture, x, y, from), is_clear_at(picture, x, y, to - 1)

  claim every at in from..to { is_clear_at(picture, x, y, at) }
}

// From the far side, a point has the same two pixels around it, unless it's right on one. Then the
// other one has no weight.
proof fn mirrored(position: Int, size: Int) {
  spec far = far_side(size) - position
  spec share = (position >> 22).floor_mod(256)
  claim if share == 0 {
    far >> 30 == size - 1 - (position >> 30) and (far >> 22).floor_mod(256) == 0
  } else {
    far >> 30 == size - 2 - (position >> 30) and (far >> 22).floor_mod(256) == 256 - share
  }
}

spec fn blend_at(picture: Layer, column: Int, row: Int, right: Int, down: Int) -> Int {
  blend(
    picture.gray(column, row),
    picture.gray(column + 1, row),
    picture.gray(column, row + 1),
    picture.gray(column + 1, row + 1),
    right,
    down,
  )
}

proof fn turned_blend(picture: Layer, column: Int, row: Int, right: Int, down: Int) {
  claim blend(
    picture.gray(column, row),
    picture.gray(column - 1, row),
    picture.gray(column, row - 1),
    picture.gray(column - 1, row - 1),
    right,
    down,
  )
    == blend_at(
      picture,
      if right == 0 { column } else { column - 1 },
      if down == 0 { row } else { row - 1 },
      if right == 0 { 0 } else { 256 - right },
      if down == 0 { 0 } else { 256 - down },
    )
}

proof fn turned_point(picture: Layer, x: Int, y: Int) {
  require picture.is_turned

  claim gray_between(picture, x, y)
    == gray_between(picture.unturned(), far_side(picture.width) - x, far_side(picture.height) - y)

  mirrored(x, picture.width)
  mirrored(y, picture.height)
  spec (column, row) = (picture.width - 1 - (x >> 30), picture.height - 1 - (y >> 30))
  spec (right, down) = ((x >> 22).floor_mod(256), (y >> 22).floor_mod(256))
  turned_blend(picture.unturned(), column, row, right, down)
}

proof fn turned_level(picture: Layer, x: Axis, y: Axis, far_x: Axis, far_y: Axis, at: Int) {
  require picture.is_turned, far_x.side == x.side, far_y.side == y.side
  require far_x.at(at) == far_side(picture.width) - x.at(at),
    far_y.at(at) == far_side(picture.height) - y.at(at)

  claim level_at(picture, x, y, at) == level_at(picture.unturned(), far_x, far_y, at)

  turned_point(picture, x.at(at) - x.side, y.at(at) - y.side)
  turned_point(picture, x.at(at), y.at(at))
  turned_point(picture, x.at(at) + x.side, y.at(at) + y.side)
}

// A sample only depends on what the layer shows.
pub proof fn alike_levels(one: Layer, other: Layer, line: Line) {
  require alike(one, other), line.is_inside(one.width, one.height)

  claim every at in 0..line.count {
    level_at(one, line.x, line.y, at) == level_at(other, line.x, line.y, at)
  }

  prove every at in 0..line.count {
    level_at(one, line.x, line.y, at) == level_at(other, line.x, line.y, at)
  } by {
    alike_points(one, other, line.x.at(at) - line.x.side, line.y.at(at) - line.y.side)
    alike_points(one, other, line.x.at(at), line.y.at(at))
    alike_points(one, other, line.x.at(at) + line.x.side, line.y.at(at) + line.y.side)
  }
}

proof fn alike_points(one: Layer, other: Layer, x: Int, y: Int) {
  require alike(one, other),
    0 <= x < (one.width - 1) * one_pixel,
    0 <= y < (one.height - 1) * one_pixel

  claim gray_between(one, x, y) == gray_between(other, x, y)
}
