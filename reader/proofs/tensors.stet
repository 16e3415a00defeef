// Why a tile's sums only depend on its pixels, and not on which way up they are.

part of tensors

// Turning a tile negates both parts of each gradient, which leaves their products as they are.
pub proof fn turned_tensor(strip: Layer, left: Int, term: Term) {
  require is_strip(strip), strip.is_turned

  claim tensor(strip, left, term) == tensor(strip.unturned(), strip.width - 18 - left, term)

  turned_lane(strip, left, 8, term)
  turned_lane(strip, left + 4, 8, term)
  turned_lane(strip, left + 8, 8, term)
  turned_lane(strip, left + 12, 8, term)
}

proof fn turned_lane(strip: Layer, left: Int, rows: Int, term: Term) {
  require is_strip(strip), strip.is_turned, 0 <= rows <= 8

  spec far = strip.width - 6 - left
  claim lane_sum(strip, left, rows, term)
    == lane_sum(strip.unturned(), far, 8, term) - lane_sum(strip.unturned(), far, 8 - rows, term)

  decreases rows

  if rows > 0 {
    turned_lane(strip, left, rows - 1, term)
    turned_product(strip, left + 1, 2 * rows - 1, term)
  }
}

proof fn turned_product(strip: Layer, x: Int, y: Int, term: Term) {
  require is_strip(strip), strip.is_turned

  claim product(strip, x, y, term) == product(strip.unturned(), strip.width - 1 - x, 16 - y, term)
}

// Whether a tile's pixels are the same in two strips.
pub spec fn is_same_tile(one: Layer, left: Int, other: Layer, other_left: Int) -> Bool {
  every y in 0..tile_size + 1 {
    every x in 0..tile_size + 2 { one.gray(left + x, y) == other.gray(other_left + x, y) }
  }
}

pub proof fn same_tensor(one: Layer, left: Int, other: Layer, other_left: Int, term: Term) {
  require is_same_tile(one, left, other, other_left)

  claim tensor(one, left, term) == tensor(other, other_left, term)

  same_lane(one, left, other, other_left, 0, 8, term)
  same_lane(one, left, other, other_left, 4, 8, term)
  same_lane(one, left, other, other_left, 8, 8, term)
  same_lane(one, left, other, other_left, 12, 8, term)
}

proof fn same_lane(
  one: Layer,
  left: Int,
  other: Layer,
  other_left: Int,
  x: Int,
  rows: Int,
  term: Term,
) {
  require is_same_tile(one, left, other, other_left), 0 <= x <= 12, 0 <= rows <= 8

  claim lane_sum(one, left + x, rows, term) == lane_sum(other, other_left + x, rows, term)
  decreases rows

  if rows > 0 {
    same_lane(one, left, other, other_left, x, rows - 1, term)
    same_product(one, left, other, other_left, x + 1, 2 * rows - 1, term)
    same_product(one, left, other, other_left, x + 2, 2 * rows - 1, term)
    same_product(one, left, other, other_left, x + 3, 2 * rows - 1, term)
    same_product(one, left, other, other_left, x + 4, 2 * rows - 1, term)
  }
}

proof fn same_product(
  one: Layer,
  left: Int,
  other: Layer,
  other_left: Int,
  x: Int,
  y: Int,
  term: Term,
) {
  require is_same_tile(one, left, other, other_left), 1 <= x <= tile_size, 1 <= y < tile_size

  claim product(one, left + x, y, term) == product(other, other_left + x, y, term)

  prove every row in y - 1..y + 2 {
    one.gray(left + (x - 1), row) == other.gray(other_left + (x - 1), row)
      and one.gray(left + x, row) == other.gray(other_left + x, row)
      and one.gray(left + (x + 1), row) == other.gray(other_left + (x + 1), row)
  }
}
