// Why a layer's tiles only depend on what it shows, and not on which way up it's stored.

part of tiles

spec fn is_striped(xx: i32, yy: i32, xy: i32) -> Bool {
  (x, y) = (F64(xx) - F64(yy), 2.0 * F64(xy))
  x * x + y * y >= needed_strength(xx, yy) * needed_strength(xx, yy)
}

// The tile that starts after column `left` of a strip, if it's striped.
spec fn tile_at(strip: Layer, left: Int, column: Int, row: Int) -> [Tile] {
  (xx, yy, xy) =
    (i32(tensor(strip, left, :xx)), i32(tensor(strip, left, :yy)), i32(tensor(strip, left, :xy)))
  if not is_striped(xx, yy, xy) { return [] }
  [
    Tile {
      column: u32.wrap(column),
      row: u32.wrap(row),
      facing: unit(F64(xx) - F64(yy), 2.0 * F64(xy)),
    },
  ]
}

// The striped ones among `count` tiles, from column `left` of a strip.
spec fn tiles_from(strip: Layer, left: Int, row: Int, count: Int) -> [Tile] {
  claim if count <= layer.max_side and 0 <= row <= layer.max_side {
    every tile in result { tile.column < count and tile.row == row }
  }

  if count <= 0 { return [] }
  tiles_from(strip, left, row, count - 1)
    + tile_at(strip, left + (count - 1) * tile_size, count - 1, row)
}

spec fn opposite(tile: Tile, columns: Int) -> Tile {
  Tile { ..tile, column: u32.wrap(columns - 1 - tile.column) }
}

spec fn is_turned(turned: [Tile], tiles: [Tile], columns: Int) -> Bool {
  turned.size == tiles.size and every at in 0..tiles.size {
    identical(turned[at], opposite(tiles[tiles.size - 1 - at], columns))
  }
}

proof fn same_tiles(one: Layer, left: Int, other: Layer, other_left: Int, row: Int, count: Int) {
  require count >= 0
  require every y in 0..tile_size + 1 {
    every x in 0..count * tile_size + 2 { one.gray(left + x, y) == other.gray(other_left + x, y) }
  }

  claim identical(tiles_from(one, left, row, count), tiles_from(other, other_left, row, count))
  decreases count

  if count > 0 {
    spec last = (count - 1) * tile_size
    same_tiles(one, left, other, other_left, row, count - 1)

    tensors.same_tensor(one, left + last, other, other_left + last, :xx)
  }
}

spec fn turned(tiles: [Tile], columns: Int) -> [Tile] {
  claim is_turned(result, tiles, columns)

  tiles.reversed().map(tile => opposite(tile, columns))
}

proof fn turned_tiles(strip: Layer, row: Int, columns: Int) {
  require is_strip(strip), strip.is_turned, 0 <= columns <= layer.max_side

  claim identical(
    tiles_from(strip, 0, row, columns),
    turned(
      tiles_from(strip.unturned(), strip.width - columns * tile_size - 2, row, columns),
      columns,
    ),
  )

  turned_so_far(strip, row, columns, columns)
}

// The first tiles that are stored are the last that are seen.
proof fn turned_so_far(strip: Layer, row: Int, columns: Int, count: Int) {
  require is_strip(strip), strip.is_turned, 0 <= count <= columns <= layer.max_side

  spec left = strip.width - columns * tile_size - 2
  claim identical(
    tiles_from(strip, 0, row, columns),
    tiles_from(strip, 0, row, columns - count)
      + turned(tiles_from(strip.unturned(), left, row, count), columns),
  )

  decreases count

  if count > 0 {
    spec seen = (columns - count) * tile_size
    turned_so_far(strip, row, columns, count - 1)
    tensors.turned_tensor(strip, seen, :xx)
    tensors.turned_tensor(strip, seen, :yy)
    tensors.turned_tensor(strip, seen, :xy)
  }
}

proof fn alike_tiles_in_row(one: Layer, other: Layer, row: Side) {
  require alike(one, other), not one.is_halved

  claim identical(tiles_in_row(one, row), tiles_in_row(other, row))

  if row < tile_count(one.height) and one.width >= 2 {
    same_tiles(
      one.rows(row * tile_size, tile_size + 1),
      0,
      other.rows(row * tile_size, tile_size + 1),
      0,
      row,
      tile_count(one.width),
    )
  }
}

proof fn alike_bands(one: Layer, other: Layer, number: Side) {
  require alike(one, other), can_measure(one), number * tile_size < one.height / 2

  claim identical(measure_band(one, number), measure_band(other, number))

  spec (first, count) =
    (number * tile_size, min(tile_size + 1, one.height / 2 - number * tile_size))
  alike_tiles_in_row(one, other, 2 * number)
  alike_tiles_in_row(one, other, 2 * number + 1)
  layer.alike_halves(one, other)
  layer.alike_renders(one.halved().rows(first, count), other.halved().rows(first, count))
}

pub proof fn alike_measures(one: Layer, other: Layer) {
  require alike(one, other), can_measure(one)

  claim identical(measure(one), measure(other))

  prove every number in 0..measure(one).bands.size {
    identical(measure(one).bands[number], measure(other).bands[number])
  } by {
    alike_bands(one, other, number)
  }
}
