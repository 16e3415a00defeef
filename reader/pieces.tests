// A band of tiles whose top left is at this column and row. It falls by `fall` rows in 24 columns.
fn band(column: Int, row: Int, fall: Int) -> List<Tile> {
  List.filled_by(24 * 8, at => Tile {
    column: u32(column + at / 8),
    row: u32(row + at % 8 + fall * (at / 8) / 24),
    facing: Vector { x: 1.0, y: 0.0 },
  })
}

test "one label isn't cut, at any slant" { expect of(band(5, 30, each(-24..=24))).is_empty() }

test "labels whose lengths run different ways are cut apart" {
  labels = [band(0, 40, 0), band(25, 40, each(-20, 20)), band(0, 80, 0)]
  found = of(labels.flatten())
  expect found.sum(piece => piece.size) == labels.flatten().size
  for label in labels {
    expect found.any(
      piece => 10 * piece.count(tile => label.has(tile)) >= 8 * max(piece.size, label.size)
    )
  }
}
