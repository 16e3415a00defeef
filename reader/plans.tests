import ./vector { Vector }

// Whether a band of upright stripes, of this many tiles, is swept straight across too.
fn is_swept_twice(columns: Size, rows: Size, shear: F64) -> Bool {
  centers = List.filled_by(columns * rows, at => {
    x = 16.0 * F64(at % columns)
    Vector { x, y: 16.0 * F64(at / columns) + shear * x }
  })

  could_miss_label(Plan.along(Area { centers, across: Vector { x: 1.0, y: 0.0 } }))
}

test "an area that's shaped like a label is swept once, unless it's steeply sheared" {
  sign = each(-1.0, 1.0)
  expect not is_swept_twice(24, 8, 0.3 * sign)
  expect is_swept_twice(24, 8, 0.5 * sign)
}

test "an area that's taller than a label is swept twice, unless both sweeps would be much the same" {
  sign = each(-1.0, 1.0)
  expect is_swept_twice(24, 30, 0.15 * sign)
  expect not is_swept_twice(24, 30, 0.05 * sign)
}

test "an area that's too short for a label is swept once" { expect not is_swept_twice(4, 30, 1.0) }
