expect Photo(3, 2, [1, 2, 3, 4, 5, 6]).upside_down() == Photo(3, 2, [6, 5, 4, 3, 2, 1])
expect Photo(0, 0, []) succeeds
expect Photo(3, 2, [1, 2, 3]) fails WrongSize { width: 3, height: 2, pixel_count: 3 }
expect Photo(-1, -1, [0]) fails WrongSize { .. }
expect Photo(1 << 32, 1 << 32, []) fails WrongSize { .. }

expect needs_turning(Photo(5, 1, [3, 9, 0, 8, 3]))
expect not needs_turning(Photo(5, 1, [3, 8, 0, 9, 3]))
expect not needs_turning(Photo(5, 1, [3, 8, 0, 8, 3]))

test "one odd pixel in a blank photo decides which way up it goes" (at: u8) {
  var pixels = List.filled(301, u8(7))
  expect not needs_turning(Photo(43, 7, pixels))
  pixels[at] = 8
  expect needs_turning(Photo(43, 7, pixels)) == (at < 150)
}
