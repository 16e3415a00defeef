test "a picture reads back, even if its first pixels look like a header" {
  picture = Photo(3, 2, [' ', '#', '\n', 0, 128, 255])
  expect decode(encode(picture)) == picture
}

expect decode("P5\n# a comment\n2  1\n255\nab") == Photo(2, 1, ['a', 'b'])
expect decode("P6\n1 1\n255\nabc") fails NotPgm {}
expect decode("P5\n1 1\n65535\nab") fails NotPgm {}
expect decode("P5\n2 2") fails NotPgm {}
expect decode("P5\n2 2\n255\nabc") fails smudge.WrongSize { .. }

expect decode("P5\n2 1\n15\n\x00\x0f") == Photo(2, 1, [0, 255])
expect decode("P5\n2 1# a comment\n255\nab") == Photo(2, 1, ['a', 'b'])
