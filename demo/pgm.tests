test "a picture reads back, even if its first pixels look like a header" {
  picture = Photo(3, 2, [' ', '#', '\n', 0, 128, 255])
  expect decode(encode(picture)) == picture
}

expect decode("P5\n# a comment\n2  1\n255\nab") == Photo(2, 1, ['a', 'b'])
expect decode("P6\n1 1\n255\nabc") fails NotPgm {}
expect decode("P5\n1 1\n65535\nab") fails NotPgm {}
expect decode("P5\n1 1\n0\n\x00") fails NotPgm {}
expect decode("P5\n1 1\n15\na") fails NotPgm {}
expect decode("P5\n2 2") fails NotPgm {}
expect decode("P5\n2 2\n255\nabc") fails smudge.WrongSize { .. }

expect decode("P5\n2 1\n15\n\x00\x0f") == Photo(2, 1, [0, 255])
expect decode("P5\n2 1# a comment\n255\nab") == Photo(2, 1, ['a', 'b'])

type White = Int where 1 <= it <= 255

test "any white and any spacing of the header are read" (white: White) {
  gap = each(" ", "\t\r\n", " # 7\n", "# 7\n", "#\r", "\n#a\n#b\n ")
  file = concat(["P5{gap}2{gap}1{gap}{white}\n", [0, u8(white)]])
  expect decode(file) == Photo(2, 1, [0, 255])
}
