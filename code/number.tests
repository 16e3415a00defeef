test "a serial number gets its Luhn check digit" {
  expect "{Number(123_456_789)}" == "1234567897"
  expect "{Number(0)}" == "0000000000"
  expect "{Number(1)}" == "0000000018"
  expect "{Number(999_999_999)}" == "9999999999"
}

test "a number keeps its serial, and its text reads back" (serial: Serial) {
  number = Number(serial)
  expect number.serial() == serial
  expect Number.parse("{number}") == number
}

expect Number.parse("1234567890") fails :wrong_check_digit
expect Number.parse("123456789") fails :not_ten_digits
expect Number.parse("12345678970") fails :not_ten_digits
expect Number.parse("+234567897") fails :not_ten_digits
expect Number.parse("12345678é") fails :not_ten_digits
