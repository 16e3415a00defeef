// Parcel numbers: nine digits, followed by a Luhn check digit.

pub type Digit = Int where 0 <= it <= 9

// The nine digits that the sender chooses.
pub type Serial = Int where 0 <= it <= 999_999_999

// A parcel number. There's no way to make one whose check digit is wrong.
pub type Number { pub readonly digits: [Digit; 10] }
  claim check_digit_holds(@digits)

pub type NumberError = not_ten_digits | wrong_check_digit

NumberError is Shown {
  fn text(self) -> Text {
    match self {
      :not_ten_digits => "a parcel number has exactly ten digits"
      :wrong_check_digit => "the parcel number's check digit is wrong"
    }
  }
}

// Luhn's rule: double every other digit, starting with the first, and add up all the digits that
// result. The total has to end in 0.
pub spec fn check_digit_holds(digits: [Digit; 10]) -> Bool { luhn_total(digits) % 10 == 0 }

spec fn luhn_total(digits: [Digit; 10]) -> Int {
  digit_sum(2 * digits[0])
    + digits[1]
    + digit_sum(2 * digits[2])
    + digits[3]
    + digit_sum(2 * digits[4])
    + digits[5]
    + digit_sum(2 * digits[6])
    + digits[7]
    + digit_sum(2 * digits[8])
    + digits[9]
}

spec fn digit_sum(n: Int) -> Int {
  if n < 10 { n } else { 1 + (n - 10) }
}

// Returns what the last digit should be, given the nine before it.
fn check_digit(digits: [Digit; 10]) -> Digit {
  var total = digits[1] + digits[3] + digits[5] + digits[7]
  total += double(digits[0]) + double(digits[2]) + double(digits[4])
  total += double(digits[6]) + double(digits[8])
  (10 - total % 10) % 10
}

fn double(digit: Digit) -> Digit {
  if digit < 5 { 2 * digit } else { 2 * digit - 9 }
}

// Gives a serial number its check digit.
pub fn Number.new(serial: Serial) -> Number {
  var digits: [Digit; 10] = [0; 10], rest: Serial = serial
  for at in reverse 0..9 {
    digits[at] = rest % 10
    rest /= 10
  }

  digits[9] = check_digit(digits)
  Number { digits }
}

// Returns none if the last digit isn't the check digit of the others.
pub fn Number.from_digits(digits: [Digit; 10]) -> Number? {
  claim (result is not none) == check_digit_holds(digits)
  claim if result is some(number) { number.digits == digits }

  if digits[9] == check_digit(digits) { Number { digits } } else { none }
}

spec fn is_typed_as(digits: [Digit; 10], text: Str) -> Bool {
  text.size == 10 and every at in 0..10 { Int(text.bytes[at]) == digits[at] + '0' }
}

// Reads a number as it's printed, such as "1234567897".
pub fn Number.parse(text: Str) -> Number fails NumberError {
  // It never corrects what was typed, and never refuses a number that was typed rightly.
  claim if succeeds { is_typed_as(result.digits, text) }
  claim every number: Number {
    if is_typed_as(number.digits, text) { succeeds }
  }

  if text.size != 10 { fail NumberError.not_ten_digits }

  var digits: [Digit; 10] = [0; 10]
  for at, byte in text.bytes {
    digits[at] = Digit.of(Int(byte) - '0') else fail NumberError.not_ten_digits
  }

  Number.from_digits(digits) else fail NumberError.wrong_check_digit
}

// Returns the number without its check digit.
pub fn Number.serial(self) -> Serial {
  var serial = 0
  for digit in @digits[..9] { serial = serial * 10 + digit }
  serial
}

pub Number is Equal

pub Number is Shown {
  fn text(self) -> Text { "{@serial().zero_pad(9)}{@digits[9]}" }
}

// A slip in any one digit is caught.
pub proof fn one_wrong_digit_is_caught(number: Number, typed: [Digit; 10], slip: Int) {
  require 0 <= slip < 10
  require every at in 0..10 { (typed[at] != number.digits[at]) == (at == slip) }

  claim Number.from_digits(typed) is none

  prove 1 <= (luhn_total(typed) - luhn_total(number.digits)).abs() <= 9
}
