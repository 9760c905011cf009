// Why it's enough to read two decimal places, and to see that the rest are zeros.
part of length

spec fn place(fraction: [u8], at: Size) -> u8 {
  if at < fraction.size { fraction[at] } else { '0' }
}

spec fn in_hundredths(whole: [u8], fraction: [u8]) -> Int {
  100 * value_of_digits(whole, 10)
    + 10 * digit_of(place(fraction, 0))
    + digit_of(place(fraction, 1))
}

spec fn is_worth_in_hundredths(whole: [u8], fraction: [u8], unit: Int, inches: Int) -> Bool {
  (every at in 2..fraction.size { fraction[at] == '0' })
    and in_hundredths(whole, fraction) * unit == inches * 100
}

proof fn one_more_digit(digits: [u8], last: u8) {
  claim value_of_digits(digits + [last], 10) == 10 * value_of_digits(digits, 10) + digit_of(last)
}

proof fn two_more_digits(digits: [u8], first: u8, second: u8) {
  claim value_of_digits(digits + [first, second], 10)
    == 100 * value_of_digits(digits, 10) + 10 * digit_of(first) + digit_of(second)

  one_more_digit(digits, first)
  one_more_digit(digits + [first], second)
}

// To come to whole inches, a number with three places or more has to end in 0.
proof fn last_place_is_zero(before: Int, last: Int, unit: Int, inches: Int, scale: Int) {
  require 0 <= last <= 9 and (unit == 1 or unit == 12)
  claim ((10 * before + last) * unit == inches * (1000 * scale))
    == (last == 0 and before * unit == inches * (100 * scale))

  cases unit == 1
}

proof fn two_places_are_enough(whole: [u8], fraction: [u8], unit: Int, inches: Int) {
  require unit == 1 or unit == 12
  require every digit in fraction { '0' <= digit <= '9' }
  decreases fraction.size
  claim (value_of_digits(whole + fraction, 10) * unit == inches * 10.power(fraction.size))
    == is_worth_in_hundredths(whole, fraction, unit, inches)

  if fraction.size == 1 {
    one_more_digit(whole, fraction[0])
  } else if fraction.size == 2 {
    two_more_digits(whole, fraction[0], fraction[1])
  } else if fraction.size > 2 {
    // The last place has to be 0, and then it can be dropped.
    (shorter, last) = (fraction[..fraction.size - 1], fraction[fraction.size - 1])
    scale = 10.power(fraction.size - 3)
    prove in_hundredths(whole, shorter) == in_hundredths(whole, fraction)
    one_more_digit(whole + shorter, last)
    last_place_is_zero(value_of_digits(whole + shorter, 10), digit_of(last), unit, inches, scale)
    two_places_are_enough(whole, shorter, unit, inches)
  }
}
