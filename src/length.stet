// Measurements, which are kept in whole inches so that adding and comparing them is exact.
part proofs/length

const inches_per_foot = 12
const max_feet = 99_999
pub const max_inches = max_feet * inches_per_foot

pub type Inches = Int where 0 <= it <= max_inches
pub type PositiveInches = Int where 1 <= it <= max_inches

pub table Problem  | message: Str {
  not_a_length     | `Type feet and inches, such as 6, 6.5, 6'6" or 78".`
  not_whole_inches | "That isn't a whole number of inches."
  too_many_inches  | "After the feet, the inches have to be less than 12."
  too_long         | "That's more than 99,999 feet."
}

// A number with no unit is in feet, unless it comes after the feet, as in 6'6.
pub fn parse(typed: Str) -> Inches {
  // The answer is exactly what was typed, and nothing that spells a length is refused.
  claim if succeeds { spells(typed, result) }
  claim if fails {
    every length: Inches { not spells(typed, length) }
  }

  text = typed.trim().lower_ascii().replace("ft", "'").replace("in", `"`)
  total = match text.cut('\'') {
    (feet, some(rest)) => feet_as_inches(feet) + inches_after_feet(rest)
    (_, none) => if text.strip_suffix(`"`) is some(inches) {
      whole_inches(inches)
    } else {
      feet_as_inches(text)
    }
  }

  Inches.of(total) else fail Problem.too_long
}

// Whether the text is feet, inches, or feet and then fewer than 12 inches, that come to `length`.
pub spec fn spells(typed: Str, length: Int) -> Bool {
  marked = typed.trim().lower_ascii().bytes.replace("ft", "'").replace("in", `"`)
  match marked.cut('\'') {
    (feet, some(rest)) => any inches in 0..12 {
      is_worth(feet, 12, length - inches) and is_remainder(rest, inches)
    }
    (_, none) => if marked.ends_with(`"`) {
      is_worth(marked[..marked.size - 1], 1, length)
    } else {
      is_worth(marked, 12, length)
    }
  }
}

spec fn is_remainder(rest: [u8], inches: Int) -> Bool {
  if rest.size == 0 { return inches == 0 }
  is_worth(if rest.ends_with(`"`) { rest[..rest.size - 1] } else { rest }, 1, inches)
}

// Whether this is a decimal number, and that many units are exactly `inches`. There's no division
// here, so nothing can be rounded: 6.25 feet is 75 inches because 625 * 12 == 75 * 100.
spec fn is_worth(number: [u8], unit: Int, inches: Int) -> Bool {
  (whole, after_point) = number.trim().cut('.')
  fraction = after_point else []
  digits = whole + fraction
  digits.size > 0
    and (every digit in digits { '0' <= digit <= '9' })
    and value_of_digits(digits, 10) * unit == inches * 10.power(fraction.size)
}

fn inches_after_feet(text: Str) -> Inches {
  claim if succeeds { result < 12 and is_remainder(text, result) }
  claim every inches in 0..12 {
    if is_remainder(text, inches) { succeeds and result == inches }
  }

  if text.is_empty() { return 0 }
  inches = whole_inches(text.trim_suffix(`"`))
  if inches >= inches_per_foot { fail Problem.too_many_inches }
  inches
}

fn feet_as_inches(text: Str) -> Inches { exact_inches(text, inches_per_foot) }
fn whole_inches(text: Str) -> Inches { exact_inches(text, 1) }

// Reads a decimal number of units, each of which is `unit` inches long.
fn exact_inches(text: Str, unit: PositiveInches) -> Inches {
  require unit == 1 or unit == inches_per_foot
  claim if succeeds { is_worth(text, unit, result) }
  claim every inches in -12..=max_inches {
    if is_worth(text, unit, inches) { succeeds and result == inches }
  }

  (whole, after_point) = text.trim().cut('.')
  fraction = after_point else ""
  digits = "{whole}{fraction}"
  if digits.is_empty() or not digits.bytes.all(byte => byte.is_digit()) {
    fail Problem.not_a_length
  }

  // No fraction of a foot with more than two places is a whole number of inches.
  places = fraction.pad_end(2, '0')
  prove every inches in -12..=max_inches {
    is_worth(text, unit, inches) == is_worth_in_hundredths(whole, fraction, unit, inches)
  } by {
    two_places_are_enough(whole, fraction, unit, inches)
  }

  prove places.bytes == fraction.bytes + repeated_byte('0', max(2 - fraction.size, 0))
  prove places.first_bytes(2).bytes == [place(fraction, 0), place(fraction, 1)]
  prove value_of_digits(whole.bytes + [place(fraction, 0), place(fraction, 1)], 10)
      == in_hundredths(whole, fraction) by {
    two_more_digits(whole, place(fraction, 0), place(fraction, 1))
  }

  if places.bytes[2..].any(digit => digit != '0') { fail Problem.not_whole_inches }
  hundredths = "{whole}{places.first_bytes(2)}".to_int() else fail Problem.too_long
  scaled = hundredths.checked_mul(unit) else fail Problem.too_long
  if scaled % 100 != 0 { fail Problem.not_whole_inches }
  Inches.of(scaled / 100) else fail Problem.too_long
}

// Writes a length as on a site plan, such as 6', 6'6" or 6".
pub fn text(length: Size) -> Text {
  feet = length / inches_per_foot
  inches = length % inches_per_foot
  if inches == 0 { "{feet}'" } else if feet == 0 { "{inches}\"" } else { "{feet}'{inches}\"" }
}
