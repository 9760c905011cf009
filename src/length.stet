// Measurements, which are kept in whole inches so that adding and comparing them is exact.

const inches_per_foot = 12
const max_feet = 99_999
pub const max_inches = max_feet * inches_per_foot

pub type Inches = Int where 0 <= it <= max_inches
pub type PositiveInches = Int where 1 <= it <= max_inches

pub table Problem  | message: Str {
  not_a_length     | `Type feet and inches, such as 6, 6.5, 6'6" or 78".`
  not_whole_inches | "That isn't a whole number of inches."
  too_many_inches  | "After the feet, the inches have to be less than 12."
  too_long         | "That's more than 99,999 feet."
}

// A number with no unit is in feet, unless it comes after the feet, as in 6'6.
pub fn parse(typed: Str) -> Inches {
  text = typed.trim().lower_ascii().replace("ft", "'").replace("in", `"`)
  total = match text.cut('\'') {
    (feet, some(rest)) => feet_as_inches(feet) + inches_after_feet(rest)
    (_, none) => if text.strip_suffix(`"`) is some(inches) {
      whole_inches(inches)
    } else {
      feet_as_inches(text)
    }
  }

  Inches.of(total) else fail Problem.too_long
}

fn inches_after_feet(text: Str) -> Inches {
  if text.is_empty() { return 0 }
  inches = whole_inches(text.trim_suffix(`"`))
  if inches >= inches_per_foot { fail Problem.too_many_inches }
  inches
}

fn feet_as_inches(text: Str) -> Inches { exact_inches(text, inches_per_foot) }
fn whole_inches(text: Str) -> Inches { exact_inches(text, 1) }

// Reads a decimal number of units, each of which is `unit` inches long.
fn exact_inches(text: Str, unit: PositiveInches) -> Inches {
  (whole, after_point) = text.trim().cut('.')
  fraction = after_point else ""
  digits = "{whole}{fraction}"
  if digits.is_empty() or not digits.bytes.all(byte => byte.is_digit()) {
    fail Problem.not_a_length
  }

  // No fraction of a foot with more than two places is a whole number of inches.
  places = fraction.pad_end(2, '0')
  if places.bytes[2..].any(digit => digit != '0') { fail Problem.not_whole_inches }
  hundredths = "{whole}{places.first_bytes(2)}".to_int() else fail Problem.too_long
  scaled = hundredths.checked_mul(unit) else fail Problem.too_long
  if scaled % 100 != 0 { fail Problem.not_whole_inches }
  Inches.of(scaled / 100) else fail Problem.too_long
}

// Writes a length as on a site plan, such as 6', 6'6" or 6".
pub fn text(length: Size) -> Text {
  feet = length / inches_per_foot
  inches = length % inches_per_foot
  if inches == 0 { "{feet}'" } else if feet == 0 { "{inches}\"" } else { "{feet}'{inches}\"" }
}
