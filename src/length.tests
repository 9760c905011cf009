test "a length can be typed in feet, in inches or in both" {
  expect parse(each("6.5", "6.500", "6.5'", `6'6"`, "6'6", ` 6' 6" `, "6 ft 6 in", `78"`, "78IN"))
    == 78
  expect parse(each("6", "6.", "6'", "6ft", `6'0"`, "006")) == 72
  expect parse(".25") == 3 and parse("0") == 0
}

test "what isn't a length is refused" {
  expect parse(
    each(
      "",
      " ",
      ".",
      "'",
      `"`,
      "-1",
      "+1",
      "6 6",
      "1e3",
      "6m",
      "1,000",
      "6''",
      `6'"`,
      "6.5.0",
      "６",
    )
  ) fails :not_a_length
  expect parse("5'12") fails :too_many_inches
}

test "a length is never rounded" {
  expect parse(each("6.1", "6.33", "6.501", `72.5"`, `6'0.25"`)) fails :not_whole_inches
}

test "the longest length is 99,999 feet" {
  expect parse("99999") == max_inches
  expect parse(
    each("99999'1", "100000", `1199989"`, "9".repeat(17), "9".repeat(40))
  ) fails :too_long
}

test "a length is written as on a site plan" {
  expect [0, 6, 72, 78].map(inches => text(inches)) == ["0'", `6"`, "6'", `6'6"`]
}

test "a length reads back as it was written" (length: Inches) {
  expect parse(text(length)) == length
}

test "any text is read or refused" (typed: Str) {
  _ = parse(typed) catch _ { 0 }
}

test "every number of feet with four decimal places is exact or refused" {
  feet = each(0, 6, 99_998)
  for fraction in 0..10_000 {
    typed = "{feet}.{fraction.zero_pad(4)}"
    match [0, 2500, 5000, 7500].find(fraction) {
      some(quarters) => expect parse(typed) == 12 * feet + 3 * quarters
      none => expect parse(typed) fails :not_whole_inches
    }
  }
}

test "zeros at either end change nothing, and a digit after them isn't dropped" {
  zeros = "0".repeat(40)
  expect parse("{zeros}6.5{zeros}") == 78
  expect parse("6.5{zeros}1") fails :not_whole_inches
}
