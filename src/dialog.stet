// A dialog's boxes, which the clerk types into, and how to read each kind of answer.
import ./length { Inches, PositiveInches }
import ./limits { Percent }
import ./lot { Side }

const max_plain_height = 12 * 12
const height_hint = `A plain number is feet, up to 12. For inches, type 42" or 42in.`

pub table Field         | label: Str                   | hint: Str {
  lot_width             | "Width, west to east"        | `In feet and inches, such as 100, 62.5 or 62'6".`
  lot_depth             | "Depth, south to north"      | "North is the top of the sketch."
  streets               | "Street sides"               | "Any of N, E, S and W, such as S W for a corner lot, or none."
  driveway_side         | "Driveway side"              | "The street side that it meets: N, E, S or W, or none."
  driveway_offset       | "Driveway starts at"         | "From the west or south end of that side to its nearer edge."
  driveway_width        | "Driveway width"             | "With no driveway, this and its start are ignored."
  start_east            | "Start, from west lot line"  | `In feet and inches, such as 10, 2.5 or 2'6". On the line is 0.`
  start_north           | "Start, from south lot line" | "North is the top of the sketch."
  heading               | "Heading"                    | "N, NE, E, SE, S, SW, W or NW, or degrees clockwise from north."
  run_length            | "Length"                     | "A run is straight, so start another at each bend."
  run_height            | "Height"                     | height_hint
  openness              | "Openness, %"                | "How much can be seen through: 0 is solid, and pickets are about 50."
  open_from             | "Counts as open from, %"     | "A fence that's less open than this is solid."
  whole_lot_solid       | "Whole lot: solid height"    | "The most that's allowed anywhere, as in a side or rear yard."
  whole_lot_open        | "  open height"              | "The most that's allowed anywhere, as in a side or rear yard."
  front_yard_depth      | "Front yard: depth"          | "Measured in from each street side."
  front_yard_solid      | "  solid height"             | height_hint
  front_yard_open       | "  open height"              | height_hint
  street_corner_size    | "Street corner: size"        | "Measured along both streets from where their lot lines meet."
  street_corner_solid   | "  solid height"             | height_hint
  street_corner_open    | "  open height"              | height_hint
  driveway_corner_size  | "Driveway corner: size"      | "Measured along the street and up the driveway, on each side of it."
  driveway_corner_solid | "  solid height"             | height_hint
  driveway_corner_open  | "  open height"              | height_hint
  name                  | "Name"                       | "Leave it blank to fill it in by hand."
  address               | "Address of the lot"         | "Leave it blank to fill it in by hand."
}

pub data Entry { field: Field, text: Text }
pub data Mistake { field: Field, message: Text }

pub data Dialog {
  entries: List<Entry>,
  // Why the answers were last refused.
  mistake: Mistake? = none,
  // Typing replaces what the focused box holds, unless the clerk has begun to edit it.
  is_editing_box: Bool = false,
}

pub fn Dialog.of(answers: [(Field, Text)]) -> Dialog {
  Dialog { entries: answers.map(((field, text)) => Entry { field, text }) }
}

pub fn Dialog.text(self, field: Field) -> Str {
  // The claims about answers all read them through this, so it needs one of its own.
  claim any box in @entries { box.field == field and result == box.text.trim() }

  entry =
    @entries.first_where(each => each.field == field) else panic("the dialog has no such field")
  entry.text.trim()
}

// A paste can bring control characters, which mustn't reach a printer.
pub fn Dialog.printable(self, field: Field) -> Text {
  text = @text(field)
  if text.chars.any(char => char.is_unsafe_to_print()) {
    fail Mistake { field, message: "This has a character that can't be printed. Type it again." }
  }

  text
}

// Whether what's typed in this box is exactly this many inches.
pub spec fn Dialog.says(self, field: Field, inches: Int) -> Bool {
  length.spells(@text(field), inches)
}

pub spec fn Dialog.says_percent(self, field: Field, percent: Int) -> Bool {
  parsed_int(@text(field).trim_suffix("%").trim()) == percent
}

pub fn Dialog.has_unit(self, field: Field) -> Bool {
  // The claims about heights share this with the code, so it needs one of its own.
  claim if @text(field).bytes.all(byte => byte is '0'..='9' | '.') { not result }

  text = @text(field).lower_ascii()
  text.contains("'") or text.contains(`"`) or text.contains("ft") or text.contains("in")
}

pub fn Dialog.length(self, field: Field) -> Inches {
  claim if succeeds { @says(field, result) }
  claim if @text(field).is_empty() { fails }
  claim if fails {
    every inches: Inches { not @says(field, inches) }
  }

  length.parse(@text(field)) catch problem { fail Mistake { field, message: problem.message } }
}

pub fn Dialog.positive_length(self, field: Field) -> PositiveInches {
  more_than_zero(field, @length(field))
}

// Ordinances give heights in inches, so a large number with no unit may well not be feet.
pub fn Dialog.height(self, field: Field) -> Inches {
  claim if fails {
    every inches: Inches {
      if @says(field, inches) { inches > 12 * 12 and not @has_unit(field) }
    }
  }

  height = @length(field)
  if height > max_plain_height and not @has_unit(field) {
    fail Mistake { field, message: `This needs a unit. Type 42" for inches or 42' for feet.` }
  }

  height
}

pub fn Dialog.positive_height(self, field: Field) -> PositiveInches {
  more_than_zero(field, @height(field))
}

fn more_than_zero(field: Field, inches: Inches) -> PositiveInches {
  PositiveInches.of(inches) else fail Mistake { field, message: "This has to be more than 0." }
}

pub fn Dialog.percent(self, field: Field) -> Percent {
  claim if succeeds { @says_percent(field, result) }
  claim if @text(field).is_empty() { fails }

  mistake = Mistake { field, message: "Type a whole number from 0 to 100." }
  Percent.of(@text(field).trim_suffix("%").trim().to_int() else fail mistake) else fail mistake
}

// Reads sides by name or by initial, such as "south, west", "S W" or "sw". A blank answer is
// refused, since taking it for "none" would lift the limits of a front yard or a corner.
pub fn Dialog.sides(self, field: Field) -> List<Side> {
  mistake = Mistake { field, message: "Type N, E, S or W, or none." }
  text = @text(field).lower_ascii().replace(",", " ")
  if text.is_blank() { fail mistake }
  if text == "none" { return [] }

  var sides = List<Side>()
  for word in text.words() {
    if Side.from_name(word) is some(side) {
      sides.push_unique(side)
      continue
    }

    // A misspelled name, such as "wes", mustn't be taken for initials.
    if word.size > 2 { fail mistake }
    for initial in word.bytes {
      sides.push_unique(Side.all.first_where(side => side.name[0] == initial) else fail mistake)
    }
  }

  sides
}
