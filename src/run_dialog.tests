const picket = Run { east: 0, north: 30, bearing: 90, length: 480, height: 48, openness: 50 }

fn picket_with(field: dialog.Field, text: Str) -> Dialog {
  var answers = fill(picket)
  for edit entry in answers.entries {
    if entry.field == field { entry.text = text }
  }

  answers
}

test "a heading is a compass point or a bearing" {
  expect read(picket_with(:heading, each("SW", "sw", "Southwest", "225", "225°"))).bearing == 225
  expect read(picket_with(:heading, each("", "360", "-1", "22.5", "up"))) fails Mistake {
    field: :heading,
    ..,
  }
}

test "the compass points go clockwise from north, 45 degrees apart" {
  for at, initials in ["N", "NE", "E", "SE", "S", "SW", "W", "NW"] {
    name =
      initials.replace("N", "north").replace("S", "south").replace("E", "east").replace("W", "west")
    expect read(picket_with(:heading, initials)).bearing == 45 * at
    expect read(picket_with(:heading, name)).bearing == 45 * at
  }
}

test "openness is a whole percentage" {
  expect read(picket_with(:openness, each("100", "100%", "100 %"))).openness == 100
  expect read(picket_with(:openness, each("", "101", "-1", "0.5"))) fails Mistake {
    field: :openness,
    ..,
  }
}

test "a run has some length and some height" {
  expect read(picket_with(:run_length, "0")) fails Mistake { field: :run_length, .. }
  expect read(picket_with(:run_height, "0")) fails Mistake { field: :run_height, .. }
}

test "a run that's opened and accepted is unchanged" (run: Run) { expect read(fill(run)) == run }

test "a new run starts where the last one ended" {
  expect fill_next(picket).entries.map(entry => entry.text) == ["40'", `2'6"`, "", "", "4'", "50%"]
  expect fill_next(none).entries.all(entry => entry.text.is_empty())
}

test "a run that's off the lot is blamed on its start, or else its length" {
  site = Lot { width: 100, depth: 100, streets: [] }
  expect off_the_lot(Run { ..picket, east: 101 }, site).field == :start_east
  expect off_the_lot(Run { ..picket, north: 101 }, site).field == :start_north
  expect off_the_lot(picket, site).field == :run_length
}
