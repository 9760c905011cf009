fn typed(texts: [Str]) -> Dialog {
  var answers = fill(none)
  for at, text in texts { answers.entries[at].text = text }
  answers
}

test "a corner lot with a driveway is read" {
  streets = each("S W", "sw", "south, west", " South w s ")
  expect read(typed(["100", "150'6", streets, "s", "60", "12"])) == Lot {
    width: 1200,
    depth: 1806,
    streets: [:south, :west],
    driveway: Driveway { side: :south, offset: 720, width: 144 },
  }
}

test "a lot needn't have a street or a driveway, but the clerk has to say so" {
  expect read(typed(["1", "2", "none", "None"])) == Lot { width: 12, depth: 24, streets: [] }
  expect read(typed(["1", "2", each("", ","), "none"])) fails Mistake { field: :streets, .. }
  expect read(typed(["1", "2", "s", ""])) fails Mistake { field: :driveway_side, .. }
}

test "a mistake names the field that it's in" {
  expect read(typed(["0", "150", "s", "none"])) fails Mistake { field: :lot_width, .. }
  expect read(typed(["100", "deep", "s", "none"])) fails Mistake { field: :lot_depth, .. }
  expect read(typed(["100", "150", each("wes", "no", "s none", "é"), "none"])) fails Mistake {
    field: :streets,
    ..,
  }

  expect read(typed(["100", "150", "s w", each("n", "s w"), "0", "12"])) fails Mistake {
    field: :driveway_side,
    ..,
  }

  expect read(typed(["100", "150", "s", "s", "88'1", "12"])) fails Mistake {
    field: :driveway_offset,
    ..,
  }

  expect read(typed(["100", "150", "s", "s", "88", "0"])) fails Mistake {
    field: :driveway_width,
    ..,
  }
}

test "a lot that's opened and accepted is unchanged" (site: Lot) {
  var streets = List<lot.Side>()
  for side in site.streets { streets.push_unique(side) }
  expect read(fill(site)) == Lot { ..site, streets }
}
