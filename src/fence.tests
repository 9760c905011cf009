const small_lot = Lot { width: 120, depth: 240, streets: [] }

fn run_from(east: Inches, north: Inches, bearing: Bearing, length: PositiveInches) -> Run {
  Run { east, north, bearing, length, height: 48, openness: 0 }
}

test "bearings go clockwise from north" {
  expect run_from(50, 60, 0, 10).place_at(10) == (50, 70)
  expect run_from(50, 60, 90, 10).place_at(10) == (60, 60)
  expect run_from(50, 60, 180, 10).place_at(10) == (50, 50)
  expect run_from(50, 60, 270, 10).place_at(10) == (40, 60)
  expect run_from(50, 60, 30, 100).place_at(100) == (100, 147)
}

test "a run along a lot line never drifts off it" {
  longest = length.max_inches
  last_middle = run_from(0, 0, 90, longest).middle_of(longest - 1)
  expect last_middle == Point { east: ticks(longest) - half_inch, north: 0 }
  expect run_from(longest, 0, 270, longest).middle_of(longest - 1)
    == Point { east: half_inch, north: 0 }
  expect run_from(0, longest, 180, longest).middle_of(longest - 1)
    == Point { east: 0, north: half_inch }
}

test "a run at 45 degrees stays parallel to a corner's long side" {
  middle = run_from(0, 360, 135, 509).middle_of(each(0, 200, 508))
  expect middle.east + middle.north == ticks(360)
}

test "a run may reach a lot line, but not pass it" {
  expect run_from(0, 0, 90, 120).is_on(small_lot)
  expect not run_from(0, 0, 90, 121).is_on(small_lot)
  expect not run_from(0, 0, 0, 241).is_on(small_lot)
  expect not run_from(0, 0, each(180, 270), 1).is_on(small_lot)
  expect not run_from(121, 0, 270, 5).is_on(small_lot)
  expect not run_from(0, 241, 180, 5).is_on(small_lot)
}

test "a slanted run is on the lot if its end is, to the nearest inch" {
  expect run_from(0, 0, 45, 170).is_on(small_lot)
  expect not run_from(0, 0, 45, 171).is_on(small_lot)
}
