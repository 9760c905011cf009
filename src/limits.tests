const everywhere = Zones { front_yard: true, street_corner: true, driveway_corner: true }

test "a fence is open from exactly the village's percentage" {
  expect sample.height(:front_yard, 49) == 42
  expect sample.height(:front_yard, 50) == 48
}

test "a corner is stricter than the front yard around it" {
  expect sample.strictest(Zones {}, 0) == :whole_lot
  expect sample.strictest(Zones { front_yard: true }, 0) == :front_yard
  expect sample.strictest(Zones { front_yard: true, street_corner: true }, 0) == :street_corner
}

test "any zone can be the strictest, once the limits are edited" {
  low = Heights { solid: 12, open: 12 }
  expect Limits { ..sample, whole_lot: low }.strictest(everywhere, 0) == :whole_lot
  expect Limits { ..sample, front_yard: low }.strictest(everywhere, 0) == :front_yard
  expect Limits { ..sample, street_corner: low }.strictest(everywhere, 0) == :street_corner
  expect Limits { ..sample, driveway_corner: low }.strictest(everywhere, 0) == :driveway_corner
}

test "the strictest zone can depend on openness" {
  edited = Limits { ..sample, front_yard: Heights { solid: 24, open: 48 } }
  zones = Zones { front_yard: true, street_corner: true }
  expect edited.strictest(zones, 0) == :front_yard
  expect edited.strictest(zones, 80) == :street_corner
}

test "a tie names the more specific zone" {
  level = Limits { ..sample, front_yard: sample.whole_lot }
  expect level.strictest(Zones { front_yard: true }, 0) == :front_yard
}
