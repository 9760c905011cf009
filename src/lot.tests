import ./fixtures { corner_lot, driveway }
import ./limits { sample }

fn Lot.zones_at_inches(self, east: Inches, north: Inches) -> Zones {
  @zones_at(Point { east: ticks(east), north: ticks(north) }, sample)
}

test "each street side has a front yard, which ends just before its back line" {
  expect corner_lot.zones_at_inches(500, each(0, 299)) == Zones { front_yard: true }
  expect corner_lot.zones_at_inches(each(0, 299), 1800) == Zones { front_yard: true }
  expect corner_lot.zones_at_inches(each(300, 1200), each(300, 1800)) == Zones {}
}

test "a street corner is a triangle, without its long side" {
  for (east, north) in [(0, 0), (359, 0), (0, 359), (180, 179)] {
    expect corner_lot.zones_at_inches(Inches(east), Inches(north)).street_corner
  }

  for (east, north) in [(360, 0), (0, 360), (180, 180), (1200, 0), (0, 1800)] {
    expect not corner_lot.zones_at_inches(Inches(east), Inches(north)).street_corner
  }
}

test "streets on opposite sides make no corner, however narrow the lot" {
  narrow = Lot { width: 120, depth: 120, streets: [:north, :south] }
  expect narrow.zones_at_inches(0, 0) == Zones { front_yard: true }
}

test "a driveway has a triangle on each side, and none on itself" {
  expect corner_lot.zones_at_inches(each(601, 720, 864, 983), 0).driveway_corner
  expect corner_lot.zones_at_inches(each(720, 864), 119).driveway_corner
  expect not corner_lot.zones_at_inches(each(600, 721, 863, 984), 0).driveway_corner
  expect not corner_lot.zones_at_inches(each(720, 864), 120).driveway_corner
}

test "a driveway on the east side is measured from the south" {
  east = Lot { ..corner_lot, streets: [:east], driveway: Driveway { ..driveway, side: :east } }
  expect east.zones_at_inches(1200, 700).driveway_corner
  expect not east.zones_at_inches(0, 700).driveway_corner
}

test "a zone whose size is 0 has nothing in it" {
  no_zones = Limits {
    ..sample,
    front_yard_depth: 0,
    street_corner_size: 0,
    driveway_corner_size: 0,
  }

  point = Point { east: each(0, ticks(720)), north: each(0, -1) }
  expect corner_lot.zones_at(point, no_zones) == Zones {}
}

test "a driveway has to fit on a street side" {
  expect driveway_problem(864, 10, [:south], driveway) is none
  expect driveway_problem(863, 2000, [:south], driveway) == :past_the_end
  expect driveway_problem(864, 10, [:north], driveway) == :not_on_a_street
}

test "a driveway has to fit on its own side, however long the others are" {
  side = each(Side.all)
  room = each(863, 864)
  other = each(10, 2000)
  (width, depth) = if side is :north | :south { (room, other) } else { (other, room) }
  problem = driveway_problem(Inches(width), Inches(depth), Side.all, Driveway { ..driveway, side })
  expect (problem is none) == (room == 864)
}
