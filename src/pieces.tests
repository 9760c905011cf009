import random
import ./fence { Bearing }
import ./limits { Heights, Percent, sample }
import ./lot { Driveway, Side }

const corner_lot = Lot {
  width: 100 * 12,
  depth: 150 * 12,
  streets: [:south, :west],
  driveway: Driveway { side: :south, offset: 60 * 12, width: 12 * 12 },
}

const along_south_line = Run {
  east: 0,
  north: 0,
  bearing: 90,
  length: 1200,
  height: 42,
  openness: 0,
}

fn cuts(run: Run) -> List<(Int, Zone)> {
  cut(run, corner_lot, sample).map(piece => (Int(piece.to), judge(run, piece.zones, sample).zone))
}

test "a run along the street is cut at the street corner and on both sides of the driveway" {
  expect cuts(along_south_line) == [
    (360, :street_corner),
    (600, :front_yard),
    (720, :driveway_corner),
    (864, :front_yard),
    (984, :driveway_corner),
    (1200, :front_yard),
  ]
}

test "a run is measured from its own start, whichever way it goes" {
  expect cuts(Run { ..along_south_line, east: 1200, bearing: 0 })
    == [(300, :front_yard), (1200, :whole_lot)]
  expect cuts(Run { ..along_south_line, east: 1200, north: 1200, bearing: 180 })
    == [(900, :whole_lot), (1200, :front_yard)]
}

test "a run on the edge of a zone isn't in it, and one that's an inch nearer is" {
  back_line = Run { ..along_south_line, east: 300, north: 300, length: 900 }
  expect cuts(back_line) == [(900, :whole_lot)]
  expect cuts(Run { ..back_line, north: 299 }) == [(900, :front_yard)]

  long_side = Run { ..along_south_line, north: 360, bearing: 135, length: 500 }
  expect cuts(long_side) == [(500, :front_yard)]
  expect cuts(Run { ..long_side, north: 359 }) == [(500, :street_corner)]
}

test "a slanted run is cut at the nearest inch" {
  // It leaves the corner after 254.6 inches, and both front yards after 424.3.
  expect cuts(Run { ..along_south_line, bearing: 45 })
    == [(255, :street_corner), (424, :front_yard), (1200, :whole_lot)]
}

test "a fence exactly at the allowed height needs no variance, and one an inch higher does" {
  front = Zones { front_yard: true }
  expect judge(along_south_line, front, sample)
    == Verdict { zone: :front_yard, allowed: 42, excess: 0 }
  expect judge(Run { ..along_south_line, height: 43 }, front, sample).excess == 1
  expect judge(Run { ..along_south_line, height: 48, openness: 50 }, front, sample).excess == 0
}

// A second account of the zones, as shapes on a plan. It works in floats, and calls none of the
// code's geometry.
type Spot = (F64, F64)
type Shape = List<Spot>

fn is_inside(spot: Spot, shape: Shape) -> Bool {
  turns = List.filled_by(shape.size, at => {
    (a, b) = (shape[at], shape[(at + 1) % shape.size])
    (b.0 - a.0) * (spot.1 - a.1) - (b.1 - a.1) * (spot.0 - a.0)
  })

  turns.all(turn => turn > 0.0) or turns.all(turn => turn < 0.0)
}

// The spot that's `along` a side from its west or south end, and `inward` from it.
fn spot_by(site: Lot, side: Side, along: Int, inward: Int) -> Spot {
  match side {
    :south => (F64(along), F64(inward))
    :north => (F64(along), F64(site.depth - inward))
    :west => (F64(inward), F64(along))
    :east => (F64(site.width - inward), F64(along))
  }
}

// A right triangle against a side. It points back along the side if `reach` is negative.
fn triangle(site: Lot, side: Side, along: Int, reach: Int) -> Shape {
  [
    spot_by(site, side, along, 0),
    spot_by(site, side, along + reach, 0),
    spot_by(site, side, along, reach.abs()),
  ]
}

fn shapes(site: Lot, village: Limits) -> List<(Zone, Shape)> {
  var all = List<(Zone, Shape)>()
  (depth, corner, beside) =
    (village.front_yard_depth, village.street_corner_size, village.driveway_corner_size)
  for side in site.streets {
    yard = [(0, 0), (1000, 0), (1000, depth), (0, depth)]
    all.push((:front_yard, yard.map(((along, inward)) => spot_by(site, side, along, inward))))
    if side is :north | :south {
      if site.streets.has(:west) { all.push((:street_corner, triangle(site, side, 0, corner))) }
      if site.streets.has(:east) {
        all.push((:street_corner, triangle(site, side, site.width, -corner)))
      }
    }
  }

  if site.driveway is some(drive) {
    all.push((:driveway_corner, triangle(site, drive.side, drive.offset, -beside)))
    all.push((:driveway_corner, triangle(site, drive.side, drive.offset + drive.width, beside)))
  }

  all
}

fn zones_by_shapes(spot: Spot, all: [(Zone, Shape)]) -> Zones {
  found = all.filter(((_, shape)) => is_inside(spot, shape)).map(((zone, _)) => zone)
  Zones {
    front_yard: found.has(:front_yard),
    street_corner: found.has(:street_corner),
    driveway_corner: found.has(:driveway_corner),
  }
}

test "pieces agree with shapes drawn on a plan" (seed: u64) {
  var rng = random.new(seed), compared = 0
  (width, depth) = (40 + rng.below(60), 40 + rng.below(60))
  streets = Side.all.filter(_ => rng.below(3) > 0)
  driveway = rng.choice(streets)
    .map(side => Driveway { side, offset: rng.below(30), width: 1 + rng.below(10) })
  site = Lot { width, depth, streets, driveway }
  village = Limits {
    ..sample,
    front_yard_depth: rng.below(30),
    street_corner_size: rng.below(50),
    driveway_corner_size: rng.below(30),
  }

  all = shapes(site, village)
  for _ in 0..10 {
    (east, north) = (1 + rng.below(width - 1), 1 + rng.below(depth - 1))
    bearing = if rng.below(2) == 0 { 45 * rng.below(8) } else { rng.below(360) }
    run = Run { ..along_south_line, east, north, bearing, length: 100 }
    angle = F64(bearing).to_radians()
    for piece in cut(run, site, village) {
      for inch in piece.from..piece.to {
        distance = F64(inch) + 0.5
        (x, y) = (F64(east) + distance * angle.sin(), F64(north) + distance * angle.cos())
        if not (0.0 < x < F64(width) and 0.0 < y < F64(depth)) { continue }

        // Floats can't say which side of an edge a spot on it is, so the tests above cover those.
        expected = zones_by_shapes((x - 0.001, y - 0.0005), all)
        if expected != zones_by_shapes((x + 0.001, y + 0.0005), all) { continue }
        expect piece.zones == expected
        compared += 1
      }
    }
  }

  expect compared > 0
}
