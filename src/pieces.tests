import random
import ./fixtures { corner_lot }
import ./limits { sample }
import ./lot { Driveway, Side }
import ./model

const along_south_line = Run {
  east: 0,
  north: 0,
  bearing: 90,
  length: 1200,
  height: 42,
  openness: 0,
}

fn cuts(run: Run) -> List<(Int, Zone)> {
  cut(run, corner_lot, sample).map(piece => (Int(piece.to), judge(run, piece.zones, sample).zone))
}

test "a run along the street is cut at the street corner and on both sides of the driveway" {
  expect cuts(along_south_line) == [
    (360, :street_corner),
    (600, :front_yard),
    (720, :driveway_corner),
    (864, :front_yard),
    (984, :driveway_corner),
    (1200, :front_yard),
  ]
}

test "a run is measured from its own start, whichever way it goes" {
  expect cuts(Run { ..along_south_line, east: 1200, bearing: 0 })
    == [(300, :front_yard), (1200, :whole_lot)]
  expect cuts(Run { ..along_south_line, east: 1200, north: 1200, bearing: 180 })
    == [(900, :whole_lot), (1200, :front_yard)]
}

test "a run on the edge of a zone isn't in it, and one that's an inch nearer is" {
  back_line = Run { ..along_south_line, east: 300, north: 300, length: 900 }
  expect cuts(back_line) == [(900, :whole_lot)]
  expect cuts(Run { ..back_line, north: 299 }) == [(900, :front_yard)]

  long_side = Run { ..along_south_line, north: 360, bearing: 135, length: 500 }
  expect cuts(long_side) == [(500, :front_yard)]
  expect cuts(Run { ..long_side, north: 359 }) == [(500, :street_corner)]
}

test "a slanted run is cut at the nearest inch" {
  // It leaves the corner after 254.6 inches, and both front yards after 424.3.
  expect cuts(Run { ..along_south_line, bearing: 45 })
    == [(255, :street_corner), (424, :front_yard), (1200, :whole_lot)]
}

test "a fence exactly at the allowed height needs no variance, and one an inch higher does" {
  front = Zones { front_yard: true }
  expect judge(along_south_line, front, sample)
    == Verdict { zone: :front_yard, allowed: 42, excess: 0 }
  expect judge(Run { ..along_south_line, height: 43 }, front, sample).excess == 1
  expect judge(Run { ..along_south_line, height: 48, openness: 50 }, front, sample).excess == 0
}

// Returns how many inches were compared, which is all of those that are on the lot.
fn compare_with_shapes(run: Run, site: Lot, village: Limits, all: [(Zone, model.Shape)]) -> Int {
  var compared = 0
  for piece in cut(run, site, village) {
    for inch in piece.from..piece.to {
      spot = model.spot_along(run, F64(inch) + 0.5)
      if not model.is_on_lot(spot, site) { continue }
      expect piece.zones == model.zones_by_shapes(spot, all)
      compared += 1
    }
  }

  compared
}

test "pieces agree with shapes drawn on a plan" (seed: u64) {
  var rng = random.new(seed), compared = 0
  (site, village) = (model.any_lot(edit rng), model.any_limits(edit rng))
  all = model.shapes(site, village)
  for _ in 0..20 {
    run = Run { ..model.any_run(edit rng, site, village), length: 100 }
    compared += compare_with_shapes(run, site, village, all)
  }

  expect compared > 0
}

test "on a tiny lot, the pieces of every run toward a compass point agree with the shapes" {
  set_time_limit(120s)
  streets = Side.all.filter(_ => each(false, true))
  village = Limits { ..sample, front_yard_depth: 2, street_corner_size: 3, driveway_corner_size: 2 }
  for side in streets {
    site = Lot { width: 7, depth: 6, streets, driveway: Driveway { side, offset: 2, width: 2 } }
    all = model.shapes(site, village)
    var compared = 0
    for east in 0..=site.width {
      for north in 0..=site.depth {
        for bearing in 0..360 by 45 {
          run = Run { ..along_south_line, east, north, bearing, length: 9 }
          compared += compare_with_shapes(run, site, village, all)
        }
      }
    }

    expect compared > 1000
  }
}
