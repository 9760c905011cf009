import random { Rng }
import ./fence { Run }
import ./limits { Heights, Limits, Zone, Zones }
import ./lot { Driveway, Lot, Side }

// A second account of the zones, as shapes on a plan. It works in floats, and calls none of the
// code's geometry.
pub type Spot = (F64, F64)

// A shape has all of its edges except the one from its last corner back to its first.
pub type Shape = List<Spot>

// On lots this small, a spot that's so near an edge is on it, and only floats have moved it.
const hair = 0.000_000_001

pub fn spot_along(run: Run, distance: F64) -> Spot {
  angle = F64(run.bearing).to_radians()
  (F64(run.east) + distance * angle.sin(), F64(run.north) + distance * angle.cos())
}

pub fn is_on_lot(spot: Spot, site: Lot) -> Bool {
  -hair < spot.0 < F64(site.width) + hair and -hair < spot.1 < F64(site.depth) + hair
}

fn is_inside(spot: Spot, shape: Shape) -> Bool {
  turns = List.filled_by(shape.size, at => {
    (a, b) = (shape[at], shape[(at + 1) % shape.size])
    (b.0 - a.0) * (spot.1 - a.1) - (b.1 - a.1) * (spot.0 - a.0)
  })

  turns[shape.size - 1].abs() > hair
    and (turns.all(turn => turn > -hair) or turns.all(turn => turn < hair))
}

// The spot that's `along` a side from its west or south end, and `inward` from it.
fn spot_by(site: Lot, side: Side, along: Int, inward: Int) -> Spot {
  match side {
    :south => (F64(along), F64(inward))
    :north => (F64(along), F64(site.depth - inward))
    :west => (F64(inward), F64(along))
    :east => (F64(site.width - inward), F64(along))
  }
}

// A right triangle against a side. It points back along the side if `reach` is negative.
fn triangle(site: Lot, side: Side, along: Int, reach: Int) -> Shape {
  [
    spot_by(site, side, along + reach, 0),
    spot_by(site, side, along, 0),
    spot_by(site, side, along, reach.abs()),
  ]
}

pub fn shapes(site: Lot, village: Limits) -> List<(Zone, Shape)> {
  var all = List<(Zone, Shape)>()
  (depth, corner, beside) =
    (village.front_yard_depth, village.street_corner_size, village.driveway_corner_size)
  for side in site.streets {
    yard = [(0, depth), (0, 0), (1000, 0), (1000, depth)]
    all.push((:front_yard, yard.map(((along, inward)) => spot_by(site, side, along, inward))))
    if side is :north | :south {
      if site.streets.has(:west) { all.push((:street_corner, triangle(site, side, 0, corner))) }
      if site.streets.has(:east) {
        all.push((:street_corner, triangle(site, side, site.width, -corner)))
      }
    }
  }

  if site.driveway is some(drive) {
    all.push((:driveway_corner, triangle(site, drive.side, drive.offset, -beside)))
    all.push((:driveway_corner, triangle(site, drive.side, drive.offset + drive.width, beside)))
  }

  all
}

pub fn zones_by_shapes(spot: Spot, all: [(Zone, Shape)]) -> Zones {
  found = all.filter(((_, shape)) => is_inside(spot, shape)).map(((zone, _)) => zone)
  Zones {
    front_yard: found.has(:front_yard),
    street_corner: found.has(:street_corner),
    driveway_corner: found.has(:driveway_corner),
  }
}

pub fn any_lot(edit rng: Rng) -> Lot {
  (width, depth) = (40 + rng.below(60), 40 + rng.below(60))
  streets = Side.all.filter(_ => rng.below(3) > 0)
  side = rng.choice(streets) else return Lot { width, depth, streets }
  if rng.below(5) == 0 { return Lot { width, depth, streets } }
  driveway_width = 1 + rng.below(10)
  room = (if side is :north | :south { width } else { depth }) - driveway_width
  offset = any_of(edit rng, [0, room], room)
  Lot { width, depth, streets, driveway: Driveway { side, offset, width: driveway_width } }
}

// The heights are close together, so that they often tie with each other and with a run's.
pub fn any_limits(edit rng: Rng) -> Limits {
  Limits {
    front_yard_depth: rng.below(30),
    street_corner_size: rng.below(50),
    driveway_corner_size: rng.below(30),
    open_from: 49 + rng.below(3),
    whole_lot: any_heights(edit rng),
    front_yard: any_heights(edit rng),
    street_corner: any_heights(edit rng),
    driveway_corner: any_heights(edit rng),
  }
}

fn any_heights(edit rng: Rng) -> Heights {
  Heights { solid: 33 + rng.below(6), open: 33 + rng.below(6) }
}

// A run that stays on the lot. Like a real one, it often stands on a lot line or a zone's edge.
pub fn any_run(edit rng: Rng, site: Lot, village: Limits) -> Run {
  loop {
    run = Run {
      east: any_of(edit rng, edges(site.width, site, village), site.width),
      north: any_of(edit rng, edges(site.depth, site, village), site.depth),
      bearing: if rng.below(3) > 0 { 45 * rng.below(8) } else { rng.below(360) },
      length: 1 + rng.below(100),
      height: 33 + rng.below(7),
      openness: 49 + rng.below(3),
    }

    if is_on_lot(spot_along(run, F64(run.length)), site) { return run }
  }
}

// Where lines and edges meet a side that's this long.
fn edges(side: Int, site: Lot, village: Limits) -> List<Int> {
  var found = List<Int>()
  for inward in [0, village.front_yard_depth, village.street_corner_size] {
    found.extend([inward, side - inward])
  }

  if site.driveway is some(drive) {
    for beside in [0, village.driveway_corner_size] {
      found.extend([drive.offset - beside, drive.offset + drive.width + beside])
    }
  }

  found.filter(at => 0 <= at <= side)
}

// Half the time it's one of `likely`, and otherwise it's any number up to `most`.
fn any_of(edit rng: Rng, likely: [Int], most: Int) -> Int {
  if rng.below(2) == 0 { likely[rng.below(likely.size)] } else { rng.below(most + 1) }
}

pub data Job { site: Lot, village: Limits, runs: List<Run> }

pub fn any_job(seed: u64) -> Job {
  var rng = random.new(seed)
  (site, village) = (any_lot(edit rng), any_limits(edit rng))
  var runs = List<Run>()
  for _ in 0..=rng.below(5) {
    // A run may be entered twice, and then has to be listed twice.
    again = if rng.below(6) == 0 { rng.choice(runs) } else { none }
    runs.push(again else any_run(edit rng, site, village))
  }

  Job { site, village, runs }
}

// A piece as a surveyor would find it. `zones` and `strictest` are named as the clerk reads them.
pub data Part { from: Int, to: Int, zones: List<Text>, strictest: Text, limit: Int, excess: Int }

pub fn Job.survey(self, run: Run) -> List<Part> {
  all = shapes(@site, @village)
  var parts = List<Part>()
  for inch in 0..run.length {
    part = @survey_inch(run, inch, zones_by_shapes(spot_along(run, F64(inch) + 0.5), all))
    if parts.last()?.zones == part.zones { parts[parts.size - 1].to += 1 } else { parts.push(part) }
  }

  parts
}

fn Job.survey_inch(self, run: Run, inch: Int, found: Zones) -> Part {
  var zones = List<Text>(), strictest = "whole lot", limit = @limit_of(run, @village.whole_lot)
  for (is_in, name, heights) in [
    (found.front_yard, "front yard", @village.front_yard),
    (found.street_corner, "street corner", @village.street_corner),
    (found.driveway_corner, "driveway corner", @village.driveway_corner),
  ] {
    if not is_in { continue }
    zones.push(name)
    if @limit_of(run, heights) <= limit { (strictest, limit) = (name, @limit_of(run, heights)) }
  }

  Part { from: inch, to: inch + 1, zones, strictest, limit, excess: max(run.height - limit, 0) }
}

fn Job.limit_of(self, run: Run, heights: Heights) -> Int {
  if run.openness < @village.open_from { heights.solid } else { heights.open }
}

pub fn Job.summary(self) -> Text {
  too_high = @runs.flat_map(run => @survey(run)).filter(part => part.excess > 0)
  total = feet(too_high.sum(part => part.to - part.from))
  match too_high.size {
    0 => "No variance is needed: the whole fence is within the limits."
    1 => "A variance is needed for 1 stretch, {total} in all."
    else => "A variance is needed for {too_high.size} stretches, {total} in all."
  }
}

pub fn feet(inches: Int) -> Text {
  var text = ""
  if inches >= 12 or inches == 0 { text.add("{inches / 12}'") }
  if inches % 12 > 0 { text.add("{inches % 12}\"") }
  text
}

pub fn place(run: Run, distance: Int) -> Text {
  (east, north) = spot_along(run, F64(distance))
  "{feet(nearest(east))} E {feet(nearest(north))} N"
}

fn nearest(inches: F64) -> Int {
  (inches + hair).round().to_int() else panic("it's on the lot")
}
