// One straight run of fence, and where each inch of it lies.
import ./length { Inches, PositiveInches }
import ./limits { Percent }
import ./lot { Lot, Point, ticks, ticks_per_inch }

// Degrees clockwise from north.
pub type Bearing = Int where 0 <= it < 360

// It starts at `east` and `north`, which are measured from the lot's southwest corner.
pub data Run {
  east: Inches,
  north: Inches,
  bearing: Bearing,
  length: PositiveInches,
  height: PositiveInches,
  openness: Percent,
}

const half_inch = ticks_per_inch / 2

// How far half an inch of fence goes along one axis, in ticks.
type HalfStep = Int where -half_inch <= it <= half_inch

// Rounding to ticks makes these exact along a lot line, and equal on both axes at 45 degrees.
const eastward_steps: List<HalfStep> = List.filled_by(360, degrees => eastward_step(degrees))

fn eastward_step(degrees: Int) -> HalfStep {
  exact = F64(degrees).to_radians().sin() * F64(half_inch)
  exact.round().to_int(-half_inch, half_inch) else panic("a sine is from -1 to 1")
}

fn Run.point_after(self, half_inches: Int) -> Point {
  require 0 <= half_inches <= 2 * @length

  Point {
    east: ticks(@east) + half_inches * eastward_steps[@bearing],
    north: ticks(@north) + half_inches * eastward_steps[(@bearing + 90) % 360],
  }
}

// The first inch is number 0.
pub fn Run.middle_of(self, inch: Inches) -> Point {
  require inch < @length

  // Parallel to a lot line, this is exact.
  spec start = (@east * ticks_per_inch, @north * ticks_per_inch)
  spec along = inch * ticks_per_inch + ticks_per_inch / 2
  claim if @bearing == 0 { result.east == start.0 and result.north == start.1 + along }
  claim if @bearing == 90 { result.east == start.0 + along and result.north == start.1 }
  claim if @bearing == 180 { result.east == start.0 and result.north == start.1 - along }
  claim if @bearing == 270 { result.east == start.0 - along and result.north == start.1 }

  @point_after(2 * inch + 1)
}

// The place that's this far along the run, as east and north to the nearest inch.
pub fn Run.place_at(self, distance: Inches) -> (Int, Int) {
  require distance <= @length
  claim if distance == 0 { result == (@east, @north) }
  claim if @bearing == 0 { result == (@east, @north + distance) }
  claim if @bearing == 90 { result == (@east + distance, @north) }
  claim if @bearing == 180 { result == (@east, @north - distance) }
  claim if @bearing == 270 { result == (@east - distance, @north) }

  point = @point_after(2 * distance)
  (nearest_inch(point.east), nearest_inch(point.north))
}

fn nearest_inch(position: lot.Ticks) -> Int { (position + half_inch).floor_div(ticks_per_inch) }

// A lot is a rectangle, so a run is on it if both of its ends are.
pub fn Run.is_on(self, site: Lot) -> Bool {
  claim result == every distance in 0..=@length {
    0 <= @place_at(distance).0 <= site.width and 0 <= @place_at(distance).1 <= site.depth
  }

  (east, north) = @place_at(@length)
  @east <= site.width
    and @north <= site.depth
    and 0 <= east <= site.width
    and 0 <= north <= site.depth
}
