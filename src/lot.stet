// A rectangular lot, and where its zones lie. Places are measured east from its west lot line and
// north from its south lot line.
import ./length { Inches, PositiveInches }
import ./limits { Limits, Zones }

// A slanted run passes between whole inches, so a Point is measured in much finer ticks.
pub const ticks_per_inch = 1_000_000_000

// This has room for the far end of a run that leaves the lot.
const max_ticks = 2 * length.max_inches * ticks_per_inch
pub type Ticks = Int where -max_ticks <= it <= max_ticks

pub data Point { east: Ticks, north: Ticks }

pub table Side | runs_east_west: Bool {
  north        | true
  east         | false
  south        | true
  west         | false
}

// `offset` is how far its nearer edge is from the west or south end of its side.
pub data Driveway { side: Side, offset: Inches, width: PositiveInches }

// `width` is from west to east, and `depth` is from south to north.
pub data Lot {
  width: PositiveInches,
  depth: PositiveInches,
  streets: List<Side>,
  driveway: Driveway? = none,
} where driveway_problem(width, depth, streets, driveway) is none

pub table DrivewayProblem | message: Str {
  not_on_a_street         | "The driveway has to be on a street side."
  past_the_end            | "The driveway goes past the end of its side."
}

pub fn driveway_problem(
  width: Inches,
  depth: Inches,
  streets: [Side],
  driveway: Driveway?,
) -> DrivewayProblem? {
  Driveway { side, offset, width: driveway_width } = try driveway
  if not streets.has(side) { return :not_on_a_street }
  side_length = if side.runs_east_west { width } else { depth }
  if offset + driveway_width > side_length { :past_the_end } else { none }
}

pub fn Lot.zones_at(self, point: Point, limits: Limits) -> Zones {
  claim result.front_yard == @front_yard_has(point, limits.front_yard_depth)
  claim result.street_corner == @street_corner_has(point, limits.street_corner_size)
  claim result.driveway_corner == @driveway_corner_has(point, limits.driveway_corner_size)

  Zones {
    front_yard: @is_in_front_yard(point, limits.front_yard_depth),
    street_corner: @is_in_street_corner(point, limits.street_corner_size),
    driveway_corner: @is_in_driveway_corner(point, limits.driveway_corner_size),
  }
}

// These say where the zones lie, a side and a corner at a time. They share no helper with the code
// below, so that one slip can't change both.

// How far a point is from the north, east, south and west lot lines. Just past a line is on it.
spec fn Lot.margins(self, point: Point) -> (Int, Int, Int, Int) {
  (
    max(@depth * ticks_per_inch - point.north, 0),
    max(@width * ticks_per_inch - point.east, 0),
    max(point.north, 0),
    max(point.east, 0),
  )
}

// A right triangle has its two short sides, and not its long one.
spec fn triangle_has(along: Int, inward: Int, size: Inches) -> Bool {
  along >= 0 and inward >= 0 and along + inward < size * ticks_per_inch
}

pub spec fn Lot.front_yard_has(self, point: Point, depth: Inches) -> Bool {
  (north, east, south, west) = @margins(point)
  back_line = depth * ticks_per_inch
  (@streets.has(:north) and north < back_line)
    or (@streets.has(:east) and east < back_line)
    or (@streets.has(:south) and south < back_line)
    or (@streets.has(:west) and west < back_line)
}

pub spec fn Lot.street_corner_has(self, point: Point, size: Inches) -> Bool {
  (north, east, south, west) = @margins(point)
  (@streets.has(:north) and @streets.has(:east) and triangle_has(north, east, size))
    or (@streets.has(:south) and @streets.has(:east) and triangle_has(south, east, size))
    or (@streets.has(:south) and @streets.has(:west) and triangle_has(south, west, size))
    or (@streets.has(:north) and @streets.has(:west) and triangle_has(north, west, size))
}

pub spec fn Lot.driveway_corner_has(self, point: Point, size: Inches) -> Bool {
  driveway = @driveway else return false
  (north, east, south, west) = @margins(point)
  (along, inward) = match driveway.side {
    :north => (point.east, north)
    :east => (point.north, east)
    :south => (point.east, south)
    :west => (point.north, west)
  }

  triangle_has(driveway.offset * ticks_per_inch - along, inward, size)
    or triangle_has(along - (driveway.offset + driveway.width) * ticks_per_inch, inward, size)
}

fn Lot.is_in_front_yard(self, point: Point, depth: Inches) -> Bool {
  @streets.any(street => @distance_from(street, point) < ticks(depth))
}

fn Lot.is_in_street_corner(self, point: Point, size: Inches) -> Bool {
  @streets.any(first => @streets.any(second => {
    first.runs_east_west
      and not second.runs_east_west
      and @distance_from(first, point) + @distance_from(second, point) < ticks(size)
  }))
}

fn Lot.is_in_driveway_corner(self, point: Point, size: Inches) -> Bool {
  driveway = @driveway else return false
  along = if driveway.side.runs_east_west { point.east } else { point.north }
  near_edge = ticks(driveway.offset)
  far_edge = near_edge + ticks(driveway.width)

  // This is negative on the driveway itself, which lies between its two triangles.
  beside = max(near_edge - along, along - far_edge)
  beside >= 0 and beside + @distance_from(driveway.side, point) < ticks(size)
}

// A slanted run may end a fraction of an inch past a lot line, and then counts as being on it.
fn Lot.distance_from(self, side: Side, point: Point) -> Int {
  inward = match side {
    :north => ticks(@depth) - point.north
    :east => ticks(@width) - point.east
    :south => point.north
    :west => point.east
  }

  max(inward, 0)
}

pub fn ticks(inches: Inches) -> Ticks { inches * ticks_per_inch }
