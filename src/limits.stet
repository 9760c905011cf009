// The village's limits: how large each zone is, and how high a fence may be in it.
import json { Json }
import ./length { Inches }

pub type Percent = Int where 0 <= it <= 100

pub table Zone    | title: Str        | short_title: Str {
  whole_lot       | "whole lot"       | "whole lot"
  front_yard      | "front yard"      | "front yard"
  street_corner   | "street corner"   | "street"
  driveway_corner | "driveway corner" | "driveway"
}

// The zones that one place is in.
pub data Zones {
  front_yard: Bool = false,
  street_corner: Bool = false,
  driveway_corner: Bool = false,
}

pub fn Zones.has(self, zone: Zone) -> Bool {
  claim result
    == (zone is :whole_lot
      or (zone is :front_yard and @front_yard)
      or (zone is :street_corner and @street_corner)
      or (zone is :driveway_corner and @driveway_corner))

  match zone {
    :whole_lot => true
    :front_yard => @front_yard
    :street_corner => @street_corner
    :driveway_corner => @driveway_corner
  }
}

// The greatest heights that a zone allows.
pub data Heights { solid: Inches, open: Inches }

pub data Limits {
  front_yard_depth: Inches,
  // Each clear corner is a right triangle, whose two short sides are this long.
  street_corner_size: Inches,
  driveway_corner_size: Inches,
  open_from: Percent,
  whole_lot: Heights,
  front_yard: Heights,
  street_corner: Heights,
  driveway_corner: Heights,
}

pub Limits is Json { is_saved = true }

// These are typical figures, for use until the clerk has entered the village's own.
pub const sample = Limits {
  front_yard_depth: 25 * 12,
  street_corner_size: 30 * 12,
  driveway_corner_size: 10 * 12,
  open_from: 50,
  whole_lot: Heights { solid: 72, open: 72 },
  front_yard: Heights { solid: 42, open: 48 },
  street_corner: Heights { solid: 30, open: 36 },
  driveway_corner: Heights { solid: 30, open: 36 },
}

// The limits that a fence is judged by, and whose they are. The samples differ from the village's
// limits even if their figures are equal.
pub data LimitsInUse { figures: Limits, are_samples: Bool }

pub fn LimitsInUse.samples() -> LimitsInUse { LimitsInUse { figures: sample, are_samples: true } }

pub fn LimitsInUse.village(figures: Limits) -> LimitsInUse {
  LimitsInUse { figures, are_samples: false }
}

pub fn Limits.heights(self, zone: Zone) -> Heights {
  match zone {
    :whole_lot => @whole_lot
    :front_yard => @front_yard
    :street_corner => @street_corner
    :driveway_corner => @driveway_corner
  }
}

pub fn Limits.is_open(self, openness: Percent) -> Bool { openness >= @open_from }

// The height that one zone allows, for a fence that's this open.
pub fn Limits.height(self, zone: Zone, openness: Percent) -> Inches {
  claim result == match (zone, openness < @open_from) {
    (:whole_lot, true) => @whole_lot.solid
    (:whole_lot, false) => @whole_lot.open
    (:front_yard, true) => @front_yard.solid
    (:front_yard, false) => @front_yard.open
    (:street_corner, true) => @street_corner.solid
    (:street_corner, false) => @street_corner.open
    (:driveway_corner, true) => @driveway_corner.solid
    (:driveway_corner, false) => @driveway_corner.open
  }

  heights = @heights(zone)
  if @is_open(openness) { heights.open } else { heights.solid }
}

// The zone whose limit applies. A tie goes to the later one in Zone, which is the more specific.
pub fn Limits.strictest(self, zones: Zones, openness: Percent) -> Zone {
  claim zones.has(result)
  claim every zone: Zone {
    if zones.has(zone) { @height(result, openness) <= @height(zone, openness) }
  }

  var strictest = Zone.whole_lot
  for zone in Zone.all {
    if zones.has(zone) and @height(zone, openness) <= @height(strictest, openness) {
      strictest = zone
    }
  }

  strictest
}
