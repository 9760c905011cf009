// Phrases that the screen and the application share.
import ./fence { Bearing, Run }
import ./length { Inches }
import ./limits { Zone, Zones }
import ./lot { Lot }

pub table Compass | initials: Str | bearing: Bearing {
  north           | "N"           | 0
  northeast       | "NE"          | 45
  east            | "E"           | 90
  southeast       | "SE"          | 135
  south           | "S"           | 180
  southwest       | "SW"          | 225
  west            | "W"           | 270
  northwest       | "NW"          | 315
}

pub fn heading(bearing: Bearing) -> Text {
  point = Compass.all.first_where(each => each.bearing == bearing) else return "{bearing}°"
  point.initials
}

// The place that's this far along a run, such as 30' E 2'6" N.
pub fn place(run: Run, distance: Inches) -> Text {
  (east, north) = run.place_at(distance)
  "{length.text(Size(east))} E {length.text(Size(north))} N"
}

// Everything is on the whole lot, so that zone isn't named.
pub fn zones(found: Zones) -> Text {
  named = Zone.all.filter(zone => zone is not :whole_lot and found.has(zone))
  if named.is_empty() { "side or rear yard" } else { named.map(zone => zone.title).join(", ") }
}

pub fn streets(site: Lot) -> Text {
  if site.streets.is_empty() { "none" } else { site.streets.map(side => side.name).join(", ") }
}

pub fn driveway(site: Lot) -> Text {
  found = site.driveway else return "none"
  end = if found.side.runs_east_west { "west" } else { "south" }
  "{length.text(found.width)} wide on the {found.side.name} side, "
    + "{length.text(found.offset)} from the {end} lot line"
}
