// Cuts a run wherever its zones change, and judges each piece.
import ./fence { Run }
import ./length { Inches }
import ./limits { Limits, Zone, Zones }
import ./lot { Lot }

// A part of a run that's in the same zones throughout. `from` and `to` are measured along the run.
pub data Piece { from: Inches, to: Inches, zones: Zones } where from < to

pub fn Piece.length(self) -> Inches { @to - @from }

// `excess` is 0 unless the fence is higher than `allowed`, which is the limit of `zone`.
pub data Verdict { zone: Zone, allowed: Inches, excess: Inches }

pub fn Verdict.needs_variance(self) -> Bool { @excess > 0 }

pub fn zones_of_inch(run: Run, inch: Inches, site: Lot, village: Limits) -> Zones {
  require inch < run.length
  spec middle = run.middle_of(inch)
  claim result.front_yard == site.front_yard_has(middle, village.front_yard_depth)
  claim result.street_corner == site.street_corner_has(middle, village.street_corner_size)
  claim result.driveway_corner == site.driveway_corner_has(middle, village.driveway_corner_size)

  site.zones_at(run.middle_of(inch), village)
}

pub fn cut(run: Run, site: Lot, village: Limits) -> List<Piece> {
  // The pieces add up to the entered length, and each inch is in exactly one of them.
  claim result.sum(piece => piece.to - piece.from) == run.length
  claim every inch in 0..run.length { result.count(piece => piece.from <= inch < piece.to) == 1 }

  // They're in order, and there's a cut wherever the zones change, and nowhere else.
  claim every at in 1..result.size {
    result[at - 1].to == result[at].from and result[at - 1].zones != result[at].zones
  }

  claim every piece in result {
    piece.to <= run.length and every inch in piece.from..piece.to {
      zones_of_inch(run, inch, site, village) == piece.zones
    }
  }

  var pieces = List<Piece>(), from: Inches = 0, zones = zones_of_inch(run, 0, site, village)
  for inch in 1..run.length {
    next_zones = zones_of_inch(run, inch, site, village)
    if next_zones != zones {
      pieces.push(Piece { from, to: inch, zones })
      (from, zones) = (inch, next_zones)
    }
  }

  pieces.push(Piece { from, to: run.length, zones })
  pieces
}

pub fn judge(run: Run, zones: Zones, village: Limits) -> Verdict {
  // A variance is needed just if the fence is higher than one of its zones allows.
  claim result.needs_variance() == any zone: Zone {
    zones.has(zone) and run.height > village.height(zone, run.openness)
  }

  // Lowering the fence by its excess would satisfy every zone, and no less would.
  claim every zone: Zone {
    if zones.has(zone) {
      run.height - result.excess <= village.height(zone, run.openness)
    }
  }

  claim zones.has(result.zone) and result.allowed == village.height(result.zone, run.openness)
  claim if result.needs_variance() { run.height - result.excess == result.allowed }

  zone = village.strictest(zones, run.openness)
  allowed = village.height(zone, run.openness)
  Verdict { zone, allowed, excess: max(run.height - allowed, 0) }
}
