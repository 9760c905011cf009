// A lot, its proposed fence and the limits that it's checked against.
import ./fence { Run }
import ./length { Inches }
import ./limits { Limits, LimitsInUse, Zone }
import ./lot { Lot }
import ./pieces { Piece, Verdict, cut, judge, zones_of_inch }

// Cutting a run visits every inch of it, so its pieces are kept.
pub data CutRun { run: Run, pieces: List<Piece> }

pub type Plan {
  pub readonly site: Lot,
  pub readonly limits: LimitsInUse,
  pub readonly runs: List<CutRun>,
}
  // Every run is on the lot, and its pieces are never out of date.
  claim every entry in @runs { entry.run.is_on(@site) }
  claim every entry in @runs { entry.pieces == cut(entry.run, @site, @limits.figures) }

// Runs are numbered from 1 for the clerk, but this index is from 0.
pub data OffTheLot { run_index: Size }

// A piece that's too high.
pub data Stretch { piece: Piece, verdict: Verdict }

// A stretch, and the run that it's part of.
pub data Finding { run_index: Size, run: Run, stretch: Stretch }

pub fn Plan.new(site: Lot, in_use: LimitsInUse) -> Plan {
  claim result.site == site and result.limits == in_use and result.runs.is_empty()

  Plan { site, limits: in_use, runs: [] }
}

pub fn Plan.of(site: Lot, runs: [Run], in_use: LimitsInUse) -> Plan {
  require runs.all(run => run.is_on(site))
  claim result.site == site and result.limits == in_use and result.entered() == runs

  cut_runs = runs.map(run => CutRun { run, pieces: cut(run, site, in_use.figures) })
  Plan { site, limits: in_use, runs: cut_runs }
}

// The runs as the clerk entered them.
pub spec fn Plan.entered(self) -> [Run] { @runs.map(entry => entry.run) }

// Replaces the run at `index`, or adds one if that's just past the last.
pub fn Plan.put_run(edit self, index: Size, run: Run) {
  require index <= @runs.size
  claim fails == not run.is_on(old @site)
  claim if fails { self == old self } else { @runs[index].run == run }

  // Nothing else changes.
  claim @site == old @site and @limits == old @limits
  claim if succeeds { @entered() == with_run((old self).entered(), index, run) }

  if not run.is_on(@site) { fail OffTheLot { run_index: index } }
  entry = CutRun { run, pieces: cut(run, @site, @limits.figures) }
  if index == @runs.size { @runs.push(entry) } else { @runs[index] = entry }
}

pub spec fn with_run(runs: [Run], index: Size, run: Run) -> [Run] {
  if index < runs.size { runs.with_item_at(index, run) } else { runs + [run] }
}

pub fn Plan.remove_run(edit self, index: Size) {
  require index < @runs.size
  claim @entered() == (old self).entered().without(index)
  claim @site == old @site and @limits == old @limits

  _ = @runs.remove(index)
}

pub fn Plan.set_lot(edit self, site: Lot) {
  claim fails == (old @runs).any(entry => not entry.run.is_on(site))
  claim if fails { self == old self } else { @site == site }
  claim @entered() == (old self).entered() and @limits == old @limits

  if @runs.find_where(entry => not entry.run.is_on(site)) is some(run_index) {
    fail OffTheLot { run_index }
  }

  self = Plan { site, limits: @limits, runs: recut(@runs, site, @limits.figures) }
}

pub fn Plan.set_limits(edit self, in_use: LimitsInUse) {
  claim @limits == in_use
  claim @entered() == (old self).entered() and @site == old @site

  if in_use.figures != @limits.figures { @runs = recut(@runs, @site, in_use.figures) }
  @limits = in_use
}

fn recut(runs: [CutRun], site: Lot, village: Limits) -> List<CutRun> {
  runs.map(entry => CutRun { run: entry.run, pieces: cut(entry.run, site, village) })
}

// The stretches of one run that need a variance, in order.
pub fn Plan.stretches(self, index: Size) -> List<Stretch> {
  require index < @runs.size
  spec run = @runs[index].run

  // Each inch that's too high is listed once, and no other is listed at all.
  claim every inch in 0..run.length {
    result.count(stretch => stretch.piece.from <= inch < stretch.piece.to)
      == if is_too_high(run, inch, @site, @limits.figures) { 1 } else { 0 }
  }

  // A stretch is part of the run, and its verdict is right for every inch of it.
  claim every stretch in result {
    stretch.piece.to <= run.length and every inch in stretch.piece.from..stretch.piece.to {
      stretch.verdict
        == judge(run, zones_of_inch(run, inch, @site, @limits.figures), @limits.figures)
    }
  }

  claim every stretch in result { @is_stretch_of(run, stretch) }

  entry = @runs[index]
  var stretches = List<Stretch>()
  for at, piece in entry.pieces {
    invariant every inch in 0..run.length {
      stretches.count(stretch => stretch.piece.from <= inch < stretch.piece.to)
        == if is_too_high(run, inch, @site, @limits.figures) {
          entry.pieces[..at].count(done => done.from <= inch < done.to)
        } else {
          0
        }
    }

    verdict = judge(entry.run, piece.zones, @limits.figures)
    if verdict.needs_variance() { stretches.push(Stretch { piece, verdict }) }
  }

  stretches
}

// The stretches of the whole fence, which are what the application lists.
pub fn Plan.findings(self) -> List<Finding> {
  claim result.is_empty() == not @needs_variance()

  // Each inch of each run that's too high is listed once, and no other is listed at all.
  claim every index, entry in @runs {
    every inch in 0..entry.run.length {
      times_listed(result, index, inch)
        == if is_too_high(entry.run, inch, @site, @limits.figures) { 1 } else { 0 }
    }
  }

  claim every found in result {
    found.run_index < @runs.size
      and found.run == @runs[found.run_index].run
      and @is_stretch_of(found.run, found.stretch)
  }

  var findings = List<Finding>()
  for run_index, entry in @runs {
    invariant every found in findings {
      found.run_index < run_index
        and found.run == @runs[found.run_index].run
        and @is_stretch_of(found.run, found.stretch)
    }

    invariant every index in 0..run_index {
      every inch in 0..@runs[index].run.length {
        times_listed(findings, index, inch)
          == if is_too_high(@runs[index].run, inch, @site, @limits.figures) { 1 } else { 0 }
      }
    }

    stretches = @stretches(run_index)
    more = stretches.map(stretch => Finding { run_index, run: entry.run, stretch })
    prove every inch in 0..entry.run.length {
      times_listed(more, run_index, inch)
          == stretches.count(stretch => stretch.piece.from <= inch < stretch.piece.to)
        and times_listed(findings, run_index, inch) == 0
    }

    findings.append(more)
  }

  prove if findings.first() is some(found) {
    is_too_high(found.run, found.stretch.piece.from, @site, @limits.figures)
  }

  findings
}

spec fn times_listed(findings: [Finding], run_index: Int, inch: Int) -> Int {
  findings.count(found => {
    found.run_index == run_index and found.stretch.piece.from <= inch < found.stretch.piece.to
  })
}

// It's a part of the run that's too high, and its zones and verdict are right for every inch of it.
spec fn Plan.is_stretch_of(self, run: Run, stretch: Stretch) -> Bool {
  Stretch { piece, verdict } = stretch
  piece.to <= run.length
    and verdict == judge(run, piece.zones, @limits.figures)
    and verdict.needs_variance()
    and every inch in piece.from..piece.to {
      piece.zones == zones_of_inch(run, inch, @site, @limits.figures)
    }
}

pub fn Plan.needs_variance(self) -> Bool {
  claim result == any entry in @runs {
    any inch in 0..entry.run.length { is_too_high(entry.run, inch, @site, @limits.figures) }
  }

  for index in 0..@runs.size {
    if not @stretches(index).is_empty() { return true }
  }

  false
}

spec fn is_too_high(run: Run, inch: Inches, site: Lot, village: Limits) -> Bool {
  any zone: Zone {
    zones_of_inch(run, inch, site, village).has(zone)
      and run.height > village.height(zone, run.openness)
  }
}

// The rest are about harm. They're worded from the side of a resident or a neighbor, and don't say
// where a zone lies.

// A resident whose fence is as low as every limit for its kind is never told to apply.
pub proof fn a_low_fence_is_allowed(proposal: Plan) {
  village = proposal.limits.figures

  require every entry in proposal.runs {
    [village.whole_lot, village.front_yard, village.street_corner, village.driveway_corner].all(
      heights => entry.run.height <= for_its_kind(entry.run, village, heights)
    )
  }

  claim not proposal.needs_variance()
}

// There's nowhere on a lot that a fence escapes the whole lot's limit.
pub proof fn a_towering_fence_is_caught(proposal: Plan, index: Size) {
  require index < proposal.runs.size

  (run, village) = (proposal.runs[index].run, proposal.limits.figures)

  require run.height > for_its_kind(run, village, village.whole_lot)

  claim proposal.needs_variance()
}

// A fence can't escape the front yard's limit by standing right on the street's lot line.
pub proof fn a_fence_on_the_street_is_caught(proposal: Plan, index: Size) {
  require index < proposal.runs.size

  (run, site, village) = (proposal.runs[index].run, proposal.site, proposal.limits.figures)

  require village.front_yard_depth > 0
    and run.height > for_its_kind(run, village, village.front_yard)
  require (run.bearing is 90 | 270 and run.north == 0 and site.streets.has(:south))
    or (run.bearing is 90 | 270 and run.north == site.depth and site.streets.has(:north))
    or (run.bearing is 0 | 180 and run.east == 0 and site.streets.has(:west))
    or (run.bearing is 0 | 180 and run.east == site.width and site.streets.has(:east))

  claim every inch in 0..run.length { is_too_high(run, inch, site, village) }
  claim proposal.needs_variance()
}

spec fn for_its_kind(run: Run, village: Limits, heights: limits.Heights) -> Inches {
  if run.openness < village.open_from { heights.solid } else { heights.open }
}
