import ./fixtures { village_limits }
import ./limits { Heights, sample }

const mid_block = Lot { width: 60 * 12, depth: 100 * 12, streets: [:south] }
const up_west_line = Run { east: 0, north: 0, bearing: 0, length: 1200, height: 72, openness: 0 }

fn plan_with(runs: [Run]) -> Plan { Plan.of(mid_block, runs, village_limits) }

// The start, end and excess of each of a run's stretches.
fn Plan.excesses(self, index: Size) -> List<(Int, Int, Int)> {
  @stretches(index)
    .map(each => (Int(each.piece.from), Int(each.piece.to), Int(each.verdict.excess)))
}

test "only the part of a tall fence that's in the front yard needs a variance" {
  expect plan_with([up_west_line]).excesses(0) == [(0, 300, 30)]
  expect plan_with([Run { ..up_west_line, height: 73 }]).excesses(0)
    == [(0, 300, 31), (300, 1200, 1)]
  expect plan_with([Run { ..up_west_line, height: 42 }]).excesses(0) == []
}

test "runs are checked again when the limits change" {
  var plan = plan_with([up_west_line])
  plan.set_limits(LimitsInUse.village(Limits {
    ..sample,
    front_yard_depth: 120,
    front_yard: Heights { solid: 60, open: 60 },
  }))

  expect plan.excesses(0) == [(0, 120, 12)]
}

test "runs are checked again when the lot changes" {
  var plan = plan_with([up_west_line])
  plan.set_lot(Lot { ..mid_block, streets: [:north] })
  expect plan.excesses(0) == [(900, 1200, 30)]
}

test "a run that leaves the lot is refused, and so is a lot that's too small for its runs" {
  var plan = plan_with([Run { ..up_west_line, length: 10 }, up_west_line])
  expect plan.put_run(2, Run { ..up_west_line, length: 1201 }) fails OffTheLot { run_index: 2 }
  expect plan.set_lot(Lot { ..mid_block, depth: 1199 }) fails OffTheLot { run_index: 1 }
  expect plan.runs.size == 2 and plan.site == mid_block
}

test "replacing or removing a run leaves the others as they were" {
  var plan = plan_with([10, 20, 30].map(height => Run { ..up_west_line, height }))
  plan.put_run(1, Run { ..up_west_line, height: 25 })
  plan.remove_run(0)
  expect plan.runs.map(entry => entry.run.height) == [25, 30]
}
