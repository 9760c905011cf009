import ./fixtures { plan_for, village_limits }
import ./lot { Driveway }
import ./model

fn drawn(proposal: Plan, columns: Int, rows: Int) -> Text {
  var frame = Frame.new((columns, rows))
  draw(edit frame, proposal, 0)
  frame.text()
}

test "the sketch shows the zones, the streets and what's too high" {
  driveway = Driveway { side: :south, offset: 720, width: 144 }
  var proposal =
    Plan.new(Lot { width: 1200, depth: 1200, streets: [:south, :west], driveway }, village_limits)
  proposal.put_run(0, Run {
    east: 1200,
    north: 0,
    bearing: 0,
    length: 1200,
    height: 72,
    openness: 0,
  })

  proposal.put_run(1, Run {
    east: 1200,
    north: 1200,
    bearing: 270,
    length: 1200,
    height: 72,
    openness: 0,
  })

  expect drawn(proposal, 23, 16) == """

    #xxxxxx━━━━2━━━━━━━━━━
    #░░░░░···············┃
    #░░░░░···············┃
    #░░░░░···············┃
    #░░░░░···············┃
    #░░░░░···············1
    #░░░░░···············┃
    #░░░░░···············x
    #▒▒░░░░░░░░░░░░░░░░░░x
    #▒▒▒▒░░░░░░░░░░░░░░░░x
    #▒▒▒▒▒▒░░░░░▒▒░░▒▒░░░x
     ############DDD######
    ░ front yard  ▒ corner
    D driveway    # street
    x too high
    """
}

test "any lot can be drawn in any space" (site: Lot, columns: u8, rows: u8) {
  var proposal = Plan.new(site, village_limits)
  proposal.put_run(0, Run {
    east: site.width,
    north: site.depth,
    bearing: 225,
    length: 1,
    height: 99,
    openness: 0,
  })

  expect drawn(proposal, columns, rows).lines().size <= rows
}

test "a gate that's too high isn't hidden by its number" {
  var proposal = Plan.new(Lot { width: 1200, depth: 1800, streets: [:south] }, village_limits)
  proposal.put_run(0, Run {
    east: 528,
    north: 120,
    bearing: 90,
    length: 36,
    height: 72,
    openness: 0,
  })

  (map, _legend) = drawn(proposal, 23, 16).cut_text("front yard")
  expect map.contains("x") and map.contains("1")
}

test "every stretch that's too high shows on the map" (seed: u64) {
  job = model.any_job(seed)
  proposal = plan_for(job)
  (columns, rows) = each((23, 16), (9, 9), (4, 7))
  grid = Grid.fit(job.site, columns, rows - legend.size) else panic("there's room for a map")
  cells = drawn(proposal, columns, rows).lines().map(line => line.char_list())
  for run in job.runs {
    for part in job.survey(run).filter(part => part.excess > 0) {
      places =
        List.filled_by(part.to - part.from + 1, at => grid.cell_along(run, Inches(part.from + at)))
      expect places.any(((column, row)) => cells[row + 1][column + 1] == 'x')
    }
  }
}
