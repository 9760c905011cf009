import ./fixtures { corner_lot, plan_for, village_limits }
import ./limits { Heights, LimitsInUse }
import ./model { Job, feet }

const stamp = "Not yet saved"
const ann = Applicant { name: "Ann Lee", address: "12 Elm Street" }
const picket = Run { east: 0, north: 0, bearing: 90, length: 480, height: 48, openness: 50 }
const privacy = Run { east: 1200, north: 1800, bearing: 180, length: 1566, height: 72, openness: 0 }

// Ann's application for this fence on the corner lot.
fn draft_of(runs: [Run]) -> Text { draft(stamp, ann, Plan.of(corner_lot, runs, village_limits)) }

test "the application lists each offending stretch and its excess height" {
  expect draft_of([picket, privacy]) == """
    APPLICATION FOR A FENCE VARIANCE (DRAFT)
    Not yet saved

    Applicant: Ann Lee
    Address:   12 Elm Street
    Lot:       100' west to east, 150' south to north
    Streets:   south, west
    Driveway:  12' wide on the south side, 60' from the west lot line

    A variance is needed for 2 stretches, 35'6" in all.

    Places are measured east (E) and north (N) from the lot's southwest corner.

    STRETCHES THAT NEED A VARIANCE

    Stretch 1: 30' of run 1, 1' too high
      From:    0' along the run, at 0' E 0' N
      To:      30' along the run, at 30' E 0' N
      Lies in: front yard, street corner
      Height:  4', where the street corner limit is 3'

    Stretch 2: 5'6" of run 2, 2'6" too high
      From:    125' along the run, at 100' E 25' N
      To:      130'6" along the run, at 100' E 19'6" N
      Lies in: front yard
      Height:  6', where the front yard limit is 3'6"

    THE PROPOSED FENCE

    Run 1: 40' long, 4' high, 50% open (counts as open)
      From 0' E 0' N, heading E, to 40' E 0' N

    Run 2: 130'6" long, 6' high, 0% open (counts as solid)
      From 100' E 150' N, heading S, to 100' E 19'6" N

    THE LIMITS THAT WERE APPLIED

    Zone             Solid   Open    Extent
    whole lot        6'      6'      everywhere
    front yard       3'6"    4'      25' in from each street side
    street corner    2'6"    3'      30' triangle where two streets meet
    driveway corner  2'6"    3'      10' triangle on each side of the driveway
    A fence counts as open if it's at least 50% open.
    Where zones overlap, the strictest limit applies.

    Reason for the request: ________________________________________

    Applicant's signature:  ________________________________________

    Date:                   ________________________________________

    """
}

test "a fence that's within the limits has nothing to apply for" {
  text = draft_of([Run { ..picket, height: 36 }])
  expect text.contains("No variance is needed")
  expect not text.contains("Stretch") and not text.contains("signature")
}

test "every stretch of a run that has several is listed" {
  text = draft_of([Run { ..picket, length: 1200, height: 49 }])
  expect text.lines().filter(line => line.starts_with("Stretch")) == [
    `Stretch 1: 30' of run 1, 1'1" too high`,
    `Stretch 2: 20' of run 1, 1" too high`,
    `Stretch 3: 10' of run 1, 1'1" too high`,
    `Stretch 4: 12' of run 1, 1" too high`,
    `Stretch 5: 10' of run 1, 1'1" too high`,
    `Stretch 6: 18' of run 1, 1" too high`,
  ]
  expect text.contains("6 stretches, 100' in all")
}

test "a slanted run is described by its bearing" {
  text = draft_of([Run { ..picket, bearing: 30 }])
  expect text.contains(`From 0' E 0' N, heading 30°, to 20' E 34'8" N`)
}

test "sample limits are pointed out, and a missing name is left to fill in" {
  text = draft(stamp, Applicant {}, Plan.of(corner_lot, [picket], LimitsInUse.samples()))
  expect text.contains("NOT FOR FILING") and text.contains("Applicant: ____")
}

// The paragraphs that the application should have for its stretches.
fn surveyed_stretches(job: Job) -> List<Text> {
  var paragraphs = List<Text>()
  for index, run in job.runs {
    for part in job.survey(run).filter(part => part.excess > 0) {
      zones = if part.zones.is_empty() { "side or rear yard" } else { part.zones.join(", ") }
      paragraphs.push("""
        Stretch {paragraphs.size + 1}: {feet(part.to - part.from)} of run {index + 1}, {feet(part.excess)} too high
          From:    {feet(part.from)} along the run, at {model.place(run, part.from)}
          To:      {feet(part.to)} along the run, at {model.place(run, part.to)}
          Lies in: {zones}
          Height:  {feet(run.height)}, where the {part.strictest} limit is {feet(part.limit)}
        """)
    }
  }

  paragraphs
}

test "the application says what a survey of the fence finds" (seed: u64) {
  job = model.any_job(seed)
  proposal = plan_for(job)
  text = draft(stamp, ann, proposal)
  paragraphs = text.split_text("\n\n").map(paragraph => Text(paragraph))

  stretches = surveyed_stretches(job)
  expect paragraphs.filter(each => each.starts_with("Stretch")) == stretches
  expect paragraphs.filter(each => each.contains("variance is needed")) == [job.summary()]
  expect text.contains("Applicant's signature") == not stretches.is_empty()

  described = paragraphs.filter(each => each.starts_with("Run "))
  expect described.size == job.runs.size
  for index, run in job.runs {
    kind = if run.openness < job.village.open_from { "solid" } else { "open" }
    expect described[index].starts_with("""
      Run {index + 1}: {feet(run.length)} long, {feet(run.height)} high, {run.openness}% open (counts as {kind})
        From {model.place(run, 0)}, heading
      """)
    expect described[index].ends_with(", to {model.place(run, run.length)}")
  }
}

test "the application gives each of the limits that were applied" {
  village = Limits {
    front_yard_depth: 1,
    street_corner_size: 2,
    driveway_corner_size: 3,
    open_from: 4,
    whole_lot: Heights { solid: 5, open: 6 },
    front_yard: Heights { solid: 7, open: 8 },
    street_corner: Heights { solid: 9, open: 10 },
    driveway_corner: Heights { solid: 11, open: 12 },
  }

  expect draft(stamp, ann, Plan.new(corner_lot, LimitsInUse.village(village))).contains("""
    whole lot        5"      6"      everywhere
    front yard       7"      8"      1" in from each street side
    street corner    9"      10"     2" triangle where two streets meet
    driveway corner  11"     1'      3" triangle on each side of the driveway
    A fence counts as open if it's at least 4% open.
    """)
}
