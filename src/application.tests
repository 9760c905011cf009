import ./limits { sample }
import ./lot { Driveway, Lot }

const corner_lot = Lot {
  width: 100 * 12,
  depth: 150 * 12,
  streets: [:south, :west],
  driveway: Driveway { side: :south, offset: 60 * 12, width: 12 * 12 },
}

const ann = Applicant { name: "Ann Lee", address: "12 Elm Street" }
const picket = Run { east: 0, north: 0, bearing: 90, length: 480, height: 48, openness: 50 }
const privacy = Run { east: 1200, north: 1800, bearing: 180, length: 1566, height: 72, openness: 0 }

fn plan_with(runs: [Run]) -> Plan {
  var proposal = Plan.new(corner_lot, sample)
  for index, run in runs { proposal.put_run(index, run) }
  proposal
}

test "the application lists each offending stretch and its excess height" {
  expect draft(ann, plan_with([picket, privacy]), false) == """
    APPLICATION FOR A FENCE VARIANCE (DRAFT)

    Applicant: Ann Lee
    Address:   12 Elm Street
    Lot:       100' west to east, 150' south to north
    Streets:   south, west
    Driveway:  12' wide on the south side, 60' from the west lot line

    A variance is needed for 2 stretches, 35'6" in all.

    Places are measured east (E) and north (N) from the lot's southwest corner.

    STRETCHES THAT NEED A VARIANCE

    Stretch 1: 30' of run 1, 1' too high
      From:    0' along the run, at 0' E 0' N
      To:      30' along the run, at 30' E 0' N
      Lies in: front yard, street corner
      Height:  4', where the street corner limit is 3'

    Stretch 2: 5'6" of run 2, 2'6" too high
      From:    125' along the run, at 100' E 25' N
      To:      130'6" along the run, at 100' E 19'6" N
      Lies in: front yard
      Height:  6', where the front yard limit is 3'6"

    THE PROPOSED FENCE

    Run 1: 40' long, 4' high, 50% open (counts as open)
      From 0' E 0' N, heading E, to 40' E 0' N

    Run 2: 130'6" long, 6' high, 0% open (counts as solid)
      From 100' E 150' N, heading S, to 100' E 19'6" N

    THE LIMITS THAT WERE APPLIED

    Zone             Solid   Open    Extent
    whole lot        6'      6'      everywhere
    front yard       3'6"    4'      25' in from each street side
    street corner    2'6"    3'      30' triangle where two streets meet
    driveway corner  2'6"    3'      10' triangle on each side of the driveway
    A fence counts as open if it's at least 50% open.
    Where zones overlap, the strictest limit applies.

    Reason for the request: ________________________________________

    Applicant's signature:  ________________________________________

    Date:                   ________________________________________

    """
}

test "a fence that's within the limits has nothing to apply for" {
  text = draft(ann, plan_with([Run { ..picket, height: 36 }]), false)
  expect text.contains("No variance is needed")
  expect not text.contains("Stretch") and not text.contains("signature")
}

test "every stretch of a run that has several is listed" {
  text = draft(ann, plan_with([Run { ..picket, length: 1200, height: 49 }]), false)
  expect text.lines().filter(line => line.starts_with("Stretch")) == [
    `Stretch 1: 30' of run 1, 1'1" too high`,
    `Stretch 2: 20' of run 1, 1" too high`,
    `Stretch 3: 10' of run 1, 1'1" too high`,
    `Stretch 4: 12' of run 1, 1" too high`,
    `Stretch 5: 10' of run 1, 1'1" too high`,
    `Stretch 6: 18' of run 1, 1" too high`,
  ]
  expect text.contains("6 stretches, 100' in all")
}

test "a slanted run is described by its bearing" {
  text = draft(ann, plan_with([Run { ..picket, bearing: 30 }]), false)
  expect text.contains(`From 0' E 0' N, heading 30°, to 20' E 34'8" N`)
}

test "sample limits are pointed out, and a missing name is left to fill in" {
  text = draft(Applicant {}, plan_with([picket]), true)
  expect text.contains("NOT FOR FILING") and text.contains("Applicant: ____")
}
