// The table of runs and the table of pieces: what they say, and how they fit.
import random
import system { FakeDisk, FakeEnv }
import /src/fence { Run }
import /src/length
import /src/limits { LimitsInUse }
import /src/lot { Driveway, Lot }
import /src/model { Job, feet }
import /src/office
import /src/pieces
import ./helpers/clerk { Counter, counter_with_elm, screen_after }
import ./helpers/reading { no_variance, rows }
import ./helpers/typing {
  along_the_street, choose_run, done, elm_lot, escape, set_height, typed_lot, typed_run, up,
  up_the_east_side,
}

with Env = FakeEnv.new(), Fs, Disk, FileInfo, FileControl = FakeDisk.new()

test "a run is shown piece by piece, with the excess of each" {
  screen = screen_after([elm_lot, along_the_street])
  expect Set.of(rows(screen)).has_all(Set.of<Text>([
    `0' 30' 30' 2'6" 1' street corner`,
    `30' 50' 20' 3'6" ok front yard`,
    `50' 60' 10' 2'6" 1' driveway corner`,
    `60' 72' 12' 3'6" ok front yard`,
    `72' 82' 10' 2'6" 1' driveway corner`,
    `82' 100' 18' 3'6" ok front yard`,
    "A variance is needed for 3 stretches, 50' in all.",
  ]))
}

test "the next run carries on from the last, and the arrows choose which is shown" {
  keys: List<Str> = [elm_lot, along_the_street, up_the_east_side]
  expect screen_after(keys).contains("Run 2: 100' E 0' N to 100' E 150' N")
  expect screen_after(keys + [up]).contains("Run 1: 0' E 0' N to 100' E 0' N")
}

test "lowering a run to exactly the limit clears it" {
  expect screen_after([elm_lot, along_the_street, set_height("31in")]).contains("3 stretches")
  expect screen_after([elm_lot, along_the_street, set_height("30in")])
    .contains("No variance is needed")
}

test "a height limit of 0 allows no fence, and a zone whose size is 0 makes no cut" {
  var counter = counter_with_elm()
  to_street_corner_size = "v" + "\r".repeat(6)
  expect counter.press("{to_street_corner_size}\r0{done}").contains("3 stretches, 50' in all")
  draft = counter.state.draft_text() else panic("Elm has a run")
  expect draft.contains(`Stretch 1: 30' of run 1, 3'6" too high`)
  expect draft.contains("where the street corner limit is 0'")

  screen = counter.press("{to_street_corner_size}0{done}")
  expect screen.contains("2 stretches, 20' in all")
  expect rows(screen).has(`0' 50' 50' 3'6" ok front yard`)
}

test "a fence up the driveway's edge is in its corner, and a gate across it isn't" {
  var counter = counter_with_elm()
  edge = counter.press("e60\r0\rN\r10\r3'6\r0\r")
  expect edge.contains("1 stretch, 10' in all")
  expect rows(edge).has(`0' 10' 10' 2'6" 1' driveway corner`)

  expect counter.press("e60\r0\rE\r12\r3'6\r0\r").contains(no_variance)
  gate = counter.press(set_height("4"))
  expect gate.contains("1 stretch, 12' in all") and rows(gate).has(`0' 12' 12' 3'6" 6" front yard`)
}

test "a run is deleted only after y" {
  two_runs = elm_lot + along_the_street + up_the_east_side
  expect screen_after([two_runs, "d"]).contains("Delete run 2?")
  expect screen_after([two_runs, "d", each("n", escape)]).contains("4 stretches")
  expect screen_after([two_runs, "dy"]).contains("3 stretches")
  expect screen_after([two_runs, up, "dy"]).contains("1 stretch, 25' in all")
  expect screen_after([two_runs, "dydy"]).contains("Press a to add")
}

test "no keys or clicks leave a run selected that isn't there" (choices: List<u8>) {
  var counter = Counter.start()
  _ = counter.press(elm_lot + along_the_street + up_the_east_side)
  for choice in choices.first_items(60) {
    events = counter.session.active_events()
    counter.session.send_event(events[choice % events.size])
    _ = counter.press("")
    expect counter.state.selected < max(counter.state.run_count(), 1)
  }
}

// Chooses each run in turn, and compares what's shown with what a survey finds.
fn Counter.check_screens(edit self, job: Job) {
  expect @state.run_count() == job.runs.size
  run_figures = job.runs.map(run => {
    verdict = if job.survey(run).any(part => part.excess > 0) { "variance" } else { "ok" }
    " {feet(run.length)} {feet(run.height)} {run.openness}% {verdict}"
  })

  for index, run in job.runs {
    shown = rows(@press(choose_run(index)))
    parts = job.survey(run)
    heading =
      shown.find("From To Length Limit Excess Strictest zone") else panic("there's no table")
    expect shown[heading - 1].contains(
      "Run {index + 1}: {model.place(run, 0)} to {model.place(run, run.length)} "
    )
    for at, part in parts {
      excess = if part.excess > 0 { feet(part.excess) } else { "ok" }
      span = "{feet(part.from)} {feet(part.to)} {feet(part.to - part.from)}"
      expect shown[heading + 1 + at] == "{span} {feet(part.limit)} {excess} {part.strictest}"
    }

    expect shown[heading + 1 + parts.size].starts_with("╰")
    expect shown.has(job.summary())

    // The table of runs scrolls, but it always has the chosen one.
    expect shown[..heading].any(row => row.starts_with("{index + 1} "))
    for row in shown[..heading] {
      number = row.cut(' ').0.to_int() else continue
      expect row.contains(run_figures[number - 1])
    }
  }
}

test "the screen shows what a survey finds, as runs are added, edited and deleted" (seed: u64) {
  set_time_limit(120s)
  var job = model.any_job(seed), rng = random.new(seed), counter = Counter.start()
  counter.enter(job)
  counter.check_screens(job)

  edited = rng.below(job.runs.size)
  job.runs[edited] = model.any_run(edit rng, job.site, job.village)
  _ = counter.press(choose_run(edited) + "e" + typed_run(job.runs[edited]))
  deleted = rng.below(job.runs.size)
  _ = job.runs.remove(deleted)
  _ = counter.press(choose_run(deleted) + "dy")
  counter.check_screens(job)
}

test "a run that's cut at four triangles and two front yards fits, among many others" {
  run = Run { east: 0, north: 12, bearing: 90, length: 1200, height: 43, openness: 0 }
  driveway = Driveway { side: :south, offset: 540, width: 120 }
  job = Job {
    site: Lot { width: 1200, depth: 900, streets: [:south, :west, :east], driveway },
    village: limits.Limits { ..limits.sample, front_yard_depth: 6 },
    runs: List.filled_by(12, at => Run { ..run, north: 12 + at }),
  }

  expect job.survey(run).size == 9
  var counter = Counter.start()
  counter.enter(job)
  counter.check_screens(job)
}

// The columns at which the first five words of a line end, inside its left border.
fn word_ends(line: Str) -> List<Int> {
  cells = line.char_list()
  var ends = List<Int>()
  for at in 2..cells.size {
    if cells[at - 1] != ' ' and cells[at] == ' ' and ends.size < 5 { ends.push(at) }
  }

  ends
}

// Returns the rows of the table of pieces, having checked that each figure ends under its heading.
fn lined_up_rows(screen: Str) -> List<Text> {
  (lines, shown) = (screen.lines(), rows(screen))
  heading = shown.find_where(row => row.starts_with("From To Length Limit Excess "))
    else panic("there's no table")
  end = shown.find_last_where(row => row.starts_with("╰")) else panic("the table has no end")
  for line in lines[heading + 1..end] { expect word_ends(line) == word_ends(lines[heading]) }
  shown[heading + 1..end]
}

test "a long run's figures are under their headings, and its zones aren't cut off" {
  screen = screen_after(["l2000\r1500\rS W\rS\r1200'10\r12'1\r", "a0\r0\rE\r2000\r13'5\r0\r"])
  shown = lined_up_rows(screen)
  expect shown.size == 6 and not screen.contains("…")
  expect shown[2] == `1190'10" 1200'10" 10' 2'6" 10'11" driveway`
}

test "nine pieces fit, even if the run's ends are too long for the table's title" {
  screen = screen_after([
    "v50\r99'10\r0\r1'2\r99'10\r0\r1001'10\r10'11\r0\r1001'10\r10'11\r0\r",
    "l9999'11\r99999\rn w e\rn\r5000\r12\r",
    "a1'1\r99997'10\re\r9998'10\r99'10\r0\r".repeat(10),
  ])

  expect lined_up_rows(screen).size == 9 and not screen.contains("…")
  expect rows(screen).has(`1'1" E 99997'10" N to 9999'11" E 99997'10" N`)
  expect rows(screen).any(row => row.starts_with(`10 E 9998'10" 99'10" 0% variance`))
}

// Its feet have at most this many digits. Half the time, it takes all the room that it can to
// write.
fn any_length(edit rng: random.Rng, digits: Size) -> Int {
  if rng.below(2) == 0 { return 12 * (10.pow(digits) - rng.below(80)) - 1 }
  1 + rng.below(12 * 10.pow(rng.below(digits + 1)) - 1)
}

// Five digits of feet, and then inches, can come to more than the longest length.
fn any_side(edit rng: random.Rng) -> Int { min(any_length(edit rng, 5), length.max_inches) }

// One run under 10,000 feet that ends in a street corner, with heights under 100 feet.
fn any_long_job(seed: u64) -> Job {
  var rng = random.new(seed)
  span = any_length(edit rng, 4)
  (width, depth) = (max(span, any_side(edit rng)), any_side(edit rng))
  heights = List.filled_by(4, _ => limits.Heights { solid: any_length(edit rng, 2), open: 0 })
  driveway = Driveway { side: :north, offset: width - 1 - rng.below(span), width: 1 }
  Job {
    site: Lot { width, depth, streets: [:north, :east], driveway },
    village: limits.Limits {
      ..limits.sample,
      whole_lot: heights[0],
      front_yard: heights[1],
      street_corner: heights[2],
      driveway_corner: heights[3],
    },
    runs: [
      Run {
        east: width - span,
        north: depth,
        bearing: 90,
        length: span,
        height: any_length(edit rng, 2),
        openness: 0,
      },
    ],
  }
}

test "under 10,000 feet, columns line up, and every figure and word is whole" (seed: u64) {
  set_time_limit(120s)
  job = any_long_job(seed)
  run = job.runs[0]
  office.save_limits(job.village, LimitsInUse.samples())
  var counter = Counter.start()
  screen = counter.press(typed_lot(job.site) + "a" + typed_run(run))
  shown = lined_up_rows(screen)
  expect not screen.contains("…")
  expect screen.contains("{model.place(run, 0)} to {model.place(run, run.length)}")
  expect rows(screen).any(row => row.starts_with("1 E {feet(run.length)} {feet(run.height)} 0% "))

  // A survey of so many inches would be slow, so this takes the pieces from the plan.
  proposal = counter.state.proposal else panic("the lot was entered")
  expect shown.size == proposal.runs[0].pieces.size
  for at, piece in proposal.runs[0].pieces {
    verdict = pieces.judge(run, piece.zones, job.village)
    span = "{feet(piece.from)} {feet(piece.to)} {feet(piece.to - piece.from)}"
    excess = if verdict.excess > 0 { feet(verdict.excess) } else { "ok" }
    zone = shown[at].strip_prefix("{span} {feet(verdict.allowed)} {excess} ")
      else panic("a figure is wrong in {shown[at]}")
    expect "{verdict.zone.title} ".starts_with("{zone} ")
  }
}
