import sim
import system { FakeDisk, FakeEnv }
import tasks
import ./limits { sample }
import ./samples { draft_for }

with Env = FakeEnv.new(), Fs, Disk, FileInfo, FileControl = FakeDisk.new()

test "limits read back as they were saved" (village: Limits) {
  save_limits(village, none)
  expect load_limits() == village
}

test "a power cut while limits are saved leaves the old ones or the new" {
  edited = Limits { ..sample, open_from: 65 }
  save_limits(sample, none)
  simulate(() => sim.with_crashes(() => save_limits(edited, sample) catch _ {}))
  Disk.restart(Sim.below(9))
  expect load_limits() == sample or load_limits() == edited
}

test "of counters that edit the limits at the same time, one succeeds and the rest are told" {
  save_limits(sample, none)
  edits = [60, 70, 80].map(open_from => Limits { ..sample, open_from })
  were_saved = tasks.map(edits, edited => {
    save_limits(edited, sample) catch ChangedElsewhere(_) { return false }
    true
  })

  expect were_saved.count(was_saved => was_saved) == 1
  expect load_limits() == were_saved.find(true).map(at => edits[at])
}

// Saves a new application for this resident, and returns where its text is.
fn save_for(name: Str) -> Text {
  saved = save_application(draft_for(name), none)
  _ = write_text(saved)
  text_path(saved.id)
}

fn is_text_for(path: Str, name: Str) -> Bool { Fs.files[path].contains("Applicant: {name}\n") }

test "applications are numbered from the highest that's there" {
  expect save_for("first") == "fence-applications/application-1.txt"
  Fs.files["fence-applications/application-9.txt"] = copy "ninth".bytes
  Fs.files["fence-applications/notes.txt"] = []
  Fs.files["fence-applications/application-202701071530.txt"] = []
  expect save_for("tenth") == "fence-applications/application-10.txt"
  expect is_text_for("fence-applications/application-1.txt", "first")
}

test "moving a text away doesn't free its number" {
  _ = Fs.files.swap_remove(save_for("Ann"))
  expect save_for("Bob") == "fence-applications/application-2.txt"
}

// The simulated clock starts on 2027-03-01, just after 09:00 UTC.
test "a text is dated by the office's own time zone" {
  (time_zone, date) = each(("UTC", "2027-03-01"), ("HST10", "2027-02-28"))
  Env.vars["TZ"] = time_zone
  expect Fs.files[save_for("Ann")].starts_with(
    "APPLICATION FOR A FENCE VARIANCE (DRAFT)\nApplication 1, revision 1, saved {date}\n\n"
  )
}

test "nothing is saved under a date that can't be worked out" {
  Env.vars["TZ"] = "Nowhere/Special"
  expect save_for("Ann") fails zone.UnknownZone { .. }
  expect Fs.files.is_empty()
}

fn save_at_the_same_time(faults: [sim.FaultKind]) {
  names: List<Text> = ["Ann", "Bob", "Cy"]
  simulate(only: faults, () => {
    paths = tasks.map(names, name => some(save_for(name)) catch _ { none })
    for at, path in paths {
      if path is some(saved) { expect is_text_for(saved, names[at]) }
    }
  })
}

test "counters that save at the same time each get a file of their own" {
  save_at_the_same_time(sim.FaultKind.all)
}

// That has more faults than one test is given runs for, so these divide them by kind.
test "they do so when the disk fails" { save_at_the_same_time([:error]) }
test "they do so when the disk is slow" { save_at_the_same_time([:slow]) }

test "they do so when a call is lost or late" {
  save_at_the_same_time([:lost_request, :late_request])
}

test "they do so when a reply is lost" { save_at_the_same_time([:lost_reply]) }
test "they do so when the disk is out of reach" { save_at_the_same_time([:outage]) }

test "what's reported as saved is there after a power cut" {
  edited = Limits { ..sample, open_from: 65 }
  save_limits(sample, none)
  save_limits(edited, sample)
  path = save_for("Ann")
  Disk.restart(each(0..9))
  expect load_limits() == edited and is_text_for(path, "Ann")
}

test "a limits file that's damaged while the program runs isn't overwritten" {
  Fs.files["fence-limits.json"] = copy "six feet".bytes
  expect save_limits(sample, each(none, some(sample))) fails _
  expect Fs.files["fence-limits.json"] == "six feet"
}

const first_record = "fence-records/application-1.record"
const second_record = "fence-records/application-1-rev-2.record"

// Returns the second.
fn save_two_revisions() -> Revision {
  second = save_application(draft_for("Bob"), save_application(draft_for("Ann"), none))
  _ = write_text(second)
  second
}

test "a record that's cut short or has any byte changed doesn't open" {
  set_time_limit(120s)
  second = save_two_revisions()
  expect load_application(1) == second
  intact = copy Fs.files[second_record]
  for at in 0..intact.size {
    Fs.files[second_record] = copy intact[..at]
    expect load_application(1) fails Unopenable.damaged(Id { number: 1, revision: 2 })
    Fs.files[second_record] = concat([intact[..at], [intact[at] ^ 1], intact[at + 1..]])
    expect load_application(1) fails Unopenable.damaged(Id { number: 1, revision: 2 })
  }
}

test "an earlier revision never stands in for the latest" {
  _ = save_two_revisions()
  match each(1, 2, 3) {
    1 => _ = Fs.files.swap_remove(second_record)
    2 => Fs.files[second_record] = copy Fs.files[first_record]
    else => Fs.denied = [second_record]
  }

  expect load_application(1) fails Unopenable.damaged(Id { number: 1, revision: 2 })
  expect save_for("Cy") == "fence-applications/application-2.txt"
}

test "damage to an earlier revision doesn't stop the latest" {
  second = save_two_revisions()
  Fs.files[first_record] = []
  expect load_application(1) == second
}

test "nothing follows a revision whose record is damaged, has gone or is someone else's" {
  second = save_two_revisions()
  match each(1, 2, 3) {
    1 => Fs.files[second_record] = []
    2 => Fs.files.clear()
    else => {
      Fs.files.clear()
      _ = save_application(draft_for("Di"), save_application(draft_for("Cy"), none))
    }
  }

  files = copy Fs.files
  expect save_application(draft_for(each("Bob", "Eve")), second) fails _
  expect Fs.files == files
}
