import sim
import system { FakeDisk, FakeEnv }
import tasks
import ./finder
import ./fixtures { form_for, village_limits }
import ./limits { sample }

with Env = FakeEnv.new(), Fs, Disk, FileInfo, FileControl = FakeDisk.new()

test "limits read back as they were saved" (village: Limits) {
  save_limits(village, LimitsInUse.samples())
  expect load_limits() == village
}

test "a power cut while limits are saved leaves the old ones or the new" {
  edited = Limits { ..sample, open_from: 65 }
  save_limits(sample, LimitsInUse.samples())
  simulate(() => sim.with_crashes(() => save_limits(edited, village_limits) catch _ {}))
  Disk.restart(Sim.below(9))
  expect load_limits() == sample or load_limits() == edited
}

test "of counters that edit the limits at the same time, one succeeds and the rest are told" {
  save_limits(sample, LimitsInUse.samples())
  edits = [60, 70, 80].map(open_from => Limits { ..sample, open_from })
  were_saved = tasks.map(edits, edited => {
    save_limits(edited, village_limits) catch ChangedElsewhere(_) { return false }
    true
  })

  expect were_saved.count(was_saved => was_saved) == 1
  expect load_limits() == were_saved.find(true).map(at => edits[at])
}

// Saves a new application for this resident, and returns where its text is.
fn save_for(name: Str) -> Text {
  saved = save_application(form_for(name), none)
  _ = write_text(saved)
  text_path(saved.id)
}

fn is_text_for(path: Str, name: Str) -> Bool { Fs.files[path].contains("Applicant: {name}\n") }

test "applications are numbered from the highest that's there" {
  expect save_for("first") == "fence-applications/application-1.txt"
  Fs.files["fence-applications/application-9.txt"] = copy "ninth".bytes
  Fs.files["fence-applications/notes.txt"] = []
  Fs.files["fence-applications/application-202701071530.txt"] = []
  expect save_for("tenth") == "fence-applications/application-10.txt"
  expect is_text_for("fence-applications/application-1.txt", "first")
}

test "moving a text away doesn't free its number" {
  _ = Fs.files.swap_remove(save_for("Ann"))
  expect save_for("Bob") == "fence-applications/application-2.txt"
}

// The simulated clock starts on 2027-03-01, just after 09:00 UTC.
test "a text is dated by the office's own time zone" {
  (time_zone, date) = each(("UTC", "2027-03-01"), ("HST10", "2027-02-28"))
  Env.vars["TZ"] = time_zone
  expect Fs.files[save_for("Ann")].starts_with(
    "APPLICATION FOR A FENCE VARIANCE (DRAFT)\nApplication 1, revision 1, saved {date}\n\n"
  )
}

test "nothing is saved under a date that can't be worked out" {
  Env.vars["TZ"] = "Nowhere/Special"
  expect save_for("Ann") fails zone.UnknownZone { .. }
  expect Fs.files.is_empty()
}

fn save_at_the_same_time(faults: [sim.FaultKind]) {
  names: List<Text> = ["Ann", "Bob", "Cy"]
  simulate(only: faults, () => {
    paths = tasks.map(names, name => some(save_for(name)) catch _ { none })
    for at, path in paths {
      if path is some(saved) { expect is_text_for(saved, names[at]) }
    }
  })
}

test "counters that save at the same time each get a file of their own" {
  save_at_the_same_time(sim.FaultKind.all)
}

// That has more faults than one test is given runs for, so these divide them by kind.
test "simultaneous saves each get their own file when the disk fails" {
  save_at_the_same_time([:error])
}

test "simultaneous saves each get their own file when the disk is slow" {
  save_at_the_same_time([:slow])
}

test "simultaneous saves each get their own file when a call is lost or late" {
  save_at_the_same_time([:lost_request, :late_request])
}

test "simultaneous saves each get their own file when a reply is lost" {
  save_at_the_same_time([:lost_reply])
}

test "simultaneous saves each get their own file when the disk is out of reach" {
  save_at_the_same_time([:outage])
}

test "what's reported as saved is there after a power cut" {
  edited = Limits { ..sample, open_from: 65 }
  save_limits(sample, LimitsInUse.samples())
  save_limits(edited, village_limits)
  path = save_for("Ann")
  Disk.restart(each(0..9))
  expect load_limits() == edited and is_text_for(path, "Ann")
}

test "a limits file that's damaged while the program runs isn't overwritten" {
  Fs.files["fence-limits.json"] = copy "six feet".bytes
  expect save_limits(sample, each(LimitsInUse.samples(), village_limits)) fails _
  expect Fs.files["fence-limits.json"] == "six feet"
}

test "a record reads back as it was saved" (saved: Revision) {
  expect decode(encode(saved)) == saved
}

const first_record = "fence-records/application-1.record"
const second_record = "fence-records/application-1-rev-2.record"

// Returns the second.
fn save_two_revisions() -> Revision {
  second = save_application(form_for("Bob"), save_application(form_for("Ann"), none))
  _ = write_text(second)
  second
}

test "a text from before the samples were mentioned is written again as it was" {
  var under_samples = form_for("Ann")
  under_samples.proposal.set_limits(LimitsInUse.samples())
  first = save_application(under_samples, none)
  var second = form_for("Ann").revision_after(first, today())
  second.text = second.text.replace(", which used sample limits", "")
  expect add_record(second) and not second.text.contains("sample")
  expect write_text(save_application(form_for("Ann"), load_application(1))) == :written
  expect Fs.files[text_path(second.id)] == second.text
}

test "a record that's cut short or has any byte changed doesn't open" {
  set_time_limit(120s)
  second = save_two_revisions()
  expect load_application(1) == second
  intact = copy Fs.files[second_record]
  for at in 0..intact.size {
    Fs.files[second_record] = copy intact[..at]
    expect load_application(1) fails Unopenable.damaged(Id { number: 1, revision: 2 })
    Fs.files[second_record] = concat([intact[..at], [intact[at] ^ 1], intact[at + 1..]])
    expect load_application(1) fails Unopenable.damaged(Id { number: 1, revision: 2 })
  }
}

type RecordMishap = removed | overwritten_by_the_first | access_denied

test "an earlier revision never stands in for the latest" {
  _ = save_two_revisions()
  match each(RecordMishap.all) {
    :removed => _ = Fs.files.swap_remove(second_record)
    :overwritten_by_the_first => Fs.files[second_record] = copy Fs.files[first_record]
    :access_denied => Fs.denied = [second_record]
  }

  expect load_application(1) fails Unopenable.damaged(Id { number: 1, revision: 2 })
  expect save_for("Cy") == "fence-applications/application-2.txt"
}

test "damage to an earlier revision doesn't stop the latest" {
  second = save_two_revisions()
  Fs.files[first_record] = []
  expect load_application(1) == second
}

// What can happen to the revision that a form came from.
type BaseMishap = record_emptied | all_removed | number_reused

test "nothing follows a revision whose record is damaged, has gone or is someone else's" {
  second = save_two_revisions()
  match each(BaseMishap.all) {
    :record_emptied => Fs.files[second_record] = []
    :all_removed => Fs.files.clear()
    :number_reused => {
      Fs.files.clear()
      _ = save_application(form_for("Di"), save_application(form_for("Cy"), none))
    }
  }

  files = copy Fs.files
  expect save_application(form_for(each("Bob", "Eve")), second) fails _
  expect Fs.files == files
}

// Saves as a counter does, and returns the revision only if the clerk would be told so.
fn try_to_save(name: Str, base: Revision?) -> Revision? {
  saved = save_application(form_for(name), base) catch _ { return none }
  _ = write_text(saved) catch _ { return none }
  saved
}

// Application 1's revisions, having checked that they have no gap, and that each text is whole.
fn history() -> List<Revision> {
  revisions = List.filled_by(load_application(1).id.revision, at => load_revision(Id {
    number: 1,
    revision: at + 1,
  }))

  for saved in revisions {
    if Fs.files.get(text_path(saved.id)) is some(text) { expect text == saved.text }
  }

  revisions
}

// Each counter opens application 1, adds its letter to the resident's name and saves.
fn revise_at_the_same_time(counters: [Str], faults: [sim.FaultKind]) -> List<Revision> {
  first = save_application(form_for("X"), none)
  outcomes = simulate(only: faults, () => tasks.map(counters, letter => {
    base = load_application(1) catch e {
      // A record that the disk fails to read counts as damaged.
      expect not faults.is_empty() and e is io.Error(_) | Unopenable.damaged(_)
      return none
    }

    try_to_save(base.contents.applicant.name + letter, base)
  }))

  Disk.restart(0)
  revisions = history()
  names = revisions.map(saved => saved.contents.applicant.name)
  expect revisions[0] == first
  for at in 1..names.size { expect names[at][..names[at].size - 1] == names[at - 1] }

  acknowledged = outcomes.filter_map(outcome => outcome)
  for saved in acknowledged { expect revisions.has(saved) }
  acknowledged
}

test "when counters revise at the same time, each revision is made from the one before" {
  acknowledged = revise_at_the_same_time(["a", "b", "c"], [])
  expect acknowledged.size >= 1 and history().size == acknowledged.size + 1
}

test "whatever fails while counters revise at once, each revision is made from the one before" {
  set_time_limit(120s)
  _ = revise_at_the_same_time(["a", "b"], sim.FaultKind.all)
}

test "of two counters that make the very same change at once, one is refused" {
  first = save_application(form_for("Ann"), none)
  outcomes = simulate(only: [], () => tasks.map_index(2, _ => try_to_save("Bob", first)))
  expect outcomes.count(outcome => outcome is not none) == 1 and history().size == 2
}

test "a list that's read during a save shows no damage" {
  first = save_application(form_for("Ann"), none)
  _ = simulate(only: [], () => tasks.map_index(3, counter => match counter {
    0 => expect try_to_save("Bob", first) is not none
    1 => expect try_to_save("Cy", none) is not none
    else => for _ in 0..8 {
      expect finder.list_applications().all(listing => listing.state is :whole(_))
    }
  }))
}

// `outcome` is that of saving Bob after `base`, which is Ann's or else none.
fn check_previous_or_whole(base: Revision?, outcome: Revision?) {
  found = if finder.list_applications().is_empty() { none } else { history().last() }
  if outcome is some(saved) {
    expect found == saved and Fs.files[text_path(saved.id)] == saved.text
  }

  expect found == base
    or found == match base {
      some(previous) => form_for("Bob").revision_after(previous, today())
      none => form_for("Bob").first_revision(1, today())
    }

  // What was left behind doesn't get in the way of the next save.
  expect try_to_save("Bob", found) is some(saved) and Fs.files[text_path(saved.id)] == saved.text
}

fn each_base() -> Revision? {
  if each(false, true) { try_to_save("Ann", none) } else { none }
}

const most_changes = 25

test "a power cut during a save leaves the previous revision or the whole new one" {
  set_time_limit(120s)
  base = each_base()
  changes = each(0..=most_changes)
  Disk.power_loss_after = changes
  outcome = try_to_save("Bob", base)
  if changes == 0 { expect outcome is none }
  if changes == most_changes { expect outcome is not none }
  Disk.restart(each(0..9))
  check_previous_or_whole(base, outcome)
}

test "a disk that fills up during a save leaves the previous revision or the whole new one" {
  base = each_base()
  room = 250 * each(0..=most_changes)
  Fs.free_bytes = room
  outcome = try_to_save("Bob", base)
  if room == 0 { expect outcome is none }
  if room == 250 * most_changes { expect outcome is not none }
  Fs.free_bytes = 1_000_000
  check_previous_or_whole(base, outcome)
}

test "a revision that a failed save left is safe once it has been called saved" {
  first = save_application(form_for("Ann"), none)
  Fs.failing_changes = [each(0..most_changes)]
  _ = try_to_save("Bob", first)
  Fs.failing_changes = []
  found = load_application(1)
  expect try_to_save(found.contents.applicant.name, found) == found
  Disk.restart(each(0..9))
  expect load_application(1) == found
}
