import sim
import system { FakeDisk }
import tasks
import ./limits { sample }

with Fs, Disk, FileInfo, FileControl = FakeDisk.new()

test "limits read back as they were saved" (village: Limits) {
  save_limits(village, none)
  expect load_limits() == village
}

test "a power cut while limits are saved leaves the old ones or the new" {
  edited = Limits { ..sample, open_from: 65 }
  save_limits(sample, none)
  simulate(() => sim.with_crashes(() => save_limits(edited, sample) catch _ {}))
  Disk.restart(Sim.below(9))
  expect load_limits() == sample or load_limits() == edited
}

test "of counters that edit the limits at the same time, one succeeds and the rest are told" {
  save_limits(sample, none)
  edits = [60, 70, 80].map(open_from => Limits { ..sample, open_from })
  were_saved = tasks.map(edits, edited => {
    save_limits(edited, sample) catch ChangedElsewhere(_) { return false }
    true
  })

  expect were_saved.count(was_saved => was_saved) == 1
  expect load_limits() == were_saved.find(true).map(at => edits[at])
}

test "applications are numbered from the highest that's there" {
  expect save_application("first") == "fence-applications/application-1.txt"
  Fs.files["fence-applications/application-9.txt"] = copy "ninth".bytes
  Fs.files["fence-applications/notes.txt"] = []
  expect save_application("tenth") == "fence-applications/application-10.txt"
  expect Fs.files["fence-applications/application-1.txt"] == "first"
}

fn save_at_the_same_time(faults: [sim.FaultKind]) {
  texts: List<Text> = ["Ann", "Bob", "Cy"]
  simulate(only: faults, () => {
    paths = tasks.map(texts, text => some(save_application(text)) catch _ { none })
    for at, path in paths {
      if path is some(saved) { expect Fs.files[saved] == texts[at] }
    }
  })
}

test "counters that save at the same time each get a file of their own" {
  save_at_the_same_time(sim.FaultKind.all)
}

// That has more faults than one test is given runs for, so these divide them by kind.
test "they do so when the disk fails" { save_at_the_same_time([:error]) }
test "they do so when the disk is slow" { save_at_the_same_time([:slow]) }

test "they do so when a call is lost or late" {
  save_at_the_same_time([:lost_request, :late_request])
}

test "they do so when a reply is lost" { save_at_the_same_time([:lost_reply]) }
test "they do so when the disk is out of reach" { save_at_the_same_time([:outage]) }

test "what's reported as saved is there after a power cut" {
  edited = Limits { ..sample, open_from: 65 }
  save_limits(sample, none)
  save_limits(edited, sample)
  path = save_application("Ann")
  Disk.restart(each(0..9))
  expect load_limits() == edited and Fs.files[path] == "Ann"
}

test "a limits file that's damaged while the program runs isn't overwritten" {
  Fs.files["fence-limits.json"] = copy "six feet".bytes
  expect save_limits(sample, each(none, some(sample))) fails _
  expect Fs.files["fence-limits.json"] == "six feet"
}
