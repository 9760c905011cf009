// Taking back changes with u.
import random
import system { FakeDisk, FakeEnv }
import /src/fence { Run }
import /src/limits
import /src/lot { Lot }
import /src/model { Job }
import ./helpers/clerk { Counter, counter_with_elm, screen_after }
import ./helpers/reading {
  changed_since_first, first_text, no_variance, quit_question, rows, second_text, whose_question,
}
import ./helpers/typing {
  along_the_street, choose_run, ctrl_c, done, elm, elm_lot, escape, lower_front_yard, oak,
  our_limits, set_height, typed_limits, typed_lot, typed_run, up, up_the_east_side,
}

with Env = FakeEnv.new(), Fs, Disk, FileInfo, FileControl = FakeDisk.new()

// The rows that have the lot, the tables, the map and the summary, while the help takes two.
fn fence_rows(screen: Str) -> Text { screen.lines()[1..21].join("\n") }

test "u takes back an edit, and the key help has all twelve commands" {
  var counter = counter_with_elm()
  before = counter.press("")
  expect counter.press(set_height("2'6")).contains(no_variance)
  screen = counter.press("u")
  expect counter.height() == 42 and fence_rows(screen) == fence_rows(before)
  expect screen.lines()[20..] == [
    "A variance is needed for 3 stretches, 50' in all.",
    "Undone: edited run 1",
    "r name  l lot  a add  e edit  d delete  p draft  u undo  v limits  o open  n new",
    "s save  q quit",
  ]
}

test "a deleted run comes back in its place, and is chosen" {
  var counter = counter_with_elm()
  before = counter.press(up_the_east_side + "a100\r150\rW\r100\r6\r0\r" + up)
  expect before.contains("5 stretches, 100' in all")
  expect counter.press("dy").contains("4 stretches, 75' in all")
  screen = counter.press(each("", up) + "u")
  expect screen.contains("Undone: deleted run 2") and fence_rows(screen) == fence_rows(before)
  expect screen.contains("Run 2: 100' E 0' N to 100' E 150' N")
  expect rows(screen).has("2 N 150' 6' 0% variance") and rows(screen).has("3 W 100' 6' 0% variance")
}

test "each further u takes back the change before" {
  var counter = counter_with_elm()
  expect counter.press("r\r14 Elm Street\rl\r\rS{done}" + up_the_east_side)
    .contains("3 stretches, 45' in all")
  expect counter.press("u").contains("2 stretches, 20' in all.\nUndone: added run 2\n")
  expect counter.press("U").contains("3 stretches, 50' in all.\nUndone: lot\n")
  expect counter.state.applicant.address == "14 Elm Street"
  expect counter.press("u").contains("Undone: resident\n")
  expect counter.state.applicant.address == "12 Elm Street"
}

test "what alters nothing isn't a change, and u is a command only on the form's own screen" {
  var counter = counter_with_elm()
  _ = counter.press(set_height("2'6") + "e{done}l{done}r{done}dun")
  expect counter.press("l90{done}").contains("off the lot")
  _ = counter.press(escape)
  _ = counter.press("ru")
  expect counter.answers()[0] == "u"
  _ = counter.press(escape)
  expect counter.press("ou").contains("Find: u")
  _ = counter.press(escape)
  draft = counter.press("p")
  expect counter.press("u") == draft
  _ = counter.press(escape)
  _ = counter.press(ctrl_c + "un")
  expect counter.height() == 30
  expect counter.press("u").contains("Undone: edited run 1") and counter.height() == 42
}

test "the key help shows u just when there's something to undo" {
  var counter = Counter.start()
  for keys in ["rAnn{done}", elm_lot, along_the_street, "uu"] {
    expect counter.press(keys).contains("u undo")
  }

  expect not counter.press("u").contains("u undo")
  expect counter.press("u") == screen_after(["u"]) and counter.press("").contains("Nothing to undo")
  expect not screen_after([each("", our_limits, elm + "p", elm + "r")]).contains("u undo")
}

test "what was undone is said until the next change, and not with the draft" {
  var counter = counter_with_elm()
  expect counter.press(up_the_east_side + "u{up}").contains("Undone")
  expect not counter.press("p").contains("Undone")
  _ = counter.press(escape)
  expect not counter.press(each("rAnn{done}", "dy", "s", "ny")).contains("Undone")
}

test "an undo hides no warning about the limits or a refused save" {
  var counter = counter_with_elm()
  _ = counter.press("s" + set_height("2'6"))
  _ = Counter.start().press(lower_front_yard)
  _ = counter.wait(1s)
  screen = counter.press("u")
  expect screen.contains("6 stretches, 100' in all.\nUndone: edited run 1  {changed_since_first}")
  expect screen.contains("NEW LIMITS") and counter.state.has_unsaved_work()

  _ = Counter.start().press("o\rs")
  expect counter.press("s" + set_height("2") + "u")
    .contains("Undone: edited run 1  NOT SAVED: revision 2 has been saved")
}

test "taking back the only change since a save leaves the form saved" {
  var counter = counter_with_elm()
  expect counter.press("s" + set_height("2'6") + "u").contains("Undone: edited run 1")
  files = copy Fs.files
  if each(false, true) {
    expect counter.press("s").contains("\nAlready saved as {first_text}\n")
  }

  _ = counter.press("q")
  expect counter.session.has_quit() and Fs.files == files
}

test "taking back a change that was saved makes the next revision" {
  var counter = counter_with_elm()
  _ = counter.press("s" + set_height("2'6") + "s")
  files = copy Fs.files
  expect counter.press("u").starts_with("Fence Variance Application 1, revision 2 ")
  expect counter.height() == 42 and Fs.files == files
  expect counter.press("p").contains("Not yet saved")
  _ = counter.press(escape)
  expect counter.press("q").contains(quit_question)

  path = "fence-applications/application-1-rev-3.txt"
  expect counter.press("ns").contains("Saved as {path}")
  expect Fs.files[path].contains("3 stretches, 50' in all")
  expect Fs.files[path].contains(
    "Changed: fence\nBefore: No variance is needed: the whole fence is within the limits.\n"
  )
  expect Fs.files[first_text] == files[first_text] and Fs.files[second_text] == files[second_text]
}

test "a saved form that's taken back to blank keeps its number, and is unsaved" {
  var counter = counter_with_elm()
  screen = counter.press("suuu")
  expect screen.starts_with("Fence Variance Application 1, revision 1\n")
  expect screen.contains("Undone: resident\n") and counter.state.proposal is none
  expect counter.press(each("q", "n", ctrl_c)).contains("This form isn't saved.")
  expect counter.press("n" + elm + "s").contains("Already saved as {first_text}")
}

test "a new form and an opened one have nothing to undo" {
  var counter = counter_with_elm()
  expect counter.press("snu").contains("Nothing to undo")
  expect counter.state.proposal is none and counter.state.applicant.name == ""

  opened = counter.press(each("o\r", oak + "o\ry"))
  expect counter.press("u").contains("Nothing to undo")
  expect rows(counter.press("e\r\r\r\r\r50\r")).has(`1 E 100' 3'6" 50% variance`)
  expect rows(counter.press("u")).has(`1 E 100' 3'6" 0% variance`)
  screen = counter.press("u")
  expect screen.lines()[22] == "Nothing to undo" and screen.lines()[..22] == opened.lines()[..22]
  expect screen.contains("Application 1, revision 1") and not counter.state.has_unsaved_work()
}

test "an application that can't be opened leaves the changes to undo" {
  var counter = counter_with_elm()
  _ = counter.press("s" + set_height("2'6") + "o\r")
  Fs.files["fence-records/application-1.record"] = []
  expect counter.press("y").contains("NOT OPENED")
  _ = counter.press(escape)
  expect counter.press("u").contains("Undone: edited run 1") and counter.height() == 42
}

// What the clerk has entered, and which run is chosen.
type Entered { name: Text = "", site: Lot, runs: List<Run> = [], chosen: Int = 0 }

// Makes any change, which may alter nothing. Returns its keys, and its name after "Undone".
fn Entered.change(edit self, edit rng: random.Rng, village: limits.Limits) -> (Text, Text) {
  run = model.any_run(edit rng, @site, village)
  number = @chosen + 1
  match rng.below(if @runs.is_empty() { 3 } else { 5 }) {
    0 => {
      @name = if rng.below(2) == 0 { "Ann" } else { "Bob" }
      ("r{@name}{done}", "resident")
    }
    1 => {
      @site = Lot { ..@site, width: @site.width + rng.below(2) }
      (typed_lot(@site), "lot")
    }
    2 => {
      @chosen = @runs.size
      @runs.push(run)
      ("a" + typed_run(run), "added run {@runs.size}")
    }
    3 => {
      if rng.below(3) > 0 { @runs[@chosen] = run }
      ("e" + typed_run(@runs[@chosen]), "edited run {number}")
    }
    else => {
      _ = @runs.remove(@chosen)
      @chosen = min(@chosen, max(@runs.size - 1, 0))
      ("dy", "deleted run {number}")
    }
  }
}

fn Entered.figures(self) -> (Text, Lot, List<Run>) { (@name, @site, @runs) }

test "among any changes, saves and edits of the limits, u goes back one change" (seed: u64) {
  set_time_limit(120s)
  var rng = random.new(seed), village = model.any_limits(edit rng), counter = Counter.start()
  var now = Entered { site: model.any_lot(edit rng) }, earlier = List<(Entered, Text)>()
  var saved: ((Text, Lot, List<Run>), limits.Limits)? = none
  _ = counter.press(typed_limits(village) + typed_lot(now.site))
  for _ in 0..16 {
    match rng.below(10) {
      0 => {
        village = model.any_limits(edit rng)
        _ = counter.press(typed_limits(village))
      }
      1 | 2 if not now.runs.is_empty() => {
        now.chosen = rng.below(now.runs.size)
        is_renamed = saved is some(((name, _, _), _)) and name != now.name
        expect counter.press(choose_run(now.chosen) + "s").contains(whose_question) == is_renamed
        if is_renamed { _ = counter.press("k") }
        saved = (now.figures(), village)
      }
      3..=5 if earlier.pop() is some((before, change)) => {
        files = copy Fs.files
        screen = counter.press("u")
        now = before
        expect screen.contains("\nUndone: {change}") and Fs.files == files
        job = Job { site: now.site, village, runs: now.runs }
        if not now.runs.is_empty() { expect screen.contains(job.summary()) }
      }
      else => {
        before = copy now
        (keys, change) = now.change(edit rng, village)
        _ = counter.press(keys)
        if now.figures() != before.figures() { earlier.push((before, change)) }
      }
    }

    proposal = counter.state.proposal else panic("the lot was entered")
    expect now == Entered {
      name: counter.state.applicant.name,
      site: proposal.site,
      runs: proposal.runs.map(entry => entry.run),
      chosen: counter.state.selected,
    }

    expect counter.state.has_unsaved_work() == (saved != (now.figures(), village))
  }

  expect counter.press("u".repeat(earlier.size + 1)).contains("Undone: lot")
  expect counter.press("u").contains("Nothing to undo")
}
