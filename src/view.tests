// A Session runs the view with no terminal.
import random
import system { FakeDisk, FakeEnv }
import ./fence { Run }
import ./limits
import ./lot { Lot }
import ./model { Job }
import ./office
import ./screen_tests/helpers/clerk { Counter, counter_with_elm, screen_after }
import ./screen_tests/helpers/reading {
  changed_since_first, first_text, no_variance, rows, second_text, whose_question,
}
import ./screen_tests/helpers/typing {
  along_the_street, backspace, choose_run, ctrl_c, done, down, elm, elm_lot, escape,
  fence_at_the_limit, home, left, lower_front_yard, oak, our_limits, page_down, set_height,
  typed_limits, typed_lot, typed_run, up, up_the_east_side,
}

with Env = FakeEnv.new(), Fs, Disk, FileInfo, FileControl = FakeDisk.new()

test "there are no runs to add, edit or apply for before there's a lot" {
  expect screen_after(["aedps"]) == screen_after([""])
}

test "quitting asks first only if there's work that isn't saved" {
  for (keys, has_quit) in [("q", true), ("rAnn\r\rq", false), ("rAnn\r\rqy", true)] {
    var counter = Counter.start()
    _ = counter.press(keys)
    expect counter.session.has_quit() == has_quit
  }

  expect not screen_after([elm_lot, along_the_street, "sq"]).contains("Quit anyway?")
  expect screen_after([elm_lot, along_the_street, "s", up_the_east_side, "q"])
    .contains("Quit anyway?")
  Fs.free_bytes = 0
  expect screen_after([elm_lot, along_the_street, "sq"]).contains("Quit anyway?")
}

test "a new form keeps the limits, and nothing of the last resident's" {
  var counter = Counter.start()
  _ = counter.press(lower_front_yard + "rAnn\r\r" + elm_lot + along_the_street + each("sn", "ny"))
  expect counter.state == App.new(office.load_limits())
}

test "with nothing to undo, the commands fit on one row of 80 columns" {
  expect screen_after([elm_lot, along_the_street, "so\r"]).lines()[22..]
    == ["", "r name l lot a add e edit d delete p draft v limits o open n new s save q quit"]
}

test "a screen of any size can be drawn" (columns: u8, rows: u8) {
  set_time_limit(120s)
  var counter = Counter.start()
  _ = counter.press(elm_lot + along_the_street)
  counter.session.resize((columns, rows))
  for keys in ["", "v", escape, "so", escape, "rAnn{done}", "s", "n", "p", "q"] {
    expect counter.press(keys).lines().size <= rows
  }
}

test "Ctrl-C asks about an unsaved form, and no goes back to a half-typed box" {
  var counter = Counter.start()
  screen = counter.press(fence_at_the_limit + "rAB" + ctrl_c)
  expect not counter.session.has_quit() and screen.contains("This form isn't saved. Quit anyway?")
  _ = counter.press("nC")
  expect counter.answers()[0] == "ABC"
}

// All that a terminal sends for one key: each ASCII code, alone and with Alt, and the named keys.
fn every_keystroke() -> List<Text> {
  codes = List.filled_by(128, code => "{Char(u8(code))}")
  named = List.filled_by(24, number => "{escape}[{number + 1}~")
    + "ABCDFHZ".char_list().map(letter => "{escape}[{letter}")

  // Ctrl-Z only suspends the program, and a Session can't be resumed.
  (codes + codes.map(code => escape + code) + named).filter(key => key != "\x1a")
}

test "no single key loses an unsaved form, wherever the clerk is" {
  set_time_limit(120s)
  var before = Counter.start()
  place = each("", "p", "rAB", "v", "d", "n", "q", "o", "o\r")
  _ = screen_after([elm_lot, along_the_street, "s"])
  _ = before.press(fence_at_the_limit + place)
  for key in every_keystroke() {
    if place is "d" | "n" | "q" | "o\r" and key is "y" | "Y" { continue }
    var counter = copy before
    _ = counter.press(key)
    expect not counter.session.has_quit()

    // An undo takes back the last change, and typing that again restores the whole form.
    if place == "" and key is "u" | "U" { _ = counter.press(along_the_street) }
    expect counter.state.proposal == before.state.proposal
  }
}

test "Ctrl-C asks just if there's something to lose" {
  saved = fence_at_the_limit + "s"
  asks: List<Text> = [
    "rAnn\r\r",
    elm_lot,
    saved + up_the_east_side,
    "l100\r15",
    "v50",
    saved + "e5",
  ]
  ends: List<Text> = ["", "l", "v", "l1{backspace}", saved, saved + "p", saved + "e", saved + "d"]
  keys = each(asks + ends)
  var counter = Counter.start()
  screen = counter.press(keys + ctrl_c)
  expect counter.session.has_quit() == ends.has(keys)
  expect screen.contains(quit_question) == asks.has(keys)
}

test "a Ctrl-C that's answered no makes no difference, whenever it comes" (seed: u64) {
  set_time_limit(120s)
  var rng = random.new(seed), calm = Counter.start()
  _ = calm.press("l9\r9\rs\rnone{done}a0\r0\re\r9\r6\r0\ra\r\rn\r9{done}")
  var interrupted = copy calm
  places: List<Str> = ["", "r", "l", "a", "e", "v", "p", "d", "n", "q", "o"]
  moves: List<Str> = ["4", "x", "\r", done, up, down, left, home, backspace, page_down]
  for step in 0..6 {
    key = if step == 0 { places[rng.below(places.size)] } else { moves[rng.below(moves.size)] }
    screen = calm.press(key)
    expect interrupted.press(key) == screen

    // While it asks, other keys do nothing.
    expect interrupted.press(ctrl_c + moves[rng.below(moves.size)]).contains(quit_question)
    expect interrupted.press(["n", escape][rng.below(2)]) == screen
    expect interrupted.state == calm.state
  }
}

test "the form works with Caps Lock on" {
  var counter = Counter.start()
  expect counter.press(fence_at_the_limit.upper_ascii()).contains(no_variance)
  expect counter.press("D").contains("Delete run 1?")
  expect not counter.press("N").contains("Delete run 1?") and counter.state.run_count() == 1
  expect counter.press("P").contains("(DRAFT)")
  _ = counter.press(escape)
  expect counter.press("S").contains("Saved as")
  expect counter.press("DY").contains("Press a to add")
  expect counter.press("RAnn McKAY{done}").contains("Ann McKAY")
}

test "outside a box, every letter does the same in either case" {
  set_time_limit(120s)
  var before = Counter.start()
  _ = before.press(each("", fence_at_the_limit + up_the_east_side + up))
  _ = before.press(each("", "p", "d", "n", "q", ctrl_c))
  for letter in "abcdefghijklmnopqrstuvwxyz".chars {
    [lower, upper] = ["{letter}", "{letter}".upper_ascii()].map(key => {
      Fs.files.clear()
      var counter = copy before
      screen = counter.press(key)
      (screen, counter.session.has_quit(), counter.state)
    }) else panic("there are two cases")

    expect lower == upper
  }
}

// The rows that have the lot, the tables, the map and the summary, while the help takes two.
fn fence_rows(screen: Str) -> Text { screen.lines()[1..21].join("\n") }

test "u takes back an edit, and the key help has all twelve commands" {
  var counter = counter_with_elm()
  before = counter.press("")
  expect counter.press(set_height("2'6")).contains(no_variance)
  screen = counter.press("u")
  expect counter.height() == 42 and fence_rows(screen) == fence_rows(before)
  expect screen.lines()[20..] == [
    "A variance is needed for 3 stretches, 50' in all.",
    "Undone: edited run 1",
    "r name  l lot  a add  e edit  d delete  p draft  u undo  v limits  o open  n new",
    "s save  q quit",
  ]
}

test "a deleted run comes back in its place, and is chosen" {
  var counter = counter_with_elm()
  before = counter.press(up_the_east_side + "a100\r150\rW\r100\r6\r0\r" + up)
  expect before.contains("5 stretches, 100' in all")
  expect counter.press("dy").contains("4 stretches, 75' in all")
  screen = counter.press(each("", up) + "u")
  expect screen.contains("Undone: deleted run 2") and fence_rows(screen) == fence_rows(before)
  expect screen.contains("Run 2: 100' E 0' N to 100' E 150' N")
  expect rows(screen).has("2 N 150' 6' 0% variance") and rows(screen).has("3 W 100' 6' 0% variance")
}

test "each further u takes back the change before" {
  var counter = counter_with_elm()
  expect counter.press("r\r14 Elm Street\rl\r\rS{done}" + up_the_east_side)
    .contains("3 stretches, 45' in all")
  expect counter.press("u").contains("2 stretches, 20' in all.\nUndone: added run 2\n")
  expect counter.press("U").contains("3 stretches, 50' in all.\nUndone: lot\n")
  expect counter.state.applicant.address == "14 Elm Street"
  expect counter.press("u").contains("Undone: resident\n")
  expect counter.state.applicant.address == "12 Elm Street"
}

test "what alters nothing isn't a change, and u is a command only on the form's own screen" {
  var counter = counter_with_elm()
  _ = counter.press(set_height("2'6") + "e{done}l{done}r{done}dun")
  expect counter.press("l90{done}").contains("off the lot")
  _ = counter.press(escape)
  _ = counter.press("ru")
  expect counter.answers()[0] == "u"
  _ = counter.press(escape)
  expect counter.press("ou").contains("Find: u")
  _ = counter.press(escape)
  draft = counter.press("p")
  expect counter.press("u") == draft
  _ = counter.press(escape)
  _ = counter.press(ctrl_c + "un")
  expect counter.height() == 30
  expect counter.press("u").contains("Undone: edited run 1") and counter.height() == 42
}

test "the key help shows u just when there's something to undo" {
  var counter = Counter.start()
  for keys in ["rAnn{done}", elm_lot, along_the_street, "uu"] {
    expect counter.press(keys).contains("u undo")
  }

  expect not counter.press("u").contains("u undo")
  expect counter.press("u") == screen_after(["u"]) and counter.press("").contains("Nothing to undo")
  expect not screen_after([each("", our_limits, elm + "p", elm + "r")]).contains("u undo")
}

test "what was undone is said until the next change, and not with the draft" {
  var counter = counter_with_elm()
  expect counter.press(up_the_east_side + "u{up}").contains("Undone")
  expect not counter.press("p").contains("Undone")
  _ = counter.press(escape)
  expect not counter.press(each("rAnn{done}", "dy", "s", "ny")).contains("Undone")
}

test "taking back the only change since a save leaves the form saved" {
  var counter = counter_with_elm()
  expect counter.press("s" + set_height("2'6") + "u").contains("Undone: edited run 1")
  files = copy Fs.files
  if each(false, true) {
    expect counter.press("s").contains("\nAlready saved as {first_text}\n")
  }

  _ = counter.press("q")
  expect counter.session.has_quit() and Fs.files == files
}

test "taking back a change that was saved makes the next revision" {
  var counter = counter_with_elm()
  _ = counter.press("s" + set_height("2'6") + "s")
  files = copy Fs.files
  expect counter.press("u").starts_with("Fence Variance Application 1, revision 2 ")
  expect counter.height() == 42 and Fs.files == files
  expect counter.press("p").contains("Not yet saved")
  _ = counter.press(escape)
  expect counter.press("q").contains(quit_question)

  path = "fence-applications/application-1-rev-3.txt"
  expect counter.press("ns").contains("Saved as {path}")
  expect Fs.files[path].contains("3 stretches, 50' in all")
  expect Fs.files[path].contains(
    "Changed: fence\nBefore: No variance is needed: the whole fence is within the limits.\n"
  )
  expect Fs.files[first_text] == files[first_text] and Fs.files[second_text] == files[second_text]
}

test "a new form and an opened one have nothing to undo" {
  var counter = counter_with_elm()
  expect counter.press("snu").contains("Nothing to undo")
  expect counter.state.proposal is none and counter.state.applicant.name == ""

  opened = counter.press(each("o\r", oak + "o\ry"))
  expect counter.press("u").contains("Nothing to undo")
  expect rows(counter.press("e\r\r\r\r\r50\r")).has(`1 E 100' 3'6" 50% variance`)
  expect rows(counter.press("u")).has(`1 E 100' 3'6" 0% variance`)
  screen = counter.press("u")
  expect screen.lines()[22] == "Nothing to undo" and screen.lines()[..22] == opened.lines()[..22]
  expect screen.contains("Application 1, revision 1") and not counter.state.has_unsaved_work()
}

test "an application that can't be opened leaves the changes to undo" {
  var counter = counter_with_elm()
  _ = counter.press("s" + set_height("2'6") + "o\r")
  Fs.files["fence-records/application-1.record"] = []
  expect counter.press("y").contains("NOT OPENED")
  _ = counter.press(escape)
  expect counter.press("u").contains("Undone: edited run 1") and counter.height() == 42
}

test "a saved form that's taken back to blank keeps its number, and is unsaved" {
  var counter = counter_with_elm()
  screen = counter.press("suuu")
  expect screen.starts_with("Fence Variance Application 1, revision 1\n")
  expect screen.contains("Undone: resident\n") and counter.state.proposal is none
  expect counter.press(each("q", "n", ctrl_c)).contains("This form isn't saved.")
  expect counter.press("n" + elm + "s").contains("Already saved as {first_text}")
}

test "an undo hides no warning about the limits or a refused save" {
  var counter = counter_with_elm()
  _ = counter.press("s" + set_height("2'6"))
  _ = Counter.start().press(lower_front_yard)
  _ = counter.wait(1s)
  screen = counter.press("u")
  expect screen.contains("6 stretches, 100' in all.\nUndone: edited run 1  {changed_since_first}")
  expect screen.contains("NEW LIMITS") and counter.state.has_unsaved_work()

  _ = Counter.start().press("o\rs")
  expect counter.press("s" + set_height("2") + "u")
    .contains("Undone: edited run 1  NOT SAVED: revision 2 has been saved")
}

// What the clerk has entered, and which run is chosen.
type Entered { name: Text = "", site: Lot, runs: List<Run> = [], chosen: Int = 0 }

// Makes any change, which may alter nothing. Returns its keys, and its name after "Undone".
fn Entered.change(edit self, edit rng: random.Rng, village: limits.Limits) -> (Text, Text) {
  run = model.any_run(edit rng, @site, village)
  number = @chosen + 1
  match rng.below(if @runs.is_empty() { 3 } else { 5 }) {
    0 => {
      @name = if rng.below(2) == 0 { "Ann" } else { "Bob" }
      ("r{@name}{done}", "resident")
    }
    1 => {
      @site = Lot { ..@site, width: @site.width + rng.below(2) }
      (typed_lot(@site), "lot")
    }
    2 => {
      @chosen = @runs.size
      @runs.push(run)
      ("a" + typed_run(run), "added run {@runs.size}")
    }
    3 => {
      if rng.below(3) > 0 { @runs[@chosen] = run }
      ("e" + typed_run(@runs[@chosen]), "edited run {number}")
    }
    else => {
      _ = @runs.remove(@chosen)
      @chosen = min(@chosen, max(@runs.size - 1, 0))
      ("dy", "deleted run {number}")
    }
  }
}

fn Entered.figures(self) -> (Text, Lot, List<Run>) { (@name, @site, @runs) }

test "among any changes, saves and edits of the limits, u goes back one change" (seed: u64) {
  set_time_limit(120s)
  var rng = random.new(seed), village = model.any_limits(edit rng), counter = Counter.start()
  var now = Entered { site: model.any_lot(edit rng) }, earlier = List<(Entered, Text)>()
  var saved: ((Text, Lot, List<Run>), limits.Limits)? = none
  _ = counter.press(typed_limits(village) + typed_lot(now.site))
  for _ in 0..16 {
    match rng.below(10) {
      0 => {
        village = model.any_limits(edit rng)
        _ = counter.press(typed_limits(village))
      }
      1 | 2 if not now.runs.is_empty() => {
        now.chosen = rng.below(now.runs.size)
        is_renamed = saved is some(((name, _, _), _)) and name != now.name
        expect counter.press(choose_run(now.chosen) + "s").contains(whose_question) == is_renamed
        if is_renamed { _ = counter.press("k") }
        saved = (now.figures(), village)
      }
      3..=5 if earlier.pop() is some((before, change)) => {
        files = copy Fs.files
        screen = counter.press("u")
        now = before
        expect screen.contains("\nUndone: {change}") and Fs.files == files
        job = Job { site: now.site, village, runs: now.runs }
        if not now.runs.is_empty() { expect screen.contains(job.summary()) }
      }
      else => {
        before = copy now
        (keys, change) = now.change(edit rng, village)
        _ = counter.press(keys)
        if now.figures() != before.figures() { earlier.push((before, change)) }
      }
    }

    proposal = counter.state.proposal else panic("the lot was entered")
    expect now == Entered {
      name: counter.state.applicant.name,
      site: proposal.site,
      runs: proposal.runs.map(entry => entry.run),
      chosen: counter.state.selected,
    }

    expect counter.state.has_unsaved_work() == (saved != (now.figures(), village))
  }

  expect counter.press("u".repeat(earlier.size + 1)).contains("Undone: lot")
  expect counter.press("u").contains("Nothing to undo")
}
