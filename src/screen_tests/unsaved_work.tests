// Quitting or starting a new form, and the questions that keep work from being lost.
import random
import system { FakeDisk, FakeEnv }
import /src/app { App }
import /src/office
import ./helpers/clerk { Counter, counter_with_elm, screen_after }
import ./helpers/reading { quit_question }
import ./helpers/typing {
  along_the_street, backspace, ctrl_c, done, down, elm_lot, escape, fence_at_the_limit, home, left,
  lower_front_yard, oak, page_down, up, up_the_east_side,
}

with Env = FakeEnv.new(), Fs, Disk, FileInfo, FileControl = FakeDisk.new()

test "quitting asks first only if there's work that isn't saved" {
  for (keys, has_quit) in [("q", true), ("rAnn\r\rq", false), ("rAnn\r\rqy", true)] {
    var counter = Counter.start()
    _ = counter.press(keys)
    expect counter.session.has_quit() == has_quit
  }

  expect not screen_after([elm_lot, along_the_street, "sq"]).contains("Quit anyway?")
  expect screen_after([elm_lot, along_the_street, "s", up_the_east_side, "q"])
    .contains("Quit anyway?")
  Fs.free_bytes = 0
  expect screen_after([elm_lot, along_the_street, "sq"]).contains("Quit anyway?")
}

test "a new form keeps the limits, and nothing of the last resident's" {
  var counter = Counter.start()
  _ = counter.press(lower_front_yard + "rAnn\r\r" + elm_lot + along_the_street + each("sn", "ny"))
  expect counter.state == App.new(office.starting_limits())
}

test "Ctrl-C asks just if there's something to lose" {
  saved = fence_at_the_limit + "s"
  asks: List<Text> = [
    "rAnn\r\r",
    elm_lot,
    saved + up_the_east_side,
    "l100\r15",
    "v50",
    saved + "e5",
  ]
  ends: List<Text> = ["", "l", "v", "l1{backspace}", saved, saved + "p", saved + "e", saved + "d"]
  keys = each(asks + ends)
  var counter = Counter.start()
  screen = counter.press(keys + ctrl_c)
  expect counter.session.has_quit() == ends.has(keys)
  expect screen.contains(quit_question) == asks.has(keys)
}

test "Ctrl-C asks about an unsaved form, and no goes back to a half-typed box" {
  var counter = Counter.start()
  screen = counter.press(fence_at_the_limit + "rAB" + ctrl_c)
  expect not counter.session.has_quit() and screen.contains("This form isn't saved. Quit anyway?")
  _ = counter.press("nC")
  expect counter.answers()[0] == "ABC"
}

test "Ctrl-C's question covers the one about opening, which can still be answered" {
  var counter = counter_with_elm()
  question = counter.press("sn" + oak + "olibrary\r")
  expect question.contains("Open application 1")
  expect counter.press(ctrl_c).contains(quit_question)
  expect counter.press("n") == question
  expect counter.press("y").contains("Application 1, revision 1  Village Library")
  expect counter.press("u").contains("Nothing to undo")
  _ = counter.press("q")
  expect counter.session.has_quit()
}

test "no goes back to the form, even if the question came from the draft or the list" {
  var counter = counter_with_elm()
  before = counter.press("sn" + oak)
  expect counter.press(each("pq", "o\r")).contains("This form isn't saved.")
  expect counter.press("n") == before
}

test "a Ctrl-C that's answered no makes no difference, whenever it comes" (seed: u64) {
  set_time_limit(120s)
  var rng = random.new(seed), calm = Counter.start()
  _ = calm.press("l9\r9\rs\rnone{done}a0\r0\re\r9\r6\r0\ra\r\rn\r9{done}")
  var interrupted = copy calm
  places: List<Str> = ["", "r", "l", "a", "e", "v", "p", "d", "n", "q", "o"]
  moves: List<Str> = ["4", "x", "\r", done, up, down, left, home, backspace, page_down]
  for step in 0..6 {
    key = if step == 0 { places[rng.below(places.size)] } else { moves[rng.below(moves.size)] }
    screen = calm.press(key)
    expect interrupted.press(key) == screen

    // While it asks, other keys do nothing.
    expect interrupted.press(ctrl_c + moves[rng.below(moves.size)]).contains(quit_question)
    expect interrupted.press(["n", escape][rng.below(2)]) == screen
    expect interrupted.state == calm.state
  }
}

// All that a terminal sends for one key: each ASCII code, alone and with Alt, and the named keys.
fn every_keystroke() -> List<Text> {
  codes = List.filled_by(128, code => "{Char(u8(code))}")
  named = List.filled_by(24, number => "{escape}[{number + 1}~")
    + "ABCDFHZ".char_list().map(letter => "{escape}[{letter}")

  // Ctrl-Z only suspends the program, and a Session can't be resumed.
  (codes + codes.map(code => escape + code) + named).filter(key => key != "\x1a")
}

test "no single key loses an unsaved form, wherever the clerk is" {
  set_time_limit(120s)
  var before = Counter.start()
  place = each("", "p", "rAB", "v", "d", "n", "q", "o", "o\r")
  _ = screen_after([elm_lot, along_the_street, "s"])
  _ = before.press(fence_at_the_limit + place)
  for key in every_keystroke() {
    if place is "d" | "n" | "q" | "o\r" and key is "y" | "Y" { continue }
    var counter = copy before
    _ = counter.press(key)
    expect not counter.session.has_quit()

    // An undo takes back the last change, and typing that again restores the whole form.
    if place == "" and key is "u" | "U" { _ = counter.press(along_the_street) }
    expect counter.state.proposal == before.state.proposal
  }
}
