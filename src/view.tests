// A Session runs the view with no terminal.

const up = "\x1b[A"
const left = "\x1b[D"
const escape = "\x1b"
const backspace = "\x7f"
const done = "\x13"

const corner_lot = "l100\r150\rs w\rs\r60\r12\r"

type Counter { state: App, session: ui.Session }

fn Counter.new() -> Counter {
  Counter { state: App.new(), session: ui.Session.new((80, 24)) }
}

// Returns the text on the screen after these keys are typed.
fn Counter.press(edit self, keys: Str) -> Text {
  @session.send_keys(keys)
  @session.render((edit provider) => with ui.View = edit provider { show(edit @state) }).text()
}

fn screen_after(groups: [Str]) -> Text {
  var counter = Counter.new(), screen = ""
  for keys in groups { screen = counter.press(keys) }
  screen
}

test "the lot is entered a box at a time" {
  expect screen_after([""]).contains("press l")
  screen = screen_after([corner_lot])
  expect screen.contains("Lot: 100' by 150'   Streets: south, west")
  expect screen.contains("12' wide on the south side, 60' from the west lot line")
}

test "a mistake keeps the form open, at the box to correct" {
  var counter = Counter.new()
  expect counter.press("l100\r150.1\rs\rnone{done}").contains("isn't a whole number of inches")
  expect counter.session.focused_name() == "lot_depth" and counter.state.proposal is none
  expect not counter.press("150").contains("whole number")
  expect counter.press(done).contains("Lot: 100' by 150'")
}

test "typing replaces an answer, unless the clerk has begun to edit it" {
  expect screen_after([corner_lot, "l90{done}"]).contains("Lot: 90' by")
  expect screen_after([corner_lot, "l90\r{up}80{done}"]).contains("Lot: 80' by")
  expect screen_after([corner_lot, "l{left}{backspace}5{done}"]).contains("Lot: 105' by")
}

test "Esc leaves the lot as it was" {
  expect screen_after([corner_lot, "l90\r", escape]).contains("Lot: 100' by")
}

test "a letter that's typed in a form isn't a command" {
  var counter = Counter.new()
  _ = counter.press("lq")
  expect not counter.session.has_quit()
}
