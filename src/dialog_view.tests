import extra/tui { Frame, Key, Mods, MouseEvent }

// It shows a dialog with two boxes, of which the first has the focus.
type Screen { answers: Dialog, session: ui.Session, was_finished: Bool = false }

fn Screen.new() -> Screen {
  Screen {
    answers: Dialog.of([(:run_height, "6 ft"), (:openness, "0%")]),
    session: ui.Session.new((72, 8)),
  }
}

fn Screen.press(edit self, keys: Str) -> Frame {
  @session.send_keys(keys)
  @session.render((edit provider) => with ui.View = edit provider {
    if show("Run 1", edit @answers) is not :still_open { @was_finished = true }

    // The dialog sees Ctrl-Z first. It mustn't go on to suspend a Session, which can't be resumed.
    ui.intercept_keys(event => event is :key(:char('z'), :ctrl))
  })
}

fn Screen.send(edit self, event: Event) -> Frame {
  @session.send_event(event)
  @press("")
}

fn Screen.height(self) -> Text { @answers.entries[0].text }

fn every_key() -> List<Key> {
  moving: List<Key> = [:up, :down, :left, :right, :home, :end, :page_up, :page_down, :tab]
  others: List<Key> = [:enter, :escape, :backspace, :delete, :insert, :function(1)]
  moving + others + "abcdefghijklmnopqrstuvwxyz_".char_list().map(letter => Key.char(letter))
}

// These ask to type after what's there, although the cursor is already at its end.
fn goes_to_the_end(event: Event) -> Bool {
  event is :key(:right | :end, :plain)
    | :key(:right | :char('e' | 'f'), :ctrl)
    | :key(:right | :char('f'), :alt)
}

test "whatever key comes first, typing replaces a box just if it hasn't been edited" {
  set_time_limit(120s)
  typed = each("", "12")
  event = Event.key(each(every_key()), each(Mods.all))
  var screen = Screen.new()
  before = screen.press(typed)
  after = screen.send(event)
  if screen.was_finished or screen.session.has_quit() { return }
  if screen.session.focused_name() != "run_height" { return }

  did_something = after.cursor != before.cursor or after.text() != before.text()
  is_edited = did_something or goes_to_the_end(event) or not typed.is_empty()
  kept = if is_edited { screen.height() } else { "" }
  _ = screen.press("4")
  expect screen.height().count("4") == 1 and screen.height().replace("4", "") == kept
}

fn click_on_box(at: Int) -> Event {
  :mouse(MouseEvent { act: :press(:left), column: 50, row: 1 + at, mods: :plain })
}

test "however a box is left and entered again, typing replaces it" {
  var screen = Screen.new()
  _ = screen.press("4")
  _ = screen.send(
    each(click_on_box(1), :key(:enter, :plain), :key(:tab, :plain), :key(:down, :plain))
  )
  expect screen.session.focused_name() == "openness"
  _ = screen.send(each(click_on_box(0), :key(:tab, :shift), :key(:up, :plain)))
  _ = screen.press("42in")
  expect screen.height() == "42in"
}
