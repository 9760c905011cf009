import extra/tui { Frame, Key, Mods, MouseEvent }

// A dialog with two boxes, of which the first has the focus.
type Dialog { answers: Form, session: ui.Session, was_finished: Bool = false }

fn Dialog.new() -> Dialog {
  Dialog {
    answers: Form.of([(:run_height, "6 ft"), (:openness, "0%")]),
    session: ui.Session.new((72, 8)),
  }
}

fn Dialog.press(edit self, keys: Str) -> Frame {
  @session.send_keys(keys)
  @session.render((edit provider) => with ui.View = edit provider {
    if show("Run 1", edit @answers) is not :still_open { @was_finished = true }

    // The dialog sees Ctrl-Z first. It mustn't go on to suspend a Session, which can't be resumed.
    ui.intercept_keys(event => event is :key(:char('z'), :ctrl))
  })
}

fn Dialog.send(edit self, event: Event) -> Frame {
  @session.send_event(event)
  @press("")
}

fn Dialog.height(self) -> Text { @answers.entries[0].text }

fn every_key() -> List<Key> {
  moving: List<Key> = [:up, :down, :left, :right, :home, :end, :page_up, :page_down, :tab]
  others: List<Key> = [:enter, :escape, :backspace, :delete, :insert, :function(1)]
  moving + others + "abcdefghijklmnopqrstuvwxyz_".char_list().map(letter => Key.char(letter))
}

// These ask to type after what's there, although the cursor is already at its end.
fn goes_to_the_end(event: Event) -> Bool {
  event is :key(:right | :end, :plain)
    | :key(:right | :char('e' | 'f'), :ctrl)
    | :key(:right | :char('f'), :alt)
}

test "whatever key comes first, typing replaces a box just if it hasn't been edited" {
  set_time_limit(120s)
  typed = each("", "12")
  event = Event.key(each(every_key()), each(Mods.all))
  var dialog = Dialog.new()
  before = dialog.press(typed)
  after = dialog.send(event)
  if dialog.was_finished or dialog.session.has_quit() { return }
  if dialog.session.focused_name() != "run_height" { return }

  did_something = after.cursor != before.cursor or after.text() != before.text()
  is_edited = did_something or goes_to_the_end(event) or not typed.is_empty()
  kept = if is_edited { dialog.height() } else { "" }
  _ = dialog.press("4")
  expect dialog.height().count("4") == 1 and dialog.height().replace("4", "") == kept
}

fn click_on_box(at: Int) -> Event {
  :mouse(MouseEvent { act: :press(:left), column: 50, row: 1 + at, mods: :plain })
}

test "however a box is left and entered again, typing replaces it" {
  var dialog = Dialog.new()
  _ = dialog.press("4")
  _ = dialog.send(
    each(click_on_box(1), :key(:enter, :plain), :key(:tab, :plain), :key(:down, :plain))
  )
  expect dialog.session.focused_name() == "openness"
  _ = dialog.send(each(click_on_box(0), :key(:tab, :shift), :key(:up, :plain)))
  _ = dialog.press("42in")
  expect dialog.height() == "42in"
}
