// Shows any dialog, with a box for each field.
import extra/term_ui as ui
import extra/tui { Event, Style }
import ./dialog { Entry, Dialog }

pub type Outcome = still_open | accepted | canceled

pub fn show(title: Str, edit answers: Dialog) -> Outcome {
  var outcome = Outcome.still_open
  ui.dialog(title, title, width: :fixed(72), () => {
    focused = answers.entries.find_where(entry => ui.has_focus(entry.field.name))
    if focused is some(at) {
      follow_box(edit answers, at)
      ui.intercept_keys(event => prepare_box(edit answers, at, event))
    }

    for at in 0..answers.entries.size {
      if not show_box(edit answers.entries[at], focused == at) { continue }
      if answers.entries.get(at + 1) is some(next) {
        ui.focus(next.field.name)
      } else {
        outcome = :accepted
      }
    }

    ui.label("")
    ui.label(
      if focused is some(at) { answers.entries[at].field.hint } else { "" },
      style: ui.theme().muted,
    )
    ui.text(
      if answers.mistake is some(mistake) { mistake.message[..] } else { " " },
      style: ui.theme().error,
    )
    ui.label("enter next box, then done   ↑↓ move   ctrl+s done   esc cancel")
    if ui.is_pressed(:char('s'), mods: :ctrl) { outcome = :accepted }
    if ui.is_pressed(:escape) { outcome = :canceled }
  })

  // If the answers are refused, the clerk types over the one that's wrong.
  if outcome is :accepted { answers.is_editing_box = false }
  outcome
}

// Returns true at Enter.
fn show_box(edit entry: Entry, is_focused: Bool) -> Bool {
  var is_entered = false
  ui.row(gap: 1, () => {
    style = if is_focused { ui.theme().focus } else { Style {} }
    ui.label(if is_focused { ">" } else { " " }, style: style, width: :fixed(1))
    ui.label(entry.field.label, style: style, width: :fixed(26))
    is_entered = ui.text_input(entry.field.name, edit entry.text)
  })

  is_entered
}

// Editing a box ends when the focus moves, and begins at the latest when its text changes.
fn follow_box(edit answers: Dialog, at: Size) {
  entry = answers.entries[at]
  is_another_box = ui.has_changed("focused box", entry.field.name)
  is_another_text = ui.has_changed("focused text", entry.text)
  if is_another_box {
    answers.is_editing_box = false
  } else if is_another_text {
    begin_editing(edit answers)
  }
}

// Empties a box just before the first thing that's typed into it. The event always goes on to it.
fn prepare_box(edit answers: Dialog, at: Size, event: Event) -> Bool {
  is_typing = event is :key(:char(_), :plain) | :paste(_)
  if is_typing and not answers.is_editing_box { answers.entries[at].text.clear() }
  if is_typing or places_cursor(event) { begin_editing(edit answers) }
  false
}

fn places_cursor(event: Event) -> Bool {
  match event {
    :key(key, :plain) => key is :left | :right | :home | :end
    :key(key, :ctrl) => key is :left | :right | :char('a' | 'b' | 'e' | 'f')
    :key(key, :alt) => key is :left | :right | :char('b' | 'f')
    else => false
  }
}

fn begin_editing(edit answers: Dialog) {
  answers.is_editing_box = true
  answers.mistake = none
}
