// Shows any form as a dialog, with a box for each field.
import extra/term_ui as ui
import extra/tui { Event, Style }
import ./form { Entry, Form }

pub type Outcome = still_open | accepted | canceled

pub fn show(title: Str, edit answers: Form) -> Outcome {
  var outcome = Outcome.still_open
  ui.dialog(title, title, width: :fixed(72), () => {
    focused = answers.entries.find_where(entry => ui.has_focus(entry.field.name))
    if focused is some(at) {
      ui.intercept_keys(event => prepare_box(edit answers, at, event))
    }

    for at in 0..answers.entries.size {
      if not show_box(edit answers.entries[at], focused == at) { continue }
      if answers.entries.get(at + 1) is some(next) {
        ui.focus(next.field.name)
      } else {
        outcome = :accepted
      }
    }

    ui.label("")
    ui.label(
      if focused is some(at) { answers.entries[at].field.hint } else { "" },
      style: ui.theme().muted,
    )
    ui.text(
      if answers.mistake is some(mistake) { mistake.message[..] } else { " " },
      style: ui.theme().error,
    )
    ui.label("enter next box, then done   ↑↓ move   ctrl+s done   esc cancel")
    if ui.is_pressed(:char('s'), mods: :ctrl) { outcome = :accepted }
    if ui.is_pressed(:escape) { outcome = :canceled }
  })

  outcome
}

// Returns true at Enter.
fn show_box(edit entry: Entry, is_focused: Bool) -> Bool {
  var is_entered = false
  ui.row(gap: 1, () => {
    style = if is_focused { ui.theme().focus } else { Style {} }
    ui.label(if is_focused { ">" } else { " " }, style: style, width: :fixed(1))
    ui.label(entry.field.label, style: style, width: :fixed(26))
    is_entered = ui.text_input(entry.field.name, edit entry.text)
  })

  is_entered
}

// Empties a box just before the first thing that's typed into it. The event always goes on to it.
fn prepare_box(edit answers: Form, at: Size, event: Event) -> Bool {
  field = answers.entries[at].field
  match event {
    :key(:enter | :tab | :up | :down, _) | :key(:char('s'), :ctrl) => {
      answers.being_edited = none
      return false
    }
    :key(:char(_), :plain) | :paste(_) => if answers.being_edited != field {
      answers.entries[at].text.clear()
    }
    else => {}
  }

  answers.being_edited = field
  answers.mistake = none
  false
}
