// What the screen shows, and what each key does.
import extra/term_ui as ui
import extra/tui { Style }
import ./app { App, Subject }
import ./form_view
import ./plan_view

pub fn show(edit state: App) {
  title_bar(state)
  if state.proposal is some(proposal) {
    state.selected = plan_view.show(proposal, state.selected)
  } else {
    welcome()
  }

  commands(edit state)
  ui.key_help()
  form_dialog(edit state)
}

fn title_bar(state: App) {
  ui.row(gap: 2, () => {
    ui.label("Fence Variance Application", style: Style { bold: true })
    ui.spacer()
    if state.has_sample_limits {
      ui.label("SAMPLE LIMITS: press v", style: Style { color: :yellow, bold: true })
    }
  })
}

fn welcome() {
  ui.column(height: :fill, padding: (2, 1), () => {
    ui.text("Hold the sketch with north at the top, and press l to enter the lot.")
  })
}

fn commands(edit state: App) {
  if ui.is_pressed(:char('l'), help: "lot") { state.open_form(:lot) }
  if state.proposal is not none and ui.is_pressed(:char('a'), help: "add") {
    state.open_form(:run(state.run_count()))
  }

  if state.run_count() > 0 {
    if ui.is_pressed(:char('e'), help: "edit") { state.open_form(:run(state.selected)) }
  }

  if ui.is_pressed(:char('v'), help: "limits") { state.open_form(:limits) }
  if ui.is_pressed(:char('q'), help: "quit") { ui.quit() }
}

fn form_dialog(edit state: App) {
  var outcome = form_view.Outcome.still_open
  if edit state.mode is :filling(subject, answers) {
    outcome = form_view.show(form_title(subject), edit answers)
  }

  match outcome {
    :still_open => {}
    :canceled => state.mode = :browsing
    :accepted => state.accept_form() catch mistake {
      ui.focus(mistake.field.name)
      if edit state.mode is :filling(_, answers) { answers.mistake = mistake }
    }
  }
}

fn form_title(subject: Subject) -> Text {
  match subject {
    :lot => "The lot"
    :run(index) => "Run {index + 1}"
    :limits => "The village's limits"
  }
}
