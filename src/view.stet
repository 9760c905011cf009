// What the screen shows, and what each key does.
import extra/term_ui as ui
import extra/tui { Style }
import ./app { App, Subject }
import ./form_view
import ./length
import ./plan { Plan }
import ./wording

pub fn show(edit state: App) {
  ui.label("Fence Variance Application", style: Style { bold: true })
  if state.proposal is some(proposal) { lot_lines(proposal) } else { welcome() }
  ui.spacer()
  if ui.is_pressed(:char('l'), help: "lot") { state.open_form(:lot) }
  if ui.is_pressed(:char('q'), help: "quit") { ui.quit() }
  ui.key_help()
  form_dialog(edit state)
}

fn welcome() {
  ui.column(
    padding: (2, 1),
    () => ui.text("Hold the sketch with north at the top, and press l to enter the lot."),
  )
}

fn lot_lines(proposal: Plan) {
  site = proposal.site
  ui.label(
    "Lot: {length.text(site.width)} by {length.text(site.depth)}   Streets: {wording.streets(site)}"
  )
  ui.label("Driveway: {wording.driveway(site)}")
}

fn form_dialog(edit state: App) {
  var outcome = form_view.Outcome.still_open
  if edit state.mode is :filling(subject, answers) {
    outcome = form_view.show(form_title(subject), edit answers)
  }

  match outcome {
    :still_open => {}
    :canceled => state.mode = :browsing
    :accepted => state.accept_form() catch mistake {
      ui.focus(mistake.field.name)
      if edit state.mode is :filling(_, answers) { answers.mistake = mistake }
    }
  }
}

fn form_title(subject: Subject) -> Text {
  match subject {
    :lot => "The lot"
  }
}
