// What the screen shows, and what each key does.
import extra/term_ui as ui
import extra/tui { Style }
import ./app { App, Discard, Subject }
import ./form_view
import ./plan_view

// How soon the screen follows an edit of the limits at another counter.
const time_between_checks = 1s

const success = Style { color: :green }

const quit_question = "This form isn't saved. Quit anyway?"

pub fn show(edit state: App) {
  // A new App could have other limits, which the claims on its methods wouldn't see.
  claim never uses App.new

  if ui.every("limits", time_between_checks) { state.watch_limits() }
  title_bar(state)
  if state.mode is :reading_draft { draft_screen(edit state) } else { main_screen(edit state) }
  if state.run_count() > 0 and is_letter_pressed('s', "save") { state.save_draft() }
  if is_letter_pressed('q', "quit") { request(edit state, :quit) }
  save_line(state)
  ui.key_help()
  form_dialog(edit state)
  if state.mode is :confirming(discard) { confirmation(edit state, discard) }
  interruption(edit state)
}

fn title_bar(state: App) {
  ui.row(gap: 2, () => {
    numbers = state.base.map(saved => " {saved.id.number}, revision {saved.id.revision}") else ""
    ui.label("Fence Variance Application{numbers}", style: Style { bold: true })
    ui.label(state.applicant.name, width: :fill)
    if limits_warning(state) is some(warning) {
      ui.label(warning, style: Style { color: :yellow, bold: true })
    }
  })
}

fn limits_warning(state: App) -> Text? {
  if not state.can_read_limits { return "CAN'T READ THE LIMITS" }
  if state.has_new_limits { return "NEW LIMITS: v shows them" }
  if state.has_sample_limits { "SAMPLE LIMITS: press v" } else { none }
}

// This takes a row even when it's empty, so that saving doesn't move the rest.
fn save_line(state: App) {
  outcome = state.save_outcome() else return ui.label("")
  match outcome {
    :saved(path) => ui.label("Saved as {path}", style: success)
    :already_saved(path, :intact) => ui.label("Already saved as {path}", style: success)
    :already_saved(path, :written) =>
      ui.text("Already saved as {path} (written again)", style: success)
    :already_saved(path, :altered) => ui.text(
      "Already saved as {path}, but that file now says something else. Move it away, and press s.",
      style: ui.theme().error,
    )
    :without_text(reason) => ui.text(
      "NO TEXT TO PRINT: {reason}. The form is on record. Press s to try again.",
      style: ui.theme().error,
    )
    :failed(reason) => ui.text("NOT SAVED: {reason}", style: ui.theme().error)
  }
}

fn main_screen(edit state: App) {
  if state.proposal is some(proposal) {
    state.selected = plan_view.show(proposal, state.selected)
  } else {
    welcome()
  }

  commands(edit state)
}

fn welcome() {
  ui.column(height: :fill, padding: (2, 1), () => {
    ui.text("1. Press r to enter the resident's name and address.")
    ui.text("2. Hold the sketch with north at the top, and press l to enter the lot.")
    ui.text("3. Press a to add each straight run of fence.")
    ui.text("4. Press p to read the draft application, and s to save it.")
  })
}

fn commands(edit state: App) {
  if is_letter_pressed('r', "name") { state.open_form(:resident) }
  if is_letter_pressed('l', "lot") { state.open_form(:lot) }
  if state.proposal is not none and is_letter_pressed('a', "add") {
    state.open_form(:run(state.run_count()))
  }

  if state.run_count() > 0 {
    if is_letter_pressed('e', "edit") { state.open_form(:run(state.selected)) }
    if is_letter_pressed('d', "delete") { request(edit state, :delete_run) }
    if is_letter_pressed('p', "draft") { state.mode = :reading_draft }
  }

  if is_letter_pressed('v', "limits") { state.open_form(:limits) }
  if is_letter_pressed('n', "new") { request(edit state, :new_form) }
}

// A letter counts in either case, since clerks often have Caps Lock on.
fn is_letter_pressed(letter: Char, help: Str) -> Bool {
  ui.is_pressed(:char(letter), help: help) or ui.is_pressed(:char(letter.upper_ascii()))
}

fn draft_screen(edit state: App) {
  draft = state.draft_text() else panic("there's a draft to read")
  lines = draft.lines()
  ui.panel("Application (↑↓ scroll)", height: :fill, () => {
    ui.scroll_list(
      "draft",
      lines.size,
      at => ui.text(if lines[at].is_empty() { " " } else { lines[at] }),
    )
  })

  if ui.is_pressed(:escape, help: "back") { state.mode = :browsing }
}

fn form_dialog(edit state: App) {
  var outcome = form_view.Outcome.still_open
  if edit state.mode is :filling(subject, answers) {
    outcome = form_view.show(form_title(subject), edit answers)
  }

  match outcome {
    :still_open => {}
    :canceled => state.mode = :browsing
    :accepted => state.accept_form() catch mistake {
      ui.focus(mistake.field.name)
      if edit state.mode is :filling(_, answers) { answers.mistake = mistake }
    }
  }
}

fn form_title(subject: Subject) -> Text {
  match subject {
    :resident => "The resident"
    :lot => "The lot"
    :run(index) => "Run {index + 1}"
    :limits => "The village's limits"
  }
}

// Asks first, unless nothing would be lost.
fn request(edit state: App, discard: Discard) {
  if discard is :delete_run or state.has_unsaved_work() {
    state.mode = :confirming(discard)
  } else {
    carry_out(edit state, discard)
  }
}

fn carry_out(edit state: App, discard: Discard) {
  state.mode = :browsing
  match discard {
    :delete_run => state.delete_selected_run()
    :new_form => state.start_over()
    :quit => ui.quit()
  }
}

fn confirmation(edit state: App, discard: Discard) {
  question: Text = match discard {
    :delete_run => "Delete run {state.selected + 1}?"
    :new_form => "This form isn't saved. Start a new one anyway?"
    :quit => quit_question
  }

  is_sure = ask("confirmation", question) else return
  if is_sure { carry_out(edit state, discard) } else { state.mode = :browsing }
}

// A Ctrl-C that isn't taken here ends the program, as a second one does.
fn interruption(edit state: App) {
  ui.intercept_keys(event => {
    has_to_ask =
      event is :key(:char('c'), :ctrl) and state.interruption is none and state.has_unsaved_work()
    if has_to_ask { state.interruption = :asking }
    has_to_ask
  })

  if state.interruption is none { return }
  is_sure = ask("interruption", quit_question) else return
  if is_sure {
    state.interruption = :confirmed
    ui.quit()
  } else {
    state.interruption = none
  }
}

// Returns none until the clerk has answered.
fn ask(name: Str, question: Str) -> Bool? {
  var answer: Bool? = none
  ui.dialog(name, "Are you sure?", gap: 1, () => {
    ui.text(question)
    if is_letter_pressed('y', "yes") { answer = true }
    if is_letter_pressed('n', "no") or ui.is_pressed(:escape) { answer = false }
    ui.key_help()
  })

  answer
}
