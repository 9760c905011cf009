// What the screen shows, and what each key does.
import extra/term_ui as ui
import extra/tui { Style }
import ./app { App, Discard, Numbering, Subject, UndoOutcome }
import ./dialog_view
import ./finder_view
import ./plan_view
import ./revision { Revision }

// How soon the screen follows an edit of the limits at another counter.
const time_between_checks = 1s

const success = Style { color: :green }
const caution = Style { color: :yellow, bold: true }

const quit_question = "This form isn't saved. Quit anyway?"

table Command | letter: Char | help: Str {
  resident    | 'r'          | "name"
  lot         | 'l'          | "lot"
  add_run     | 'a'          | "add"
  edit_run    | 'e'          | "edit"
  delete_run  | 'd'          | "delete"
  draft       | 'p'          | "draft"
  undo        | 'u'          | "undo"
  limits      | 'v'          | "limits"
  open        | 'o'          | "open"
  new_form    | 'n'          | "new"
  save        | 's'          | "save"
  quit        | 'q'          | "quit"
}

pub fn show(edit state: App) {
  // A new App could have other limits, which the claims on its methods wouldn't see.
  claim never uses App.new

  if ui.every("limits", time_between_checks) { state.watch_limits() }
  title_bar(state)
  if state.mode is :finding(_) { list_screen(edit state) } else { form_screen(edit state) }
  questions(edit state)

  // A Ctrl-C that isn't taken here ends the program.
  ui.intercept_keys(event => event is :key(:char('c'), :ctrl) and state.ask_before_interrupting())
  if state.ending is not none { ui.quit() }
}

fn form_screen(edit state: App) {
  if state.mode is :reading_draft { draft_screen(edit state) } else { main_screen(edit state) }
  if state.run_count() > 0 and is_given(:save) { state.request_save() }
  if is_given(:quit) { state.request(:quit) }
  news_line(state)
  key_help(state)
  show_dialog(edit state)
}

fn title_bar(state: App) {
  ui.row(gap: 2, () => {
    numbers = state.base.map(saved => " {saved.id.number}, revision {saved.id.revision}") else ""
    ui.label("Fence Variance Application{numbers}", style: Style { bold: true })
    ui.label(state.applicant.name, width: :fill)
    if limits_warning(state) is some(warning) { ui.label(warning, style: caution) }
  })
}

fn limits_warning(state: App) -> Text? {
  if not state.can_read_limits { return "CAN'T READ THE LIMITS" }
  if state.has_new_limits { return "NEW LIMITS: v shows them" }
  if state.limits.are_samples { "SAMPLE LIMITS: press v" } else { none }
}

// An undo's outcome shares this row, so that it hides no warning and takes no room from the tables.
fn news_line(state: App) {
  ui.row(gap: 2, () => {
    if state.mode is not :reading_draft and state.undo_outcome is some(outcome) {
      ui.label(undo_message(outcome))
    }

    ui.column(width: :fill, () => save_line(state))
  })
}

table undo_message(outcome: UndoOutcome) -> Text {
  :undone(:resident)           => "Undone: resident"
  :undone(:lot)                => "Undone: lot"
  :undone(:added_run(index))   => "Undone: added run {index + 1}"
  :undone(:edited_run(index))  => "Undone: edited run {index + 1}"
  :undone(:deleted_run(index)) => "Undone: deleted run {index + 1}"
  :nothing_to_undo             => "Nothing to undo"
}

// This takes a row even when it's empty, so that saving doesn't move the rest.
fn save_line(state: App) {
  outcome = state.save_outcome() else return outdated_line(state)
  match outcome {
    :saved(path) => ui.label("Saved as {path}", style: success)
    :already_saved(path) => ui.label("Already saved as {path}", style: success)
    :written_again(path) => ui.text("Already saved as {path} (written again)", style: success)
    :text_altered(path) => ui.text(
      "Already saved as {path}, but that file now says something else. Move it away, and press s.",
      style: ui.theme().error,
    )
    :without_text(reason) => ui.text(
      "NO TEXT TO PRINT: {reason}. The form is on record. Press s to try again.",
      style: ui.theme().error,
    )
    :failed(reason) => ui.text("NOT SAVED: {reason}", style: ui.theme().error)
  }
}

fn outdated_line(state: App) {
  revision = state.outdated_revision() else return ui.label("")
  ui.label("The limits have changed since revision {revision}.", style: caution)
}

fn main_screen(edit state: App) {
  if state.proposal is some(proposal) {
    state.selected = plan_view.show(proposal, state.selected)
  } else {
    welcome()
  }

  commands(edit state)
}

fn welcome() {
  ui.column(height: :fill, padding: (2, 1), () => {
    ui.text("1. Press r to enter the resident's name and address.")
    ui.text("2. Hold the sketch with north at the top, and press l to enter the lot.")
    ui.text("3. Press a to add each straight run of fence.")
    ui.text("4. Press p to read the draft application, and s to save it.")
    ui.text("To revise an application that has been saved, press o.")
  })
}

fn commands(edit state: App) {
  if is_given(:resident) { state.open_dialog(:resident) }
  if is_given(:lot) { state.open_dialog(:lot) }
  if state.proposal is not none and is_given(:add_run) {
    state.open_dialog(:run(state.run_count()))
  }

  if state.run_count() > 0 {
    if is_given(:edit_run) { state.open_dialog(:run(state.selected)) }
    if is_given(:delete_run) { state.request(:delete_run) }
    if is_given(:draft) { state.mode = :reading_draft }
  }

  // With nothing to undo, the key still answers, but the help leaves it out.
  if is_letter_pressed(Command.undo.letter, if state.can_undo() { Command.undo.help } else { "" }) {
    state.undo()
  }

  if is_given(:limits) { state.open_dialog(:limits) }
  if is_given(:open) { state.show_list() }
  if is_given(:new_form) { state.request(:new_form) }
}

fn is_given(command: Command) -> Bool { is_letter_pressed(command.letter, command.help) }

// With every command but undo on offer, the usual spacing would take a second row of 80 columns.
fn key_help(state: App) {
  offers_all = state.mode is :browsing and state.questions.is_empty() and state.run_count() > 0
  if not offers_all or state.can_undo() { return ui.key_help() }
  ui.styled_text(Command.all.filter(command => command is not :undo).flat_map(command => [
    tui.Run { text: "{command.letter}", style: Style { bold: true } },
    tui.Run { text: " {command.help} ", style: ui.theme().muted },
  ]))
}

// A letter counts in either case, since clerks often have Caps Lock on.
fn is_letter_pressed(letter: Char, help: Str) -> Bool {
  ui.is_pressed(:char(letter), help: help) or ui.is_pressed(:char(letter.upper_ascii()))
}

fn draft_screen(edit state: App) {
  draft = state.draft_text() else panic("there's a draft to read")
  lines = draft.lines()
  ui.panel("Application (↑↓ scroll)", height: :fill, () => {
    ui.scroll_list(
      "draft",
      lines.size,
      at => ui.text(if lines[at].is_empty() { " " } else { lines[at] }),
    )
  })

  if ui.is_pressed(:escape, help: "back") { state.mode = :browsing }
}

fn list_screen(edit state: App) {
  :finding(list) = edit state.mode else panic("the list isn't open")
  is_entered = finder_view.show(edit list)
  if ui.is_pressed(:escape) { state.mode = :browsing } else if is_entered { state.request_open() }
}

fn show_dialog(edit state: App) {
  var outcome = dialog_view.Outcome.still_open
  if edit state.mode is :filling(subject, answers) {
    outcome = dialog_view.show(dialog_title(subject), edit answers)
  }

  match outcome {
    :still_open => {}
    :canceled => state.mode = :browsing
    :accepted => state.accept_dialog() catch mistake {
      ui.focus(mistake.field.name)
      if edit state.mode is :filling(_, answers) { answers.mistake = mistake }
    }
  }
}

fn dialog_title(subject: Subject) -> Text {
  match subject {
    :resident => "The resident"
    :lot => "The lot"
    :run(index) => "Run {index + 1}"
    :limits => "The village's limits"
  }
}

// Each is drawn over the one before, and only the last takes keys.
fn questions(edit state: App) {
  for at in 0..state.questions.size {
    match state.questions[at] {
      :discard(discard) => discard_question(edit state, discard)
      :numbering(_) => numbering_question(edit state)
      :interruption => interruption_question(edit state)
    }
  }
}

fn numbering_question(edit state: App) {
  proved require state.is_asking_about_number()

  saved = state.base else panic("only a numbered form is asked about")
  var choice: Numbering? = none, is_canceled = false
  ui.dialog("numbering", "Is this another application?", width: :fixed(72), gap: 1, () => {
    saved_resident(saved)
    ui.column(() => {
      ui.label("a  Save as another application, with the next number")
      ui.label("k  Keep the number, and save the next revision")
      ui.label("n  Go back, and save nothing (or Esc)")
    })

    if is_letter_pressed('a', "another") { choice = :another_application }
    if is_letter_pressed('k', "keep") { choice = :keep_number }
    is_canceled = is_letter_pressed('n', "back") or ui.is_pressed(:escape)
  })

  if choice is not none { state.save_form(choice) } else if is_canceled { state.dismiss_question() }
}

fn saved_resident(saved: Revision) {
  ui.column(() => {
    ui.text("The name or address has changed. Application {saved.id.number} was saved for:")
    resident_row("Name:", saved.contents.applicant.name)
    resident_row("Address:", saved.contents.applicant.address)
  })
}

// A very long answer is cut off, so that it can't push the choices off the screen.
fn resident_row(title: Str, answer: Str) {
  ui.row(height: :at_most(5), () => {
    ui.label(title, width: :fixed(9))
    ui.text(if answer.is_empty() { "(blank)" } else { answer }, width: :fill)
  })
}

fn discard_question(edit state: App, discard: Discard) {
  question: Text = match discard {
    :delete_run => "Delete run {state.selected + 1}?"
    :new_form => "This form isn't saved. Start a new one anyway?"
    :open(chosen, _) => "This form isn't saved. Open application {chosen.id.number} anyway?"
    :quit => quit_question
  }

  is_sure = ask("confirmation", question) else return
  state.dismiss_question()
  if is_sure { state.carry_out(discard) }
}

fn interruption_question(edit state: App) {
  is_sure = ask("interruption", quit_question) else return
  if is_sure { state.interrupt() } else { state.dismiss_question() }
}

// Returns none until the clerk has answered.
fn ask(name: Str, question: Str) -> Bool? {
  var answer: Bool? = none
  ui.dialog(name, "Are you sure?", gap: 1, () => {
    ui.text(question)
    if is_letter_pressed('y', "yes") { answer = true }
    if is_letter_pressed('n', "no") or ui.is_pressed(:escape) { answer = false }
    ui.key_help()
  })

  answer
}
