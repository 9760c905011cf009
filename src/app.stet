// The state of the counter form, and what the clerk can do to it. This module knows nothing about
// the screen.
import ./application { Applicant }
import ./dialog { Dialog }
import ./fence { Run }
import ./finder { Finder, Listing }
import ./limits { Limits, LimitsInUse }
import ./limits_dialog
import ./lot_dialog
import ./office
import ./plan { Plan }
import ./revision { Contents, Form, Ordinal, Revision }
import ./run_dialog

part app/dialogs, app/opening, app/questions, app/saving, app/shared_limits, app/undo

pub type Mode = browsing | filling(Subject, Dialog) | reading_draft | finding(Finder)

pub type App {
  pub readonly limits: LimitsInUse,
  pub readonly applicant: Applicant = Applicant {},
  // This is none until the lot has been entered.
  pub readonly proposal: Plan? = none,
  // The revision that this form was opened from, or last saved as.
  pub readonly base: Revision? = none,
  // Another counter's edit is news until the clerk next saves something or starts a new form.
  pub readonly has_new_limits: Bool = false,
  pub readonly can_read_limits: Bool = true,
  // The last is on top, and is the one that the clerk can answer.
  pub readonly questions: List<Question> = [],
  last_save: Save? = none,
  // Oldest first. The whole App is copied at every key, so its copies share these.
  history: List<Frozen<Snapshot>> = [],
  // What the last undo did, until the next change or save.
  pub readonly undo_outcome: UndoOutcome? = none,
  pub selected: Size = 0,
  pub mode: Mode = :browsing,
  pub readonly ending: Ending? = none,
}
  // The fence is always checked against the limits that the clerk sees.
  claim if @proposal is some(current) { current.limits == @limits }

  // Once the village has limits of its own, this counter never goes back to the samples.
  claim every method {
    if not old @limits.are_samples { not @limits.are_samples }
  }

  // Its limits only change, or stop being marked as samples, to agree with the limits file.
  claim every pub method {
    @limits == old @limits
      or (any office.load_limits() returned saved { saved == @limits.figures })
      or (any office.save_limits(saved, _) returned _ { saved == @limits.figures })
  }

  // The history misses no change. Each method leaves both it and the form alone, or adds the old
  // form to it, or takes its last form back, or begins another form with no history.
  claim every pub method {
    (@history == old @history
        and @applicant == old @applicant
        and is_one_fence(@proposal, old @proposal))
      or is_one_longer(@history, old @history, old @applicant, old @proposal)
      or is_one_longer(old @history, @history, @applicant, @proposal)
      or (@history.is_empty() and (@proposal is none or office.load_application returned _))
  }

pub fn App.new(in_use: LimitsInUse) -> App {
  claim result.limits == in_use

  App { limits: in_use }
}

pub fn App.run_count(self) -> Size {
  if @proposal is some(current) { current.runs.size } else { 0 }
}

spec fn App.entered(self) -> [Run] {
  if @proposal is some(current) { current.entered() } else { [] }
}

// Whether the lot and the runs are as they were.
spec fn App.has_fence_of(self, before: App) -> Bool {
  @proposal?.site == before.proposal?.site and @entered() == before.entered()
}

// There's nothing to draft or save until a run has been entered.
fn App.form(self) -> Form? {
  claim if @proposal is some(current) and not current.runs.is_empty() {
    result == Form { applicant: @applicant, proposal: current }
  }

  current = try @proposal
  if current.runs.is_empty() { return none }
  Form { applicant: @applicant, proposal: current }
}

pub fn App.draft_text(self) -> Text? {
  claim if @form() is some(shown) {
    result
      == if @base is some(saved) and saved.holds(shown) {
        saved.text
      } else {
        application.draft("Not yet saved", shown.applicant, shown.proposal)
      }
  }

  form = try @form()
  if @base is some(saved) and form.is_unchanged_since(saved) { return saved.text }
  form.unsaved_draft()
}

// Clears the form for the next resident.
pub fn App.start_over(edit self) {
  claim @limits == old @limits and @proposal is none and @applicant == Applicant {}
  claim @history.is_empty()

  self = App { limits: @limits, can_read_limits: @can_read_limits }
}

pub fn App.delete_selected_run(edit self) {
  claim @entered() == (old self).entered().without(old @selected)
  claim @proposal?.site == (old @proposal)?.site
  claim @follows(old self)

  before = @snapshot(:deleted_run(@selected))
  edit current = @proposal else panic("a run comes after its lot")
  current.remove_run(@selected)
  if @selected > 0 and @selected == current.runs.size { @selected -= 1 }
  @remember(before)
}
