// The state of the counter form, and what the clerk can do to it. This module knows nothing about
// the screen.
import ./application { Applicant }
import ./dialog { Dialog }
import ./fence { Run }
import ./finder { Finder, Listing }
import ./limits { Limits, LimitsInUse }
import ./limits_dialog
import ./lot_dialog
import ./office
import ./plan { Plan }
import ./revision { Contents, Form, Ordinal, Revision }
import ./run_dialog

part app/opening, app/questions, app/saving, app/shared_limits

// What a dialog asks about. A run's index is just past the last if it's a new one.
pub type Subject = resident | lot | run(Size) | limits

pub type Mode = browsing | filling(Subject, Dialog) | reading_draft | finding(Finder)

// What the clerk can take back.
pub type Change = resident | lot | added_run(Size) | edited_run(Size) | deleted_run(Size)

// The form as it was just before a change. Its plan has the limits of that moment.
data Snapshot { change: Change, applicant: Applicant, proposal: Plan?, selected: Size }

pub type UndoOutcome = undone(Change) | nothing_to_undo

pub type App {
  pub readonly limits: LimitsInUse,
  pub readonly applicant: Applicant = Applicant {},
  // This is none until the lot has been entered.
  pub readonly proposal: Plan? = none,
  // The revision that this form was opened from, or last saved as.
  pub readonly base: Revision? = none,
  // Another counter's edit is news until the clerk next saves something or starts a new form.
  pub readonly has_new_limits: Bool = false,
  pub readonly can_read_limits: Bool = true,
  // The last is on top, and is the one that the clerk can answer.
  pub readonly questions: List<Question> = [],
  last_save: Save? = none,
  // Oldest first. The whole App is copied at every key, so its copies share these.
  history: List<Frozen<Snapshot>> = [],
  // What the last undo did, until the next change or save.
  pub readonly undo_outcome: UndoOutcome? = none,
  pub selected: Size = 0,
  pub mode: Mode = :browsing,
  pub readonly ending: Ending? = none,
}
  // The fence is always checked against the limits that the clerk sees.
  claim if @proposal is some(current) { current.limits == @limits }

  // Once the village has limits of its own, this counter never goes back to the samples.
  claim every method {
    if not old @limits.are_samples { not @limits.are_samples }
  }

  // Its limits only change, or stop being marked as samples, to agree with the limits file.
  claim every pub method {
    @limits == old @limits
      or (any office.load_limits() returned saved { saved == @limits.figures })
      or (any office.save_limits(saved, _) returned _ { saved == @limits.figures })
  }

  // The history misses no change. Each method leaves both it and the form alone, or adds the old
  // form to it, or takes its last form back, or begins another form with no history.
  claim every pub method {
    (@history == old @history
        and @applicant == old @applicant
        and is_one_fence(@proposal, old @proposal))
      or is_one_longer(@history, old @history, old @applicant, old @proposal)
      or is_one_longer(old @history, @history, @applicant, @proposal)
      or (@history.is_empty() and (@proposal is none or office.load_application returned _))
  }

pub fn App.new(in_use: LimitsInUse) -> App {
  claim result.limits == in_use

  App { limits: in_use }
}

pub fn App.run_count(self) -> Size {
  if @proposal is some(current) { current.runs.size } else { 0 }
}

spec fn App.entered(self) -> [Run] {
  if @proposal is some(current) { current.entered() } else { [] }
}

// Whether the lot and the runs are as they were.
spec fn App.has_fence_of(self, before: App) -> Bool {
  @proposal?.site == before.proposal?.site and @entered() == before.entered()
}

// Whether they have the same lot, and the same runs in the same order, whatever their limits.
spec fn is_one_fence(proposal: Plan?, other: Plan?) -> Bool {
  (some(first), some(second)) = (proposal, other) else return proposal is none and other is none
  first.site == second.site and first.entered() == second.entered()
}

// Whether `longer` is `shorter`, and then a snapshot of this resident, lot and runs.
spec fn is_one_longer(
  longer: [Frozen<Snapshot>],
  shorter: [Frozen<Snapshot>],
  applicant: Applicant,
  proposal: Plan?,
) -> Bool {
  longer.last() is some(kept)
    and longer[..longer.size - 1] == shorter
    and kept.applicant == applicant
    and is_one_fence(kept.proposal, proposal)
}

// Whether the history has gained `before`, with its chosen run. An undo is this in reverse.
spec fn App.follows(self, before: App) -> Bool {
  is_one_longer(@history, before.history, before.applicant, before.proposal)
    and @history.last()?.selected == before.selected
}

// There's nothing to draft or save until a run has been entered.
fn App.form(self) -> Form? {
  claim if @proposal is some(current) and not current.runs.is_empty() {
    result == Form { applicant: @applicant, proposal: current }
  }

  current = try @proposal
  if current.runs.is_empty() { return none }
  Form { applicant: @applicant, proposal: current }
}

pub fn App.draft_text(self) -> Text? {
  claim if @form() is some(shown) {
    result
      == if @base is some(saved) and saved.holds(shown) {
        saved.text
      } else {
        application.draft("Not yet saved", shown.applicant, shown.proposal)
      }
  }

  form = try @form()
  if @base is some(saved) and form.is_unchanged_since(saved) { return saved.text }
  form.unsaved_draft()
}

// Clears the form for the next resident.
pub fn App.start_over(edit self) {
  claim @limits == old @limits and @proposal is none and @applicant == Applicant {}
  claim @history.is_empty()

  self = App { limits: @limits, can_read_limits: @can_read_limits }
}

pub fn App.delete_selected_run(edit self) {
  claim @entered() == (old self).entered().without(old @selected)
  claim @proposal?.site == (old @proposal)?.site
  claim @follows(old self)

  before = @snapshot(:deleted_run(@selected))
  edit current = @proposal else panic("a run comes after its lot")
  current.remove_run(@selected)
  if @selected > 0 and @selected == current.runs.size { @selected -= 1 }
  @remember(before)
}

fn App.snapshot(self, change: Change) -> Snapshot {
  Snapshot { change, applicant: @applicant, proposal: @proposal, selected: @selected }
}

// A dialog that altered nothing leaves nothing to take back.
fn App.remember(edit self, take before: Snapshot) {
  if @applicant == before.applicant and @proposal == before.proposal { return }
  @history.push(Frozen.of(before))
  @undo_outcome = none
}

pub fn App.can_undo(self) -> Bool { not @history.is_empty() }

// Takes back the last change, if there is one.
pub fn App.undo(edit self) {
  claim never uses files
  claim if (old @history).is_empty() {
    self == App { ..old self, undo_outcome: :nothing_to_undo }
  } else {
    (old self).follows(self)
  }

  // Going back costs the clerk neither the application's number nor the village's limits.
  claim @base == old @base and @last_save == old @last_save
  claim @limits == old @limits

  before = @history.pop() else {
    @undo_outcome = :nothing_to_undo
    return
  }

  var proposal = before.proposal
  if edit proposal is some(earlier) { earlier.set_limits(@limits) }
  (@applicant, @proposal, @selected) = (before.applicant, proposal, before.selected)
  @undo_outcome = :undone(before.change)
}

pub fn App.open_dialog(edit self, subject: Subject) {
  claim @has_fence_of(old self)

  // Until the clerk types, the limits' dialog holds no figures but the village's own.
  claim if subject is :limits {
    @mode is :filling(:limits, shown)
      and if @limits.are_samples {
        every box in shown.entries { box.text.is_empty() }
      } else {
        shown == limits_dialog.fill(@limits.figures)
      }
  }

  if subject is :limits { @watch_limits() }
  @mode = :filling(subject, @fill_dialog(subject))
}

// The boxes as they are before the clerk has typed in them.
fn App.fill_dialog(self, subject: Subject) -> Dialog {
  match subject {
    :resident => Dialog.of([(:name, @applicant.name), (:address, @applicant.address)])
    :lot => lot_dialog.fill(@proposal?.site)
    :run(index) => @fill_run_dialog(index)
    :limits => if @limits.are_samples {
      limits_dialog.blank()
    } else {
      limits_dialog.fill(@limits.figures)
    }
  }
}

fn App.fill_run_dialog(self, index: Size) -> Dialog {
  current = @proposal else panic("a run comes after its lot")
  if current.runs.get(index) is some(entry) { return run_dialog.fill(entry.run) }
  run_dialog.fill_next(current.runs.last()?.run)
}

// If this fails with a Mistake, nothing has changed and the dialog is still open.
pub fn App.accept_dialog(edit self) {
  claim if fails { self == old self }

  // The lot's dialog changes no run, a run's changes just that run, and the others change neither.
  claim if succeeds {
    match old @mode {
      :filling(:lot, typed) =>
        @proposal?.site == lot_dialog.read(typed) and @entered() == (old self).entered()
      :filling(:run(index), typed) => @proposal?.site == (old @proposal)?.site
        and @entered() == plan.with_run((old self).entered(), index, run_dialog.read(typed))
      else => @has_fence_of(old self)
    }
  }

  // Only the limits' dialog changes the limits, and only to what was typed and has been saved.
  claim if succeeds and old @mode is :filling(:limits, typed) {
    @limits.figures == limits_dialog.read(typed)
      and any office.save_limits(saved, _) returned _ { saved == @limits.figures }
  } else {
    @limits == old @limits
  }

  claim if old @mode is not :filling(:limits, _) { office.save_limits never called }

  // There's one more change to take back just if the resident, lot or runs were altered.
  claim if @applicant == old @applicant and @has_fence_of(old self) {
    @history == old @history
  } else {
    @follows(old self)
  }

  :filling(subject, answers) = @mode else panic("no dialog is open")
  before = @change_to(subject).map(change => @snapshot(change))
  match subject {
    :resident => @applicant = Applicant {
      name: answers.printable(:name),
      address: answers.printable(:address),
    }
    :lot => @accept_lot(answers)
    :run(index) => @accept_run(index, answers)
    :limits => @accept_limits(answers)
  }

  if before is some(earlier) { @remember(earlier) }
  @mode = :browsing
}

// The limits belong to the village and not to the form, so an edit of them is never taken back.
fn App.change_to(self, subject: Subject) -> Change? {
  match subject {
    :resident => :resident
    :lot => :lot
    :run(index) => if index < @run_count() { :edited_run(index) } else { :added_run(index) }
    :limits => none
  }
}

fn App.accept_lot(edit self, answers: Dialog) {
  site = lot_dialog.read(answers)
  if edit @proposal is some(current) {
    current.set_lot(site) catch e {
      fail lot_dialog.too_small(site, current.runs[e.run_index].run, e.run_index)
    }
  } else {
    @proposal = Plan.new(site, @limits)
  }
}

fn App.accept_run(edit self, index: Size, answers: Dialog) {
  edit current = @proposal else panic("a run comes after its lot")
  run = run_dialog.read(answers)
  current.put_run(index, run) catch _ { fail run_dialog.off_the_lot(run, current.site) }
  @selected = index
}

// Limits take effect only once they're saved, so the next resident gets the same ones.
fn App.accept_limits(edit self, answers: Dialog) {
  village = limits_dialog.read(answers)
  office.save_limits(village, @limits) catch e {
    fail dialog.Mistake { field: :driveway_corner_open, message: "The limits can't be saved: {e}" }
  }

  @apply_limits(village)
  (@has_new_limits, @can_read_limits) = (false, true)
}
