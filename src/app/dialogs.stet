// Opening a dialog, and taking up its answers.
part of app

// What a dialog asks about. A run's index is just past the last if it's a new one.
pub type Subject = resident | lot | run(Size) | limits

pub fn App.open_dialog(edit self, subject: Subject) {
  claim @has_fence_of(old self)

  // Until the clerk types, the limits' dialog holds no figures but the village's own.
  claim if subject is :limits {
    @mode is :filling(:limits, shown)
      and if @limits.are_samples {
        every box in shown.entries { box.text.is_empty() }
      } else {
        shown == limits_dialog.fill(@limits.figures)
      }
  }

  if subject is :limits { @watch_limits() }
  @mode = :filling(subject, @fill_dialog(subject))
}

// The boxes as they are before the clerk has typed in them.
fn App.fill_dialog(self, subject: Subject) -> Dialog {
  match subject {
    :resident => Dialog.of([(:name, @applicant.name), (:address, @applicant.address)])
    :lot => lot_dialog.fill(@proposal?.site)
    :run(index) => @fill_run_dialog(index)
    :limits => if @limits.are_samples {
      limits_dialog.blank()
    } else {
      limits_dialog.fill(@limits.figures)
    }
  }
}

fn App.fill_run_dialog(self, index: Size) -> Dialog {
  current = @proposal else panic("a run comes after its lot")
  if current.runs.get(index) is some(entry) { return run_dialog.fill(entry.run) }
  run_dialog.fill_next(current.runs.last()?.run)
}

// If this fails with a Mistake, nothing has changed and the dialog is still open.
pub fn App.accept_dialog(edit self) {
  claim if fails { self == old self }

  // The lot's dialog changes no run, a run's changes just that run, and the others change neither.
  claim if succeeds {
    match old @mode {
      :filling(:lot, typed) =>
        @proposal?.site == lot_dialog.read(typed) and @entered() == (old self).entered()
      :filling(:run(index), typed) => @proposal?.site == (old @proposal)?.site
        and @entered() == plan.with_run((old self).entered(), index, run_dialog.read(typed))
      else => @has_fence_of(old self)
    }
  }

  // Only the limits' dialog changes the limits, and only to what was typed and has been saved.
  claim if succeeds and old @mode is :filling(:limits, typed) {
    @limits.figures == limits_dialog.read(typed)
      and any office.save_limits(saved, _) returned _ { saved == @limits.figures }
  } else {
    @limits == old @limits
  }

  claim if old @mode is not :filling(:limits, _) { office.save_limits never called }

  // There's one more change to take back just if the resident, lot or runs were altered.
  claim if @applicant == old @applicant and @has_fence_of(old self) {
    @history == old @history
  } else {
    @follows(old self)
  }

  :filling(subject, answers) = @mode else panic("no dialog is open")
  before = @change_to(subject).map(change => @snapshot(change))
  match subject {
    :resident => @applicant = Applicant {
      name: answers.printable(:name),
      address: answers.printable(:address),
    }
    :lot => @accept_lot(answers)
    :run(index) => @accept_run(index, answers)
    :limits => @accept_limits(answers)
  }

  if before is some(earlier) { @remember(earlier) }
  @mode = :browsing
}

// The limits belong to the village and not to the form, so an edit of them is never taken back.
fn App.change_to(self, subject: Subject) -> Change? {
  match subject {
    :resident => :resident
    :lot => :lot
    :run(index) => if index < @run_count() { :edited_run(index) } else { :added_run(index) }
    :limits => none
  }
}

fn App.accept_lot(edit self, answers: Dialog) {
  site = lot_dialog.read(answers)
  if edit @proposal is some(current) {
    current.set_lot(site) catch e {
      fail lot_dialog.too_small(site, current.runs[e.run_index].run, e.run_index)
    }
  } else {
    @proposal = Plan.new(site, @limits)
  }
}

fn App.accept_run(edit self, index: Size, answers: Dialog) {
  edit current = @proposal else panic("a run comes after its lot")
  run = run_dialog.read(answers)
  current.put_run(index, run) catch _ { fail run_dialog.off_the_lot(run, current.site) }
  @selected = index
}

// Limits take effect only once they're saved, so the next resident gets the same ones.
fn App.accept_limits(edit self, answers: Dialog) {
  village = limits_dialog.read(answers)
  office.save_limits(village, @limits) catch e {
    fail dialog.Mistake { field: :driveway_corner_open, message: "The limits can't be saved: {e}" }
  }

  @apply_limits(village)
  (@has_new_limits, @can_read_limits) = (false, true)
}
