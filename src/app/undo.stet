// The history of the form's changes, and taking them back.
part of app

// What the clerk can take back.
pub type Change = resident | lot | added_run(Size) | edited_run(Size) | deleted_run(Size)

// The form as it was just before a change. Its plan has the limits of that moment.
data Snapshot { change: Change, applicant: Applicant, proposal: Plan?, selected: Size }

pub type UndoOutcome = undone(Change) | nothing_to_undo

pub fn App.can_undo(self) -> Bool { not @history.is_empty() }

// Takes back the last change, if there is one.
pub fn App.undo(edit self) {
  claim never uses files
  claim if (old @history).is_empty() {
    self == App { ..old self, undo_outcome: :nothing_to_undo }
  } else {
    (old self).follows(self)
  }

  // Going back costs the clerk neither the application's number nor the village's limits.
  claim @base == old @base and @last_save == old @last_save
  claim @limits == old @limits

  before = @history.pop() else {
    @undo_outcome = :nothing_to_undo
    return
  }

  var proposal = before.proposal
  if edit proposal is some(earlier) { earlier.set_limits(@limits) }
  (@applicant, @proposal, @selected) = (before.applicant, proposal, before.selected)
  @undo_outcome = :undone(before.change)
}

fn App.snapshot(self, change: Change) -> Snapshot {
  Snapshot { change, applicant: @applicant, proposal: @proposal, selected: @selected }
}

// A dialog that altered nothing leaves nothing to take back.
fn App.remember(edit self, take before: Snapshot) {
  if @applicant == before.applicant and @proposal == before.proposal { return }
  @history.push(Frozen.of(before))
  @undo_outcome = none
}

// Whether the history has gained `before`, with its chosen run. An undo is this in reverse.
spec fn App.follows(self, before: App) -> Bool {
  is_one_longer(@history, before.history, before.applicant, before.proposal)
    and @history.last()?.selected == before.selected
}

// Whether `longer` is `shorter`, and then a snapshot of this resident, lot and runs.
spec fn is_one_longer(
  longer: [Frozen<Snapshot>],
  shorter: [Frozen<Snapshot>],
  applicant: Applicant,
  proposal: Plan?,
) -> Bool {
  longer.last() is some(kept)
    and longer[..longer.size - 1] == shorter
    and kept.applicant == applicant
    and is_one_fence(kept.proposal, proposal)
}

// Whether they have the same lot, and the same runs in the same order, whatever their limits.
spec fn is_one_fence(proposal: Plan?, other: Plan?) -> Bool {
  (some(first), some(second)) = (proposal, other) else return proposal is none and other is none
  first.site == second.site and first.entered() == second.entered()
}
