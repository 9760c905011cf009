// The questions that the clerk is asked, and the commands that wait for a yes.
part of app

// A question covers whatever is on the screen until the clerk answers it.
pub type Question =
  | discard(Discard)
  // Whether a form with a new name or address is another application.
  | numbering(limits_when_asked: LimitsInUse)
  // Whether Ctrl-C should end the program. Only this one can cover another question.
  | interruption

// A command that throws work away.
pub type Discard = delete_run | new_form | open(Listing, search: Text) | quit

// How the clerk has chosen to end the program.
pub type Ending = quit | interrupted

pub fn App.has_unsaved_work(self) -> Bool {
  if @mode is :filling(subject, answers) and answers.entries != @fill_dialog(subject).entries {
    return true
  }

  // A form that's been taken back to blank may still have a revision, which it no longer matches.
  (@proposal is not none or @applicant != Applicant {} or @base is not none) and not @is_saved()
}

// Asks first, unless nothing would be lost. Either way, the clerk leaves the list or the draft.
pub fn App.request(edit self, discard: Discard) {
  has_to_ask = discard is :delete_run or @has_unsaved_work()
  @mode = :browsing
  if has_to_ask { @questions.push(:discard(discard)) } else { @carry_out(discard) }
}

pub fn App.carry_out(edit self, discard: Discard) {
  match discard {
    :delete_run => @delete_selected_run()
    :new_form => @start_over()
    :open(chosen, search) => @open_chosen(chosen, search)
    :quit => @ending = :quit
  }
}

// Returns whether it asks. It doesn't if there's nothing to lose, or at a second Ctrl-C.
pub fn App.ask_before_interrupting(edit self) -> Bool {
  claim @questions == if result { old @questions + [Question.interruption] } else { old @questions }

  has_to_ask = not @questions.has(:interruption) and @has_unsaved_work()
  if has_to_ask { @questions.push(:interruption) }
  has_to_ask
}

pub fn App.interrupt(edit self) { @ending = :interrupted }

// Uncovers whatever was under the top question.
pub fn App.dismiss_question(edit self) {
  claim @questions == (old @questions)[..old @questions.size - 1]

  _ = @questions.pop() else panic("a question is up")
}

pub spec fn App.is_asking_about_number(self) -> Bool {
  any question in @questions { question is :numbering(_) }
}
