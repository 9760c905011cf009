// Saving the form, and whether it's saved.
part of app

// What the clerk chose for a form whose name or address differs from its revision's.
pub type Numbering = another_application | keep_number

// What became of the last attempt to save this form.
data Save { contents: Contents, outcome: SaveOutcome }

pub type SaveOutcome =
  | saved(path: Text)
  | already_saved(path: Text)
  // The revision was on record already, but its text had gone.
  | written_again(path: Text)
  // The revision is on record, but a file with its text's name says something else.
  | text_altered(path: Text)
  // The revision is on record, but there's nothing to print.
  | without_text(reason: Text)
  | failed(reason: Text)

// Saves the form, unless it may be someone else's by now. Then it asks first.
pub fn App.request_save(edit self) {
  claim if old @base is some(saved) and saved.contents.applicant != old @applicant {
    @questions == old @questions + [Question.numbering(@limits)] and App.save_form never called
  } else {
    App.save_form called
  }

  if @has_new_resident() { @questions.push(:numbering(@limits)) } else { @save_form(none) }
}

fn App.has_new_resident(self) -> Bool {
  @base is some(saved) and saved.contents.applicant != @applicant
}

// `choice` is none if the clerk wasn't asked.
pub fn App.save_form(edit self, choice: Numbering?) {
  proved require if choice is none { not @has_new_resident() } else { @is_asking_about_number() }

  // An application's name and address only change if the clerk chose to keep its number.
  claim before office.save_application(form, base) {
    if base is some(earlier) and earlier.contents.applicant != form.applicant {
      choice is some(:keep_number)
    }
  }

  // What's saved is the form that the clerk saw, and the limits in the file have just been found
  // to be the ones that it applies.
  claim before office.save_application(form, base) {
    form == (old self).form()
      and (if choice is some(:another_application) { base is none } else { base == old @base })
      and last office.load_limits() returned saved
      and agrees_with_file(old @limits, saved)
  }

  // New limits stop the save even if the screen took them up while the question covered it.
  spec is_outdated = any question in old @questions {
    question is :numbering(seen) and seen != old @limits
  }

  claim if is_outdated { office.save_application never called }

  // Otherwise it's written whenever the file agrees. The clerk is told so just if it was.
  claim office.load_limits called
  claim after office.load_limits() returned saved {
    if agrees_with_file(old @limits, saved) { is_outdated or office.save_application called }
  }

  claim (@last_save?.outcome is not some(:failed(_))) == (office.save_application returned _)
  claim (@last_save?.outcome
      is some(:saved(_) | :already_saved(_) | :written_again(_) | :text_altered(_)))
    == (office.write_text returned _)
  claim before office.write_text(printed) {
    last office.save_application returned saved and printed == saved
  }

  claim @base == old @base or any office.save_application(_, _) returned saved { @base == saved }
  claim every office.save_application(_, _) returned saved { @base == saved }
  claim @has_fence_of(old self)

  news = @reload_limits() else @news_since_asking()
  form = @form() else panic("there's a form to save")
  outcome: SaveOutcome = match news {
    some(:changed) => :failed("another counter changed the limits. Check the result, and press s.")
    some(:unreadable(reason)) => :failed("the village's limits can't be read: {reason}")
    none => @write_revision(form, if choice is some(:another_application) { none } else { @base })
  }

  @last_save = Save { contents: form.contents(), outcome }
  (@questions, @undo_outcome) = ([], none)
}

fn App.news_since_asking(self) -> LimitsNews? {
  has_changed = @questions.any(question => question is :numbering(seen) and seen != @limits)
  if has_changed { :changed } else { none }
}

// `previous` is the revision that the form follows, or none for a new application.
fn App.write_revision(edit self, form: Form, previous: Revision?) -> SaveOutcome {
  saved = office.save_application(form, previous) catch e { return :failed("{e}") }
  is_new = previous?.id != saved.id
  (@base, @has_new_limits) = (saved, false)

  path = office.text_path(saved.id)
  text_file = office.write_text(saved) catch e { return :without_text("{e}") }
  match text_file {
    // Even a new revision's text can find its name just taken, and that file mustn't be printed.
    :altered => :text_altered(path)
    :written | :intact if is_new => :saved(path)
    :written => :written_again(path)
    :intact => :already_saved(path)
  }
}

// This is none if the form has changed since it was last saved.
pub fn App.save_outcome(self) -> SaveOutcome? {
  save = try @last_save
  if (try @form()).contents() == save.contents { save.outcome } else { none }
}

// A refused save leaves even an unchanged form unsaved, as the screen says.
fn App.is_saved(self) -> Bool {
  // Whatever the clerk would lose by quitting is in a revision, with today's limits.
  claim if result {
    @base is some(kept)
      and kept.contents.applicant == @applicant
      and @proposal is some(current)
      and revision.is_one_lot(kept.contents.site, current.site)
      and kept.contents.runs == @entered()
      and kept.contents.limits() == @limits
  }

  (some(form), some(saved)) = (@form(), @base) else return false
  form.is_unchanged_since(saved) and @save_outcome() is not some(:failed(_))
}
