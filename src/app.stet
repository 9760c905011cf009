// The state of the counter form, and what the clerk can do to it. This module knows nothing about
// the screen.
import ./form { Form }
import ./limits { Limits }
import ./lot_form
import ./plan { Plan }

// What a form asks about.
pub type Subject = lot

pub type Mode = browsing | filling(Subject, Form)

pub type App {
  pub readonly village: Limits,
  // This is none until the lot has been entered.
  pub readonly proposal: Plan? = none,
  pub mode: Mode = :browsing,
}
  // The fence is always checked against the limits that the clerk sees.
  claim if @proposal is some(current) { current.village == @village }

pub fn App.new() -> App { App { village: limits.sample } }

pub fn App.open_form(edit self, subject: Subject) {
  answers = match subject {
    :lot => lot_form.fill(@proposal?.site)
  }

  @mode = :filling(subject, answers)
}

// If this fails with a Mistake, nothing has changed and the form is still open.
pub fn App.accept_form(edit self) {
  :filling(subject, answers) = @mode else panic("no form is open")
  match subject {
    :lot => @accept_lot(answers)
  }

  @mode = :browsing
}

fn App.accept_lot(edit self, answers: Form) {
  site = lot_form.read(answers)
  if edit @proposal is some(current) {
    current.set_lot(site) catch e {
      message = "Run {e.run_index + 1} would be off the lot. Change that run first."
      fail form.Mistake { field: :lot_width, message }
    }
  } else {
    @proposal = Plan.new(site, @village)
  }
}
