// Opening a saved application from the list, or refusing to.
part of app

pub fn App.show_list(edit self) {
  claim self == App { ..old self, mode: @mode }

  @mode = :finding(Finder.read(""))
}

// Enter in the list. A row that's known not to open is refused as it stands, without asking about
// the form or reading the list again.
pub fn App.request_open(edit self) {
  :finding(list) = edit @mode else panic("the list isn't open")
  chosen = list.chosen() else return
  match chosen.state {
    :whole(_) => @request(:open(chosen, list.search))
    :unopenable(reason) => list.refuse_to_open(chosen.id.number, "{reason}")
  }
}

// Opens the application that the clerk found by this search, or else goes back to the list.
pub fn App.open_chosen(edit self, chosen: Listing, search: Str) {
  // A refusal has its reason, keeps the search, and leaves nothing chosen that could open.
  claim if office.load_application returned _ {
    @mode is :browsing and @base?.id.number == chosen.id.number
  } else {
    self == App { ..old self, mode: @mode }
      and @mode is :finding(list)
      and list.open_refusal is not none
      and list.search == search
      and (if list.chosen() is some(next) {
        next.id.number == chosen.id.number and next.state is not :whole(_)
      })
  }

  {
    finder.check_same_resident(chosen)
    @reopen(chosen.id.number)
  } catch e {
    var list = Finder.read(search)
    list.refuse_to_open(chosen.id.number, "{e}")
    @mode = :finding(list)
  }
}

// Puts an application's latest revision in place of the form.
pub fn App.reopen(edit self, number: Ordinal) {
  claim never uses files except [files.read]
  claim succeeds == (office.load_application returned _)
  claim if fails { self == old self } else { @history.is_empty() }
  claim @limits == old @limits
  claim every office.load_application(asked) returned saved {
    asked == number
      and @base == saved
      and @applicant == saved.contents.applicant
      and @proposal?.site == saved.contents.site
      and @entered() == saved.contents.runs
  }

  saved = office.load_application(number)
  Contents { applicant, site, runs, .. } = saved.contents
  @start_over()
  (@applicant, @proposal, @base) = (applicant, Plan.of(site, runs, @limits), saved)
}
