// The list of applications, from which the clerk chooses one to open.
import time { Date }
import unicode
import ./application { Applicant }
import ./office { FilesGone, Unopenable }
import ./revision { Id, Ordinal, Revision }

// An application, as of its latest revision.
pub data Listing { id: Id, state: State }
pub type State = whole(Details) | unopenable(Unopenable)
pub data Details { date: Date, applicant: Applicant, outcome: Outcome }

// The samples say nothing of whether the village's limits need a variance.
pub table Outcome | title: Str {
  variance        | "variance"
  no_variance     | "no variance"
  samples         | "samples"
}

// Highest number first.
pub fn list_applications() -> List<Listing> {
  claim never uses files except [files.read]

  ids = office.latest_revisions().map((number, revision) => Id { number, revision })
  ids.sorted_by(id => -id.number).map(id => Listing { id, state: state_of(id) })
}

// If its files have been removed since it was listed, the number may be someone else's by now.
// Later revisions aren't compared, since one of them may have corrected the name.
pub fn check_same_resident(listed: Listing) {
  claim never uses files except [files.read]

  Id { number, revision } = listed.id
  latest = office.latest_revisions().get(number) else fail FilesGone { number }
  on_file = state_of(Id { number, revision: min(revision, latest) })
  if (listed.state, on_file) is (:whole(seen), :whole(found))
      and seen.applicant != found.applicant {
    fail FilesGone { number }
  }
}

fn state_of(id: Id) -> State {
  saved = office.load_revision(id) catch reason { return :unopenable(reason) }
  :whole(Details {
    date: saved.date,
    applicant: saved.contents.applicant,
    outcome: outcome_of(saved),
  })
}

fn outcome_of(saved: Revision) -> Outcome {
  if saved.contents.limits().are_samples { return :samples }
  if saved.needs_variance { :variance } else { :no_variance }
}

pub data Finder {
  listings: List<Listing>,
  search: Text = "",
  // This is a position among the matches. A refusal can leave none chosen.
  selected: Size? = 0,
  // Why the list couldn't be read.
  failure: Text? = none,
  // Why the clerk's choice couldn't be opened.
  open_refusal: Text? = none,
}

pub fn Finder.read(search: Str) -> Finder {
  Finder { listings: list_applications(), search } catch e {
    Finder { listings: [], search, failure: "{e}" }
  }
}

// The application that Enter would open.
pub fn Finder.chosen(self) -> Listing? { @matches().get(try @selected) }

pub fn Finder.choose(edit self, position: Size) { (@selected, @open_refusal) = (position, none) }

// A whole application with this number doesn't stay chosen, since it may be someone else's.
pub fn Finder.refuse_to_open(edit self, number: Ordinal, reason: Str) {
  @open_refusal = reason
  @selected =
    @matches().find_where(listing => listing.id.number == number and listing.state is not :whole(_))
}

// The applications whose number, name or address contains what the clerk has typed.
pub fn Finder.matches(self) -> List<Listing> {
  // A search that's exactly an application's number puts that one first.
  claim every listing in @listings {
    if "{listing.id.number}" == @search {
      result.first() is some(first) and "{first.id.number}" == @search
    }
  }

  wanted = unicode.fold_simple(@search)
  @listings.filter(listing => listing.has_number(@search))
    + @listings.filter(listing => listing.mentions(wanted) and not listing.has_number(@search))
}

fn Listing.has_number(self, typed: Str) -> Bool { "{@id.number}" == typed }

fn Listing.mentions(self, folded: Str) -> Bool {
  if "{@id.number}".contains(folded) { return true }
  :whole(Details { applicant, .. }) = @state else return false
  unicode.fold_simple(applicant.name).contains(folded)
    or unicode.fold_simple(applicant.address).contains(folded)
}
