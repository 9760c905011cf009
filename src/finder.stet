// The list of applications, from which the clerk chooses one to open.
import time { Date }
import unicode
import ./application { Applicant }
import ./revision { Id, Ordinal }

// An application, as of its latest revision.
pub data Listing { id: Id, state: State }
pub type State = whole(Details) | text_only | damaged
pub data Details { date: Date, applicant: Applicant, outcome: Outcome }

// The samples say nothing of whether the village's limits need a variance.
pub table Outcome | title: Str {
  variance        | "variance"
  no_variance     | "no variance"
  samples         | "samples"
}

pub data Finder {
  listings: List<Listing>,
  search: Text = "",
  // This is a position among the matches. A refusal can leave none chosen.
  selected: Size? = 0,
  // Why the list couldn't be read.
  failure: Text? = none,
  // Why the clerk's choice couldn't be opened.
  open_refusal: Text? = none,
}

// The application that Enter would open.
pub fn Finder.chosen(self) -> Listing? { @matches().get(try @selected) }

pub fn Finder.choose(edit self, position: Size) { (@selected, @open_refusal) = (position, none) }

// A whole application with this number doesn't stay chosen, since it may be someone else's.
pub fn Finder.refuse_to_open(edit self, number: Ordinal, reason: Str) {
  @open_refusal = reason
  @selected =
    @matches().find_where(listing => listing.id.number == number and listing.state is not :whole(_))
}

// The applications whose number, name or address contains what the clerk has typed.
pub fn Finder.matches(self) -> List<Listing> {
  // A search that's exactly an application's number puts that one first.
  claim every listing in @listings {
    if "{listing.id.number}" == @search {
      result.first() is some(first) and "{first.id.number}" == @search
    }
  }

  wanted = unicode.fold_simple(@search)
  @listings.filter(listing => listing.has_number(@search))
    + @listings.filter(listing => listing.mentions(wanted) and not listing.has_number(@search))
}

fn Listing.has_number(self, typed: Str) -> Bool { "{@id.number}" == typed }

fn Listing.mentions(self, folded: Str) -> Bool {
  if "{@id.number}".contains(folded) { return true }
  :whole(Details { applicant, .. }) = @state else return false
  unicode.fold_simple(applicant.name).contains(folded)
    or unicode.fold_simple(applicant.address).contains(folded)
}
