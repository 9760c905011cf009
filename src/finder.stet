// The list of applications, from which the clerk chooses one to open.
import time { Date }
import ./application { Applicant }
import ./revision { Id }

// An application, as of its latest revision.
pub data Listing { id: Id, state: State }
pub type State = whole(Details) | text_only | damaged
pub data Details { date: Date, applicant: Applicant, needs_variance: Bool }

pub data Finder {
  listings: List<Listing>,
  selected: Size = 0,
  // Why the list couldn't be read, or the last choice couldn't be opened.
  problem: Text? = none,
}
