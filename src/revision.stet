// What's kept of an application each time that it's saved.
import json { Json }
import time { Date }
import ./application { Applicant }
import ./fence { Run }
import ./limits { Limits }
import ./lot { Lot }
import ./plan { Plan }

pub type Ordinal = Int where it >= 1

// `number` is the application's.
pub data Id { number: Ordinal, revision: Ordinal }

// What the clerk entered, and the limits that it was judged by.
pub data Contents {
  applicant: Applicant,
  site: Lot,
  runs: List<Run>,
  village: Limits,
  has_sample_limits: Bool,
}

// The result and the text are kept as they were worked out on the day, and never made again.
pub data Revision {
  id: Id,
  date: Date,
  contents: Contents,
  needs_variance: Bool,
  summary: Text,
  text: Text,
}

pub Revision is Json { is_saved = true }

// A form as it stands at a counter.
pub data Draft { applicant: Applicant, proposal: Plan, has_sample_limits: Bool }

pub fn Draft.contents(self) -> Contents {
  Contents {
    applicant: @applicant,
    site: @proposal.site,
    runs: @proposal.runs.map(entry => entry.run),
    village: @proposal.village,
    has_sample_limits: @has_sample_limits,
  }
}

pub fn Draft.unsaved_text(self) -> Text { @text("Not yet saved") }

fn Draft.text(self, stamp: Str) -> Text {
  application.draft(stamp, @applicant, @proposal, @has_sample_limits)
}

pub fn Draft.first_revision(self, number: Ordinal, date: Date) -> Revision {
  Revision {
    id: Id { number, revision: 1 },
    date,
    contents: @contents(),
    needs_variance: @proposal.needs_variance(),
    summary: application.summary(@proposal),
    text: @text("Application {number}, revision 1, saved {date}"),
  }
}
