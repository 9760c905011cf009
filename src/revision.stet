// What's kept of an application each time that it's saved.
import json { Json }
import time { Date }
import ./application { Applicant }
import ./fence { Run }
import ./limits { Limits, LimitsInUse }
import ./lot { Lot, Side }
import ./plan { Plan }

pub type Ordinal = Int where it >= 1

// `number` is the application's.
pub data Id { number: Ordinal, revision: Ordinal }

// What the clerk entered, and the limits that it was judged by.
pub data Contents {
  applicant: Applicant,
  site: Lot,
  runs: List<Run>,
  // Records are saved with the limits in these two fields. Read them through `limits()`.
  village: Limits,
  has_sample_limits: Bool,
}

pub fn Contents.limits(self) -> LimitsInUse {
  // The claims about saved limits all read them through this, so it needs one of its own.
  claim result.figures == @village and result.are_samples == @has_sample_limits

  LimitsInUse { figures: @village, are_samples: @has_sample_limits }
}

// Whether a form could have held this.
pub fn Contents.is_whole(self) -> Bool {
  not @runs.is_empty() and @runs.all(run => run.is_on(@site))
}

// In the order that a revision's text names them.
pub type Part = resident | lot | fence | limits

pub fn Contents.changes_since(self, before: Contents) -> List<Part> {
  claim result.has(:resident) == (@applicant != before.applicant)
  claim result.has(:lot) == not is_one_lot(@site, before.site)
  claim result.has(:fence) == (@runs != before.runs)
  claim result.has(:limits) == (@limits() != before.limits())

  Part.all.filter(part => match part {
    :resident => @applicant != before.applicant
    :lot => not is_same_lot(@site, before.site)
    :fence => @runs != before.runs
    :limits => @limits() != before.limits()
  })
}

// The order in which the street sides were typed doesn't matter.
fn is_same_lot(site: Lot, other: Lot) -> Bool {
  (site.width, site.depth, site.driveway) == (other.width, other.depth, other.driveway)
    and Side.all.all(side => site.streets.has(side) == other.streets.has(side))
}

pub spec fn is_one_lot(site: Lot, other: Lot) -> Bool {
  site.width == other.width
    and site.depth == other.depth
    and site.driveway == other.driveway
    and every side: Side { site.streets.has(side) == other.streets.has(side) }
}

// The result and the text are kept as they were worked out on the day, and never made again.
pub data Revision {
  id: Id,
  date: Date,
  contents: Contents,
  needs_variance: Bool,
  summary: Text,
  text: Text,
}

pub Revision is Json { is_saved = true }

// A form as it stands at a counter.
pub data Form { applicant: Applicant, proposal: Plan }

pub fn Form.contents(self) -> Contents {
  Contents {
    applicant: @applicant,
    site: @proposal.site,
    runs: @proposal.runs.map(entry => entry.run),
    village: @proposal.limits.figures,
    has_sample_limits: @proposal.limits.are_samples,
  }
}

// Whether the revision has this resident, lot, fence and limits.
pub spec fn Revision.holds(self, form: Form) -> Bool {
  @contents.applicant == form.applicant
    and is_one_lot(@contents.site, form.proposal.site)
    and @contents.runs == form.proposal.entered()
    and @contents.limits() == form.proposal.limits
}

pub fn Form.is_unchanged_since(self, saved: Revision) -> Bool {
  claim result == saved.holds(self)

  @contents().changes_since(saved.contents).is_empty()
}

pub fn Form.unsaved_draft(self) -> Text { @draft("Not yet saved") }

fn Form.draft(self, stamp: Str) -> Text { application.draft(stamp, @applicant, @proposal) }

pub fn Form.first_revision(self, number: Ordinal, date: Date) -> Revision {
  claim result.id.number == number and result.id.revision == 1 and result.date == date

  @revision(Id { number, revision: 1 }, date, [])
}

pub fn Form.revision_after(self, previous: Revision, date: Date) -> Revision {
  claim result.id.number == previous.id.number and result.id.revision == previous.id.revision + 1
  claim result.date == date

  changes = @contents().changes_since(previous.contents)
  caveat = if previous.contents.limits().are_samples { ", which used sample limits" } else { "" }
  history: List<Text> = [
    "Replaces revision {previous.id.revision} of {previous.date}{caveat}.",
    "Changed: {changes.map(part => part.name).join(", ")}",
    "Before: {previous.summary}",
  ]

  @revision(Id { ..previous.id, revision: previous.id.revision + 1 }, date, history)
}

fn Form.revision(self, id: Id, date: Date, history: [Text]) -> Revision {
  claim result.holds(self) and result.contents.site == @proposal.site
  claim result.needs_variance == @proposal.needs_variance()
  claim result.summary == application.summary(@proposal)
  claim any stamp: Text {
    result.text == application.draft(stamp, @applicant, @proposal)
  }

  heading: Text = "Application {id.number}, revision {id.revision}, saved {date}"
  Revision {
    id,
    date,
    contents: @contents(),
    needs_variance: @proposal.needs_variance(),
    summary: application.summary(@proposal),
    text: @draft(([heading] + history).join("\n")),
  }
}
