// Drafts the application, as plain text for printing.
import ./fence { Run }
import ./length
import ./limits { Limits, Zone }
import ./plan { Finding, Plan, Stretch }
import ./wording

pub data Applicant { name: Text = "", address: Text = "" }

const blank = "_".repeat(40)

// Says in one sentence whether the fence needs a variance.
pub fn summary(proposal: Plan) -> Text {
  // Its count and its total are those of the stretches that the application lists.
  spec listed = proposal.findings()
  claim result.starts_with("No variance") == not proposal.needs_variance()
  claim if proposal.needs_variance() {
    any total: Size {
      total == listed.sum(found => found.stretch.piece.to - found.stretch.piece.from)
        and result == request(listed.size, total)
    }
  }

  findings = proposal.findings()
  if findings.is_empty() {
    return "No variance is needed: the whole fence is within the limits."
  }

  request(findings.size, findings.sum(found => found.stretch.piece.length()))
}

fn request(count: Size, total: Size) -> Text {
  "A variance is needed for {count.with_noun("stretch", "stretches")}, {length.text(total)} in all."
}

// `stamp` goes under the title, and says which revision this is.
pub fn draft(stamp: Str, applicant: Applicant, proposal: Plan) -> Text {
  sections_of(stamp, applicant, proposal).join("\n\n") + "\n"
}

fn sections_of(stamp: Str, applicant: Applicant, proposal: Plan) -> List<Text> {
  claim result[1].starts_with("NOT FOR FILING") == proposal.limits.are_samples
  spec summary_at = if proposal.limits.are_samples { 3 } else { 2 }
  claim result[summary_at] == summary(proposal)

  // Between these headings there's a numbered paragraph for each stretch, and nothing else.
  spec listed = proposal.findings()
  spec heading_at = summary_at + 2
  claim if listed.is_empty() {
    result[heading_at] == "THE PROPOSED FENCE"
  } else {
    result[heading_at] == "STRETCHES THAT NEED A VARIANCE"
      and result[heading_at + listed.size + 1] == "THE PROPOSED FENCE"
  }

  claim every at, found in listed {
    result[heading_at + at + 1] == stretch_paragraph(at + 1, found)
  }

  var sections: List<Text> = ["APPLICATION FOR A FENCE VARIANCE (DRAFT)\n{stamp}"]
  if proposal.limits.are_samples {
    sections.push("NOT FOR FILING: this was checked against sample limits, not the village's.")
  }

  sections.push(property(applicant, proposal))
  sections.push(summary(proposal))
  sections.push("Places are measured east (E) and north (N) from the lot's southwest corner.")
  findings = proposal.findings()
  if not findings.is_empty() { sections.push("STRETCHES THAT NEED A VARIANCE") }
  for index, found in findings { sections.push(stretch_paragraph(index + 1, found)) }

  sections.push("THE PROPOSED FENCE")
  for index, entry in proposal.runs {
    sections.push(run_paragraph(index + 1, entry.run, proposal.limits.figures))
  }

  sections.push("THE LIMITS THAT WERE APPLIED")
  sections.push(limits_paragraph(proposal.limits.figures))
  if not findings.is_empty() {
    sections.push("Reason for the request: {blank}")
    sections.push("Applicant's signature:  {blank}")
    sections.push("Date:                   {blank}")
  }

  sections
}

fn property(applicant: Applicant, proposal: Plan) -> Text {
  site = proposal.site
  """
    Applicant: {or_blank(applicant.name)}
    Address:   {or_blank(applicant.address)}
    Lot:       {length.text(site.width)} west to east, {length.text(site.depth)} south to north
    Streets:   {wording.streets(site)}
    Driveway:  {wording.driveway(site)}
    """
}

// What the clerk left out can be filled in by hand.
fn or_blank(text: Str) -> Str {
  if text.is_empty() { blank } else { text }
}

fn stretch_paragraph(number: Int, found: Finding) -> Text {
  Finding { run_index, run, stretch: Stretch { piece, verdict } } = found
  """
    Stretch {number}: {length.text(piece.length())} of run {run_index + 1}, {length.text(verdict.excess)} too high
      From:    {length.text(piece.from)} along the run, at {wording.place(run, piece.from)}
      To:      {length.text(piece.to)} along the run, at {wording.place(run, piece.to)}
      Lies in: {wording.zones(piece.zones)}
      Height:  {length.text(run.height)}, where the {verdict.zone.title} limit is {length.text(verdict.allowed)}
    """
}

fn run_paragraph(number: Int, run: Run, village: Limits) -> Text {
  kind = if village.is_open(run.openness) { "open" } else { "solid" }
  """
    Run {number}: {length.text(run.length)} long, {length.text(run.height)} high, {run.openness}% open (counts as {kind})
      From {wording.place(run, 0)}, heading {wording.heading(run.bearing)}, to {wording.place(run, run.length)}
    """
}

fn limits_paragraph(village: Limits) -> Text {
  var lines: List<Text> = [limits_row("Zone", "Solid", "Open", "Extent")]
  for zone in Zone.all {
    heights = village.heights(zone)
    lines.push(
      limits_row(
        zone.title,
        length.text(heights.solid),
        length.text(heights.open),
        extent(zone, village),
      )
    )
  }

  lines.push("A fence counts as open if it's at least {village.open_from}% open.")
  lines.push("Where zones overlap, the strictest limit applies.")
  lines.join("\n")
}

fn limits_row(zone: Str, solid: Str, open: Str, reach: Str) -> Text {
  "{zone.pad_end(16)} {solid.pad_end(7)} {open.pad_end(7)} {reach}"
}

fn extent(zone: Zone, village: Limits) -> Text {
  match zone {
    :whole_lot => "everywhere"
    :front_yard => "{length.text(village.front_yard_depth)} in from each street side"
    :street_corner => "{length.text(village.street_corner_size)} triangle where two streets meet"
    :driveway_corner =>
      "{length.text(village.driveway_corner_size)} triangle on each side of the driveway"
  }
}
