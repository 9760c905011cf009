import ./fixtures { form_for }
import ./limits { sample }

fn january(day: Int) -> Date { Date.of(2027, 1, day) else panic("January has that day") }

test "a later revision says what it replaces, under its title" {
  first = form_for("Ann").first_revision(7, january(5))
  var form = form_for("Ann")
  form.proposal.put_run(0, Run { ..first.contents.runs[0], height: 30 })
  form.proposal.set_limits(LimitsInUse.village(Limits { ..sample, open_from: 60 }))
  second = form.revision_after(first, january(7))
  expect second.text.starts_with("""
    APPLICATION FOR A FENCE VARIANCE (DRAFT)
    Application 7, revision 2, saved 2027-01-07
    Replaces revision 1 of 2027-01-05.
    Changed: fence, limits
    Before: A variance is needed for 1 stretch, 1' in all.

    Applicant: Ann
    """)
  expect first.needs_variance and not second.needs_variance
}

type Edit =
  | name
  | address
  | width
  | depth
  | streets
  | driveway
  | height
  | new_run
  | percent
  | samples

fn Form.apply(edit self, change: Edit) {
  (site, run, in_use) = (copy @proposal.site, @proposal.runs[0].run, @proposal.limits)
  match change {
    :name => @applicant.name = "ann"
    :address => @applicant.address = "12 Elm Street"
    :width => @proposal.set_lot(Lot { ..site, width: 121 })
    :depth => @proposal.set_lot(Lot { ..site, depth: 121 })
    :streets => @proposal.set_lot(Lot { ..site, streets: [:south] })
    :driveway => @proposal.set_lot(Lot {
      ..site,
      driveway: lot.Driveway { side: :south, offset: 1, width: 1 },
    })
    :height => @proposal.put_run(0, Run { ..run, height: 49 })
    :new_run => @proposal.put_run(1, run)
    :percent =>
      @proposal.set_limits(LimitsInUse { ..in_use, figures: Limits { ..sample, open_from: 51 } })
    :samples => @proposal.set_limits(LimitsInUse { ..in_use, are_samples: true })
  }
}

test "just the parts that differ are named, in order" (edits: List<Edit>) {
  var form = form_for("Ann")
  first = form.first_revision(1, january(5))
  for change in edits { form.apply(change) }

  var named = List<Str>()
  if edits.any(change => change is :name | :address) { named.push("resident") }
  if edits.any(change => change is :width | :depth | :streets | :driveway) { named.push("lot") }
  if edits.any(change => change is :height | :new_run) { named.push("fence") }
  if edits.any(change => change is :percent | :samples) { named.push("limits") }
  expect form.is_unchanged_since(first) == edits.is_empty()
  expect form.revision_after(first, january(7)).text.contains("\nChanged: {named.join(", ")}\n")
}
