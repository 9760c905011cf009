// Shows the list of applications.
import extra/term_ui as ui
import ./finder { Finder, Listing }

// Returns true at Enter.
pub fn show(edit list: Finder) -> Bool {
  var is_entered = false
  ui.panel("Open an application", height: :fill, () => {
    is_entered = search_box(edit list)
    selected = listing_table(list.matches(), list.selected)
    if selected != list.selected and selected is some(position) { list.choose(position) }
  })

  ui.text(message(list), style: ui.theme().error)
  ui.label("type to narrow the list   ↑↓ choose   enter open   esc back")
  is_entered
}

fn message(list: Finder) -> Text {
  if list.failure is some(reason) { return "The applications can't be listed: {reason}" }
  if list.open_refusal is some(reason) { "NOT OPENED: {reason}" } else { " " }
}

// Returns true at Enter.
fn search_box(edit list: Finder) -> Bool {
  var is_entered = false
  ui.row(gap: 1, () => {
    ui.label("Find:")
    is_entered = ui.text_input("search", edit list.search, placeholder: "number, name or address")
  })

  if ui.has_changed("search text", list.search) { list.choose(0) }
  is_entered
}

// Returns the position in `shown` that's now chosen, or none if the blank row is highlighted.
fn listing_table(shown: [Listing], selected: Size?) -> Size? {
  columns = [
    ui.TableColumn { title: "No.", width: :fit, align: :right },
    ui.TableColumn { title: "Rev.", width: :fit, align: :right },
    ui.TableColumn { title: "Saved", width: :fixed(10) },
    ui.TableColumn { title: "Name" },
    ui.TableColumn { title: "Address" },
    ui.TableColumn { title: "Result", width: :fixed(11) },
  ]

  // A table always highlights a row, so while nothing is chosen it has a blank one at the top. Keys
  // that go up leave that row too.
  blanks = if selected is none { 1 } else { 0 }
  is_leaving_blank =
    selected is none and not shown.is_empty() and (ui.is_pressed(:up) or ui.is_pressed(:page_up))
  highlighted = ui.table_list(
    "applications",
    columns,
    blanks + shown.size,
    selected else 0,
    takes_focus: false,
    (row, column) => {
      if row < blanks { return ui.label("") }
      ui.label(cells(shown[row - blanks])[column], align: columns[column].align)
    },
  )

  if is_leaving_blank { return 0 }
  if highlighted < blanks { none } else { highlighted - blanks }
}

fn cells(listing: Listing) -> [Text; 6] {
  (number, revision) = ("{listing.id.number}", "{listing.id.revision}")
  match listing.state {
    :whole(details) => [
      number,
      revision,
      "{details.date}",
      details.applicant.name,
      details.applicant.address,
      details.outcome.title,
    ]
    :unopenable(:text_only(_)) => [number, "", "", "", "", "text only"]
    :unopenable(:damaged(_)) => [number, revision, "", "", "", "damaged"]
  }
}
