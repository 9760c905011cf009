// Shows the list of applications.
import extra/term_ui as ui
import ./finder { Finder, Listing }

// Returns the application that's chosen, at Enter.
pub fn show(edit list: Finder) -> Listing? {
  var chosen: Listing? = none
  ui.panel("Open an application", height: :fill, () => {
    is_entered = search_box(edit list)
    shown = list.matches()
    selected = listing_table(shown, list.selected)
    if selected != list.selected { (list.selected, list.problem) = (selected, none) }
    if is_entered { chosen = shown.get(selected) }
  })

  ui.text(list.problem else " ", style: ui.theme().error)
  ui.label("type to narrow the list   ↑↓ choose   enter open   esc back")
  chosen
}

// Returns true at Enter.
fn search_box(edit list: Finder) -> Bool {
  var is_entered = false
  ui.row(gap: 1, () => {
    ui.label("Find:")
    is_entered = ui.text_input("search", edit list.search, placeholder: "number, name or address")
  })

  if ui.has_changed("search text", list.search) { (list.selected, list.problem) = (0, none) }
  is_entered
}

fn listing_table(shown: [Listing], selected: Size) -> Size {
  columns = [
    ui.TableColumn { title: "No.", width: :fit, align: :right },
    ui.TableColumn { title: "Rev.", width: :fit, align: :right },
    ui.TableColumn { title: "Saved", width: :fixed(10) },
    ui.TableColumn { title: "Name" },
    ui.TableColumn { title: "Address" },
    ui.TableColumn { title: "Result", width: :fixed(11) },
  ]

  ui.table_list(
    "applications",
    columns,
    shown.size,
    selected,
    takes_focus: false,
    (row, column) => {
      ui.label(cells(shown[row])[column], align: columns[column].align)
    },
  )
}

fn cells(listing: Listing) -> [Text; 6] {
  (number, revision) = ("{listing.id.number}", "{listing.id.revision}")
  match listing.state {
    :whole(details) => [
      number,
      revision,
      "{details.date}",
      details.applicant.name,
      details.applicant.address,
      if details.needs_variance { "variance" } else { "no variance" },
    ]
    :text_only => [number, "", "", "", "", "text only"]
    :damaged => [number, revision, "", "", "", "damaged"]
  }
}
