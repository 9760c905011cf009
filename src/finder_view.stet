// Shows the list of applications.
import extra/term_ui as ui
import ./finder { Finder, Listing }

// Returns the application that's chosen, at Enter.
pub fn show(edit list: Finder) -> Listing? {
  var is_entered = false
  ui.panel("Open an application", height: :fill, () => {
    selected = listing_table(list.listings, list.selected)
    if selected != list.selected { (list.selected, list.problem) = (selected, none) }
    is_entered = ui.is_pressed(:enter)
  })

  ui.text(list.problem else " ", style: ui.theme().error)
  ui.label("↑↓ choose   enter open   esc back")
  if is_entered { list.listings.get(list.selected) } else { none }
}

fn listing_table(shown: [Listing], selected: Size) -> Size {
  columns = [
    ui.TableColumn { title: "No.", width: :fit, align: :right },
    ui.TableColumn { title: "Rev.", width: :fit, align: :right },
    ui.TableColumn { title: "Saved", width: :fixed(10) },
    ui.TableColumn { title: "Name" },
    ui.TableColumn { title: "Address" },
    ui.TableColumn { title: "Result", width: :fixed(11) },
  ]

  ui.table_list("applications", columns, shown.size, selected, (row, column) => {
    ui.label(cells(shown[row])[column], align: columns[column].align)
  })
}

fn cells(listing: Listing) -> [Text; 6] {
  (number, revision) = ("{listing.id.number}", "{listing.id.revision}")
  match listing.state {
    :whole(details) => [
      number,
      revision,
      "{details.date}",
      details.applicant.name,
      details.applicant.address,
      if details.needs_variance { "variance" } else { "no variance" },
    ]
    :text_only => [number, "", "", "", "", "text only"]
    :damaged => [number, revision, "", "", "", "damaged"]
  }
}
