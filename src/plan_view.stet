// Shows the runs, the pieces of the selected one, and whether they need a variance.
import extra/term_ui as ui
import extra/tui { Style }
import ./application
import ./length
import ./pieces { judge }
import ./plan { Plan }
import ./sketch
import ./wording

const tables_width = 55

const too_high = Style { color: :red, bold: true }
const allowed = Style { color: :green }

const run_columns = [
  ui.TableColumn { title: "#", width: :fixed(3), align: :right },
  ui.TableColumn { title: "Heads", width: :fixed(5) },
  ui.TableColumn { title: "Length", width: :weighted(4), align: :right },
  ui.TableColumn { title: "Height", width: :weighted(3), align: :right },
  ui.TableColumn { title: "Open", width: :fixed(4), align: :right },
  ui.TableColumn { title: "Result", width: :fixed(8) },
]

// Returns the run that's now selected.
pub fn show(proposal: Plan, selected: Size) -> Size {
  site = proposal.site
  ui.label(
    "Lot: {length.text(site.width)} by {length.text(site.depth)}   Streets: {wording.streets(site)}"
  )
  ui.label("Driveway: {wording.driveway(site)}")
  var now_selected = selected
  ui.row(height: :fill, () => {
    ui.column(width: :fixed(tables_width), () => {
      ui.panel("Runs", height: :fill, () => now_selected = run_table(proposal, selected))
      if not proposal.runs.is_empty() { piece_table(proposal, now_selected) }
    })

    ui.panel(
      "North ↑",
      width: :fill,
      () => ui.canvas((edit frame) => sketch.draw(edit frame, proposal, now_selected)),
    )
  })

  if proposal.runs.is_empty() { return now_selected }
  ui.label(
    application.summary(proposal),
    style: if proposal.needs_variance() { too_high } else { allowed },
  )
  now_selected
}

fn run_table(proposal: Plan, selected: Size) -> Size {
  if proposal.runs.is_empty() {
    ui.text("Press a to add each straight run of fence.")
    return 0
  }

  ui.table_list("runs", run_columns, proposal.runs.size, selected, (row, column) => {
    run = proposal.runs[row].run
    match column {
      0 => ui.label("{row + 1}", align: :right)
      1 => ui.label(wording.heading(run.bearing))
      2 => ui.label(length.text(run.length), align: :right)
      3 => ui.label(length.text(run.height), align: :right)
      4 => ui.label("{run.openness}%", align: :right)
      else => if proposal.stretches(row).is_empty() {
        ui.label("ok", style: allowed)
      } else {
        ui.label("variance", style: too_high)
      }
    }
  })
}

fn piece_table(proposal: Plan, index: Size) {
  entry = proposal.runs[index]
  run = entry.run
  title = "Run {index + 1}: {wording.place(run, 0)} to {wording.place(run, run.length)}"
  ui.panel(title, height: :fit, () => {
    ui.label(piece_row("From", "To", "Length", "Limit", "Excess", "Strictest zone"), style: Style {
      bold: true,
    })

    for piece in entry.pieces {
      verdict = judge(run, piece.zones, proposal.village)
      row = piece_row(
        length.text(piece.from),
        length.text(piece.to),
        length.text(piece.length()),
        length.text(verdict.allowed),
        if verdict.needs_variance() { length.text(verdict.excess) } else { "ok" },
        verdict.zone.title,
      )

      ui.label(row, style: if verdict.needs_variance() { too_high } else { Style {} })
    }
  })
}

fn piece_row(from: Str, to: Str, span: Str, limit: Str, excess: Str, zone: Str) -> Text {
  "{from.pad_start(7)} {to.pad_start(7)} {span.pad_start(7)} {limit.pad_start(5)} {excess.pad_start(6)} {zone}"
}
