// Shows the runs, the pieces of the selected one, and whether they need a variance.
import extra/term_ui as ui
import extra/tui { Style }
import ./application
import ./fence { Run }
import ./length
import ./limits { Limits }
import ./pieces { Piece, judge }
import ./plan { Plan }
import ./sketch
import ./wording

const tables_width = 55

// A panel has a border on each side, and its title has a space on each side too.
const room_for_row = tables_width - 2
const room_for_title = tables_width - 4

const too_high = Style { color: :red, bold: true }
const allowed = Style { color: :green }

const run_columns = [
  ui.TableColumn { title: "#", width: :fixed(3), align: :right },
  ui.TableColumn { title: "Heads", width: :fixed(5) },
  ui.TableColumn { title: "Length", width: :weighted(4), align: :right },
  ui.TableColumn { title: "Height", width: :weighted(3), align: :right },
  ui.TableColumn { title: "Open", width: :fixed(4), align: :right },
  ui.TableColumn { title: "Result", width: :fixed(8) },
]

// Returns the run that's now selected.
pub fn show(proposal: Plan, selected: Size) -> Size {
  site = proposal.site
  ui.label(
    "Lot: {length.text(site.width)} by {length.text(site.depth)}   Streets: {wording.streets(site)}"
  )
  ui.label("Driveway: {wording.driveway(site)}")
  var now_selected = selected
  ui.row(height: :fill, () => {
    ui.column(width: :fixed(tables_width), () => {
      ui.panel("Runs", height: :fill, () => now_selected = run_table(proposal, selected))
      if not proposal.runs.is_empty() { piece_table(proposal, now_selected) }
    })

    ui.panel(
      "North ↑",
      width: :fill,
      () => ui.canvas((edit frame) => sketch.draw(edit frame, proposal, now_selected)),
    )
  })

  if proposal.runs.is_empty() { return now_selected }
  ui.label(
    application.summary(proposal),
    style: if proposal.needs_variance() { too_high } else { allowed },
  )
  now_selected
}

fn run_table(proposal: Plan, selected: Size) -> Size {
  if proposal.runs.is_empty() {
    ui.text("Press a to add each straight run of fence.")
    return 0
  }

  ui.table_list("runs", run_columns, proposal.runs.size, selected, (row, column) => {
    run = proposal.runs[row].run
    match column {
      0 => ui.label("{row + 1}", align: :right)
      1 => ui.label(wording.heading(run.bearing))
      2 => ui.label(length.text(run.length), align: :right)
      3 => ui.label(length.text(run.height), align: :right)
      4 => ui.label("{run.openness}%", align: :right)
      else => if proposal.stretches(row).is_empty() {
        ui.label("ok", style: allowed)
      } else {
        ui.label("variance", style: too_high)
      }
    }
  })
}

// A row of the table of pieces. `short_zone` stands in for `zone` if there's no room for that.
type PieceRow { figures: [Text; 5], zone: Text, short_zone: Text, style: Style }

// A column is only wider than this if a figure needs it, so most runs' tables have the same layout.
const least_figure_widths = [7, 7, 7, 5, 6]

fn piece_table(proposal: Plan, index: Size) {
  entry = proposal.runs[index]
  run = entry.run
  rows = [heading_row()] + entry.pieces.map(piece => piece_row(run, piece, proposal.limits.figures))
  var widths = least_figure_widths
  for row in rows {
    for column, figure in row.figures { widths[column] = max(widths[column], figure.size) }
  }

  ends = "{wording.place(run, 0)} to {wording.place(run, run.length)}"
  title = "Run {index + 1}: {ends}"
  title_fits = title.size <= room_for_title
  ui.panel(if title_fits { title } else { "Run {index + 1}" }, height: :fit, () => {
    if not title_fits { ui.label(ends) }
    for row in rows { ui.label(row.line(widths), style: row.style) }
  })
}

fn heading_row() -> PieceRow {
  PieceRow {
    figures: ["From", "To", "Length", "Limit", "Excess"],
    zone: "Strictest zone",
    short_zone: "Zone",
    style: Style { bold: true },
  }
}

fn piece_row(run: Run, piece: Piece, village: Limits) -> PieceRow {
  verdict = judge(run, piece.zones, village)
  PieceRow {
    figures: [
      length.text(piece.from),
      length.text(piece.to),
      length.text(piece.length()),
      length.text(verdict.allowed),
      if verdict.needs_variance() { length.text(verdict.excess) } else { "ok" },
    ],
    zone: verdict.zone.title,
    short_zone: verdict.zone.short_title,
    style: if verdict.needs_variance() { too_high } else { Style {} },
  }
}

fn PieceRow.line(self, widths: [Int]) -> Text {
  var line = ""
  for column, figure in @figures { line.add("{figure.pad_start(widths[column])} ") }
  line + if line.size + @zone.size <= room_for_row { @zone } else { @short_zone }
}
