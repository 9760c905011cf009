// Draws the lot roughly to scale, so that the clerk can compare it with the resident's sketch.
import extra/tui { Frame, Style }
import ./fence { Bearing, Run }
import ./length { Inches }
import ./limits { Zones }
import ./lot { Lot, Point, Side, ticks }
import ./plan { Plan }

table Mark   | glyph: Str | style: Style                      | meaning: Str {
  front_yard | "░"        | Style { color: :blue }            | "front yard"
  corner     | "▒"        | Style { color: :yellow }          | "corner"
  too_high   | "x"        | Style { color: :red, bold: true } | "too high"
  street     | "#"        | Style { dim: true }               | "street"
  driveway   | "D"        | Style { bold: true }              | "driveway"
}

const legend: List<List<Mark>> = [[:front_yard, :corner], [:driveway, :street], [:too_high]]
const legend_column_width = 14

// The lot's cells. Its first and last columns and rows are the lot lines, and there's a margin of
// one cell around them for the streets.
type Grid { site: Lot, last_column: Int, last_row: Int } where last_column >= 1 and last_row >= 1

// Returns none if there's no room. A cell is about twice as tall as it's wide.
fn Grid.fit(site: Lot, columns: Int, rows: Int) -> Grid? {
  (most_across, most_down) = (columns - 3, rows - 3)
  if most_across < 1 or most_down < 1 { return none }
  Grid {
    site,
    last_column: (2 * most_down * site.width / site.depth).clamp(1, most_across),
    last_row: (most_across * site.depth / (2 * site.width)).clamp(1, most_down),
  }
}

fn Grid.column_of(self, east: Int) -> Int { nearest(east * @last_column, @site.width) }
fn Grid.row_of(self, north: Int) -> Int { @last_row - nearest(north * @last_row, @site.depth) }

fn nearest(numerator: Int, denominator: Int) -> Int {
  (2 * numerator + denominator) / (2 * denominator)
}

fn Grid.point_of(self, column: Int, row: Int) -> Point {
  Point {
    east: ticks(@site.width * column / @last_column),
    north: ticks(@site.depth * (@last_row - row) / @last_row),
  }
}

fn put(edit frame: Frame, cell: (Int, Int), text: Str, style: Style) {
  frame.put(cell.0 + 1, cell.1 + 1, text, style)
}

fn Grid.cell_along(self, run: Run, distance: Inches) -> (Int, Int) {
  (east, north) = run.place_at(distance)
  (@column_of(east), @row_of(north))
}

// The cell in the margin that's this far along a side from its west or south end.
fn Grid.cell_beside(self, side: Side, along: Int) -> (Int, Int) {
  match side {
    :north => (@column_of(along), -1)
    :east => (@last_column + 1, @row_of(along))
    :south => (@column_of(along), @last_row + 1)
    :west => (-1, @row_of(along))
  }
}

// Enough distances from `from` to `to` that a straight line through them skips no cell.
fn Grid.samples(self, from: Inches, to: Inches) -> List<Inches> {
  steps = 2 * (@last_column + @last_row)
  List.filled_by(steps + 1, step => Inches(from + (to - from) * step / steps))
}

pub fn draw(edit frame: Frame, proposal: Plan, selected: Size) {
  grid = Grid.fit(proposal.site, frame.columns, frame.rows - legend.size) else return
  draw_zones(edit frame, grid, proposal)
  draw_streets(edit frame, grid)
  draw_runs(edit frame, grid, proposal, selected)
  for row, marks in legend {
    for column, mark in marks {
      (left, top) = (column * legend_column_width, grid.last_row + 3 + row)
      frame.put(left, top, mark.glyph, mark.style)
      frame.put(left + 2, top, mark.meaning, Style {})
    }
  }
}

fn draw_zones(edit frame: Frame, grid: Grid, proposal: Plan) {
  for row in 0..=grid.last_row {
    for column in 0..=grid.last_column {
      zones = proposal.site.zones_at(grid.point_of(column, row), proposal.limits.figures)
      if zone_mark(zones) is some(mark) {
        put(edit frame, (column, row), mark.glyph, mark.style)
      } else {
        put(edit frame, (column, row), "·", Style { dim: true })
      }
    }
  }
}

fn zone_mark(zones: Zones) -> Mark? {
  if zones.street_corner or zones.driveway_corner { return :corner }
  if zones.front_yard { :front_yard } else { none }
}

fn draw_streets(edit frame: Frame, grid: Grid) {
  site = grid.site
  for side in site.streets {
    draw_beside(
      edit frame,
      grid,
      side,
      0,
      if side.runs_east_west { site.width } else { site.depth },
      :street,
    )
  }

  if site.driveway is some(driveway) {
    draw_beside(
      edit frame,
      grid,
      driveway.side,
      driveway.offset,
      driveway.offset + driveway.width,
      :driveway,
    )
  }
}

fn draw_beside(edit frame: Frame, grid: Grid, side: Side, from: Inches, to: Inches, mark: Mark) {
  (start, end) = (grid.cell_beside(side, from), grid.cell_beside(side, to))
  for column in start.0..=end.0 {
    for row in end.1..=start.1 { put(edit frame, (column, row), mark.glyph, mark.style) }
  }
}

// What's too high is drawn over every run, so that even a short stretch shows.
fn draw_runs(edit frame: Frame, grid: Grid, proposal: Plan, selected: Size) {
  for entry in proposal.runs {
    for distance in grid.samples(0, entry.run.length) {
      put(edit frame, grid.cell_along(entry.run, distance), line_glyph(entry.run.bearing), Style {
        color: :green,
      })
    }
  }

  var marked = Set<(Int, Int)>()
  for found in proposal.findings() {
    for distance in grid.samples(found.stretch.piece.from, found.stretch.piece.to) {
      marked.add(grid.cell_along(found.run, distance))
    }
  }

  for cell in marked {
    put(edit frame, cell, Mark.too_high.glyph, Mark.too_high.style)
  }

  for index, entry in proposal.runs {
    number = "{index + 1}"
    cell = grid.cell_for_number(entry.run, number.size, marked) else continue
    put(edit frame, cell, number, Style { bold: true, reverse: index == selected })
  }
}

// A run's number goes on its middle, or beside that if it would hide a marked cell. Returns none if
// there's no room there either.
fn Grid.cell_for_number(self, run: Run, digits: Size, marked: Set<(Int, Int)>) -> (Int, Int)? {
  (column, row) = @cell_along(run, run.length / 2)
  for (across, down) in [(0, 0), (0, -1), (0, 1), (-digits, 0), (1, 0)] {
    (left, top) = (min(column + across, @last_column + 2 - digits), row + down)
    hides_a_mark = marked.any(cell => cell.1 == top and left <= cell.0 < left + digits)
    if left >= 0 and 0 <= top <= @last_row and not hides_a_mark { return (left, top) }
  }

  none
}

table line_glyph(bearing: Bearing) -> Str {
  23..=67 or 203..=247   => "/"
  68..=112 or 248..=292  => "━"
  113..=157 or 293..=337 => `\`
  else                   => "┃"
}
