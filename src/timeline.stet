// Draws the valley, with a row for each vineyard and an arrow for each loan.
import extra/tui { Color, Frame, Style }
import ./evidence { Report, known_result }
import ./notebook { Notebook }
import ./outbreak { Outbreak }
import ./styles
import ./trails { Trail }
import ./valley { Day, Loan, Place, Sample, Valley, Week, sample_day }
import ./wording/calendar

// What's drawn over the valley.
pub data Overlay {
  // A few words for the top left corner.
  corner: Text,
  reports: List<Report> = [],
  notes: Notebook = Notebook {},
  // In a replay, the samples up to `today` show the truth.
  replay: Replay? = none,
  cursor: Sample? = none,
  highlight: Highlight? = none,
}

pub data Replay { truth: Outbreak, today: Day }

// A trail is drawn in heavy lines, and the other loans fade. `focus` is one loan that stands out.
pub data Highlight { trail: Trail, color: Color, focus: Loan? = none }

const label_columns = 17
const right_margin = 3
const header_rows = 2
const max_row_gap = 5

// The timeline stretches to fill its frame.
data Grid { week_columns: Int, top: Int, row_gap: Int }

fn Grid.of(frame: Frame, valley: Valley) -> Grid {
  gaps = max(valley.vineyards.size - 1, 1)
  spare_rows = frame.rows - header_rows - 1
  row_gap = min(spare_rows / gaps, max_row_gap)
  Grid {
    week_columns: (frame.columns - label_columns - right_margin) / max(valley.rules.weeks - 1, 1),
    top: (spare_rows - row_gap * gaps) / 2,
    row_gap,
  }
}

// Wednesday is a third of the way to the next Monday, and Friday is two thirds.
fn Grid.column(self, day: Day) -> Int {
  label_columns + day / 7 * @week_columns + day % 7 * @week_columns / 6
}

fn Grid.row(self, place: Place) -> Int { @top + header_rows + place * @row_gap }

pub fn draw(edit frame: Frame, valley: Valley, overlay: Overlay) {
  grid = Grid.of(frame, valley)
  draw_header(edit frame, grid, valley, overlay)
  if overlay.replay is some(replay) and replay.today < valley.end() {
    for row in grid.row(0)..grid.row(valley.vineyards.size - 1) {
      frame.put(grid.column(replay.today), row, "┊", styles.strong)
    }
  }

  for place in 0..valley.vineyards.size { draw_row(edit frame, grid, valley, overlay, place) }
  if overlay.highlight is some(lit) {
    for span in lit.trail.spans {
      draw_line(
        edit frame,
        grid.row(span.place),
        grid.column(span.from),
        grid.column(span.to),
        "━",
        Style { color: lit.color, bold: true },
      )
    }
  }

  for loan in valley.loans { draw_loan(edit frame, grid, overlay.highlight, loan) }

  struck = overlay.notes.struck_rings(valley, overlay.reports)
  for sample in valley.samples() {
    draw_sample(edit frame, grid, valley, overlay, sample, is_struck: struck.has(sample))
  }
}

// The weeks in which the blight could have begun stand out.
fn draw_header(edit frame: Frame, grid: Grid, valley: Valley, overlay: Overlay) {
  frame.put(1, grid.top + 1, overlay.corner, styles.attention)
  frame.put(label_columns - 7, grid.top, "Week", styles.faint)
  for week in 1..=valley.rules.weeks {
    column = grid.column(sample_day(week))
    style = if week <= valley.rules.latest_start {
      Style { ..styles.attention, underline: true }
    } else {
      styles.plain
    }

    frame.put(column, grid.top, "{week}", Style { ..style, reverse: overlay.cursor?.week == week })
    date = calendar.column_date(week)
    frame.put(column - (date.size - 1) / 2, grid.top + 1, date, styles.faint)
  }
}

fn draw_row(edit frame: Frame, grid: Grid, valley: Valley, overlay: Overlay, place: Place) {
  vineyard = valley.vineyards[place]
  row = grid.row(place)
  (mark, style) = match overlay.notes.marks[place] {
    :unmarked => (" ", styles.plain)
    :suspect => ("!", styles.attention)
    :cleared => ("×", styles.faint)
  }

  frame.put(0, row, mark, style)
  frame.put(2, row, vineyard.name, Style { ..style, reverse: overlay.cursor?.place == place })
  if vineyard.signs is :hardy { frame.append(" ~", styles.attention) }
  draw_line(edit frame, row, label_columns, grid.column(valley.end()), "─", styles.faint)
}

fn draw_line(edit frame: Frame, row: Int, from: Int, to: Int, stroke: Str, style: Style) {
  for column in from..=to { frame.put(column, row, stroke, style) }
}

// The tool's letter is at the lender, and the arrow's head is at the borrower.
fn draw_loan(edit frame: Frame, grid: Grid, highlight: Highlight?, loan: Loan) {
  column = grid.column(loan.day)
  (from, to) = (grid.row(loan.lender), grid.row(loan.borrower))
  (stroke, style) = match highlight {
    none => ("│", Style { color: styles.tool_color(loan.tool) })
    some(lit) if lit.trail.loans.has(loan) =>
      ("┃", Style { color: lit.color, bold: true, reverse: lit.focus == loan })
    some(_) => ("│", styles.faint)
  }

  for row in min(from, to) + 1..max(from, to) { frame.put(column, row, stroke, style) }
  frame.put(column, from, loan.tool.letter, style)
  frame.put(column, to, if to > from { "▼" } else { "▲" }, style)
}

fn draw_sample(
  edit frame: Frame,
  grid: Grid,
  valley: Valley,
  overlay: Overlay,
  sample: Sample,
  is_struck: Bool,
) {
  (column, row) = (grid.column(sample_day(sample.week)), grid.row(sample.place))
  (symbol, style) = sample_symbol(valley, overlay, sample)
  has_ring = overlay.notes.rings.has(sample)
  if overlay.cursor == sample {
    framed = if is_struck { "×{symbol}×" } else if has_ring { "({symbol})" } else { "[{symbol}]" }
    return frame.put(column - 1, row, framed, Style { bold: true, reverse: true })
  }

  // A ring may cover all that there is of a heavy line, so it has to show the line itself, or give
  // way to it.
  is_on_trail = overlay.highlight is some(lit) and lit.trail.covers(sample)
  if is_struck {
    if not is_on_trail { frame.put(column - 1, row, "× ×", styles.faint) }
  } else if has_ring {
    frame.put(column - 1, row, if is_on_trail { "┫ ┣" } else { "( )" }, styles.attention)
  }

  frame.put(column, row, symbol, style)
}

fn sample_symbol(valley: Valley, overlay: Overlay, sample: Sample) -> (Str, Style) {
  if overlay.reports.first_where(report => report.sample == sample) is some(report) {
    return if report.is_positive { ("+", styles.lab_positive) } else { ("-", styles.lab_clean) }
  }

  if valley.vineyards[sample.place].signs == :spots(sample.week) { return ("*", styles.blight) }
  result: Bool? = match overlay.replay {
    some(replay) if sample_day(sample.week) <= replay.today => replay.truth.is_positive(sample)
    else => known_result(valley, overlay.reports, sample)
  }

  match result {
    some(true) => ("●", styles.blight)
    some(false) => ("○", styles.clean)
    none => ("?", styles.plain)
  }
}
