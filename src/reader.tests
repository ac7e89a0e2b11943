// Reads a case off the screen's text, as a player would. It uses none of the code that draws it.
import extra/tui { Run, Style }
import ./valley { Loan, Rules, Sample, Signs, Tool, Valley, Vineyard }

// The words on these lines, with one space between each and the next.
pub fn flowed(screen: Str) -> Text { screen.words().list().join(" ") }

pub fn between(text: Str, before: Str, after: Str) -> Text {
  (_, some(rest)) = text.cut_text(before) else panic("no \"{before}\" in {text}")
  (found, some(_)) = rest.cut_text(after) else panic("no \"{after}\" in {rest}")
  found
}

pub fn number(text: Str) -> Int { text.to_int() else panic("{text} isn't a number") }

// Reads "in week 1", "in week 1 or 2" or "in weeks 1 to 3".
pub fn read_weeks(phrase: Str) -> List<Int> {
  match phrase.words().list()[..] {
    ["in", "week", only] => [number(only)]
    ["in", "week", first, "or", second] => [number(first), number(second)]
    ["in", "weeks", first, "to", last] => through(number(first), number(last))
    else => panic("{phrase} names no weeks")
  }
}

pub fn through(first: Int, last: Int) -> List<Int> {
  List.filled_by(last - first + 1, at => first + at)
}

// The fewest and the most weeks that spots take to show.
pub fn read_delay(text: Str) -> (Int, Int) {
  [fewest, "to", most] = between(
    text,
    "Spots show ",
    " weeks after a vineyard's first positive sample",
  )
      .words()
      .list()[..]
    else panic("{text} gives no delay")
  (number(fewest), number(most))
}

pub data RulesPage {
  start_weeks: List<Int>,
  delay: (Int, Int),
  has_hardy_vines: Bool,
  has_scrubbed_tool: Bool,
  allowance: Int,
}

pub fn read_rules_page(screen: Str) -> RulesPage {
  text = flowed(screen)
  RulesPage {
    start_weeks: read_weeks(between(text, "It began at one vineyard ", ", in time for Monday's")),
    delay: read_delay(text),
    has_hardy_vines: text.contains("hardy vines (~) never show spots"),
    has_scrubbed_tool: text.contains("just one of the tools was always scrubbed"),
    allowance: number(between(text, "but takes only ", ".")),
  }
}

// `line` counts from the top of the screen.
pub data Row { name: Text, is_hardy: Bool, line: Int }

// The timeline. `mondays` has the column of each week's number, and `tools` is the top line's key
// to the letters.
pub data Board {
  cells: List<List<Char>>,
  tools: List<(Char, Tool)>,
  mondays: List<Int>,
  rows: List<Row>,
}

fn text_of(cells: [Char]) -> Text { cells.map(cell => "{cell}").join("") }

pub fn read_board(screen: Str) -> Board {
  lines = screen.lines()
  header = lines.find_where(line => line.trim().starts_with("Week ")) else panic("it has no weeks")
  legend = lines.find_where(line => line.starts_with("══")) else panic("it has no legend")
  width = lines[legend].char_count()
  cells =
    lines[..legend].map(line => line.char_list() + List.filled(width - line.char_count(), ' '))

  var mondays = List<Int>()
  for column in 1..width {
    if cells[header][column].is_digit() and cells[header][column - 1] == ' ' {
      mondays.push(column)
    }
  }

  expect lines[header].words().list()[1..].map(word => number(word)) == through(1, mondays.size)

  var rows = List<Row>()
  for line in header + 2..legend {
    label = text_of(cells[line][2..mondays[0] - 1])
    if label.is_blank() { continue }
    rows.push(Row { name: label.trim().trim_suffix(" ~"), is_hardy: label.contains("~"), line })
  }

  var tools = List<(Char, Tool)>()
  words = lines[0].words().list()
  for at in 1..words.size {
    if Tool.from_name(words[at]) is some(tool) { tools.push((words[at - 1].char_list()[0], tool)) }
  }

  Board { cells, tools, mondays, rows }
}

pub fn Board.symbol(self, sample: Sample) -> Char {
  @cells[@rows[sample.place].line][@mondays[sample.week - 1]]
}

// A loan, and whether it's drawn in a heavy line.
pub data Arrow { loan: Loan, is_heavy: Bool }

// Follows each arrow from its head back to its letter. They're listed by day, from the top down.
pub fn Board.arrows(self) -> List<Arrow> {
  var arrows = List<Arrow>(), unread = copy @cells
  for column in @mondays[0]..@cells[0].size {
    for borrower, row in @rows {
      head = @cells[row.line][column]
      if head is not '▼' | '▲' { continue }
      step = if head == '▼' { -1 } else { 1 }
      stroke = @cells[row.line + step][column]
      expect stroke is '│' | '┃'
      var line = row.line + step
      while @cells[line][column] == stroke { line += step }
      loan = Loan {
        tool: @tool_at(line, column),
        lender: @rows.find_where(other => other.line == line) else panic("a tail is off its row"),
        borrower,
        day: @day_at(column),
      }

      arrows.push(Arrow { loan, is_heavy: stroke == '┃' })
      for read_line in min(line, row.line)..=max(line, row.line) { unread[read_line][column] = ' ' }
    }
  }

  // No letter or stroke is left over, which a player might take for another loan.
  for line in unread[@rows[0].line..] {
    expect not line[@mondays[0]..].any(cell => cell is 'A'..='Z' | '│' | '┃' | '▼' | '▲')
  }

  arrows
}

// A tool that's crossed out has no letter on the top line, but it's the only one that hasn't.
fn Board.tool_at(self, line: Int, column: Int) -> Tool {
  letter = @cells[line][column]
  expect letter is 'A'..='Z'
  entry = @tools.first_where(entry => entry.0 == letter)
    else @tools.first_where(entry => entry.0 == '×')
    else panic("no tool has the letter {letter}")
  entry.1
}

// Wednesday is nearer to the Monday before it, and Friday to the one after.
fn Board.day_at(self, column: Int) -> Int {
  week = @mondays.count(monday => monday < column)
  (since, until) = (column - @mondays[week - 1], @mondays[week] - column)
  expect since != until and until > 0
  7 * (week - 1) + if since < until { 2 } else { 4 }
}

// The sentences between the legend and the keys, with their line breaks taken out.
pub fn read_caption(screen: Str) -> Text {
  lines = screen.lines()
  legend = lines.find_where(line => line.starts_with("══")) else panic("it has no legend")

  // The replay has a line more for them than the investigation has, and a line less of keys.
  end = lines.size - if lines[lines.size - 2].contains("arrows move") { 2 } else { 1 }
  flowed(lines[legend + 1..end].join(" "))
}

// Reads "Ash, week 2".
pub fn Board.sample_named(self, text: Str) -> Sample {
  (name, some(week)) = text.cut_text(", week ") else panic("{text} isn't a sample")
  place = @rows.find_where(row => row.name == name) else panic("{name} has no row")
  Sample { place, week: number(week) }
}

// Whether the row is drawn heavy at this sample. The cursor's brackets hide the cells beside it, so
// there it's enough that a heavy line runs up to them.
pub fn Board.is_on_heavy_line(self, sample: Sample, cursor: Sample) -> Bool {
  (line, column) = (@cells[@rows[sample.place].line], @mondays[sample.week - 1])
  reach = if sample == cursor { 3 } else { 1 }
  line[column - reach..].first_items(2 * reach + 1).any(cell => cell is '━' | '┫' | '┣')
}

// The samples that are on a heavy line, by row and then by week.
pub fn read_heavy_samples(screen: Str, cursor: Sample) -> List<Sample> {
  board = read_board(screen)
  var samples = List<Sample>()
  for place in 0..board.rows.size {
    for week in 1..=board.mondays.size { samples.push(Sample { place, week }) }
  }

  samples.filter(sample => board.is_on_heavy_line(sample, cursor))
}

// All that the rules page and an untouched board say about a case.
pub fn read_valley(page: RulesPage, board: Board) -> Valley {
  var vineyards = List<Vineyard>()
  for place, row in board.rows {
    var signs: Signs = if row.is_hardy { :hardy } else { :no_spots }
    for week in 1..=board.mondays.size {
      if board.symbol(Sample { place, week }) == '*' { signs = :spots(week) }
    }

    vineyards.push(Vineyard { name: row.name, signs })
  }

  rules = Rules {
    weeks: board.mondays.size,
    latest_start: page.start_weeks.max() else panic("it began in some week"),
    min_delay: page.delay.0,
    max_delay: page.delay.1,
    tools: board.tools.map(entry => entry.1),
    has_scrubbed_tool: page.has_scrubbed_tool,
  }

  Valley { rules, vineyards, loans: board.arrows().map(arrow => arrow.loan) }
}

// The sample's symbol, with the cell on either side of it.
pub fn Board.framed(self, sample: Sample) -> Text {
  column = @mondays[sample.week - 1]
  text_of(@cells[@rows[sample.place].line][column - 1..column + 2])
}

// The marked vineyards as they're drawn, such as "! Greystone", from the top down.
pub fn read_marks(screen: Str) -> List<Text> {
  board = read_board(screen)
  board.rows
    .map(row => "{board.cells[row.line][0]} {row.name}")
    .filter(label => not label.starts_with(" "))
}

// The rings as they're drawn, such as "(?) Kestrel 2", by row and then by week.
pub fn read_rings(screen: Str) -> List<Text> {
  board = read_board(screen)
  var rings = List<Text>()
  for place, row in board.rows {
    for week in 1..=board.mondays.size {
      framed = board.framed(Sample { place, week })
      if framed.char_list()[0] is '(' | '┫' | '×' { rings.push("{framed} {row.name} {week}") }
    }
  }

  rings
}

// A vineyard's line of the timeline, from its mark or its name to its last sample.
pub fn read_row(screen: Str, name: Str) -> Text {
  line = screen.lines()
      .first_where(line => line.contains(" {name}  ") or line.contains(" {name} ~"))
    else panic("no row for {name}")
  line.trim()
}

// The case's title, and the key to its tools.
pub fn read_top_line(screen: Str) -> Text { screen.lines()[0].trim() }

// The style of the first stretch of text that has these words in it.
pub fn read_style(screen: [List<Run>], words: Str) -> Style {
  for line in screen {
    if line.first_where(run => run.text.contains(words)) is some(run) { return run.style }
  }

  panic("nothing says {words}")
}
