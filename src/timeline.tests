// The player reasons from the drawing alone, so these tests read generated cases back from it.
import ./app { App }
import ./levels { CaseNumber }
import ./model { own_result, truth_of }
import ./player { investigation_keys, open_case, open_small_case, pick_sample }
import ./reader { Board, read_board, read_row }

type Columns = Int where 80 <= it <= 200
type Lines = Int where 24 <= it <= 60

fn in_drawn_order(loans: [Loan]) -> List<Loan> {
  loans.sorted_by(loan => (loan.day, loan.borrower))
}

fn check_rows_and_arrows(board: Board, valley: Valley) {
  expect board.mondays.size == valley.rules.weeks
  expect board.tools.map(entry => entry.1) == valley.rules.tools
  expect board.rows.map(row => row.name) == valley.vineyards.map(vineyard => vineyard.name)
  expect board.rows.map(row => row.is_hardy)
    == valley.vineyards.map(vineyard => vineyard.signs is :hardy)
  expect board.arrows().map(arrow => arrow.loan) == in_drawn_order(valley.loans)
}

// What the legend says to draw for a sample whose result is known to be this.
fn legend_symbol(valley: Valley, reports: [Report], sample: Sample, result: Bool?) -> Char {
  if reports.has(Report { sample, is_positive: true }) { return '+' }
  if reports.has(Report { sample, is_positive: false }) { return '-' }
  if valley.vineyards[sample.place].signs == :spots(sample.week) { return '*' }
  match result {
    some(true) => '●'
    some(false) => '○'
    none => '?'
  }
}

fn check_board(screen: Str, state: App) {
  (board, valley, reports) = (read_board(screen), state.game.valley, state.game.reports)
  check_rows_and_arrows(board, valley)
  for sample in valley.samples() {
    expect board.symbol(sample)
      == legend_symbol(valley, reports, sample, own_result(valley, reports, sample))
  }

  expect screen.contains(" {state.game.allowance - reports.size} test")
}

test "each vineyard has a row with its loans and what's known of its samples" {
  screen = open_small_case().screen()
  expect read_row(screen, "Ash")
    == "Ash           [?]─S──────?─────────?──▲──S───●─────────●─────────*─────────●"
  expect read_row(screen, "Dale")
    == "Dale           ○─────────○─────────?─────────?─────────?─────▼───?─────────?"
  expect screen.contains(" 2 tests left  May 3") and screen.contains("Jun 7")
}

test "the arrows are the loans and the symbols are the evidence, whatever the size and the keys" (
  number: CaseNumber,
  seed: Int,
  size: (Columns, Lines),
  steps: [(u8, u8, u8); 8],
) {
  set_time_limit(120s)

  var player = open_case(number, seed)
  check_board(player.screen(), player.state)
  _ = player.resize(size)
  for (place, week, choice) in steps {
    // Space and n lead back to the board from the rules or a question.
    keys = "{investigation_keys[choice % investigation_keys.size]} n"
    check_board(player.press_at(pick_sample(place, week), keys), player.state)
  }
}

test "a test is spent on any ? and nothing else, and its report redraws just what it settles" {
  var player = open_case(each(1, 4), seed: 0)
  samples = player.state.game.valley.samples()
  var board = read_board(player.screen())
  while player.state.game.tests_left() > 0 {
    unknown = samples.filter(sample => board.symbol(sample) == '?')
    for sample in samples {
      var tester = copy player
      screen = tester.press_at(sample, "\ry")
      spent =
        tester.state.game.reports[player.state.game.reports.size..].map(report => report.sample)
      expect spent == unknown.filter(other => other == sample)
      check_board(screen, tester.state)
    }

    next = unknown[unknown.size / 2]
    board = read_board(player.press_at(next, "\ry"))
  }
}

test "each day of a replay draws the true outbreak as far as that day" (
  number: CaseNumber,
  seed: Int,
  tested: (u8, u8),
) {
  set_time_limit(120s)

  var player = open_case(number, seed)
  _ = player.press_at(pick_sample(tested.0, tested.1), "\ryay")
  (valley, reports) = (copy player.state.game.valley, copy player.state.game.reports)
  truth = truth_of(player.state.game)
  for today in 0..=valley.end() {
    board = read_board(player.press(if today == 0 { "h" } else { "l" }))
    check_rows_and_arrows(board, valley)
    expect board.arrows().filter(arrow => arrow.is_heavy).map(arrow => arrow.loan)
      == in_drawn_order(truth.carriers.filter(loan => loan.day <= today))

    for sample in valley.samples() {
      is_past = 7 * (sample.week - 1) <= today
      result = if is_past { truth.is_positive(sample) } else { own_result(valley, reports, sample) }
      expect board.symbol(sample) == legend_symbol(valley, reports, sample, result)
    }
  }
}
