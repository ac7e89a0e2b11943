// Following a tool with t, [ and ].
import ./model { date_of }
import ./player { Player, investigation_keys, open_case, open_small_case }
import ./reader { between, read_board, read_caption, read_row }

// The cursor's sample, and the loan or the caption that this key leaves below it.
fn follow(edit player: Player, key: Str) -> (Text, Text) {
  lines = player.press(key).lines()
  (lines[19].trim().cut_text(" (").0, lines[20].trim().cut_text(": from").0)
}

test "t lights up each tool's route in turn, and then none" {
  expect read_row(open_small_case().press("t"), "Birch")
    .starts_with("Birch          ?──▼━━━━━━?━━S──────?──┃──▼━━━●")
  expect open_small_case()
    .press("tt")
    .contains("Following the bins, loan 1 of 1: from Cedar to Dale on Fri Jun 4")
  expect open_small_case().press("ttt") == open_small_case().screen()
    and open_small_case().press("t\x1b") == open_small_case().screen()
}

test "] follows a tool from borrower to borrower" {
  expect open_small_case().press("]").contains("Birch, week 2 (")
  expect open_small_case().press("]]").contains("Cedar, week 3 (")
  expect open_small_case().press("]]]").contains("loan 3 of 4: from Cedar to Ash on Wed May 19")
  expect open_small_case().press("]]]]]").contains("no later loan")
}

test "[ follows the last tool that came to a vineyard back to its lenders" {
  expect open_small_case().press("lll[").contains("Cedar, week 3 (")
  expect open_small_case().press("lll[[").contains("Birch, week 2 (")
  expect open_small_case().press("lll[[[").contains("Ash, week 1 (")
  expect open_small_case().press("ll[").contains("no earlier loan")
}

test ". and , do what ] and [ do" {
  var player = open_case(1)
  _ = player.press_at("Underhill, week 1")
  var bracketer = copy player
  for (key, bracket, sample) in [
    (".", "]", "Greystone, week 2"),
    (".", "]", "Nightjar, week 4"),
    (",", "[", "Greystone, week 3"),
    (",", "[", "Underhill, week 1"),
  ] {
    expect follow(edit player, key).0 == sample and player.screen() == bracketer.press(bracket)
  }
}

test "t picks the loan that's nearest to the cursor's week, and leaves the cursor where it is" {
  var player = open_case(1)
  _ = player.press_at("Elderfield, week 6")
  for loan in ["shears, loan 6 of 7", "sprayer, loan 3 of 4", "bins, loan 4 of 4"] {
    expect follow(edit player, "t") == ("Elderfield, week 6", "Following the {loan}")
  }
}

test "turning round crosses the same loan, however it was picked" {
  var player = open_case(1)
  first_loan = "Following the bins, loan 1 of 4"
  _ = player.press_at("Underhill, week 1")
  expect follow(edit player, "]") == ("Greystone, week 2", first_loan)
  expect follow(edit player, "[") == ("Underhill, week 1", first_loan)
  expect follow(edit player, "[") == ("Underhill, week 1", "There's no earlier loan to follow.")
  _ = player.press("\x1b")
  expect follow(edit player, "ttt") == ("Underhill, week 1", first_loan)
  expect follow(edit player, "]") == ("Greystone, week 2", first_loan)
}

test "turning round skips no borrower, even at the end of a tool's route" {
  var player = open_case(1)
  _ = player.press_at("Underhill, week 1")
  for (keys, sample, caption) in [
    ("]]", "Nightjar, week 4", "Following the bins, loan 2 of 4"),
    ("[", "Greystone, week 3", "Following the bins, loan 2 of 4"),
    ("[", "Underhill, week 1", "Following the bins, loan 1 of 4"),
    ("]", "Greystone, week 2", "Following the bins, loan 1 of 4"),
    ("]", "Nightjar, week 4", "Following the bins, loan 2 of 4"),
    ("]", "Stillwater, week 4", "Following the bins, loan 3 of 4"),
    ("]", "Nightjar, week 7", "Following the bins, loan 4 of 4"),
    ("]", "Nightjar, week 7", "There's no later loan to follow."),
    ("[", "Stillwater, week 6", "Following the bins, loan 4 of 4"),
  ] {
    expect follow(edit player, keys) == (sample, caption)
  }
}

test "following a tool names each of its loans in turn, and draws them heavy" {
  fresh = open_case(each(1..=6), seed: each(0..3))
  valley = fresh.state.game.valley
  for position, tool in valley.rules.tools {
    var player = copy fresh
    loans = valley.loans.filter(loan => loan.tool == tool)
    for at, loan in loans {
      // From the lender's sample, the first ] only crosses the loan that t picked.
      if at == 1 and player.state.cursor == loans[0].sample_before() { _ = player.press("]") }
      screen = player.press(if at == 0 { "t".repeat(position + 1) } else { "]" })
      (lender, borrower) = (valley.vineyards[loan.lender], valley.vineyards[loan.borrower])
      expect read_caption(screen).ends_with(
        "Following the {tool.name}, loan {at + 1} of {loans.size}: from {lender.name} to {borrower.name} on {date_of(loan.day)}, after the samples of week {loan.day / 7 + 1}."
      )
      expect read_board(screen).arrows().filter(arrow => arrow.is_heavy).map(arrow => arrow.loan)
        == loans
    }
  }
}

test "after any keys, turning round crosses back over the loan that was just crossed" (
  number: CaseNumber,
  seed: u8,
  steps: [(u8, Bool); 30],
) {
  set_time_limit(120s)

  var player = open_case(number, seed)
  for (choice, goes_on) in steps {
    (key, opposite) = if goes_on { ("]", "[") } else { ("[", "]") }

    // Space and n lead back to the board from the rules or a question.
    crossed = player.press(" {investigation_keys[choice % investigation_keys.size]} n{key}")
    if crossed.contains("loan to follow.") { continue }

    loan = between(read_caption(crossed), "Following the ", ", after the samples")
    week = reader.number(between(read_caption(crossed), "after the samples of week ", "."))
    other_end = if goes_on {
      "{between(loan, "from ", " to ")}, week {week} ("
    } else {
      "{between(loan, " to ", " on ")}, week {week + 1} ("
    }

    turned = read_caption(player.press(opposite))
    expect turned.starts_with(other_end) and turned.contains("Following the {loan},")
    expect player.press(key) == crossed
  }
}

// Each loan that a key could cross, in the order that it would try them.
fn loans_ahead(state: App, goes_on: Bool) -> List<Loan> {
  (place, monday) = (state.cursor.place, 7 * (state.cursor.week - 1))
  loans = state.game.valley.loans
  leaving = loans.filter(loan => loan.lender == place and loan.day > monday)
  arriving = loans.filter(loan => loan.borrower == place and loan.day < monday).reversed()
  :tool(followed) = state.lens else return if goes_on { leaving } else { arriving }

  route = loans.filter(loan => loan.tool == followed.tool)
  at = route.find(followed) else panic("it's one of the valley's loans")
  is_beside =
    (followed.day - monday).abs() < 7 and (if goes_on { leaving } else { arriving }).has(followed)
  beyond = if goes_on { copy route[at + 1..] } else { route[..at].reversed() }
  if is_beside { [followed] + beyond } else { beyond }
}

test "from every sample, with any loan followed or none, [ and ] cross the next loan that way" {
  var state = App.new(1, each(1..=6))
  valley = copy state.game.valley
  for lens in valley.loans.map(loan => Lens.tool(loan)) + [:off, :back, :forward] {
    for sample in valley.samples() {
      for goes_on in [true, false] {
        (state.lens, state.cursor) = (lens, sample)
        expected = match loans_ahead(state, goes_on).first() {
          none => (lens, sample)
          some(loan) if goes_on =>
            (Lens.tool(loan), Sample { place: loan.borrower, week: loan.day / 7 + 2 })
          some(loan) => (Lens.tool(loan), Sample { place: loan.lender, week: loan.day / 7 + 1 })
        }

        if goes_on { state.follow_on() } else { state.follow_back() }
        expect (state.lens, state.cursor) == expected
      }
    }
  }
}
