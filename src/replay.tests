// The replay that follows the accusation. timeline.tests reads back each day's drawing, and
// verdict.tests has what's said at its end.
import extra/tui { Run }
import ./levels { CaseNumber }
import ./model { date_of, truth_of }
import ./player { Player, investigation_keys, open_case, open_small_case }
import ./reader { between, read_board, read_caption, read_rings, read_row, read_top_line }
import ./valley { Sample, Tool }

test "the true outbreak replays by itself, a day at a time, and ends in the verdict" {
  var player = open_small_case()
  var screen = player.press("ay")
  expect screen.contains("Mon May 3: the blight appears at Birch.")
    and not screen.contains("catches")
  for day in 1..=42 {
    screen = player.wait(time_per_day)
    expect screen.contains("Wed May 12: Cedar catches it from Birch, on the shears.")
      == (9 <= day < 42)
    expect screen.contains("WRONG. You accused Ash") == (day == 42)
  }

  expect read_row(screen, "Ash")
    == "Ash            ○──S──────○─────────○──▲━━S━━━●━━━━━━━━━●━━━━━━━━━*━━━━━━━━━●"
  expect screen.contains("It began at Birch in week 1.")
  expect screen.contains("One sure way to find it: Ash, week 1 (-), then Birch, week 1 (+).")
}

test "the replay can be stepped, skipped and started again" {
  expect open_small_case().press("aylllh").contains(" Wed May 5 ")
  expect open_small_case().press("ayh").contains(" Mon May 3 ")
    and open_small_case().press("ay ").contains("Space play")
  expect open_small_case().press("ay\rr") == open_small_case().press("ay")
}

test "a dotted line marks the replay's day behind the loans, until the verdict" {
  var player = open_case(1)
  screen = player.press_at("Underhill, week 1", "ayllll")
  expect screen.contains("\n Fri May 7 ")

  // That Friday's loan runs from Underhill up to Greystone.
  board = read_board(screen)
  lines = board.cells[board.rows[0].line..board.rows[4].line + 1]
  friday = lines[1].find('┊') else panic("nothing marks the day")
  expect lines.map(line => "{line[friday]}").join("") == "─┊┊▲┃┃┃┃┃┃┃┃B"
  expect screen.count("┊") == 2 and not player.press("\r").contains("┊")
}

test "at the verdict, Space and the right arrow do nothing, and the left arrow steps back" {
  var player = open_case(1)
  verdict = player.press_at("Underhill, week 1", "ay\r")
  expect verdict.contains("RIGHT, BY LUCK")
  expect player.press(each(" ", "\x1b[C")) == verdict and player.wait(1s) == verdict

  paused = player.press("\x1b[D")
  expect paused.contains("\n Sun Jun 20 ") and paused.contains("Space play")
  expect not paused.contains("BY LUCK") and player.wait(1s) == paused
}

test "the replay tells each infection on its day, and ends with the true origin" {
  var player = open_case(each(1..=6), seed: each(0..3))
  (valley, truth) = (copy player.state.game.valley, truth_of(player.state.game))
  names = valley.vineyards.map(vineyard => vineyard.name)
  start = 7 * (truth.origin.week - 1)
  var told = List<Text>()
  for today in 0..valley.end() {
    if today == start {
      told.push("{date_of(today)}: the blight appears at {names[truth.origin.source]}.")
    }

    for loan in truth.carriers.filter(loan => loan.day == today) {
      told.push(
        "{date_of(today)}: {names[loan.borrower]} catches it from {names[loan.lender]}, on the {loan.tool.name}."
      )
    }

    screen = player.press(if today == 0 { "ay" } else { "l" })
    latest = if told.is_empty() {
      "The valley is still clean."
    } else {
      told.last_items(3).join(" ")
    }

    expect read_caption(screen) == "You accused {names[0]}. This is what really happened. {latest}"
    expect screen.contains("\n {date_of(today)} ")
  }

  scrubbed = truth.origin.scrubbed.map(tool => " The {tool.name} carried nothing.") else ""
  expect between(read_caption(player.press("l")), "It began at ", " One sure way")
    == "{names[truth.origin.source]} in week {truth.origin.week}.{scrubbed}"
}

test "marks and rings stay on the replay" {
  screen = open_small_case().press(each("sojssay", "sojssay\r"))
  expect read_row(screen, "Ash").starts_with("! Ash           (○)")
  expect read_row(screen, "Birch").starts_with("× Birch")
}

test "the replay strikes out rings by the player's evidence, and not by the truth" {
  var player = open_case(1)
  first_day = player.press_at("Underhill, week 2", "og\ryay")
  expect read_rings(first_day) == [
    "×○× Greystone 1", "×○× Nightjar 1", "(○) Stillwater 1", "┫●┣ Underhill 1", "×+× Underhill 2",
  ]
  expect read_row(first_day, "Elderfield").starts_with("Elderfield     ○─")
  expect read_row(player.press("\r"), "Underhill").contains("━+━")
}

test "the replay crosses out the tool that was scrubbed, and not the one that was supposed" {
  var player = open_case(6, seed: 77)
  verdict = player.press("xay\r")
  expect read_top_line(verdict).ends_with("S shears  P sprayer  B bins  L ladder  × cart")
  expect verdict.contains("It began at Bellefont in week 2. The cart carried nothing.")

  earlier = player.press("\x1b[D".repeat(40))
  expect earlier.contains("Wed Jun 2: Greystone catches it from Larkrise, on the shears.")
  expect read_top_line(earlier) == read_top_line(verdict)

  restarted = player.press("r")
  expect restarted.contains(" Mon May 3 ") and read_top_line(restarted) == read_top_line(verdict)
}

test "the verdict is the same for a player who supposed nothing" {
  expect open_case(6, seed: 77).press("ay\r") == open_case(6, seed: 77).press("xay\r")
}

test "the scrubbed tool is crossed out after a wrong accusation too" {
  verdict = open_case(5, seed: 3).press("xxay\r")
  expect read_top_line(verdict).ends_with("S shears  P sprayer  × bins  L ladder")
  expect verdict.contains("WRONG. You accused Ashcombe")
  expect verdict.contains("The bins carried nothing.")
}

test "only the supposed tool is crossed out until the accusation is confirmed" {
  screen = open_case(5, seed: 3).press(each("xxa", "xxan"))
  expect read_top_line(screen).ends_with("S shears  × sprayer  B bins  L ladder")
}

test "the next case begins with nothing crossed out" {
  screen = open_case(6, seed: 77).press("xay\rn ")
  expect read_top_line(screen).ends_with("S shears  P sprayer  B bins  L ladder  C cart")
}

test "the replay crosses out nothing in a case with no scrubbed tool" {
  expect read_top_line(open_case(4, seed: 77).press("xay\r"))
    .ends_with("S shears  P sprayer  B bins  L ladder")
}

// The tools on the top line that have a × for their letter. Just those are struck through.
fn crossed_out_tools(screen: List<List<Run>>) -> List<Tool> {
  marked = Tool.all.filter(tool => screen[0].any(run => run.text.contains("× {tool.name}")))
  struck =
    Tool.all.filter(tool => screen[0].any(run => run.style.strike and run.text.contains(tool.name)))
  expect marked == struck
  marked
}

test "each day of a replay crosses out the scrubbed tool, and shows no supposition or highlight" (
  number: CaseNumber,
  seed: u8,
  suppositions: u8,
  choices: [u8; 12],
  accused: u8,
) {
  var player = open_case(number, seed)
  fresh = copy player.state
  valley = fresh.game.valley
  keys = choices[..].map(choice => investigation_keys[choice % investigation_keys.size]).join("")

  // Space closes the rules, and n declines a question that the keys left open.
  _ = player.press("{"x".repeat(suppositions % 6)}{keys} n")

  // This one has the same lab reports, marks and rings, and has done nothing else.
  var plain = Player(App { ..fresh, game: player.state.game, notes: player.state.notes })
  sample = Sample { place: accused % valley.vineyards.size, week: 1 }
  _ = player.press_at(sample, "a")
  _ = plain.press_at(sample, "a")
  for day in 0..=valley.end() {
    key = if day == 0 { "y" } else { "l" }
    _ = player.press(key)
    _ = plain.press(key)
    solution = player.state.game.solution() else panic("the accusation was confirmed")
    expect player.state.mode is :replay(today, _) and today == day
    expect crossed_out_tools(player.styled_screen())
      == Tool.all.filter(tool => solution.truth.origin.scrubbed == tool)
    expect player.styled_screen() == plain.styled_screen()
  }
}
