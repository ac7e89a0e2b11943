// The page that d opens at the verdict. grading.tests checks its grades against the model.
import ./model { truth_of }
import ./player { Player, investigation_keys, open_case, pick_sample }
import ./reader { between, flowed }

// The verdict of a case, after these tests and an accusation.
fn at_verdict(number: CaseNumber, tested: [Str], accused: Str, seed: Int = 1) -> Player {
  var player = open_case(number, seed)
  for name in tested {
    expect player.press_at(name, "\ry").contains("reports on {name}:")
  }

  _ = player.press_at("{accused}, week 1", "ay\r")
  player
}

// The lines between the debrief's title and its explanations.
fn read_debrief(screen: Str) -> List<Text> {
  expect not screen.contains("…")
  between(screen, "Your tests", "The numbers").trim().lines().map(line => copy line.trim())
}

test "the debrief has a line for each test, in order" {
  var player =
    at_verdict(1, ["Underhill, week 2", "Stillwater, week 1", "Elderfield, week 4"], "Underhill")
  expect read_debrief(player.press("d")) == [
    "Underhill, week 2 (+): 4 to 2. SAFE.",
    "Stillwater, week 1 (-): 2 to 1. SAFE.",
    "Elderfield, week 4 (-): 1 to 1. NOT NEEDED.",
  ]
}

test "a case can be SOLVED by a test that came too late" {
  var player =
    at_verdict(1, ["Elderfield, week 4", "Elderfield, week 8", "Underhill, week 1"], "Underhill")
  expect player.screen().contains("SOLVED")
  expect read_debrief(player.press("d")) == [
    "Elderfield, week 4 (-): 4 to 4. WASTED. Try Greystone, week 1.",
    "Elderfield, week 8 (+): 4 to 4. WASTED. Try Underhill, week 2.",
    "Underhill, week 1 (+): 4 to 1. TOO LATE.",
  ]
}

test "a lucky result can bring a sure way back" {
  var player =
    at_verdict(4, ["Ashcombe, week 1", "Elderfield, week 3", "Juniper, week 3"], "Dovecote")
  expect player.screen().contains("WRONG")
  expect read_debrief(player.press("d")) == [
    "Ashcombe, week 1 (-): 6 to 5. RISKY. Try Elderfield, week 3.",
    "Elderfield, week 3 (+): 5 to 2. TOO LATE.",
    "Juniper, week 3 (-): 2 to 2. WASTED. Try Dovecote, week 2.",
  ]
}

test "the debrief says when a sure way was left" {
  var player = at_verdict(6, ["Quince End, week 10"], "Old Quarry")
  expect read_debrief(player.press("d")) == [
    "Quince End, week 10 (-): 7 to 6. RISKY. Try Crow Hill, week 3.",
    "You could still have made sure. Try Foxglove, week 4.",
  ]
}

test "it says so if there were no tests, d or Esc goes back, and n opens the next case" {
  var player = at_verdict(1, [], "Underhill")
  verdict_screen = player.screen()
  expect read_debrief(player.press("d"))
    == ["You made no tests.", "You could still have made sure. Try Greystone, week 1."]
  expect player.press(each("\x1b", "d")) == verdict_screen
  expect player.press("dn").contains("Case 2: Good Neighbors")
}

test "n and q are offered and work as at the verdict, and no other key does anything" {
  (number, accused, next) = each(
    (1, "Underhill", "next case"),
    (1, "Greystone", "another valley"),
    (6, "Old Quarry", "another valley"),
  )
  var player = at_verdict(number, [], accused)
  expect player.screen().lines()[23].starts_with(" n {next}  d debrief ")
  page = player.press("d")
  expect page.lines()[23].trim() == "n {next}  d Esc back to the verdict  q quit"
  expect player.press("rhl \rgoay?") == page

  var direct = at_verdict(number, [], accused)
  expect player.press("n") == direct.press("n") and player.state == direct.state

  var quitter = at_verdict(number, [], accused)
  _ = quitter.press("dq")
  expect quitter.has_quit()
}

test "d does nothing, and isn't offered, except at the verdict" {
  var player = Player(App.new(1, 1))
  screen = player.press(each("", " ", " a", " j\r", " sq", " ay", " ay ", " ay\rh", " ay\rr"))
  before = copy player.state
  expect player.press("d") == screen and player.state == before
  expect not screen.contains("debrief")
}

test "the longest debrief has room to explain its numbers and grades" {
  var player = at_verdict(
    6,
    ["Underhill, week 11", "Quince End, week 10", "Thornlea, week 11", "Old Quarry, week 1"],
    "Old Quarry",
  )
  page = player.press("d")
  expect read_debrief(page).size == 4
  expect flowed(page).contains("could have been the source, before the test and after it.")
  for name in ["NOT NEEDED", "TOO LATE", "WASTED", "RISKY", "SAFE"] {
    expect page.contains("\n {name}  ")
  }

  expect page.contains("a safe test at that point.")
}

// The last line above the keys.
fn last_line(page: Str) -> Text {
  line = page.lines()[..23].last_where(line => not line.is_blank()) else panic("it's blank")
  copy line.trim()
}

test "the debrief ends with how to retry the case that was just played" {
  var player = at_verdict(1, [], each("Underhill", "Greystone"))
  expect last_line(player.press("d")) == "To retry this valley, run the game with --case 1 --seed 1"
}

test "the longest seed crowds nothing out of the longest debrief" {
  tested = ["Underhill, week 11", "Pipit Row, week 11", "Pipit Row, week 10", "Pipit Row, week 9"]
  var player = at_verdict(6, tested, "Pipit Row", seed: Int.min_value())
  page = player.press("d")
  expect read_debrief(page).size == 4 and page.contains("a safe test at that point.")
  expect last_line(page)
    == "To retry this valley, run the game with --case 6 --seed -9223372036854775808"
  expect page.lines()[23].ends_with("d Esc back to the verdict  q quit")
  expect flowed(page) == flowed(player.resize((120, 40)))
}

test "in any run of wins and losses, each debrief's options open the case that was just played" (
  number: CaseNumber,
  seed: Int,
  wins: [Bool; 2],
) {
  set_time_limit(120s)

  var player = Player(App.new(seed, number))
  for is_won in wins {
    played = copy player.state.game
    source = truth_of(played).origin.source
    accused = if is_won { source } else { (source + 1) % played.valley.vineyards.size }
    _ = player.press(" ")
    page = player.press_at(Sample { place: accused, week: 1 }, "ay\rd")
    [.., "--case", retry_number, "--seed", retry_seed] =
      last_line(page).words().list()[..] else panic("no options end {page}")
    expect App.new(reader.number(retry_seed), reader.number(retry_number)).game == played
    _ = player.press("n")
  }
}

test "rings, marks, suppositions and the vineyard that's accused play no part in the debrief" (
  number: CaseNumber,
  seed: Int,
  steps: [(u8, u8, u8); 12],
) {
  set_time_limit(120s)

  var player = open_case(number, seed)
  var plain = copy player
  for (place, week, key) in steps {
    // Space and n lead back to the board from the rules or a question.
    _ = player.press_at(
      pick_sample(place, week, latest: 5),
      "{investigation_keys[key % investigation_keys.size]} n",
    )
  }

  for report in player.state.game.reports { _ = plain.press_at(report.sample, "\ry") }
  _ = player.press("ay\rd")
  _ = plain.press("ay\rd")
  expect player.state.mode is :debrief(_)

  // The last line has the key for the next case, which does depend on the verdict.
  expect player.styled_screen()[..23] == plain.styled_screen()[..23]
}
