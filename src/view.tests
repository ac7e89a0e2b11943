import ./evidence { stories }
import ./fixtures { small_case }
import ./levels { CaseNumber }
import ./player { Player, desk_keys, open_case, open_small_case }
import ./reader { read_board, read_row, read_rules_page, read_valley }
import ./solver { shortest_plan }
import ./valley { Sample }

test "each vineyard has a row with its loans and what's known of its samples" {
  screen = open_small_case().screen()
  expect read_row(screen, "Ash")
    == "Ash           [?]─S──────?─────────?──▲──S───●─────────●─────────*─────────●"
  expect read_row(screen, "Dale")
    == "Dale           ○─────────○─────────?─────────?─────────?─────▼───?─────────?"
  expect screen.contains(" 2 tests left  May 3") and screen.contains("Jun 7")
}

test "arrows and letters move the cursor, which stops at the edges" {
  expect open_small_case()
    .press("\x1b[B\x1b[C")
    .contains("Birch, week 2 (Mon May 10): unknown. Spots showed in week 6.")
  expect open_small_case()
    .press("khjjjjjj")
    .contains("Dale, week 1 (Mon May 3): clean. No spots all season.")
  expect open_small_case().press("lllllllll").contains("Ash, week 7 (Mon Jun 14): blighted.")
}

test "a small terminal is asked to grow, and any size can be drawn" (columns: u8, rows: u8) {
  screen = open_small_case().resize((Int(columns), Int(rows)))
  if columns >= 20 and rows >= 10 {
    expect screen.contains("Enlarge") == (columns < 80 or rows < 24)
  }
}

test "each case opens with all of its rules, which fit on the smallest screen" {
  number = each(1..=6)
  var player = Player(App.new(0, number))
  screen = player.screen()
  expect screen.contains("travels no other way") and screen.contains("You get one try.")
  expect screen.contains("takes only {player.state.game.allowance}.") and not screen.contains("…")
  expect screen.contains("hardy vines (~)") == (number is 4 | 6)
  expect screen.contains("always scrubbed") == (number is 5 | 6)

  desk_screen = player.press(" ")
  expect desk_screen.contains("q quit") and not desk_screen.contains("…")
  expect player.press("?") == screen
}

test "a small terminal can't confirm a test or an accusation, and q replaces that question" {
  var player = open_case(1)
  fresh = copy player.state.game
  desk_screen = player.press("jjjjs")
  question = player.press(each("a", "\r"))
  notice = player.resize((70, 20))
  expect player.press("y") == notice and player.resize((80, 24)) == question

  _ = player.resize((70, 20))
  expect player.press("q").trim() == "Quit? y/n"
  if each(true, false) {
    _ = player.press("y")
    expect player.has_quit()
  } else {
    expect player.press("n") == notice and player.resize((80, 24)) == desk_screen
  }

  expect player.state.game == fresh and player.state.next_case() == (1, 1)
}

test "nor can a y that comes before the shrunken screen is drawn" {
  var player = open_small_case()
  _ = player.press(each("a", "\r"))
  player.session.resize((70, 20))
  expect player.press("y").contains("Enlarge") and player.state.game == small_case()
}

test "the notice about size takes only q" {
  var player = open_small_case()
  _ = player.press("s")
  before = copy player.state
  _ = player.resize(each((79, 24), (80, 23)))
  _ = player.press("uj\ryay")
  expect player.state == before and not player.has_quit()
  expect player.press("q").trim() == "Quit? y/n"
}

test "no keys reopen a case, or get more from the lab than it promised" (choices: [u8; 40]) {
  var player = open_small_case()
  keys = desk_keys.filter(key => key != "n") + ["l\ry", "j\ry", "ay", "y", " ", "r", "d"]
  for choice in choices {
    before = copy player.state.game
    screen = player.press(keys[choice % keys.size])
    expect player.state.game.reports.first_items(before.reports.size) == before.reports
    expect player.state.game.reports.size <= 2
    expect before.accused is none or player.state.game == before
    expect screen.contains("You accused")
      or screen.contains("BY LUCK")
      or screen.contains("DEBRIEF")
      or player.state.game.accused is none
  }
}

test "all six cases can be solved from the keyboard, by what the screen reports" {
  var player = Player(App.new(each(10, 20), 1))
  for number in 1..=6 {
    expect player.press(" ").contains("Case {number}:")
    season = player.state.game.valley
    (plan, _) = shortest_plan(season, stories(season), player.state.game.allowance)
      else panic("it has no plan")
    var step = plan
    while step is :test(sample, if_positive, if_clean) {
      screen = player.press_at(sample, "\ry")
      step = if screen.contains("POSITIVE") { if_positive } else { if_clean }
    }

    :accuse(place) = step else panic("a plan ends in an accusation")
    verdict = player.press_at(Sample { place, week: 1 }, "ay\r")
    expect verdict.contains("SOLVED") and not verdict.contains("…")
    _ = player.press("n")
  }
}

test "a player who has only the screen can always solve the case" (number: CaseNumber, seed: Int) {
  set_time_limit(120s)

  var player = Player(App.new(seed, number))
  page = read_rules_page(player.screen())
  season = read_valley(page, read_board(player.press(" ")))
  (plan, _) = shortest_plan(season, stories(season), page.allowance) else panic("it has no plan")
  var step = plan
  while step is :test(sample, if_positive, if_clean) {
    board = read_board(player.press_at(sample, "\ry"))
    step = if board.symbol(sample) == '+' { if_positive } else { if_clean }
  }

  :accuse(place) = step else panic("a plan ends in an accusation")
  expect player.press_at(Sample { place, week: 1 }, "ay\r").contains("SOLVED")
}
