// Whole cases, played from their rules page or board to the verdict and beyond.
import ./app { App }
import ./evidence { stories }
import ./levels { CaseNumber }
import ./player { Player, investigation_keys, open_small_case }
import ./reader { read_board, read_rules_page, read_valley }
import ./solver { shortest_plan }
import ./valley { Sample }

test "all six cases can be solved from the keyboard, by what the screen reports" {
  var player = Player(App.new(each(10, 20), 1))
  for number in 1..=6 {
    expect player.press(" ").contains("Case {number}:")
    valley = player.state.game.valley
    (plan, _) = shortest_plan(valley, stories(valley), player.state.game.allowance)
      else panic("it has no plan")
    var step = plan
    while step is :test(sample, if_positive, if_clean) {
      screen = player.press_at(sample, "\ry")
      step = if screen.contains("POSITIVE") { if_positive } else { if_clean }
    }

    :accuse(place) = step else panic("a plan ends in an accusation")
    verdict = player.press_at(Sample { place, week: 1 }, "ay\r")
    expect verdict.contains("SOLVED") and not verdict.contains("…")
    _ = player.press("n")
  }
}

test "a player who has only the screen can always solve the case" (number: CaseNumber, seed: Int) {
  set_time_limit(120s)

  var player = Player(App.new(seed, number))
  page = read_rules_page(player.screen())
  valley = read_valley(page, read_board(player.press(" ")))
  (plan, _) = shortest_plan(valley, stories(valley), page.allowance) else panic("it has no plan")
  var step = plan
  while step is :test(sample, if_positive, if_clean) {
    board = read_board(player.press_at(sample, "\ry"))
    step = if board.symbol(sample) == '+' { if_positive } else { if_clean }
  }

  :accuse(place) = step else panic("a plan ends in an accusation")
  expect player.press_at(Sample { place, week: 1 }, "ay\r").contains("SOLVED")
}

test "no keys reopen a case, or get more from the lab than it promised" (choices: [u8; 40]) {
  var player = open_small_case()
  keys = investigation_keys.filter(key => key != "n") + ["l\ry", "j\ry", "ay", "y", " ", "r", "d"]
  for choice in choices {
    before = copy player.state.game
    screen = player.press(keys[choice % keys.size])
    expect player.state.game.reports.first_items(before.reports.size) == before.reports
    expect player.state.game.reports.size <= 2
    expect before.accused is none or player.state.game == before
    expect screen.contains("You accused")
      or screen.contains("BY LUCK")
      or screen.contains("DEBRIEF")
      or player.state.game.accused is none
  }
}
