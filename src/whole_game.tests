// Whole cases, played from their rules page or board to the verdict and beyond.
import ./app { App }
import ./evidence { stories }
import ./levels { CaseNumber }
import ./player { Player, investigation_keys, open_small_case }
import ./reader { read_board, read_rings, read_rules_page, read_valley }
import ./solver { shortest_plan }
import ./valley { Sample }

test "the README's first case leads to its picture, and on to SOLVED" {
  var player = Player(App.new(1, 1))
  picture = """
     Case 1: First Spots                                S shears  P sprayer  B bins

              Week   1       2       3       4       5       6       7       8
     3 tests left  May 3     10      17      24      31    Jun 7     14      21
      Elderfield     ○───────○───────○───────?─▲──S──?───────?───────?─▲─────?
                                               │  │                    │
                                               │  │                    │
      Greystone     (?)▲──▲──?─P─────●─B─────●─│──│──*───────●─▲─────●─S──▲──●
                       │  │    │       │       │  │            │          │
                       │  │    │       │       │  │            │          │
      Nightjar      (?)P──│──?─│──▲──?─▼──B──●─S──▼──●────S──*─│──▲──●────│──●
                          │    │  │       │               │    │  │       │
                          │    │  │       │               │    │  │       │
      Stillwater    ┫?┣S──│──?─│──│──?────▼──●───────●─▲──▼──*─S──B──●────P──●
                       ┃  │    │  │                    │
                       ┃  │    │  │                    │
      Underhill     ┫?┣▼━━B━[?]▼──S──?───────●───────●─P─────*───────●───────●

    ══ ○ clean  ● blighted  ? unknown  * first spots  +- lab  ~ hardy  ═════════════
     Underhill, week 2 (Mon May 10): unknown. Spots showed in week 6.
     This sample is positive if the blight began on a heavy line, and clean if not.
     Ringed vineyards left: 2 if positive, 2 if clean.
     arrows move  b look back  f look forward  t tool  [ ] follow  Esc clear  u undo
     s suspect  o ring  g ring all  Enter lab test  a accuse  ? rules  q quit
    """
  expect player.press(" jjjjlgb").lines() == picture.lines()

  positive = player.press("\ry")
  expect positive.contains("Underhill, week 2: POSITIVE")
  expect read_rings(positive).first_items(2) == ["×?× Greystone 1", "×?× Nightjar 1"]
  expect player.press("kh\ry").contains("Stillwater, week 1: CLEAN")
  expect player.press("jay\r")
    .contains("SOLVED. You accused Underhill, and your evidence left no doubt.")
}

test "all six cases can be solved from the keyboard, by what the screen reports" {
  var player = Player(App.new(each(10, 20), 1))
  for number in 1..=6 {
    expect player.press(" ").contains("Case {number}:")
    valley = player.state.game.valley
    (plan, _) = shortest_plan(valley, stories(valley), player.state.game.allowance)
      else panic("it has no plan")
    var step = plan
    while step is :test(sample, if_positive, if_clean) {
      screen = player.press_at(sample, "\ry")
      step = if screen.contains("POSITIVE") { if_positive } else { if_clean }
    }

    :accuse(place) = step else panic("a plan ends in an accusation")
    verdict = player.press_at(Sample { place, week: 1 }, "ay\r")
    expect verdict.contains("SOLVED") and not verdict.contains("…")
    _ = player.press("n")
  }
}

test "a player who has only the screen can always solve the case" (number: CaseNumber, seed: Int) {
  set_time_limit(120s)

  var player = Player(App.new(seed, number))
  page = read_rules_page(player.screen())
  valley = read_valley(page, read_board(player.press(" ")))
  (plan, _) = shortest_plan(valley, stories(valley), page.allowance) else panic("it has no plan")
  var step = plan
  while step is :test(sample, if_positive, if_clean) {
    board = read_board(player.press_at(sample, "\ry"))
    step = if board.symbol(sample) == '+' { if_positive } else { if_clean }
  }

  :accuse(place) = step else panic("a plan ends in an accusation")
  expect player.press_at(Sample { place, week: 1 }, "ay\r").contains("SOLVED")
}

test "no keys reopen a case, or get more from the lab than it promised" (choices: [u8; 40]) {
  var player = open_small_case()
  keys = investigation_keys.filter(key => key != "n") + ["l\ry", "j\ry", "ay", "y", " ", "r", "d"]
  for choice in choices {
    before = copy player.state.game
    screen = player.press(keys[choice % keys.size])
    expect player.state.game.reports.first_items(before.reports.size) == before.reports
    expect player.state.game.reports.size <= 2
    expect before.accused is none or player.state.game == before
    expect screen.contains("You accused")
      or screen.contains("BY LUCK")
      or screen.contains("DEBRIEF")
      or player.state.game.accused is none
  }
}
