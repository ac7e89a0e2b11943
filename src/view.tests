import ./evidence { stories }
import ./fixtures { small_case }
import ./levels { CaseNumber }
import ./player { Player, desk_keys, open_case, open_small_case }
import ./reader { read_board, read_rings, read_row, read_rules_page, read_top_line, read_valley }
import ./solver { shortest_plan }
import ./valley { Sample }

test "each vineyard has a row with its loans and what's known of its samples" {
  screen = open_small_case().screen()
  expect read_row(screen, "Ash")
    == "Ash           [?]─S──────?─────────?──▲──S───●─────────●─────────*─────────●"
  expect read_row(screen, "Dale")
    == "Dale           ○─────────○─────────?─────────?─────────?─────▼───?─────────?"
  expect screen.contains(" 2 tests left  May 3") and screen.contains("Jun 7")
}

test "arrows and letters move the cursor, which stops at the edges" {
  expect open_small_case()
    .press("\x1b[B\x1b[C")
    .contains("Birch, week 2 (Mon May 10): unknown. Spots showed in week 6.")
  expect open_small_case()
    .press("khjjjjjj")
    .contains("Dale, week 1 (Mon May 3): clean. No spots all season.")
  expect open_small_case().press("lllllllll").contains("Ash, week 7 (Mon Jun 14): blighted.")
}

test "a small terminal is asked to grow, and any size can be drawn" (columns: u8, rows: u8) {
  screen = open_small_case().resize((Int(columns), Int(rows)))
  if columns >= 20 and rows >= 10 {
    expect screen.contains("Enlarge") == (columns < 80 or rows < 24)
  }
}

test "an accusation is made only after y" {
  expect open_small_case().press("ja").contains("Accuse Birch of starting the blight?")
  expect open_small_case().press("jaaan") == open_small_case().press("j")
}

test "the true outbreak replays by itself, a day at a time, and ends in the verdict" {
  var player = open_small_case()
  var screen = player.press("ay")
  expect screen.contains("Mon May 3: the blight appears at Birch.")
    and not screen.contains("catches")
  for day in 1..=42 {
    screen = player.wait(time_per_day)
    expect screen.contains("Wed May 12: Cedar catches it from Birch, on the shears.")
      == (9 <= day < 42)
    expect screen.contains("WRONG. You accused Ash") == (day == 42)
  }

  expect read_row(screen, "Ash")
    == "Ash            ○──S──────○─────────○──▲━━S━━━●━━━━━━━━━●━━━━━━━━━*━━━━━━━━━●"
  expect screen.contains("It began at Birch in week 1.")
  expect screen.contains("One sure way to find it: Ash, week 1 (-), then Birch, week 1 (+).")
}

test "the replay can be stepped, skipped and started again" {
  expect open_small_case().press("aylllh").contains(" Wed May 5 ")
  expect open_small_case().press("ayh").contains(" Mon May 3 ")
    and open_small_case().press("ay ").contains("Space play")
  expect open_small_case().press("ay\rr") == open_small_case().press("ay")
}

test "marks and rings stay on the replay" {
  screen = open_small_case().press(each("sojssay", "sojssay\r"))
  expect read_row(screen, "Ash").starts_with("! Ash           (○)")
  expect read_row(screen, "Birch").starts_with("× Birch")
}

test "the verdict says whether the player knew or guessed" {
  expect open_small_case().press("j\ryay\r").contains("SOLVED. You accused Birch")
  expect open_small_case()
    .press("\ryjay\r")
    .contains("RIGHT, BY LUCK. Your evidence still allowed Cedar.")
  expect open_small_case().press("jay\r").contains("still allowed 2 other vineyards.")
}

test "the replay strikes out rings by the player's evidence, and not by the truth" {
  var player = open_case(1)
  first_day = player.press_at("Underhill, week 2", "og\ryay")
  expect read_rings(first_day) == [
    "×○× Greystone 1", "×○× Nightjar 1", "(○) Stillwater 1", "┫●┣ Underhill 1", "×+× Underhill 2",
  ]
  expect read_row(first_day, "Elderfield").starts_with("Elderfield     ○─")
  expect read_row(player.press("\r"), "Underhill").contains("━+━")
}

test "the replay crosses out the tool that was scrubbed, and not the one that was supposed" {
  var player = open_case(6, seed: 77)
  verdict = player.press("xay\r")
  expect read_top_line(verdict).ends_with("S shears  P sprayer  B bins  L ladder  × cart")
  expect verdict.contains("It began at Bellefont in week 2. The cart carried nothing.")

  earlier = player.press("\x1b[D".repeat(40))
  expect earlier.contains("Wed Jun 2: Greystone catches it from Larkrise, on the shears.")
  expect read_top_line(earlier) == read_top_line(verdict)

  restarted = player.press("r")
  expect restarted.contains(" Mon May 3 ") and read_top_line(restarted) == read_top_line(verdict)
}

test "the verdict is the same for a player who supposed nothing" {
  expect open_case(6, seed: 77).press("ay\r") == open_case(6, seed: 77).press("xay\r")
}

test "the scrubbed tool is crossed out after a wrong accusation too" {
  verdict = open_case(5, seed: 3).press("xxay\r")
  expect read_top_line(verdict).ends_with("S shears  P sprayer  × bins  L ladder")
  expect verdict.contains("WRONG. You accused Ashcombe")
  expect verdict.contains("The bins carried nothing.")
}

test "only the supposed tool is crossed out until the accusation is confirmed" {
  screen = open_case(5, seed: 3).press(each("xxa", "xxan"))
  expect read_top_line(screen).ends_with("S shears  × sprayer  B bins  L ladder")
}

test "the next case begins with nothing crossed out" {
  screen = open_case(6, seed: 77).press("xay\rn ")
  expect read_top_line(screen).ends_with("S shears  P sprayer  B bins  L ladder  C cart")
}

test "the replay crosses out nothing in a case with no scrubbed tool" {
  expect read_top_line(open_case(4, seed: 77).press("xay\r"))
    .ends_with("S shears  P sprayer  B bins  L ladder")
}

test "a win leads to a harder case, and a loss to a new valley" {
  expect open_small_case().press("jay\rn").contains("Case 2: Good Neighbors")
  lost = open_small_case().press("ay\rn")
  expect lost.contains("Case 1: First Spots") and not lost.contains("Birch")

  var player = Player(App { ..open_small_case().state, seed: Int.max_value(), number: 6 })
  _ = player.press("jsay\rn")
  expect player.state == App.new(Int.min_value(), 6)
}

test "each case opens with all of its rules, which fit on the smallest screen" {
  number = each(1..=6)
  var player = Player(App.new(0, number))
  screen = player.screen()
  expect screen.contains("travels no other way") and screen.contains("You get one try.")
  expect screen.contains("takes only {player.state.game.allowance}.") and not screen.contains("…")
  expect screen.contains("hardy vines (~)") == (number is 4 | 6)
  expect screen.contains("always scrubbed") == (number is 5 | 6)

  desk_screen = player.press(" ")
  expect desk_screen.contains("q quit") and not desk_screen.contains("…")
  expect player.press("?") == screen
}

test "a small terminal can't confirm a test or an accusation, and q replaces that question" {
  var player = open_case(1)
  fresh = copy player.state.game
  desk_screen = player.press("jjjjs")
  question = player.press(each("a", "\r"))
  notice = player.resize((70, 20))
  expect player.press("y") == notice and player.resize((80, 24)) == question

  _ = player.resize((70, 20))
  expect player.press("q").trim() == "Quit? y/n"
  if each(true, false) {
    _ = player.press("y")
    expect player.has_quit()
  } else {
    expect player.press("n") == notice and player.resize((80, 24)) == desk_screen
  }

  expect player.state.game == fresh and player.state.next_case() == (1, 1)
}

test "nor can a y that comes before the shrunken screen is drawn" {
  var player = open_small_case()
  _ = player.press(each("a", "\r"))
  player.session.resize((70, 20))
  expect player.press("y").contains("Enlarge") and player.state.game == small_case()
}

test "the notice about size takes only q" {
  var player = open_small_case()
  _ = player.press("s")
  before = copy player.state
  _ = player.resize(each((79, 24), (80, 23)))
  _ = player.press("uj\ryay")
  expect player.state == before and not player.has_quit()
  expect player.press("q").trim() == "Quit? y/n"
}

test "no keys reopen a case, or get more from the lab than it promised" (choices: [u8; 40]) {
  var player = open_small_case()
  keys = desk_keys.filter(key => key != "n") + ["l\ry", "j\ry", "ay", "y", " ", "r", "d"]
  for choice in choices {
    before = copy player.state.game
    screen = player.press(keys[choice % keys.size])
    expect player.state.game.reports.first_items(before.reports.size) == before.reports
    expect player.state.game.reports.size <= 2
    expect before.accused is none or player.state.game == before
    expect screen.contains("You accused")
      or screen.contains("BY LUCK")
      or screen.contains("DEBRIEF")
      or player.state.game.accused is none
  }
}

const hardest_case = App.new(0, 6)

fn with_truth(story: u8) -> Player {
  season = hardest_case.game.valley
  candidates = stories(season)
  origin = candidates[story % candidates.size].origin
  game = Mystery.of(season, origin, 4) else panic("it's solvable")
  Player(App { ..hardest_case, game, mode: :investigating })
}

test "two outbreaks look the same until a lab report tells them apart" (
  a: u8,
  b: u8,
  choices: [u8; 24],
) {
  var first = with_truth(a), second = with_truth(b)
  for choice in choices {
    keys = desk_keys[choice % desk_keys.size]
    _ = first.press(keys)
    _ = second.press(keys)
    if first.state.game.reports != second.state.game.reports { return }
    expect first.styled_screen() == second.styled_screen()
  }
}

test "no keys change the outbreak, or make a caption that doesn't fit" (
  story: u8,
  choices: [u8; 40],
) {
  var player = with_truth(story), untouched = with_truth(story).state.game
  keys = desk_keys.filter(key => key != "n") + ["a", "y", " ", "r", "d"]
  for choice in choices {
    expect not player.press(keys[choice % keys.size]).contains("…")
  }

  if player.state.game.accused is none { player.state.game.accuse(0) }
  untouched.accuse(0)
  expect player.state.game.solution()?.truth == untouched.solution()?.truth
}

// The tools on the top line that have a × for their letter. Just those are struck through.
fn crossed_out_tools(screen: List<List<Run>>) -> List<Tool> {
  marked = Tool.all.filter(tool => screen[0].any(run => run.text.contains("× {tool.name}")))
  struck =
    Tool.all.filter(tool => screen[0].any(run => run.style.strike and run.text.contains(tool.name)))
  expect marked == struck
  marked
}

test "each day of a replay crosses out the scrubbed tool, and shows no supposition or highlight" (
  number: CaseNumber,
  seed: u8,
  suppositions: u8,
  choices: [u8; 12],
  accused: u8,
) {
  var player = open_case(number, seed)
  fresh = copy player.state
  season = fresh.game.valley
  keys = choices[..].map(choice => desk_keys[choice % desk_keys.size]).join("")

  // Space closes the rules, and n declines a question that the keys left open.
  _ = player.press("{"x".repeat(suppositions % 6)}{keys} n")

  // This one has the same lab reports, marks and rings, and has done nothing else.
  var plain = Player(App { ..fresh, game: player.state.game, notes: player.state.notes })
  sample = Sample { place: accused % season.vineyards.size, week: 1 }
  _ = player.press_at(sample, "a")
  _ = plain.press_at(sample, "a")
  for day in 0..=season.end() {
    key = if day == 0 { "y" } else { "l" }
    _ = player.press(key)
    _ = plain.press(key)
    solution = player.state.game.solution() else panic("the accusation was confirmed")
    expect player.state.mode is :replay(today, _) and today == day
    expect crossed_out_tools(player.styled_screen())
      == Tool.all.filter(tool => solution.truth.origin.scrubbed == tool)
    expect player.styled_screen() == plain.styled_screen()
  }
}

test "the question before an accusation doesn't give away the scrubbed tool" (
  a: u8,
  b: u8,
  suppositions: u8,
) {
  var first = with_truth(a), second = with_truth(b)
  for keys in ["{"x".repeat(suppositions % 6)}a", "n"] {
    _ = first.press(keys)
    _ = second.press(keys)
    expect first.styled_screen() == second.styled_screen()
  }
}

test "all six cases can be solved from the keyboard, by what the screen reports" {
  var player = Player(App.new(each(10, 20), 1))
  for number in 1..=6 {
    expect player.press(" ").contains("Case {number}:")
    season = player.state.game.valley
    (plan, _) = shortest_plan(season, stories(season), player.state.game.allowance)
      else panic("it has no plan")
    var step = plan
    while step is :test(sample, if_positive, if_clean) {
      screen = player.press_at(sample, "\ry")
      step = if screen.contains("POSITIVE") { if_positive } else { if_clean }
    }

    :accuse(place) = step else panic("a plan ends in an accusation")
    verdict = player.press_at(Sample { place, week: 1 }, "ay\r")
    expect verdict.contains("SOLVED") and not verdict.contains("…")
    _ = player.press("n")
  }
}

test "a player who has only the screen can always solve the case" (number: CaseNumber, seed: Int) {
  set_time_limit(120s)

  var player = Player(App.new(seed, number))
  page = read_rules_page(player.screen())
  season = read_valley(page, read_board(player.press(" ")))
  (plan, _) = shortest_plan(season, stories(season), page.allowance) else panic("it has no plan")
  var step = plan
  while step is :test(sample, if_positive, if_clean) {
    board = read_board(player.press_at(sample, "\ry"))
    step = if board.symbol(sample) == '+' { if_positive } else { if_clean }
  }

  :accuse(place) = step else panic("a plan ends in an accusation")
  expect player.press_at(Sample { place, week: 1 }, "ay\r").contains("SOLVED")
}
