// The rules page that opens each case, and the reminders of its rules below the board.
import ./model { possible_stories, sources_in, truth_of }
import ./outbreak { Origin }
import ./player { Player, open_case }
import ./reader {
  RulesPage, between, flowed, number, read_delay, read_rules_page, read_weeks, through,
}
import ./solver { Tests }
import ./valley { Rules, Sample, Vineyard, Week }

// The rules page, and each reminder of it below the board, has to give this case's own numbers.
fn check_shown_rules(state: App) {
  var player = Player(state)
  rules = state.game.valley.rules
  page = read_rules_page(player.screen())
  expect page == RulesPage {
    start_weeks: through(1, rules.latest_start),
    delay: (rules.min_delay, rules.max_delay),
    has_hardy_vines: state.game.valley.vineyards.any(vineyard => vineyard.signs is :hardy),
    has_scrubbed_tool: rules.has_scrubbed_tool,
    allowance: state.game.allowance,
  }

  reminder = flowed(player.press(" "))
  expect read_weeks(between(reminder, "The blight began ", ".")) == page.start_weeks
  expect read_delay(reminder) == page.delay
  expect reminder.contains("One tool carried nothing.") == page.has_scrubbed_tool

  underlined = player.styled_screen().flat_map(line => line.filter(run => run.style.underline))
  expect underlined.map(run => number(run.text)) == page.start_weeks

  _ = player.press("f")
  for week in 1..=rules.weeks {
    caption = flowed(player.press_at(Sample { place: 0, week }))
    expect caption.contains("can't have begun this late") == not page.start_weeks.has(week)
    if not page.start_weeks.has(week) {
      expect read_weeks(between(caption, "this late: it began ", ".")) == page.start_weeks
    }
  }
}

test "each case opens with all of its rules, which fit on the smallest screen" {
  number = each(1..=6)
  var player = Player(App.new(0, number))
  screen = player.screen()
  expect screen.contains("travels no other way") and screen.contains("You get one try.")
  expect screen.contains("takes only {player.state.game.allowance}.") and not screen.contains("…")
  expect screen.contains("hardy vines (~)") == (number is 4 | 6)
  expect screen.contains("always scrubbed") == (number is 5 | 6)

  board_screen = player.press(" ")
  expect board_screen.contains("q quit") and not board_screen.contains("…")
  expect player.press("?") == screen
}

test "Enter, Esc and ? each go from the rules to the board, as Space does, and ask nothing" {
  var player = Player(App.new(1, 1))
  screen = player.press(each("\r", "\x1b", "?"))
  expect screen == open_case(1).screen() and player.state.mode is :investigating
  expect screen.lines()[20].starts_with(" The blight began in week 1.")
}

test "each level shows the starting weeks, the delay and the allowance that its case obeys" {
  check_shown_rules(App.new(0, each(1..=6)))
}

// The levels have much the same numbers, so a page that ignored the case could get them right.
test "so does a case with any other rules" (
  latest_start: Week,
  delays: (Week, Week),
  has_scrubbed_tool: Bool,
  allowance: Tests,
) {
  valley = Valley {
    rules: Rules {
      weeks: 11,
      latest_start,
      min_delay: min(delays.0, delays.1),
      max_delay: max(delays.0, delays.1),
      tools: [:shears],
      has_scrubbed_tool,
    },
    vineyards: [Vineyard { name: "Ash", signs: :hardy }],
    loans: [],
  }

  origin = Origin { source: 0, week: 1, scrubbed: if has_scrubbed_tool { :shears } else { none } }
  game = Mystery.of(valley, origin, allowance) else panic("there's only one vineyard")
  check_shown_rules(App { seed: 0, number: 1, game })
}

test "case 3 doesn't say that week 1 clears nobody, where that's just what solves it" {
  var player = Player(App.new(2, 3))
  page = flowed(player.screen())
  _ = player.press(" ")
  _ = player.press_at("Crow Hill, week 2", "\ry")
  var guesser = copy player
  expect guesser.press("ay\r").contains("Your evidence still allowed Bellefont.")
  expect player.press_at("Bellefont, week 1", "\ry").contains("Bellefont, week 1: CLEAN")
  expect player.press("jay\r").contains("SOLVED. You accused Crow Hill")
  expect not page.contains("no longer clears anyone")
}

// Some sample is reached by half of the possible sources, give or take one.
fn can_be_halved(valley: Valley) -> Bool {
  stories = possible_stories(valley, [])
  valley.samples().any(
    sample => (2 * stories.count(story => story.is_positive(sample)) - stories.size).abs() <= 2
  )
}

fn is_first_to_show_innocent(game: Mystery) -> Bool {
  weeks = game.valley.vineyards.map(one => if one.signs is :spots(week) { week } else { 99 })
  weeks.min() != weeks[truth_of(game).origin.source]
}

// What a sentence of an introduction says of its level's cases. One that says what may happen needs
// a case in which it does.
fn is_true_of(sentence: Str, games: [Mystery]) -> Bool {
  rules = games[0].valley.rules
  has_two_hardy =
    games.all(game => game.valley.vineyards.count(vineyard => vineyard.signs is :hardy) == 2)
  match sentence {
    "A small valley, and a test to spare" => games.all(game => game.allowance == game.par + 1)
    "The first vineyard to show spots needn't be the first that had the blight" =>
      games.any(is_first_to_show_innocent)
    "There are too many suspects to test one by one" =>
      games.all(game => sources_in(possible_stories(game.valley, [])).size - 1 > game.allowance)
    "Look for a sample that about half of them could have reached" =>
      games.all(game => can_be_halved(game.valley))
    "Nobody knows just when it began, so a vineyard that was clean in week 1 may still be the source" =>
      games.any(game => truth_of(game).origin.week > 1)
    "Two vineyards grow hardy vines, which catch and pass on the blight without ever showing a spot" =>
      has_two_hardy
    "One tool was scrubbed before every loan and carried nothing, but nobody remembers which" =>
      rules.has_scrubbed_tool
    "A late start, hardy vines and a scrubbed tool at once, and no test to spare" =>
      rules.latest_start > 1
        and has_two_hardy
        and rules.has_scrubbed_tool
        and games.all(game => game.allowance == game.par)
    else => panic("nothing checks this sentence: {sentence}")
  }
}

test "every sentence of a level's introduction is true of its cases" {
  set_time_limit(120s)

  case = each(1..=6)
  games = List.filled_by(8, seed => App.new(seed, case).game)
  for sentence in level_for(case).twist.trim_suffix(".").split_text(". ") {
    expect is_true_of(sentence, games)
  }
}
