import ./app { App }
import ./keyboard { keys_to, styled_screen, type_into }
import ./levels { Level }
import ./outbreak { Origin }
import ./reader {
  RulesPage, between, flowed, number, read_delay, read_rules_page, read_weeks, through,
}
import ./solver { Tests }
import ./valley { Rules, Vineyard, Week }

// The rules page, and each reminder of it at the desk, has to give this case's own numbers.
fn check_shown_rules(take state: App) {
  rules = state.game.valley.rules
  page = read_rules_page(type_into(edit state, ""))
  expect page == RulesPage {
    start_weeks: through(1, rules.latest_start),
    delay: (rules.min_delay, rules.max_delay),
    has_hardy_vines: state.game.valley.vineyards.any(vineyard => vineyard.signs is :hardy),
    has_scrubbed_tool: rules.has_scrubbed_tool,
    allowance: state.game.allowance,
  }

  desk = flowed(type_into(edit state, " "))
  expect read_weeks(between(desk, "The blight began ", ".")) == page.start_weeks
  expect read_delay(desk) == page.delay
  expect desk.contains("One tool carried nothing.") == page.has_scrubbed_tool

  underlined =
    styled_screen(edit state, "").flat_map(line => line.filter(run => run.style.underline))
  expect underlined.map(run => number(run.text)) == page.start_weeks

  _ = type_into(edit state, "f")
  for week in 1..=rules.weeks {
    caption = flowed(type_into(edit state, keys_to(0, week)))
    expect caption.contains("can't have begun this late") == not page.start_weeks.has(week)
    if not page.start_weeks.has(week) {
      expect read_weeks(between(caption, "this late: it began ", ".")) == page.start_weeks
    }
  }
}

test "each level shows the starting weeks, the delay and the allowance that its case obeys" {
  check_shown_rules(App.new(0, each(1..=6)))
}

// The levels have much the same numbers, so a page that ignored the case could get them right.
test "so does a case with any other rules" (
  latest_start: Week,
  delays: (Week, Week),
  has_scrubbed_tool: Bool,
  allowance: Tests,
) {
  season = Valley {
    rules: Rules {
      weeks: 11,
      latest_start,
      min_delay: min(delays.0, delays.1),
      max_delay: max(delays.0, delays.1),
      tools: [:shears],
      has_scrubbed_tool,
    },
    vineyards: [Vineyard { name: "Ash", signs: :hardy }],
    loans: [],
  }

  origin = Origin { source: 0, week: 1, scrubbed: if has_scrubbed_tool { :shears } else { none } }
  game = Mystery.of(season, origin, allowance) else panic("there's only one suspect")
  check_shown_rules(App { seed: 0, number: 1, game })
}

test "case 3 doesn't say that week 1 clears nobody, where that's just what solves it" {
  var state = App.new(2, 3)
  page = flowed(type_into(edit state, ""))
  _ = type_into(edit state, " {keys_to(2, 2)}\ry")
  var guesser = copy state
  expect type_into(edit guesser, "ay\r").contains("Your evidence still allowed Bellefont.")
  expect type_into(edit state, "{keys_to(1, 1)}\ry").contains("Bellefont, week 1: CLEAN")
  expect type_into(edit state, "jay\r").contains("SOLVED. You accused Crow Hill")
  expect not page.contains("no longer clears anyone")
}

test "what a level's introduction promises is so" {
  Level { twist, rules, hardy_vineyards, par, allowance, .. } = level_for(each(1..=6))
  expect not twist.contains("a test to spare") or allowance == par + 1
  expect not twist.contains("no test to spare") or allowance == par
  expect not twist.contains("Two vineyards grow hardy vines") or hardy_vineyards == 2
  expect not twist.contains("scrubbed") or rules.has_scrubbed_tool
}
