// Before the accusation, the screen mustn't depend on the hidden outbreak, except through the lab.
// These tests show the same valley with two outbreaks, and compare the screens with their styles.
import extra/tui { Run }
import ./app { App }
import ./levels { CaseNumber }
import ./model { possible_stories, truth_of }
import ./mystery { Mystery }
import ./outbreak { Origin }
import ./player { Player, investigation_keys, pick_sample }
import ./valley { Sample }

const hardest_case = App { ..App.new(0, 6), mode: :investigating }

// Makes one of the hardest case's possible origins of a generated number.
fn pick_origin(choice: u8) -> Origin {
  stories = possible_stories(hardest_case.game.valley, [])
  stories[choice % stories.size].origin
}

// The same game with another outbreak. Its seed differs too, since that would be another way to
// find the truth.
fn twin_of(state: App, origin: Origin) -> Player {
  game = Mystery.of(state.game.valley, origin, state.game.allowance) else panic("it's solvable")
  Player(App { ..state, seed: state.seed +% 1, game })
}

// Every screen from the rules page on. Each step goes to a sample, and types its script there.
fn screens_along(edit player: Player, route: [(Sample, List<Text>)]) -> List<List<List<Run>>> {
  var screens: List<List<List<Run>>> = [player.styled_screen()]
  _ = player.press(" ")
  screens.push(player.styled_screen())
  for (sample, script) in route {
    _ = player.press_at(sample)
    screens.push(player.styled_screen())
    for typed in script {
      _ = player.press(typed)
      screens.push(player.styled_screen())

      // A q with nothing to lose asks no question, and the rest of the script still has to run.
      if player.has_quit() { player = Player(player.state) }
    }
  }

  screens
}

test "any outbreak that would get the same lab reports gives the same screens" (
  number: CaseNumber,
  seed: Int,
  steps: [(u8, u8, u8); 12],
  choice: u8,
) {
  set_time_limit(120s)

  // The a only asks the question, since Space and n follow each of these.
  keys = investigation_keys + ["a", "d"]
  fresh = App.new(seed, number)
  var route = List<(Sample, List<Text>)>()
  for (place, week, key) in steps {
    route.push((pick_sample(place, week), [keys[key % keys.size], " n"]))
  }

  var player = Player(fresh)
  screens = screens_along(edit player, route)
  expect player.state.game.accused is none

  // The twin is chosen afterward, so that the comparison goes on past each lab report.
  others = possible_stories(fresh.game.valley, player.state.game.reports)
    .filter(story => story.origin != truth_of(fresh.game).origin)
  if others.is_empty() { return }
  var twin = twin_of(fresh, others[choice % others.size].origin)
  for at, screen in screens_along(edit twin, route) { expect screen == screens[at] }
}

// Drawn keys seldom come to the true start with the true tool supposed, where a leak is likeliest.
test "nothing sets the true start or the scrubbed tool apart, with any highlight or question" {
  fresh = App.new(each(1..4), each(1..=6))
  (valley, truth) = (fresh.game.valley, truth_of(fresh.game).origin)
  var script = List<Text>()
  for _ in 0..=valley.rules.tools.size {
    script.extend([
      "f", "b", "\x1b", "s", "o", "g", "b", "u", "\r", "n", "a", "n", "q", "n", "?", " ", "x",
    ])
  }

  for _ in valley.rules.tools { script.push("t") }

  other = possible_stories(valley, []).max_by(
    story => (
      story.origin.source != truth.source,
      story.origin.scrubbed != truth.scrubbed,
      story.origin.week != truth.week,
    )
  ) else panic("some outbreak fits")

  route = [(Sample { place: truth.source, week: truth.week }, script)]
  var player = Player(fresh), twin = twin_of(fresh, other.origin)
  screens = screens_along(edit player, route)
  for at, screen in screens_along(edit twin, route) { expect screen == screens[at] }
}

test "two outbreaks look the same until a lab report tells them apart" (
  a: u8,
  b: u8,
  choices: [u8; 24],
) {
  var first = twin_of(hardest_case, pick_origin(a)), second = twin_of(hardest_case, pick_origin(b))
  for choice in choices {
    keys = investigation_keys[choice % investigation_keys.size]
    _ = first.press(keys)
    _ = second.press(keys)
    if first.state.game.reports != second.state.game.reports { return }
    expect first.styled_screen() == second.styled_screen()
  }
}

test "the question before an accusation doesn't give away the scrubbed tool" (
  a: u8,
  b: u8,
  suppositions: u8,
) {
  var first = twin_of(hardest_case, pick_origin(a)), second = twin_of(hardest_case, pick_origin(b))
  for keys in ["{"x".repeat(suppositions % 6)}a", "n"] {
    _ = first.press(keys)
    _ = second.press(keys)
    expect first.styled_screen() == second.styled_screen()
  }
}

test "no keys change the outbreak, or make a caption that doesn't fit" (
  story: u8,
  choices: [u8; 40],
) {
  var player = twin_of(hardest_case, pick_origin(story))
  var untouched = copy player.state.game
  keys = investigation_keys.filter(key => key != "n") + ["a", "y", " ", "r", "d"]
  for choice in choices {
    expect not player.press(keys[choice % keys.size]).contains("…")
  }

  if player.state.game.accused is none { player.state.game.accuse(0) }
  untouched.accuse(0)
  expect player.state.game.solution()?.truth == untouched.solution()?.truth
}
