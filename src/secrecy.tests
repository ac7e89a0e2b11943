// Before the accusation, the screen mustn't depend on the hidden outbreak, except through the lab.
// These tests show the same valley with two outbreaks, and compare the screens with their styles.
import ./app { App }
import ./keyboard { keys_to, styled_screen }
import ./player { desk_keys }
import ./levels { CaseNumber }
import ./model { possible_stories, truth_of }
import ./mystery { Mystery }
import ./outbreak { Origin }

// Its seed differs too, since that would be another way to find the truth.
fn twin_of(state: App, origin: Origin) -> App {
  game = Mystery.of(state.game.valley, origin, state.game.allowance) else panic("it's solvable")
  App { ..state, seed: state.seed +% 1, game }
}

// The a only asks the question, since Space and n follow each of these.
const keys: List<Text> = desk_keys + ["a", "d"]

test "any outbreak that would get the same lab reports gives the same screens" (
  number: CaseNumber,
  seed: Int,
  steps: [(u8, u8, u8); 12],
  choice: u8,
) {
  set_time_limit(120s)  // A few seeds are slow to generate.

  fresh = App.new(seed, number)
  var script: List<Text> = ["", " "]
  for (place, week, key) in steps {
    script.extend([keys_to(place % 8, week % 11 + 1), keys[key % keys.size], " n"])
  }

  var player = copy fresh
  screens = script.map(typed => styled_screen(edit player, typed))
  expect player.game.accused is none

  // The twin is chosen afterward, so that the comparison goes on past each lab report.
  others = possible_stories(fresh.game.valley, player.game.reports)
    .filter(story => story.origin != truth_of(fresh.game).origin)
  if others.is_empty() { return }
  var twin = twin_of(fresh, others[choice % others.size].origin)
  for at, typed in script { expect styled_screen(edit twin, typed) == screens[at] }
}

// Drawn keys seldom come to the true start with the true tool supposed, where a leak is likeliest.
test "nothing sets the true start or the scrubbed tool apart, with any highlight or question" {
  fresh = App.new(each(1..4), each(1..=6))
  (season, truth) = (fresh.game.valley, truth_of(fresh.game).origin)
  var script: List<Text> = ["", " ", keys_to(truth.source, truth.week)]
  for _ in 0..=season.rules.tools.size {
    script.extend([
      "f", "b", "\x1b", "s", "o", "g", "b", "u", "\r", "n", "a", "n", "q", "n", "?", " ", "x",
    ])
  }

  for _ in season.rules.tools { script.push("t") }

  other = possible_stories(season, []).max_by(
    story => (
      story.origin.source != truth.source,
      story.origin.scrubbed != truth.scrubbed,
      story.origin.week != truth.week,
    )
  ) else panic("there are suspects")

  var player = copy fresh, twin = twin_of(fresh, other.origin)
  for typed in script {
    expect styled_screen(edit player, typed) == styled_screen(edit twin, typed)
  }
}
