// Checks the captions and highlights of generated cases against the model, by what's on the screen.
import ./model { date_of, own_result, truth_of }
import ./player { open_case }
import ./reader { between, read_caption }
import ./scenes { Scene }

test "each sample's caption gives its place, date and spots, and only what's known of it" (
  scene: Scene,
) {
  set_time_limit(120s)

  var player = scene.open()
  (season, reports) = (copy player.state.game.valley, copy player.state.game.reports)
  for sample in season.samples() {
    vineyard = season.vineyards[sample.place]
    result = own_result(season, reports, sample)
    word = if result == true { "blighted" } else if result == false { "clean" } else { "unknown" }
    signs = match vineyard.signs {
      :spots(week) => "Spots showed in week {week}."
      :no_spots => "No spots all season."
      :hardy => "Hardy: never shows spots."
    }

    expect read_caption(player.press_at(sample)).starts_with(
      "{vineyard.name}, week {sample.week} ({date_of(7 * (sample.week - 1))}): {word}. {signs}"
    )
  }
}

test "the lab takes just the unknown samples, names each one, and reports on it truly" {
  fresh = open_case(each(2, 6))
  season = fresh.state.game.valley
  truth = truth_of(fresh.state.game)
  for sample in season.samples() {
    var player = copy fresh
    name = "{season.vineyards[sample.place].name}, week {sample.week}"
    question = read_caption(player.press_at(sample, "\r"))
    is_known = own_result(season, [], sample) is not none
    expect question.contains("Send the sample from {name} to the lab?") == not is_known
    expect question.contains("You already know") == is_known
    if is_known { continue }

    finding = between(read_caption(player.press("y")), "The lab reports on {name}: ", ".")
    expect finding == if truth.is_positive(sample) { "POSITIVE" } else { "CLEAN" }
  }
}
