// Checks the captions and highlights of generated cases against the model, by what's on the screen.
import ./model { date_of, own_result }
import ./reader { read_caption }
import ./scenes { Scene }

test "each sample's caption gives its place, date and spots, and only what's known of it" (
  scene: Scene,
) {
  set_time_limit(120s)

  var player = scene.open()
  (season, reports) = (copy player.state.game.valley, copy player.state.game.reports)
  for sample in season.samples() {
    vineyard = season.vineyards[sample.place]
    result = own_result(season, reports, sample)
    word = if result == true { "blighted" } else if result == false { "clean" } else { "unknown" }
    signs = match vineyard.signs {
      :spots(week) => "Spots showed in week {week}."
      :no_spots => "No spots all season."
      :hardy => "Hardy: never shows spots."
    }

    expect read_caption(player.press_at(sample)).starts_with(
      "{vineyard.name}, week {sample.week} ({date_of(7 * (sample.week - 1))}): {word}. {signs}"
    )
  }
}
