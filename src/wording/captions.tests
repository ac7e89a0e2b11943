// The cursor, and the line about its sample. Every other caption is tested with its feature.
import ../model { date_of, own_result }
import ../player { open_small_case }
import ../reader { read_caption }
import ../scenes { Scene }

test "arrows and letters move the cursor, which stops at the edges" {
  expect open_small_case()
    .press("\x1b[B\x1b[C")
    .contains("Birch, week 2 (Mon May 10): unknown. Spots showed in week 6.")
  expect open_small_case()
    .press("khjjjjjj")
    .contains("Dale, week 1 (Mon May 3): clean. No spots all season.")
  expect open_small_case().press("lllllllll").contains("Ash, week 7 (Mon Jun 14): blighted.")
}

test "each sample's caption gives its place, date and spots, and only what's known of it" (
  scene: Scene,
) {
  set_time_limit(120s)

  var player = scene.open()
  (valley, reports) = (copy player.state.game.valley, copy player.state.game.reports)
  for sample in valley.samples() {
    vineyard = valley.vineyards[sample.place]
    result = own_result(valley, reports, sample)
    word = if result == true { "blighted" } else if result == false { "clean" } else { "unknown" }
    signs = match vineyard.signs {
      :spots(week) => "Spots showed in week {week}."
      :no_spots => "No spots all season."
      :hardy => "Hardy: never shows spots."
    }

    expect read_caption(player.press_at(sample)).starts_with(
      "{vineyard.name}, week {sample.week} ({date_of(7 * (sample.week - 1))}): {word}. {signs}"
    )
  }
}
