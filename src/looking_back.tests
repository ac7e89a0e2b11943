// The heavy lines of looking back with b, and what its caption says of them. The numbers that end
// that caption are in forecast.tests.
import ./model { story_from }
import ./outbreak { Origin }
import ./player { open_small_case }
import ./reader { read_caption, read_heavy_samples, read_row }
import ./scenes { Scene }
import ./valley { Sample }

test "b lights up all that could have infected a sample, and moves with the cursor" {
  screen = open_small_case().press("bjjll")
  expect read_row(screen, "Ash").starts_with("Ash            ?━━S──────?──")
  expect read_row(screen, "Birch").starts_with("Birch          ?━━▼━━━━━━?━━S──────?")
  expect not read_row(screen, "Dale").contains("━")
  expect open_small_case().press("bb") == open_small_case().screen()
}

test "b in week 1, where no line is heavy, says that the blight could have begun at the cursor" {
  screen = open_small_case().press("jb")
  expect not screen.contains("━")
    and open_small_case().press("jb\ry").contains("Birch, week 1: POSITIVE")
  expect read_caption(screen).contains("positive if the blight began here")
  expect not screen.contains("heavy line")
}

test "looking back points to just the starts that would make the sample positive" (
  scene: Scene,
  places: [u8; 11],
) {
  set_time_limit(120s)

  var player = scene.open()
  valley = copy player.state.game.valley
  (samples, supposed) = (valley.samples(), player.state.supposed_scrubbed)
  _ = player.press("b")
  for week in 1..=valley.rules.weeks {
    sample = Sample { place: places[week - 1] % valley.vineyards.size, week }
    screen = player.press_at(sample)
    caption = read_caption(screen)
    starts = samples.filter(start => {
      origin = Origin { source: start.place, week: start.week, scrubbed: supposed }
      story_from(valley, origin).is_positive(sample)
    })

    // The caption points either to the cursor alone or to the heavy lines.
    heavy = read_heavy_samples(screen, player.state.cursor)
    if caption.contains("positive if the blight began here") {
      expect starts == [sample] and heavy.is_empty()
      continue
    }

    expect heavy == starts

    // While any tool could be the scrubbed one, a heavy line doesn't promise a positive.
    is_open = valley.rules.has_scrubbed_tool and supposed is none
    expect caption.contains("positive if the blight began on a heavy line") == not is_open
    expect caption.contains("It's clean unless the blight began on a heavy line") == is_open
    if supposed is some(tool) { expect caption.contains("With the {tool.name} scrubbed,") }
  }
}
