// The forecast that ends b's caption, of how many ringed vineyards or suspects each result leaves.
import ./app { App }
import ./levels { CaseNumber }
import ./model { own_result, possible_stories, sources_in, split_by }
import ./player { open_case, open_small_case }
import ./reader { between, read_board, read_caption, read_rings }
import ./scenes { Scene }

fn last_sentence(screen: Str) -> Text {
  read_caption(screen).split_text(". ").last() else panic("a caption has sentences")
}

test "looking back forecasts the suspects or ringed vineyards that each result would leave" {
  expect read_caption(open_small_case().press("sjsjsklb"))
    .contains("Suspects left: 2 if positive, 1 if clean.")
  expect read_caption(open_small_case().press("solojb"))
    .contains("Ringed vineyards left: 1 if positive, 0 if clean.")
}

test "the forecast counts ringed vineyards, in week 1 too, and follows the reports" {
  var player = open_case(1)
  expect last_sentence(player.press_at("Underhill, week 2", "gb"))
    == "Ringed vineyards left: 2 if positive, 2 if clean."
  expect last_sentence(player.press_at("Underhill, week 1"))
    == "Ringed vineyards left: 1 if positive, 3 if clean."
  _ = player.press_at("Underhill, week 2", "\ry\x1b")
  expect last_sentence(player.press_at("Greystone, week 2", "b"))
    == "Ringed vineyards left: 2 if positive, 0 if clean."
}

test "it counts suspects until there's a ring that isn't struck out, and needs one or the other" {
  var player = open_case(1)
  expect not last_sentence(player.press_at("Underhill, week 2", "b")).contains("left")
  expect not last_sentence(player.press_at("Nightjar, week 1", "ss")).contains("left")
  _ = player.press("s")
  for name in ["Elderfield", "Greystone", "Stillwater", "Underhill"] {
    _ = player.press_at("{name}, week 1", "s")
  }

  expect last_sentence(player.press_at("Underhill, week 2"))
    == "Suspects left: 2 if positive, 1 if clean."
  expect last_sentence(player.press_at("Elderfield, week 5"))
    == "Suspects left: 3 if positive, 0 if clean."
  expect read_rings(player.press_at("Elderfield, week 1", "o")) == ["×○× Elderfield 1"]
  expect last_sentence(player.press_at("Underhill, week 2"))
    == "Suspects left: 2 if positive, 1 if clean."
  _ = player.press_at("Greystone, week 1", "o")
  expect last_sentence(player.press_at("Underhill, week 2"))
    == "Ringed vineyards left: 0 if positive, 1 if clean."

  // This report strikes out that ring too.
  _ = player.press("\ry")
  expect last_sentence(player.press_at("Underhill, week 1"))
    == "Suspects left: 1 if positive, 1 if clean."
}

test "a ring that stands keeps the forecast from the suspects, even if the supposed tool rules it out" {
  var player = open_case(6)
  _ = player.press_at("Kestrel, week 2", "s")
  expect player.press_at("Old Quarry, week 1", "oxxf")
    .contains("sprayer scrubbed. That's RULED OUT")
  expect last_sentence(player.press_at("Crow Hill, week 4", "b"))
    == "Ringed vineyards left: 0 if positive, 0 if clean."
}

test "a ring that's struck out leaves the forecast to the suspects, until another ring stands" {
  var player = open_case(6)
  _ = player.press_at("Crow Hill, week 1", "o")
  expect not last_sentence(player.press_at("Crow Hill, week 4", "b")).contains("left")
  for name in ["Crow Hill", "Foxglove", "Kestrel"] { _ = player.press_at("{name}, week 1", "s") }
  expect last_sentence(player.press_at("Crow Hill, week 4"))
    == "Suspects left: 2 if positive, 2 if clean."
  _ = player.press_at("Kestrel, week 2", "o")
  expect last_sentence(player.press_at("Crow Hill, week 4"))
    == "Ringed vineyards left: 0 if positive, 1 if clean."
}

test "a vineyard can count on both sides, and a supposed tool narrows the forecast" {
  var player = open_case(6)
  for (keys, positive, clean) in [("gb", 7, 6), ("x", 7, 0), ("x", 3, 0), ("x", 0, 6)] {
    expect last_sentence(player.press_at("Quince End, week 10", keys))
      == "Ringed vineyards left: {positive} if positive, {clean} if clean."
  }
}

test "the forecast fits beside every wording of looking back" {
  var player = open_case(each(1, 6))
  _ = player.press(each("gb", "glb", "sb", "slb"))
  for _ in 0..6 {
    expect read_caption(player.press("x")).ends_with(" if clean.")
  }
}

// The forecast by the slow model, or none if there are no standing rings or suspects.
fn model_forecast(state: App, sample: Sample) -> Text? {
  var stories = possible_stories(state.game.valley, state.game.reports)
  starts = stories.map(story => Sample { place: story.origin.source, week: story.origin.week })
  is_all_struck = state.notes.rings.all(ring => not starts.has(ring))
  rings: List<Sample> = if is_all_struck { [] } else { state.notes.rings }
  marks = state.notes.marks
  if state.supposed_scrubbed is some(tool) {
    stories.retain(story => story.origin.scrubbed == tool)
  }

  if rings.is_empty() {
    if marks.all(mark => mark is not :suspect) { return none }
    stories.retain(story => marks[story.origin.source] is :suspect)
  } else {
    stories.retain(story => rings.has(Sample {
      place: story.origin.source,
      week: story.origin.week,
    }))
  }

  (positive, clean) = split_by(stories, sample)
  counted = if rings.is_empty() { "Suspects" } else { "Ringed vineyards" }
  "{counted} left: {sources_in(positive).size} if positive, {sources_in(clean).size} if clean."
}

test "the forecast is the model's, on a sample of any week" (scene: Scene, places: [u8; 11]) {
  set_time_limit(120s)

  var player = scene.open()
  valley = copy player.state.game.valley
  _ = player.press("b")
  for week in 1..=valley.rules.weeks {
    sample = Sample { place: places[week - 1] % valley.vineyards.size, week }
    caption = read_caption(player.press_at(sample))
    if model_forecast(player.state, sample) is some(forecast) {
      expect caption.ends_with(". {forecast}")
    } else {
      expect not caption.contains(" left:")
    }
  }
}

test "rubbing out a ring that's struck out never changes the forecast" (scene: Scene) {
  set_time_limit(120s)

  var player = Scene { ..scene, uses_rings: true }.open()
  _ = player.press("b")
  for ring in copy player.state.notes.rings {
    screen = player.press_at(ring)
    is_struck = read_board(screen).framed(ring).starts_with("×")
    rubbed_out = player.press("o")
    if is_struck { expect read_caption(rubbed_out) == read_caption(screen) }
  }
}

test "after g, the forecast for the result that comes back is how many sources are then possible" (
  number: CaseNumber,
  seed: Int,
  choices: [u8; 4],
) {
  set_time_limit(120s)

  var player = open_case(number, seed)
  valley = copy player.state.game.valley
  _ = player.press("gb")

  // One g at the start serves for every test, since reports only ever rule starts out.
  for choice in choices[..player.state.game.allowance] {
    unknown = valley.samples()
      .filter(sample => own_result(valley, player.state.game.reports, sample) is none)
    sample = unknown[choice % unknown.size]
    forecast = read_caption(player.press_at(sample))
    promised = if player.press("\ry").contains("POSITIVE") {
      between(forecast, "Ringed vineyards left: ", " if positive")
    } else {
      between(forecast, " if positive, ", " if clean.")
    }

    sources = sources_in(possible_stories(valley, player.state.game.reports))
    expect promised == "{sources.size}"
  }
}
