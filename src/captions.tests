// Checks the captions and highlights of generated cases against the model, by what's on the screen.
import ./app { App }
import ./levels { CaseNumber }
import ./model { date_of, own_result, possible_stories, sources_in, split_by, story_from, truth_of }
import ./player { open_case }
import ./reader { between, read_board, read_caption, read_heavy_samples }
import ./scenes { Scene }

test "each sample's caption gives its place, date and spots, and only what's known of it" (
  scene: Scene,
) {
  set_time_limit(120s)

  var player = scene.open()
  (season, reports) = (copy player.state.game.valley, copy player.state.game.reports)
  for sample in season.samples() {
    vineyard = season.vineyards[sample.place]
    result = own_result(season, reports, sample)
    word = if result == true { "blighted" } else if result == false { "clean" } else { "unknown" }
    signs = match vineyard.signs {
      :spots(week) => "Spots showed in week {week}."
      :no_spots => "No spots all season."
      :hardy => "Hardy: never shows spots."
    }

    expect read_caption(player.press_at(sample)).starts_with(
      "{vineyard.name}, week {sample.week} ({date_of(7 * (sample.week - 1))}): {word}. {signs}"
    )
  }
}

test "the lab takes just the unknown samples, names each one, and reports on it truly" {
  fresh = open_case(each(2, 6))
  season = fresh.state.game.valley
  truth = truth_of(fresh.state.game)
  for sample in season.samples() {
    var player = copy fresh
    name = "{season.vineyards[sample.place].name}, week {sample.week}"
    question = read_caption(player.press_at(sample, "\r"))
    is_known = own_result(season, [], sample) is not none
    expect question.contains("Send the sample from {name} to the lab?") == not is_known
    expect question.contains("You already know") == is_known
    if is_known { continue }

    finding = between(read_caption(player.press("y")), "The lab reports on {name}: ", ".")
    expect finding == if truth.is_positive(sample) { "POSITIVE" } else { "CLEAN" }
  }
}

test "g adds a ring at just the starts that fit, counts them, and changes nothing else" (
  scene: Scene,
) {
  set_time_limit(120s)

  var player = scene.open()
  before = copy player.state
  stories = possible_stories(before.game.valley, before.game.reports)
  starts =
    Set.of(stories.map(story => Sample { place: story.origin.source, week: story.origin.week }))
  sources = sources_in(stories)

  caption = read_caption(player.press("g"))
  expect between(caption, "Ringed ", " start") == "{starts.size}"
  expect between(caption.cut_text("Ringed ").1 else "", " in ", " vineyard") == "{sources.size}"
  expect Set.of(player.state.notes.rings) == starts.union(Set.of(before.notes.rings))
  expect player.state.notes.marks == before.notes.marks

  // If it added any, that's one move for u to take back.
  if player.state.notes != before.notes { _ = player.press("u") }
  expect App { ..player.state, notice: before.notice } == before
}

// The forecast in the ticket's words, or none if there are no standing rings or suspects.
fn forecast_of(state: App, sample: Sample) -> Text? {
  var stories = possible_stories(state.game.valley, state.game.reports)
  starts = stories.map(story => Sample { place: story.origin.source, week: story.origin.week })
  is_all_struck = state.notes.rings.all(ring => not starts.has(ring))
  rings: List<Sample> = if is_all_struck { [] } else { state.notes.rings }
  marks = state.notes.marks
  if state.supposed_scrubbed is some(tool) {
    stories.retain(story => story.origin.scrubbed == tool)
  }

  if rings.is_empty() {
    if marks.all(mark => mark is not :suspect) { return none }
    stories.retain(story => marks[story.origin.source] is :suspect)
  } else {
    stories.retain(story => rings.has(Sample {
      place: story.origin.source,
      week: story.origin.week,
    }))
  }

  (positive, clean) = split_by(stories, sample)
  counted = if rings.is_empty() { "Suspects" } else { "Ringed vineyards" }
  "{counted} left: {sources_in(positive).size} if positive, {sources_in(clean).size} if clean."
}

test "looking back points to just the starts that would make the sample positive, and forecasts" (
  scene: Scene,
  places: [u8; 11],
) {
  set_time_limit(120s)

  var player = scene.open()
  season = copy player.state.game.valley
  (samples, supposed) = (season.samples(), player.state.supposed_scrubbed)
  _ = player.press("b")
  for week in 1..=season.rules.weeks {
    sample = Sample { place: places[week - 1] % season.vineyards.size, week }
    screen = player.press_at(sample)
    caption = read_caption(screen)
    starts = samples.filter(start => {
      origin = Origin { source: start.place, week: start.week, scrubbed: supposed }
      story_from(season, origin).is_positive(sample)
    })

    if forecast_of(player.state, sample) is some(forecast) {
      expect caption.ends_with(". {forecast}")
    } else {
      expect not caption.contains(" left:")
    }

    // The caption points either to the cursor alone or to the heavy lines.
    heavy = read_heavy_samples(screen, player.state.cursor)
    if caption.contains("positive if the blight began here") {
      expect starts == [sample] and heavy.is_empty()
      continue
    }

    expect heavy == starts

    // While any tool could be the scrubbed one, a heavy line doesn't promise a positive.
    is_open = season.rules.has_scrubbed_tool and supposed is none
    expect caption.contains("positive if the blight began on a heavy line") == not is_open
    expect caption.contains("It's clean unless the blight began on a heavy line") == is_open
    if supposed is some(tool) { expect caption.contains("With the {tool.name} scrubbed,") }
  }
}

test "rubbing out a ring that's struck out never changes the forecast" (scene: Scene) {
  set_time_limit(120s)

  var player = Scene { ..scene, uses_rings: true }.open()
  _ = player.press("b")
  for ring in copy player.state.notes.rings {
    screen = player.press_at(ring)
    is_struck = read_board(screen).framed(ring).starts_with("×")
    rubbed_out = player.press("o")
    if is_struck { expect read_caption(rubbed_out) == read_caption(screen) }
  }
}

test "after g, the forecast for the result that comes back is how many sources are then possible" (
  number: CaseNumber,
  seed: Int,
  choices: [u8; 4],
) {
  set_time_limit(120s)

  var player = open_case(number, seed)
  season = copy player.state.game.valley
  _ = player.press("gb")

  // One g at the start serves for every test, since reports only ever rule starts out.
  for choice in choices[..player.state.game.allowance] {
    unknown = season.samples()
      .filter(sample => own_result(season, player.state.game.reports, sample) is none)
    sample = unknown[choice % unknown.size]
    forecast = read_caption(player.press_at(sample))
    promised = if player.press("\ry").contains("POSITIVE") {
      between(forecast, "Ringed vineyards left: ", " if positive")
    } else {
      between(forecast, " if positive, ", " if clean.")
    }

    sources = sources_in(possible_stories(season, player.state.game.reports))
    expect promised == "{sources.size}"
  }
}
