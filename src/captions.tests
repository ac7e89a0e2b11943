// Checks the captions and highlights of generated cases against the model, by what's on the screen.
import ./app { App }
import ./levels { CaseNumber }
import ./model { date_of, own_result, possible_stories, sources_in, split_by, story_from, truth_of }
import ./player { Player, open_case, pick_sample }
import ./reader { between, read_board, read_caption }

// A case at its desk, after up to two lab tests, some presses of x, and some rings and marks.
data Scene {
  number: CaseNumber,
  seed: Int,
  tested: [(u8, u8); 2],
  suppositions: u8,
  noted: [(u8, u8); 7],
  uses_rings: Bool,
}

fn Scene.open(self) -> Player {
  var player = open_case(@number, @seed)
  _ = player.press("x".repeat(@suppositions % 6))
  for (place, week) in @tested { _ = player.press_at(pick_sample(place, week), "\ry") }

  for (place, week) in @noted {
    keys = if @uses_rings { "so" } else { "s" }
    _ = player.press_at(pick_sample(place, week, latest: 4), keys)
  }

  player
}

fn on_heavy_lines(screen: Str, state: App) -> List<Sample> {
  board = read_board(screen)
  state.game.valley.samples().filter(sample => board.is_on_heavy_line(sample, state.cursor))
}

test "each sample's caption gives its place, date and spots, and only what's known of it" (
  scene: Scene,
) {
  set_time_limit(120s)

  var player = scene.open()
  (season, reports) = (copy player.state.game.valley, copy player.state.game.reports)
  for sample in season.samples() {
    vineyard = season.vineyards[sample.place]
    result = own_result(season, reports, sample)
    word = if result == true { "blighted" } else if result == false { "clean" } else { "unknown" }
    signs = match vineyard.signs {
      :spots(week) => "Spots showed in week {week}."
      :no_spots => "No spots all season."
      :hardy => "Hardy: never shows spots."
    }

    expect read_caption(player.press_at(sample)).starts_with(
      "{vineyard.name}, week {sample.week} ({date_of(7 * (sample.week - 1))}): {word}. {signs}"
    )
  }
}

test "the lab takes just the unknown samples, names each one, and reports on it truly" {
  fresh = open_case(each(2, 6))
  season = fresh.state.game.valley
  truth = truth_of(fresh.state.game)
  for sample in season.samples() {
    var player = copy fresh
    name = "{season.vineyards[sample.place].name}, week {sample.week}"
    question = read_caption(player.press_at(sample, "\r"))
    is_known = own_result(season, [], sample) is not none
    expect question.contains("Send the sample from {name} to the lab?") == not is_known
    expect question.contains("You already know") == is_known
    if is_known { continue }

    finding = between(read_caption(player.press("y")), "The lab reports on {name}: ", ".")
    expect finding == if truth.is_positive(sample) { "POSITIVE" } else { "CLEAN" }
  }
}

test "looking forward says that a start fits just when it does, and draws its outbreak" (
  scene: Scene,
) {
  set_time_limit(120s)

  var player = scene.open()
  (season, reports) = (copy player.state.game.valley, copy player.state.game.reports)
  supposed = player.state.supposed_scrubbed
  possible = possible_stories(season, reports).map(story => story.origin)
  _ = player.press("f")
  for start in season.samples().filter(sample => sample.week <= season.rules.latest_start) {
    screen = player.press_at(start)
    caption = read_caption(screen)
    fitting = possible.filter(origin => origin.source == start.place and origin.week == start.week)
    is_open = season.rules.has_scrubbed_tool and supposed is none
    scrubbed = if is_open and fitting.first() is some(first) { first.scrubbed } else { supposed }
    story = story_from(season, Origin { source: start.place, week: start.week, scrubbed })
    expect on_heavy_lines(screen, player.state)
      == season.samples().filter(sample => story.is_positive(sample))

    fits = if is_open { not fitting.is_empty() } else { fitting.has(story.origin) }
    expect caption.contains("That FITS") == fits and caption.contains("RULED OUT") == not fits
    if supposed is some(tool) { expect caption.contains("with the {tool.name} scrubbed.") }
    expect caption.contains("(drawn)") == (is_open and fits)
    if is_open and fits {
      tools = fitting.filter_map(origin => origin.scrubbed)
      names = tools.map(tool => "{tool.name}{if scrubbed == tool { " (drawn)" } else { "" }}")
      expect between(caption, "the scrubbed tool was the ", ".") == names.join(" or ")
    }

    if not is_open and not fits {
      // The reason that it gives is a sample which this outbreak really gets wrong.
      cited = read_board(screen).sample_named(between(caption, "RULED OUT: ", " would be"))
      would_be = story.is_positive(cited)
      expect own_result(season, reports, cited) == not would_be
      expect caption.ends_with(
        if would_be {
          "would be blighted, but it was clean."
        } else {
          "would be clean, but it was blighted."
        }
      )
    }
  }
}

test "a start that's too late is drawn with no tool scrubbed, even if one would suit the samples" {
  var player = open_case(each(5, 6), seed: each(0..4))
  season = copy player.state.game.valley
  _ = player.press("f")
  for start in season.samples().filter(sample => sample.week > season.rules.latest_start) {
    screen = player.press_at(start)
    story = story_from(season, Origin { source: start.place, week: start.week })
    expect read_caption(screen).contains("can't have begun this late")
    expect on_heavy_lines(screen, player.state).filter(sample => sample != start)
      == season.samples().filter(sample => story.is_positive(sample) and sample != start)
  }
}

// This asks no model what should be drawn. The screen has to agree with itself.
test "an outbreak that FITS is drawn over every blighted sample, and no clean one" (scene: Scene) {
  set_time_limit(120s)

  // Few scenes are drawn, so each is also tried at a level that has a scrubbed tool.
  var player = Scene { ..scene, number: each(scene.number, 5) }.open()
  season = copy player.state.game.valley
  _ = player.press("f")
  for start in season.samples().filter(sample => sample.week <= season.rules.latest_start) {
    _ = player.press_at(start)

    // That's each tool that can be supposed, and none.
    suppositions = if season.rules.has_scrubbed_tool { season.rules.tools.size } else { 0 }
    for _ in 0..=suppositions {
      screen = player.press("x")
      if not screen.contains("FITS") { continue }
      board = read_board(screen)
      for sample in season.samples().filter(sample => board.symbol(sample) != '?') {
        expect board.is_on_heavy_line(sample, start) == (board.symbol(sample) is '●' | '*' | '+')
      }
    }
  }
}

test "g adds a ring at just the starts that fit, counts them, and changes nothing else" (
  scene: Scene,
) {
  set_time_limit(120s)

  var player = scene.open()
  before = copy player.state
  stories = possible_stories(before.game.valley, before.game.reports)
  starts =
    Set.of(stories.map(story => Sample { place: story.origin.source, week: story.origin.week }))
  sources = sources_in(stories)

  caption = read_caption(player.press("g"))
  expect between(caption, "Ringed ", " start") == "{starts.size}"
  expect between(caption.cut_text("Ringed ").1 else "", " in ", " vineyard") == "{sources.size}"
  expect Set.of(player.state.notes.rings) == starts.union(Set.of(before.notes.rings))
  expect player.state.notes.marks == before.notes.marks

  // If it added any, that's one move for u to take back.
  if player.state.notes != before.notes { _ = player.press("u") }
  expect App { ..player.state, notice: before.notice } == before
}

// The forecast in the ticket's words, or none if there are no standing rings or suspects.
fn forecast_of(state: App, sample: Sample) -> Text? {
  var stories = possible_stories(state.game.valley, state.game.reports)
  starts = stories.map(story => Sample { place: story.origin.source, week: story.origin.week })
  is_all_struck = state.notes.rings.all(ring => not starts.has(ring))
  rings: List<Sample> = if is_all_struck { [] } else { state.notes.rings }
  marks = state.notes.marks
  if state.supposed_scrubbed is some(tool) {
    stories.retain(story => story.origin.scrubbed == tool)
  }

  if rings.is_empty() {
    if marks.all(mark => mark is not :suspect) { return none }
    stories.retain(story => marks[story.origin.source] is :suspect)
  } else {
    stories.retain(story => rings.has(Sample {
      place: story.origin.source,
      week: story.origin.week,
    }))
  }

  (positive, clean) = split_by(stories, sample)
  counted = if rings.is_empty() { "Suspects" } else { "Ringed vineyards" }
  "{counted} left: {sources_in(positive).size} if positive, {sources_in(clean).size} if clean."
}

test "looking back points to just the starts that would make the sample positive, and forecasts" (
  scene: Scene,
  places: [u8; 11],
) {
  set_time_limit(120s)

  var player = scene.open()
  season = copy player.state.game.valley
  (samples, supposed) = (season.samples(), player.state.supposed_scrubbed)
  _ = player.press("b")
  for week in 1..=season.rules.weeks {
    sample = Sample { place: places[week - 1] % season.vineyards.size, week }
    screen = player.press_at(sample)
    caption = read_caption(screen)
    starts = samples.filter(start => {
      origin = Origin { source: start.place, week: start.week, scrubbed: supposed }
      story_from(season, origin).is_positive(sample)
    })

    if forecast_of(player.state, sample) is some(forecast) {
      expect caption.ends_with(". {forecast}")
    } else {
      expect not caption.contains(" left:")
    }

    // The caption points either to the cursor alone or to the heavy lines.
    heavy = on_heavy_lines(screen, player.state)
    if caption.contains("positive if the blight began here") {
      expect starts == [sample] and heavy.is_empty()
      continue
    }

    expect heavy == starts

    // While any tool could be the scrubbed one, a heavy line doesn't promise a positive.
    is_open = season.rules.has_scrubbed_tool and supposed is none
    expect caption.contains("positive if the blight began on a heavy line") == not is_open
    expect caption.contains("It's clean unless the blight began on a heavy line") == is_open
    if supposed is some(tool) { expect caption.contains("With the {tool.name} scrubbed,") }
  }
}

test "rubbing out a ring that's struck out never changes the forecast" (scene: Scene) {
  set_time_limit(120s)

  var player = Scene { ..scene, uses_rings: true }.open()
  _ = player.press("b")
  for ring in copy player.state.notes.rings {
    screen = player.press_at(ring)
    is_struck = read_board(screen).framed(ring).starts_with("×")
    rubbed_out = player.press("o")
    if is_struck { expect read_caption(rubbed_out) == read_caption(screen) }
  }
}

test "after g, the forecast for the result that comes back is how many sources are then possible" (
  number: CaseNumber,
  seed: Int,
  choices: [u8; 4],
) {
  set_time_limit(120s)

  var player = open_case(number, seed)
  season = copy player.state.game.valley
  _ = player.press("gb")

  // One g at the start serves for every test, since reports only ever rule starts out.
  for choice in choices[..player.state.game.allowance] {
    unknown = season.samples()
      .filter(sample => own_result(season, player.state.game.reports, sample) is none)
    sample = unknown[choice % unknown.size]
    forecast = read_caption(player.press_at(sample))
    promised = if player.press("\ry").contains("POSITIVE") {
      between(forecast, "Ringed vineyards left: ", " if positive")
    } else {
      between(forecast, " if positive, ", " if clean.")
    }

    sources = sources_in(possible_stories(season, player.state.game.reports))
    expect promised == "{sources.size}"
  }
}
