// Looking forward with f, and supposing a scrubbed tool with x.
import ./app { App }
import ./fixtures { small_valley }
import ./model { own_result, possible_stories, story_from }
import ./mystery { Mystery }
import ./outbreak { Origin }
import ./player { Player, open_case, open_small_case }
import ./reader { between, read_board, read_caption, read_heavy_samples, read_row, read_top_line }
import ./scenes { Scene }

test "f says whether the blight could have begun at the cursor" {
  expect open_small_case().press("f").contains("FITS all the evidence")
  expect open_small_case().press("f\ryk").contains("RULED OUT: Ash, week 1 would be blighted")
  expect open_small_case().press("fjjj").contains("RULED OUT: Ash, week 4 would be clean")
  expect read_caption(open_small_case().press("fl")).contains("can't have begun this late")
}

test "x tries each tool as the scrubbed one, in a case that has one" {
  expect open_small_case().press("fx") == open_small_case().press("f")

  var valley = small_valley()
  valley.rules.has_scrubbed_tool = true
  origin = Origin { source: 1, week: 1, scrubbed: :bins }
  game = Mystery.of(valley, origin, 2) else panic("it's solvable")
  var player = Player(App { ..open_small_case().state, game })
  expect read_caption(player.press("f")).contains("if the scrubbed tool was the bins (drawn).")
  expect player.press("x").contains("with the shears scrubbed. That's RULED OUT")
  expect player.press("x").contains("with the bins scrubbed. That FITS")
  expect player.press("xjjj").contains("whichever tool was scrubbed")
}

test "f draws a start that fits with the tool that makes it fit, and supposes nothing" {
  var player = open_case(5, seed: 15)
  screen = player.press_at("Stillwater, week 1", "f")
  expect not read_row(screen, "Underhill").contains("━")
  expect read_caption(screen).ends_with("was the bins (drawn). Press x to try each.")
  expect not read_top_line(screen).contains("×")

  expect player.press("x").contains("with the shears scrubbed. That's RULED OUT")
  supposed = player.press("xx")
  expect supposed.contains("with the bins scrubbed. That FITS")
  expect read_board(supposed).cells[1..] == read_board(screen).cells[1..]
}

test "f draws the next tool that fits once a lab report rules out the first" {
  var player = open_case(6)
  before = player.press_at("Old Quarry, week 1", "f")
  board = read_board(before)
  expect read_caption(before).contains("the shears (drawn) or bins")
  expect board.is_on_heavy_line(board.sample_named("Quince End, week 10"), player.state.cursor)

  expect player.press_at("Quince End, week 10", "\ry").contains("Quince End, week 10: CLEAN")
  after = player.press_at("Old Quarry, week 1")
  expect read_caption(after).contains("the bins (drawn)")
  expect not read_row(after, "Quince End").contains("━")
}

test "f has room to list all five tools" {
  var player = open_case(6, seed: 21)
  expect read_caption(player.press_at("Hare Leap, week 1", "f")).ends_with(
    "Suppose it began here. That FITS the evidence if the scrubbed tool was the shears (drawn) or sprayer or bins or ladder or cart. Press x to try each."
  )
}

test "looking forward says that a start fits just when it does, and draws its outbreak" (
  scene: Scene,
) {
  set_time_limit(120s)

  var player = scene.open()
  (valley, reports) = (copy player.state.game.valley, copy player.state.game.reports)
  supposed = player.state.supposed_scrubbed
  possible = possible_stories(valley, reports).map(story => story.origin)
  _ = player.press("f")
  for start in valley.samples().filter(sample => sample.week <= valley.rules.latest_start) {
    screen = player.press_at(start)
    caption = read_caption(screen)
    fitting = possible.filter(origin => origin.source == start.place and origin.week == start.week)
    is_open = valley.rules.has_scrubbed_tool and supposed is none
    scrubbed = if is_open and fitting.first() is some(first) { first.scrubbed } else { supposed }
    story = story_from(valley, Origin { source: start.place, week: start.week, scrubbed })
    expect read_heavy_samples(screen, player.state.cursor)
      == valley.samples().filter(sample => story.is_positive(sample))

    fits = if is_open { not fitting.is_empty() } else { fitting.has(story.origin) }
    expect caption.contains("That FITS") == fits and caption.contains("RULED OUT") == not fits
    if supposed is some(tool) { expect caption.contains("with the {tool.name} scrubbed.") }
    expect caption.contains("(drawn)") == (is_open and fits)
    if is_open and fits {
      tools = fitting.filter_map(origin => origin.scrubbed)
      names = tools.map(tool => "{tool.name}{if scrubbed == tool { " (drawn)" } else { "" }}")
      expect between(caption, "the scrubbed tool was the ", ".") == names.join(" or ")
    }

    if not is_open and not fits {
      // The reason that it gives is a sample which this outbreak really gets wrong.
      cited = read_board(screen).sample_named(between(caption, "RULED OUT: ", " would be"))
      would_be = story.is_positive(cited)
      expect own_result(valley, reports, cited) == not would_be
      expect caption.ends_with(
        if would_be {
          "would be blighted, but it was clean."
        } else {
          "would be clean, but it was blighted."
        }
      )
    }
  }
}

test "a start that's too late is drawn with no tool scrubbed, even if one would suit the samples" {
  var player = open_case(each(5, 6), seed: each(0..4))
  valley = copy player.state.game.valley
  _ = player.press("f")
  for start in valley.samples().filter(sample => sample.week > valley.rules.latest_start) {
    screen = player.press_at(start)
    story = story_from(valley, Origin { source: start.place, week: start.week })
    expect read_caption(screen).contains("can't have begun this late")
    expect read_heavy_samples(screen, player.state.cursor).filter(sample => sample != start)
      == valley.samples().filter(sample => story.is_positive(sample) and sample != start)
  }
}

// This asks no model what should be drawn. The screen has to agree with itself.
test "an outbreak that FITS is drawn over every blighted sample, and no clean one" (scene: Scene) {
  set_time_limit(120s)

  // Few scenes are drawn, so each is also tried at a level that has a scrubbed tool.
  var player = Scene { ..scene, number: each(scene.number, 5) }.open()
  valley = copy player.state.game.valley
  _ = player.press("f")
  for start in valley.samples().filter(sample => sample.week <= valley.rules.latest_start) {
    _ = player.press_at(start)

    // That's each tool that can be supposed, and none.
    suppositions = if valley.rules.has_scrubbed_tool { valley.rules.tools.size } else { 0 }
    for _ in 0..=suppositions {
      screen = player.press("x")
      if not screen.contains("FITS") { continue }
      board = read_board(screen)
      for sample in valley.samples().filter(sample => board.symbol(sample) != '?') {
        expect board.is_on_heavy_line(sample, start) == (board.symbol(sample) is '●' | '*' | '+')
      }
    }
  }
}
