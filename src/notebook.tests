// Marking vineyards with s, ringing starts with o and g, and the rings that are struck out.
import ./app { App }
import ./levels { CaseNumber }
import ./model { possible_stories, sources_in, story_from, truth_of }
import ./outbreak { Origin }
import ./player { Player, open_case, open_small_case, pick_sample }
import ./reader { between, read_board, read_caption, read_rings, read_row, read_top_line }
import ./scenes { Scene }

test "s marks a vineyard as a suspect, then as cleared, and then not at all" {
  expect read_row(open_small_case().press("js"), "Birch").starts_with("! Birch")
  expect read_row(open_small_case().press("jss"), "Birch").starts_with("× Birch")
  expect open_small_case().press("jsss") == open_small_case().press("j")
}

test "o rings a sample, and rubs the ring out" {
  expect read_row(open_small_case().press("ol"), "Ash").starts_with("Ash           (?)─S─────[?]")
  expect open_small_case().press("oo") == open_small_case().screen()
}

test "a ring doesn't hide a heavy line that ends on the next Wednesday" {
  screen = open_case(3, seed: 0).press("jojojlb")
  expect read_caption(screen).contains("Ringed vineyards left: 1 if positive, 0 if clean.")
  expect read_row(screen, "Elderfield").starts_with("Elderfield    ┫?┣P─")
  expect read_row(screen, "Hare Leap").starts_with("Hare Leap     ×○×┃─")
}

test "g rings the starts that fit, and counts them until the cursor moves" {
  var player = open_case(1)
  screen = player.press_at("Elderfield, week 2", "g")
  expect read_caption(screen).ends_with("Ringed 4 starts in 4 vineyards.")
  expect read_rings(screen)
    == ["(?) Greystone 1", "(?) Nightjar 1", "(?) Stillwater 1", "(?) Underhill 1"]
  expect read_row(screen, "Elderfield").starts_with("Elderfield     ○─")
  expect screen.contains("3 tests left") and player.press("g") == screen
  expect player.press("so").contains("Ringed 4 starts")
  expect not player.press(each("l", "b")).contains("Ringed 4 starts")
}

test "g counts each start once, whichever tools suit it and whatever is supposed" {
  screen = open_case(6).press(each("g", "xg", "xxxg"))
  expect read_caption(screen).ends_with("Ringed 13 starts in 7 vineyards.")
}

test "g counts just the starts that the reports have left" {
  expect read_caption(open_case(1).press("gjjjj\ryg")).ends_with("Ringed 1 start in 1 vineyard.")
}

test "g and ×?× are on the rules page, and g is among the keys below the board" {
  var player = Player(App.new(0, each(1..=6)))
  expect player.screen()
    .contains(" g     Ring all starts that fit the evidence. ×?× is a ring that's ruled out.")
  expect player.press(" ")
    .lines()[23]
    .ends_with(
      if player.state.number < 5 {
        " s suspect  o ring  g ring all  Enter lab test  a accuse  ? rules  q quit"
      } else {
        " x scrubbed  s suspect  o ring  g all  Enter lab test  a accuse  ? rules  q quit"
      }
    )
}

test "g adds a ring at just the starts that fit, counts them, and changes nothing else" (
  scene: Scene,
) {
  set_time_limit(120s)

  var player = scene.open()
  before = copy player.state
  stories = possible_stories(before.game.valley, before.game.reports)
  starts =
    Set.of(stories.map(story => Sample { place: story.origin.source, week: story.origin.week }))
  sources = sources_in(stories)

  caption = read_caption(player.press("g"))
  expect between(caption, "Ringed ", " start") == "{starts.size}"
  expect between(caption.cut_text("Ringed ").1 else "", " in ", " vineyard") == "{sources.size}"
  expect Set.of(player.state.notes.rings) == starts.union(Set.of(before.notes.rings))
  expect player.state.notes.marks == before.notes.marks

  // If it added any, that's one move for u to take back.
  if player.state.notes != before.notes { _ = player.press("u") }
  expect App { ..player.state, notice: before.notice } == before
}

test "a report strikes out the rings that it rules out, and a heavy line hides those" {
  var player = open_case(1)
  expect player.press_at("Underhill, week 2", "g\ry").contains("Underhill, week 2: POSITIVE")
  plain = player.press("\x1b")
  expect read_rings(plain)
    == ["×?× Greystone 1", "×?× Nightjar 1", "(?) Stillwater 1", "(?) Underhill 1"]

  lit = player.press_at("Greystone, week 2", "b")
  expect read_rings(lit) == ["┫?┣ Stillwater 1", "┫?┣ Underhill 1"]
  expect read_row(lit, "Greystone").starts_with("Greystone      ?━")
  expect read_row(lit, "Nightjar").starts_with("Nightjar       ?━")
  expect [plain, lit].all(screen => read_row(screen, "Elderfield").starts_with("Elderfield     ○─"))
}

test "a ring is struck out at once, even under the cursor, and is still a ring" {
  var player = open_case(1)
  fresh = player.screen()
  expect read_rings(player.press(each("o", "of"))) == ["×○× Elderfield 1"]
  expect player.press("q").contains("Leave this case?")
  expect player.press("no\x1b") == fresh
}

test "only the evidence strikes out a ring, and never a supposition" {
  var player = open_case(6)
  for keys in ["g", "x", "x", "x"] {
    expect not read_rings(player.press(keys)).any(ring => ring.starts_with("×"))
  }

  expect player.press_at("Quince End, week 10", "\ry").contains("Quince End, week 10: CLEAN")
  ruled_out: List<Text> = ["×○× Quince End 1", "×○× Quince End 2"]
  expect read_rings(player.press("\x1b")).filter(ring => ring.starts_with("×")) == ruled_out

  again = player.press("xg")
  expect read_top_line(again).contains("× ladder")
    and read_rings(again).filter(ring => ring.starts_with("×")) == ruled_out
  expect read_caption(again).ends_with("Ringed 11 starts in 6 vineyards.")
}

// The cells beside each sample show its ring. `heavy` has the samples that are on a heavy line.
fn check_rings(screen: Str, state: App, cursor: Sample?, heavy: [Sample]) {
  board = read_board(screen)
  origins = possible_stories(state.game.valley, state.game.reports).map(story => story.origin)
  for sample in state.game.valley.samples() {
    [left, _, right] = board.framed(sample).char_list()[..] else panic("it takes three cells")
    fits = origins.any(origin => origin.source == sample.place and origin.week == sample.week)
    is_on_line = heavy.has(sample) and cursor != sample
    if not state.notes.rings.has(sample) {
      expect left is not '(' | '┫' | '×' and right is not ')' | '┣' | '×'
    } else if fits {
      expect "{left}{right}" == if is_on_line { "┫┣" } else { "()" }
    } else if is_on_line {
      expect left is ' ' | '─' | '━' and right is ' ' | '─' | '━' and (left == '━' or right == '━')
    } else {
      expect "{left}{right}" == "××"
    }
  }

  truth = truth_of(state.game).origin
  expect not board.framed(Sample { place: truth.source, week: truth.week }).contains("×")
}

test "just the rings where nothing that fits begins are struck out, while investigating and in the replay" (
  number: CaseNumber,
  seed: Int,
  steps: [(u8, u8); 5],
) {
  set_time_limit(120s)

  var player = open_case(number, seed)
  valley = copy player.state.game.valley
  _ = player.press("g")
  for (place, week) in steps {
    // The early weeks' samples are the ones that tell most.
    screen = player.press_at(pick_sample(place, week, latest: 5), "o\ryx")
    check_rings(screen, player.state, player.state.cursor, [])

    reaching = valley.samples().filter(start => {
      origin = Origin {
        source: start.place,
        week: start.week,
        scrubbed: player.state.supposed_scrubbed,
      }

      story_from(valley, origin).is_positive(player.state.cursor)
    })

    check_rings(player.press("b"), player.state, player.state.cursor, reaching)
    _ = player.press("b")
  }

  truth = truth_of(player.state.game)
  blighted = valley.samples().filter(sample => truth.is_positive(sample))
  check_rings(player.press("ay\r"), player.state, none, blighted)
}
