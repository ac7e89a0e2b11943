// Taking moves back with u.
import ./player { Player, investigation_keys, open_case, pick_sample }
import ./reader { flowed, read_board, read_caption, read_marks, read_rings }

const test_stays = "A lab test can't be undone. The next u goes past it."

fn says(screen: Str, caption: Str) -> Bool { read_caption(screen).ends_with(". {caption}") }

test "each u takes back one more mark, and leaves nothing for q to ask about" {
  var player = open_case(1)
  expect says(player.press("u"), "Nothing to undo.")
  expect read_marks(player.press_at("Greystone, week 1", "ss")) == ["× Greystone"]
  first = player.press("u")
  expect says(first, "Undone.") and read_marks(first) == ["! Greystone"]
  second = player.press("u")
  expect says(second, "Undone.") and read_marks(second).is_empty()
  expect says(player.press("u"), "Nothing to undo.")
  _ = player.press("q")
  expect player.has_quit()
}

test "one u takes back all of g's rings, and leaves the player's own" {
  var player = open_case(6)
  _ = player.press_at("Kestrel, week 2", "o")
  expect says(player.press_at("Thornlea, week 1", "og"), "Ringed 13 starts in 7 vineyards.")
  expect read_rings(player.press("u")) == ["(?) Kestrel 2", "×○× Thornlea 1"]
}

test "a g that adds no ring isn't a move" {
  var player = open_case(1)
  expect read_rings(player.press("gg")).size == 4
  expect read_rings(player.press("u")).is_empty()
  expect says(player.press("u"), "Nothing to undo.")
}

test "u brings back a ring, and goes on to older moves after a new one" {
  var player = open_case(1)
  four = read_rings(player.press("g"))
  expect four == ["(?) Greystone 1", "(?) Nightjar 1", "(?) Stillwater 1", "(?) Underhill 1"]
  expect read_rings(player.press_at("Nightjar, week 1", "ol")) == [four[0], four[2], four[3]]
  expect read_rings(player.press("u")) == four
  expect read_marks(player.press_at("Underhill, week 2", "s")) == ["! Underhill"]
  screen = player.press("u")
  expect read_marks(screen).is_empty() and read_rings(screen) == four
  expect read_rings(player.press("u")).is_empty()
}

test "u keeps the cursor and the heavy lines, and the forecast goes back to the suspects" {
  var player = open_case(1)
  for name in ["Greystone", "Stillwater", "Underhill"] {
    _ = player.press_at("{name}, week 2", "s")
  }

  unringed = read_board(player.press("b"))
  expect says(player.press("bgb"), "Ringed vineyards left: 2 if positive, 2 if clean.")
  screen = player.press("u")
  expect says(screen, "Undone.") and screen.contains("━") and read_board(screen) == unringed
  expect says(player.press("hl"), "Suspects left: 2 if positive, 1 if clean.")
}

test "u keeps a tool that was supposed, and a cursor that was moved, after the move" {
  var player = open_case(6)
  _ = player.press_at("Old Quarry, week 1", "ox")
  expect read_rings(player.press_at("Juniper, week 5")) == ["(?) Old Quarry 1"]
  screen = player.press("u")
  expect read_rings(screen).is_empty() and screen.contains("× shears")
  expect read_caption(screen).starts_with("Juniper, week 5 (")
}

test "u does nothing on the rules page or during a question, and neither forgets a move" {
  var player = open_case(6)
  _ = player.press_at("Crow Hill, week 3", "s")
  for (open, close) in [("?", " "), ("q", "n"), ("a", "n"), ("\r", "n")] {
    page = player.press(open)
    expect player.press("u") == page
    expect read_marks(player.press(close)) == ["! Crow Hill"]
  }

  expect read_marks(player.press("u")).is_empty()
}

test "nor does a terminal that's too small take u, or forget a move" {
  var player = open_case(1)
  marked = player.press("s")
  notice = player.resize(each((79, 24), (80, 23)))
  expect player.press("u") == notice and player.resize((80, 24)) == marked
  expect read_marks(player.press("u")).is_empty()
}

test "a second u goes past a lab test, which stays spent, to the moves before it" {
  var player = open_case(1), plain = open_case(1)
  tested = plain.press_at("Underhill, week 2", "\ry")
  expect tested.contains("2 tests left") and tested.contains("[+]")
  refused = plain.press("uu")
  expect says(refused, "Nothing to undo.") and read_board(refused) == read_board(tested)

  _ = player.press_at("Underhill, week 2", "g\ry")
  screen = player.press("uu")
  expect says(screen, "Undone.") and read_board(screen) == read_board(tested)
  expect player.press("u") == refused
}

test "u stops at a lab test, and says that it stays, before it takes back an older move" {
  var player = open_case(1)
  expect player.press_at("Underhill, week 1", "g\ry").contains("Underhill, week 1: POSITIVE")
  expect read_marks(player.press("s")) == ["! Underhill"]
  for (caption, rings) in [
    ("Undone.", 4),
    (test_stays, 4),
    ("Undone.", 0),
    ("Nothing to undo.", 0),
  ] {
    screen = player.press("u")
    expect says(screen, caption)
      and read_marks(screen).is_empty()
      and read_rings(screen).size == rings
    expect screen.contains("2 tests left")
      and screen.contains(if rings > 0 { "(+)" } else { "[+]" })
  }
}

test "u stops once at each lab test, even with no move before it, unless it was never made" {
  var player = open_case(1)
  expect player.press_at("Elderfield, week 1", "\r").contains("You already know")
  expect says(player.press_at("Underhill, week 2", "\rnu"), "Nothing to undo.")

  _ = player.press("\ry")
  tested = player.press_at("Stillwater, week 1", "\ry")
  expect tested.contains("1 test left") and player.state.game.reports.size == 2
  for caption in [test_stays, test_stays, "Nothing to undo."] {
    screen = player.press("u")
    expect says(screen, caption) and read_board(screen) == read_board(tested)
  }
}

test "u doesn't warn of a test a second time, even after a new move" {
  var player = open_case(1)
  expect says(player.press_at("Underhill, week 2", "g\ryu"), test_stays)
  expect read_marks(player.press("s")) == ["! Underhill"]
  for (caption, rings) in [("Undone.", 4), ("Undone.", 0), ("Nothing to undo.", 0)] {
    screen = player.press("u")
    expect says(screen, caption)
      and read_marks(screen).is_empty()
      and read_rings(screen).size == rings
  }
}

test "a ring that comes back is struck out by a report that came while it was off" {
  var player = open_case(1)
  expect read_rings(player.press_at("Greystone, week 1", "ol")) == ["(?) Greystone 1"]
  _ = player.press("ho")
  expect read_rings(player.press_at("Underhill, week 2", "\ryuu")) == ["×?× Greystone 1"]
}

test "u does nothing in the replay, at the verdict or in the debrief" {
  var player = open_case(1)
  screen = player.press(each("sgay", "sgay\r", "sgay\rd"))
  before = copy player.state
  expect player.press("u") == screen and player.state == before
}

test "u doesn't reach back into the last case" {
  var player = open_case(1)
  screen = player.press("sgay\rn u")
  expect says(screen, "Nothing to undo.") and read_marks(screen).is_empty()
}

test "u's captions give way to s and o, and g's count doesn't" {
  var player = open_case(1)
  for (key, caption) in [("s", "Nothing to undo."), ("o", "Undone.")] {
    expect says(player.press("u"), caption)
    expect player.press(key).lines()[20].starts_with(" The blight began in week 1.")
  }

  for key in ["g", "s"] {
    expect says(player.press(key), "Ringed 4 starts in 4 vineyards.")
  }
}

test "each of them gives way to the highlight's caption" {
  var player = open_case(1), plain = open_case(1)
  (keys, caption) = each(("u", "Nothing to undo."), ("gu", "Undone."), ("\ryu", test_stays))
  (lens, move) = (each("b", "f", "t"), each("s", "o"))
  expect says(player.press_at("Underhill, week 1", "{lens}{keys}"), caption)
  _ = plain.press_at("Underhill, week 1", "{keys}{lens}")
  expect player.press(move) == plain.press(move)
}

test "otherwise they last as long as g's count" {
  var ringer = open_case(6), ready = open_case(6)
  (keys, caption) = each(("g", "Undone."), ("", "Nothing to undo."), ("\ry", test_stays))
  _ = ready.press_at("Quince End, week 10", keys)
  for next in ["? ", "an", "k", "l", "b", "f", "t", "x", "[", "]", "\x1b", "\rn"] {
    var undoer = Player(App { ..ready.state, cursor: ringer.state.cursor, lens: ringer.state.lens })
    expect says(undoer.press("u"), caption)
    expect says(undoer.press(next), caption)
      == says(ringer.press("g{next}"), "Ringed 13 starts in 7 vineyards.")
  }
}

test "every other caption outlasts s and o" {
  var player = open_case(1)
  caption = read_caption(player.press(each("g", "\r", "j\ry", "[", "lllllll]")))
  expect not caption.contains("The blight began")
  expect read_caption(player.press(each("s", "o"))) == caption
}

test "u is on the rules page and among the keys below the board, and crowds nothing out" {
  var player = open_case(each(1..=6))
  expect player.screen().lines()[22]
    == " arrows move  b look back  f look forward  t tool  [ ] follow  Esc clear  u undo"
  page = player.press("?")
  expect page.contains(
    " u     Undo your last change to marks or rings. A lab test can't be undone."
  )
  expect flowed(page) == flowed(player.resize((120, 40)))
}

// The model, `past`, lists the marks and rings before each key that changed them, and has a none
// for each lab test.
fn expect_undo(screen: Str, before: Notebook, after: Notebook, edit past: List<Notebook?>) {
  match past.pop() {
    some(some(notes)) => expect says(screen, "Undone.") and after == notes
    some(none) => expect says(screen, test_stays) and after == before
    none => expect says(screen, "Nothing to undo.") and after == before
  }
}

test "after any keys, u goes back through just the changes to marks and rings, and the tests" (
  number: CaseNumber,
  choices: [u8; 60],
) {
  keys = investigation_keys + ["s", "o", "u", "u", "an", " n"]
  var player = open_case(number), past = List<Notebook?>()
  for choice in choices {
    key = keys[choice % keys.size]
    before = copy player.state
    screen = player.press(key)
    after = player.state
    if key != "u" {
      if after.notes != before.notes { past.push(before.notes) }
      if after.game.reports != before.game.reports { past.push(none) }
    } else if before.mode is :investigating {
      expect_undo(screen, before.notes, after.notes, edit past)
      expect after.cursor == before.cursor and after.lens == before.lens
      expect after.supposed_scrubbed == before.supposed_scrubbed and after.game == before.game
    } else {
      expect after == before
    }
  }

  // Space closes the rules, and n declines a question that the keys left open.
  while not past.is_empty() {
    before = copy player.state.notes
    screen = player.press(" nu")
    expect_undo(screen, before, player.state.notes, edit past)
  }

  expect says(player.press(" nu"), "Nothing to undo.") and player.state.notes == Notebook {}
}

// The model counts the moves, and how many came before each test that u has yet to speak of.
test "u changes no mark or ring from before a lab test until it has said that the test stays" (
  number: CaseNumber,
  steps: [(u8, u8, u8); 30],
) {
  keys = ["s", "o", "g", "\ry", "\ry", "\rn", "u", "u", "u"]
  var player = open_case(number), moves = 0, moves_before_tests = List<Int>()
  for (place, week, choice) in steps {
    key = keys[choice % keys.size]
    before = copy player.state
    screen = player.press_at(pick_sample(place, week), key)
    after = player.state
    if key == "u" {
      is_at_test = moves_before_tests.last() == moves
      expect says(screen, test_stays) == is_at_test and after.game == before.game
      if is_at_test {
        expect after.notes == before.notes
        _ = moves_before_tests.pop()
      }
    }

    if after.notes != before.notes {
      moves += if key == "u" { -1 } else { 1 }
    }

    if after.game.reports != before.game.reports { moves_before_tests.push(moves) }
  }
}

test "after any keys, a caption of u's shows only while the board and the next u are as it left them" (
  number: CaseNumber,
  choices: [u8; 40],
) {
  keys = investigation_keys + ["s", "o", "u", "u", "u", "an", " n"]
  var player = open_case(number)
  var left_by_undo = copy player.state
  for choice in choices {
    key = keys[choice % keys.size]
    screen = player.press(key)
    if key == "u" { left_by_undo = player.state }
    if ["Undone.", test_stays, "Nothing to undo."].any(caption => screen.contains(caption)) {
      expect player.state.notes == left_by_undo.notes
      expect player.state.last_step == left_by_undo.last_step
    }
  }
}
