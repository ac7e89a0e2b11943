// Quitting with q, at any size. main.tests has the lines that are printed afterward.
import ./player { open_case, open_small_case }
import ./reader { read_board, read_marks, read_row }

fn quits_after(keys: Str) -> Bool {
  var player = open_small_case()
  _ = player.press(keys)
  player.has_quit()
}

test "q asks first only if there's work to lose" {
  expect quits_after("jq") and quits_after("?q") and quits_after("sayq")
  expect not quits_after("sq") and not quits_after("\ry?qn") and quits_after("\ryqy")
}

test "q on the rules page asks over the board, and n stays there" {
  var player = open_case(1)
  marked = player.press("s")
  question = player.press("?q")
  expect question.contains("Leave this case?") and read_board(question) == read_board(marked)
  expect player.press("n") == marked and read_marks(marked) == ["! Elderfield"]
}

test "at full size, q does nothing while a test or an accusation is being asked about" {
  keys = each("a", "\r", "sa", "s\r")
  expect not quits_after("{keys}q")
    and open_small_case().press("{keys}q") == open_small_case().press(keys)
}

test "q asks on a terminal that's too small, and the question outlasts a resize" {
  var player = open_case(1)
  expect player.press("jjjj\ry").contains("Underhill, week 1: POSITIVE")
  notice = player.resize((70, 20))
  question = player.press("q")
  expect not player.has_quit()
  expect question.trim() == "Quit? y/n"
  expect player.press(each("n", "\x1b")) == notice and notice.contains("this is 70 by 20")

  _ = player.press("q")
  screen = player.resize((80, 24))
  expect read_row(screen, "Underhill").contains("[+]")
  expect screen.contains("2 tests left") and screen.contains("Leave this case?")
  expect player.resize((70, 20)) == question and not player.has_quit()
  _ = player.press("y")
  expect player.has_quit()
}

test "as much of the question shows as fits" {
  var player = open_small_case()
  _ = player.press("s")
  columns = each(1..=10)
  _ = player.resize((columns, each(1, 2, 30)))
  expect player.press("q").trim() == "Quit? y/n".first_bytes(columns).trim()
}

test "q quits a small terminal at once if there's nothing to lose, or the case is closed" {
  var player = open_case(1)
  _ = player.press(each("", "?", "a", "jjjj\r", "jjjjsay"))
  _ = player.resize((70, 20))
  _ = player.press("q")
  expect player.has_quit()
}

fn asks_to_quit(screen: Str) -> Bool {
  screen.contains("Leave this case?") or screen.starts_with("Q")
}

test "no keys or resizes lose an open case's work, except y to the question" (
  steps: [(u8, u8); 40],
) {
  sizes = [(80, 24), (80, 24), (120, 40), (79, 24), (80, 23), (70, 20), (1, 1)]
  keys = ["q", "q", "y", "n", "\x1b", "s", "o", "g", "u", "\r", "a", "?", "j", "l"]
  var player = open_small_case(), is_asking = false
  for (size_choice, key_choice) in steps {
    (size, key) = (sizes[size_choice % sizes.size], keys[key_choice % keys.size])
    expect asks_to_quit(player.resize(size)) == is_asking

    (game, notes) = (copy player.state.game, copy player.state.notes)
    is_blank = game.reports.is_empty()
      and notes.rings.is_empty()
      and notes.marks.all(mark => mark is :unmarked)
    can_lose_work = game.accused is none and not is_blank
    screen = player.press(key)
    if player.has_quit() {
      expect if can_lose_work { is_asking and key == "y" } else { key == "q" }
      (player, is_asking) = (open_small_case(), false)
      continue
    }

    if size.0 < 80 or size.1 < 24 {
      expect player.state.game == game and player.state.notes == notes
      if key == "q" { expect can_lose_work and asks_to_quit(screen) }
    }

    if is_asking {
      expect key != "y" and asks_to_quit(screen) == (key is not "n" | "\x1b")
    }

    is_asking = asks_to_quit(screen)
  }
}
