// A terminal that's too small. quitting.tests has the question that q asks there.
import ./fixtures { small_case }
import ./player { open_case, open_small_case }

test "a small terminal is asked to grow, and any size can be drawn" (columns: u8, rows: u8) {
  screen = open_small_case().resize((Int(columns), Int(rows)))
  if columns >= 20 and rows >= 10 {
    expect screen.contains("Enlarge") == (columns < 80 or rows < 24)
  }
}

test "a small terminal can't confirm a test or an accusation, and q replaces that question" {
  var player = open_case(1)
  fresh = copy player.state.game
  board_screen = player.press("jjjjs")
  question = player.press(each("a", "\r"))
  notice = player.resize((70, 20))
  expect player.press("y") == notice and player.resize((80, 24)) == question

  _ = player.resize((70, 20))
  expect player.press("q").trim() == "Quit? y/n"
  if each(true, false) {
    _ = player.press("y")
    expect player.has_quit()
  } else {
    expect player.press("n") == notice and player.resize((80, 24)) == board_screen
  }

  expect player.state.game == fresh and player.state.next_case() == (1, 1)
}

test "nor can a y that comes before the shrunken screen is drawn" {
  var player = open_small_case()
  _ = player.press(each("a", "\r"))
  player.session.resize((70, 20))
  expect player.press("y").contains("Enlarge") and player.state.game == small_case()
}

test "the notice about size takes only q" {
  var player = open_small_case()
  _ = player.press("s")
  before = copy player.state
  _ = player.resize(each((79, 24), (80, 23)))
  _ = player.press("uj\ryay")
  expect player.state == before and not player.has_quit()
  expect player.press("q").trim() == "Quit? y/n"
}
