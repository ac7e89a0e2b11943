// Plays the game with no terminal. Every test that types keys does it through a Player.
import extra/term_ui as ui
import extra/tui { Frame, Run }
import ./app { App }
import ./fixtures { small_case }
import ./levels { CaseNumber }
import ./reader { read_board }
import ./valley { Sample, Week, last_week, max_vineyards }
import ./view

// The keys that can be pressed before an accusation, and the Enter and y that make a test.
pub const investigation_keys: List<Text> = [
  "h", "j", "k", "l", "b", "f", "x", "t", "[", "]", "s", "o", "g", "u", "\x1b", "?", "\r", "\ry",
  "n",
]

// Makes a sample of two generated numbers. On a small board it may be past the edge.
pub fn pick_sample(place: u8, week: u8, latest: Week = last_week) -> Sample {
  Sample { place: place % max_vineyards, week: week % latest + 1 }
}

// `frame` is what was drawn last.
pub data Player { state: App, session: ui.Session, frame: Frame }

// Sits down at a game as it stands, on a terminal of 80 by 24. A new game is on its rules page.
pub fn Player.new(take state: App) -> Player {
  var session = ui.Session.new((80, 24))
  frame = render(edit session, edit state)
  Player { state, session, frame }
}

// A generated case, once Space has closed its rules page. A few seeds are slow to generate, so a
// test that may draw any seed begins with `set_time_limit(120s)`. That can't go in here or name a
// constant, since Stet takes it only as a test's own line, with a literal.
pub fn open_case(number: CaseNumber, seed: Int = 1) -> Player {
  var player = Player(App.new(seed, number))
  _ = player.press(" ")
  player
}

// The fixtures' small case, on its board.
pub fn open_small_case() -> Player {
  Player(App { seed: 1, number: 1, game: small_case(), mode: :investigating })
}

fn render(edit session: ui.Session, edit state: App) -> Frame {
  session.render((edit provider) => with ui.View = edit provider { view.show(edit state) })
}

fn Player.redraw(edit self) -> Text {
  @frame = render(edit @session, edit @state)
  @screen()
}

pub fn Player.screen(self) -> Text { @frame.text() }

pub fn Player.styled_screen(self) -> List<List<Run>> { @frame.runs() }

pub fn Player.has_quit(self) -> Bool { @session.has_quit() }

// This and the next three return the screen that they lead to.
pub fn Player.press(edit self, keys: Str) -> Text {
  // Otherwise a test could go on passing with keys that reach nothing.
  expect not @has_quit()

  @session.send_keys(keys, uses_alt: false)
  @redraw()
}

// Takes the shortest way to a sample, or to the edge if it's off the board, and types keys there.
pub fn Player.press_at(edit self, target: any Target, keys: Str = "") -> Text {
  sample = target.sample_on(self)
  (down, right) = (sample.place - @state.cursor.place, sample.week - @state.cursor.week)
  rows = (if down < 0 { "k" } else { "j" }).repeat(down.abs())
  weeks = (if right < 0 { "h" } else { "l" }).repeat(right.abs())
  @press("{rows}{weeks}{keys}")
}

pub fn Player.resize(edit self, size: (Int, Int)) -> Text {
  @session.resize(size)
  @redraw()
}

pub fn Player.wait(edit self, time: Duration) -> Text {
  @session.advance(time)
  @redraw()
}

// A Sample, or its name on the screen, such as "Underhill, week 2".
pub trait Target { sample_on(self, player: Player) -> Sample }

pub Sample is Target {
  fn sample_on(self, _player: Player) -> Sample { self }
}

pub Str is Target {
  fn sample_on(self, player: Player) -> Sample { read_board(player.screen()).sample_named(self) }
}

pub Text is Target {
  fn sample_on(self, player: Player) -> Sample { read_board(player.screen()).sample_named(self) }
}
