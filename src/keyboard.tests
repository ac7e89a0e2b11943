// Plays the game in a Session, which runs the view with no terminal.
import extra/term_ui as ui
import extra/tui { Run }
import ./app { App }
import ./valley { Place }
import ./view

pub fn keys_to(place: Place, week: Int) -> Text {
  "k".repeat(8) + "h".repeat(11) + "j".repeat(place) + "l".repeat(week - 1)
}

pub fn render(edit session: ui.Session, edit state: App) -> Text {
  session.render((edit provider) => with ui.View = edit provider { view.show(edit state) }).text()
}

pub fn type_into(edit state: App, keys: Str, size: (Int, Int) = (80, 24)) -> Text {
  var session = ui.Session.new(size)
  _ = render(edit session, edit state)
  session.send_keys(keys, uses_alt: false)
  render(edit session, edit state)
}

// A game on a terminal that can be resized between keys.
pub data Sitting { state: App, session: ui.Session = ui.Session.new((80, 24)) }

pub fn Sitting.press(edit self, keys: Str) -> Text {
  @session.send_keys(keys, uses_alt: false)
  render(edit @session, edit @state)
}

pub fn Sitting.resize(edit self, size: (Int, Int)) -> Text {
  @session.resize(size)
  render(edit @session, edit @state)
}

pub fn Sitting.has_quit(self) -> Bool { @session.has_quit() }

pub fn styled_screen(edit state: App, keys: Str) -> List<List<Run>> {
  var session = ui.Session.new((80, 24))
  session.send_keys(keys, uses_alt: false)
  session.render((edit provider) => with ui.View = edit provider { view.show(edit state) }).runs()
}
