// Chooses the screen, and takes the answers to questions. Each screen has its own layout and keys.
import extra/term_ui as ui
import ./app { App }
import ./briefing
import ./controls { ask_to_quit, is_confirmed, is_typed }
import ./debrief
import ./investigation
import ./mystery { Mystery }
import ./replay
import ./styles
import ./wording/captions

const min_columns = 80
const min_rows = 24

// This runs again after every key or timer, so it changes the state only inside a handler.
pub fn show(edit state: App) {
  // Nothing asks the lab or accuses until the player says y. That covers a copy of the case too, so
  // the screen can't use one to peek at the truth.
  claim before Mystery.send_to_lab(_, _) { last is_confirmed returned true }
  claim before Mystery.accuse(_, _) { last is_confirmed returned true }

  // Nor does it quit until they say y, unless they have nothing to lose.
  claim before ui.quit() {
    last is_confirmed returned true or last App.has_work_to_lose returned false
  }

  ui.with_size((columns, rows) => {
    if columns < min_columns or rows < min_rows { return too_small(edit state, columns, rows) }

    match state.mode {
      :briefing => briefing.show(edit state)
      :investigating => investigation.show(edit state)
      :confirming_test => {
        investigation.ask(state, captions.test_question(state.game.valley, state.cursor), "test it")
        if is_confirmed(edit state) { state.confirm_test() }
      }
      :confirming_accusation => {
        investigation.ask(
          state,
          captions.accusation_question(state.game.valley, state.cursor.place),
          "accuse",
        )
        if is_confirmed(edit state) { state.confirm_accusation() }
      }
      :confirming_quit => {
        investigation.ask(state, captions.quit_question, "quit")
        if is_confirmed(edit state) { ui.quit() }
      }
      :replay(today, is_playing) => replay.show(edit state, today, is_playing)
      :debrief(shown) => debrief.show(edit state, shown)
    }
  })
}

// A question about a test or an accusation waits until there's room to read it.
fn too_small(edit state: App, columns: Int, rows: Int) {
  if state.mode is :confirming_quit {
    // Unlike a label, a canvas gives up none of a narrow line to an ellipsis.
    ui.canvas((edit frame) => frame.put(0, 0, captions.short_quit_question, styles.attention))
    if is_confirmed(edit state) { ui.quit() }
    return
  }

  ui.text(captions.about_size((min_columns, min_rows), (columns, rows)))
  if is_typed('q') { ask_to_quit(edit state) }
}
