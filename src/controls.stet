// What the screens share for listing and reading keys.
import extra/term_ui as ui
import extra/tui { Run }
import ./app { App }
import ./styles

pub fn is_typed(char: Char) -> Bool { ui.is_pressed(:char(char)) }

pub fn key_line(keys: [(Str, Str)]) {
  var runs = List<Run>()
  for (key, action) in keys {
    runs.push(Run {
      text: if runs.is_empty() { " {key}" } else { "  {key}" },
      style: styles.strong,
    })

    runs.push(Run { text: " {action}", style: styles.faint })
  }

  ui.row(height: :fixed(1), () => ui.styled_text(runs, wraps: false))
}

pub fn next_case_key(state: App) -> (Str, Str) {
  (_, number) = state.next_case()
  ("n", if number > state.number { "next case" } else { "another valley" })
}

// Only y confirms, so a key that's pressed twice or held down can't spend anything.
pub fn is_confirmed(edit state: App) -> Bool {
  if is_typed('n') or ui.is_pressed(:escape) { state.mode = :investigating }
  is_typed('y')
}

// There's no need to ask if nothing would be lost.
pub fn ask_to_quit(edit state: App) {
  if state.has_work_to_lose() { state.mode = :confirming_quit } else { ui.quit() }
}
