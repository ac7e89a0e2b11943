// The screen after the accusation, where the true outbreak replays and ends in the verdict.
import extra/term_ui as ui
import extra/tui { Style }
import ./app { App }
import ./board
import ./controls { ask_to_quit, is_typed, key_line, next_case_key }
import ./mystery { Solution }
import ./styles
import ./timeline { Highlight, Overlay, Replay }
import ./trails
import ./valley { Day }
import ./wording/calendar
import ./wording/narration

const time_per_day = 140ms

pub fn show(edit state: App, today: Day, is_playing: Bool) {
  solution = state.game.solution() else panic("a replay follows an accusation")
  end = state.game.valley.end()
  trail = trails.downstream(state.game.valley, solution.truth, today)
  board.show(state, crossed_out: solution.truth.origin.scrubbed, overlay: Overlay {
    corner: calendar.date(today),
    reports: state.game.reports,
    notes: state.notes,
    replay: Replay { truth: solution.truth, today },
    highlight: Highlight { trail, color: :red },
  })

  ui.column(height: :fixed(4), padding: (1, 0), () => narrate(state, solution, today))

  if today == end {
    key_line([
      next_case_key(state),
      ("d", "debrief"),
      ("r", "replay"),
      ("arrows", "step"),
      ("q", "quit"),
    ])
    if is_typed('n') { state.open_next_case() }
    if is_typed('d') { state.open_debrief() }
  } else {
    key_line([
      ("Space", if is_playing { "pause" } else { "play" }),
      ("arrows", "step"),
      ("Enter", "skip to the verdict"),
      ("q", "quit"),
    ])
  }

  if is_playing and ui.every("replay", time_per_day) { state.show_day(today + 1, is_playing: true) }
  if is_typed(' ') { state.show_day(today, is_playing: not is_playing) }
  if is_typed('r') { state.show_day(0, is_playing: true) }
  if ui.is_pressed(:left) or is_typed('h') { state.show_day(today - 1, is_playing: false) }
  if ui.is_pressed(:right) or is_typed('l') { state.show_day(today + 1, is_playing: false) }
  if ui.is_pressed(:enter) { state.show_day(end, is_playing: false) }
  if is_typed('q') { ask_to_quit(edit state) }
}

// The latest infections while the season runs, and the verdict at its end.
fn narrate(state: App, solution: Solution, today: Day) {
  valley = state.game.valley
  accused = state.game.accused else panic("a solution follows an accusation")
  if today < valley.end() {
    ui.label(narration.opening(valley, accused), style: styles.strong)
    for line in narration.events(valley, solution.truth, today).last_items(3) { ui.label(line) }
    return
  }

  style = match solution.verdict {
    :proved => Style { ..styles.clean, bold: true }
    :lucky(_) => styles.attention
    :wrong => styles.blight
  }

  ui.label(narration.verdict(valley, accused, solution), style: style)
  ui.label(narration.origin(valley, solution.truth))
  ui.text(narration.sure_way(valley, solution))
}
