// The screen of an open case, with the board, a caption or a question below it, and the keys.
import extra/term_ui as ui
import extra/tui { Style }
import ./app { App, Notice }
import ./board
import ./controls { ask_to_quit, is_typed, key_line }
import ./evidence { fitting_tools }
import ./forecast { Basis }
import ./outbreak { Origin, spread }
import ./styles
import ./timeline { Highlight, Overlay }
import ./trails
import ./wording/captions

pub fn show(edit state: App) {
  draw(state, question: none)
  list_keys(state)
  handle_keys(edit state)
}

// This only shows the question. Its caller reads the answer.
pub fn ask(state: App, question: Str, action: Str) {
  draw(state, question)
  key_line([])
  key_line([("y", action), ("n", "go back")])
}

// The board, with either a question or a caption below it.
fn draw(state: App, question: Str?) {
  valley = state.game.valley
  board.show(state, crossed_out: state.supposed_scrubbed, overlay: Overlay {
    corner: "{state.game.tests_left().with_noun("test", "tests")} left",
    reports: state.game.reports,
    notes: state.notes,
    cursor: state.cursor,
    highlight: highlight(state),
  })

  ui.column(height: :fixed(3), padding: (1, 0), () => {
    ui.label(captions.about_sample(valley, state.game.reports, state.cursor), style: styles.strong)
    if question is some(text) { ui.text(text, style: styles.attention) } else { caption(state) }
  })
}

fn highlight(state: App) -> Highlight? {
  valley = state.game.valley
  match state.lens {
    :off => none
    :tool(loan) => Highlight {
      trail: trails.route(valley, loan.tool),
      color: styles.tool_color(loan.tool),
      focus: loan,
    }
    :back => Highlight {
      trail: trails.upstream(valley, state.cursor, state.supposed_scrubbed),
      color: :yellow,
    }
    :forward => {
      // Until a tool is supposed, this draws the first one that the caption says would fit.
      scrubbed =
        state.supposed_scrubbed else fitting_tools(valley, state.game.reports, state.cursor).first()
      origin = Origin { source: state.cursor.place, week: state.cursor.week, scrubbed }
      Highlight {
        trail: trails.downstream(valley, spread(valley.loans, origin), valley.end()),
        color: :magenta,
      }
    }
  }
}

fn caption(state: App) {
  notice = state.notice else return ui.text(lens_caption(state))
  ui.text(captions.about_notice(state.game.valley, notice), style: notice_style(notice))
}

fn notice_style(notice: Notice) -> Style {
  match notice {
    :reported(report) => if report.is_positive { styles.blight } else { styles.clean }
    :ringed(_, _) | :undone => styles.plain
    :refused(_) | :test_stays | :nothing_to_undo | :no_earlier_loan | :no_later_loan =>
      styles.attention
  }
}

fn lens_caption(state: App) -> Text {
  valley = state.game.valley
  match state.lens {
    :off => captions.rules_in_brief(valley.rules)
    :tool(loan) => captions.about_loan(valley, loan)
    :back => captions.looking_back(
      Basis {
        valley,
        reports: state.game.reports,
        notes: state.notes,
        supposed: state.supposed_scrubbed,
      },
      state.cursor,
    )
    :forward =>
      captions.looking_forward(valley, state.game.reports, state.cursor, state.supposed_scrubbed)
  }
}

fn list_keys(state: App) {
  has_scrubbed_tool = state.game.valley.rules.has_scrubbed_tool
  var actions: List<(Str, Str)> = [
    ("s", "suspect"),
    ("o", "ring"),
    // With x, the line takes all 80 columns.
    ("g", if has_scrubbed_tool { "all" } else { "ring all" }),
    ("Enter", "lab test"),
    ("a", "accuse"),
    ("?", "rules"),
    ("q", "quit"),
  ]
  if has_scrubbed_tool { actions.insert(0, ("x", "scrubbed")) }

  // This line always takes all 80.
  key_line([
    ("arrows", "move"),
    ("b", "look back"),
    ("f", "look forward"),
    ("t", "tool"),
    ("[ ]", "follow"),
    ("Esc", "clear"),
    ("u", "undo"),
  ])
  key_line(actions)
}

fn handle_keys(edit state: App) {
  if ui.is_pressed(:up) or is_typed('k') { state.move_cursor(-1, 0) }
  if ui.is_pressed(:down) or is_typed('j') { state.move_cursor(1, 0) }
  if ui.is_pressed(:left) or is_typed('h') { state.move_cursor(0, -1) }
  if ui.is_pressed(:right) or is_typed('l') { state.move_cursor(0, 1) }
  if is_typed('b') { state.toggle_lens(:back) }
  if is_typed('f') { state.toggle_lens(:forward) }
  if is_typed('x') { state.suppose_next_scrubbed() }
  if is_typed('s') { state.cycle_mark() }
  if is_typed('o') { state.toggle_ring() }
  if is_typed('g') { state.ring_fitting_starts() }
  if is_typed('u') { state.undo() }
  if is_typed('t') { state.follow_next_tool() }
  if is_typed('[') or is_typed(',') { state.follow_back() }
  if is_typed(']') or is_typed('.') { state.follow_on() }
  if ui.is_pressed(:escape) { state.set_lens(:off) }
  if ui.is_pressed(:enter) { state.ask_to_test() }
  if is_typed('a') { state.mode = :confirming_accusation }
  if is_typed('?') { state.mode = :briefing }
  if is_typed('q') { ask_to_quit(edit state) }
}
