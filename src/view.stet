// What the screen shows, and what each key does.
import extra/term_ui as ui
import extra/tui { Style }
import ./app { App, Notice }
import ./board
import ./briefing
import ./calendar
import ./captions
import ./controls { ask_to_quit, is_confirmed, is_typed, key_line, next_case_key }
import ./debrief
import ./evidence { fitting_tools }
import ./forecast { Basis }
import ./grading { Review }
import ./mystery { Mystery, Solution }
import ./narration
import ./outbreak { Origin, spread }
import ./styles
import ./timeline { Highlight, Overlay, Replay }
import ./trails
import ./valley { Day }

const min_columns = 80
const min_rows = 24
pub const time_per_day = 140ms

// This runs again after every key or timer, so it changes the state only inside a handler.
pub fn show(edit state: App) {
  // Nothing asks the lab or accuses until the player says y. That covers a copy of the case too, so
  // the screen can't use one to peek at the truth.
  claim before Mystery.send_to_lab(_, _) { last is_confirmed returned true }
  claim before Mystery.accuse(_, _) { last is_confirmed returned true }

  // Nor does it quit until they say y, unless they have nothing to lose.
  claim before ui.quit() {
    last is_confirmed returned true or last App.has_work_to_lose returned false
  }

  ui.with_size((columns, rows) => {
    if columns < min_columns or rows < min_rows { return too_small(edit state, columns, rows) }

    match state.mode {
      :briefing => {
        briefing.show(state.number, state.game)
        key_line([("Space", "go to the valley"), ("q", "quit")])
        if is_typed(' ') or is_typed('?') or ui.is_pressed(:enter) or ui.is_pressed(:escape) {
          state.mode = :investigating
        }

        if is_typed('q') { ask_to_quit(edit state) }
      }
      :investigating => {
        desk(state, none)
        investigation_keys(edit state)
      }
      :confirming_test => {
        ask(state, captions.test_question(state.game.valley, state.cursor), "test it")
        if is_confirmed(edit state) { state.confirm_test() }
      }
      :confirming_accusation => {
        ask(state, captions.accusation_question(state.game.valley, state.cursor.place), "accuse")
        if is_confirmed(edit state) { state.confirm_accusation() }
      }
      :confirming_quit => {
        ask(state, captions.quit_question, "quit")
        if is_confirmed(edit state) { ui.quit() }
      }
      :replay(today, is_playing) => replay(edit state, today, is_playing)
      :debrief(review) => debrief_page(edit state, review)
    }
  })
}

// A question about a test or an accusation waits until there's room to read it.
fn too_small(edit state: App, columns: Int, rows: Int) {
  if state.mode is :confirming_quit {
    // Unlike a label, a canvas gives up none of a narrow line to an ellipsis.
    ui.canvas((edit frame) => frame.put(0, 0, captions.short_quit_question, styles.attention))
    if is_confirmed(edit state) { ui.quit() }
    return
  }

  ui.text(captions.about_size((min_columns, min_rows), (columns, rows)))
  if is_typed('q') { ask_to_quit(edit state) }
}

// The board, with either a question or a caption below it.
fn desk(state: App, question: Str?) {
  season = state.game.valley
  board.show(state, crossed_out: state.supposed_scrubbed, overlay: Overlay {
    corner: "{state.game.tests_left().with_noun("test", "tests")} left",
    reports: state.game.reports,
    notes: state.notes,
    cursor: state.cursor,
    highlight: highlight(state),
  })

  ui.column(height: :fixed(3), padding: (1, 0), () => {
    ui.label(captions.about_sample(season, state.game.reports, state.cursor), style: styles.strong)
    if question is some(text) { ui.text(text, style: styles.attention) } else { caption(state) }
  })
}

fn highlight(state: App) -> Highlight? {
  season = state.game.valley
  match state.lens {
    :off => none
    :tool(loan) => Highlight {
      trail: trails.route(season, loan.tool),
      color: styles.tool_color(loan.tool),
      focus: loan,
    }
    :back => Highlight {
      trail: trails.upstream(season, state.cursor, state.supposed_scrubbed),
      color: :yellow,
    }
    :forward => {
      // Until a tool is supposed, this draws the first one that the caption says would fit.
      scrubbed =
        state.supposed_scrubbed else fitting_tools(season, state.game.reports, state.cursor).first()
      origin = Origin { source: state.cursor.place, week: state.cursor.week, scrubbed }
      Highlight {
        trail: trails.downstream(season, spread(season.loans, origin), season.end()),
        color: :magenta,
      }
    }
  }
}

fn lens_caption(state: App) -> Text {
  season = state.game.valley
  match state.lens {
    :off => captions.rules_in_brief(season.rules)
    :tool(loan) => captions.about_loan(season, loan)
    :back => captions.looking_back(
      Basis {
        valley: season,
        reports: state.game.reports,
        notes: state.notes,
        supposed: state.supposed_scrubbed,
      },
      state.cursor,
    )
    :forward =>
      captions.looking_forward(season, state.game.reports, state.cursor, state.supposed_scrubbed)
  }
}

fn caption(state: App) {
  notice = state.notice else return ui.text(lens_caption(state))
  ui.text(captions.about_notice(state.game.valley, notice), style: notice_style(notice))
}

fn notice_style(notice: Notice) -> Style {
  match notice {
    :reported(report) => if report.is_positive { styles.blight } else { styles.clean }
    :ringed(_, _) | :undone => styles.plain
    :refused(_) | :test_stays | :nothing_to_undo | :no_earlier_loan | :no_later_loan =>
      styles.attention
  }
}

fn ask(state: App, question: Str, action: Str) {
  desk(state, question)
  key_line([])
  key_line([("y", action), ("n", "go back")])
}

fn investigation_keys(edit state: App) {
  has_scrubbed_tool = state.game.valley.rules.has_scrubbed_tool
  var actions: List<(Str, Str)> = [
    ("s", "suspect"),
    ("o", "ring"),
    // With x, the line takes all 80 columns.
    ("g", if has_scrubbed_tool { "all" } else { "ring all" }),
    ("Enter", "lab test"),
    ("a", "accuse"),
    ("?", "rules"),
    ("q", "quit"),
  ]
  if has_scrubbed_tool { actions.insert(0, ("x", "scrubbed")) }

  // This line always takes all 80.
  key_line([
    ("arrows", "move"),
    ("b", "look back"),
    ("f", "look forward"),
    ("t", "tool"),
    ("[ ]", "follow"),
    ("Esc", "clear"),
    ("u", "undo"),
  ])
  key_line(actions)

  if ui.is_pressed(:up) or is_typed('k') { state.move_cursor(-1, 0) }
  if ui.is_pressed(:down) or is_typed('j') { state.move_cursor(1, 0) }
  if ui.is_pressed(:left) or is_typed('h') { state.move_cursor(0, -1) }
  if ui.is_pressed(:right) or is_typed('l') { state.move_cursor(0, 1) }
  if is_typed('b') { state.toggle_lens(:back) }
  if is_typed('f') { state.toggle_lens(:forward) }
  if is_typed('x') { state.suppose_next_scrubbed() }
  if is_typed('s') { state.cycle_mark() }
  if is_typed('o') { state.toggle_ring() }
  if is_typed('g') { state.ring_fitting_starts() }
  if is_typed('u') { state.undo() }
  if is_typed('t') { state.follow_next_tool() }
  if is_typed('[') or is_typed(',') { state.follow_back() }
  if is_typed(']') or is_typed('.') { state.follow_on() }
  if ui.is_pressed(:escape) { state.set_lens(:off) }
  if ui.is_pressed(:enter) { state.ask_to_test() }
  if is_typed('a') { state.mode = :confirming_accusation }
  if is_typed('?') { state.mode = :briefing }
  if is_typed('q') { ask_to_quit(edit state) }
}

fn replay(edit state: App, today: Day, is_playing: Bool) {
  solution = state.game.solution() else panic("a replay follows an accusation")
  end = state.game.valley.end()
  trail = trails.downstream(state.game.valley, solution.truth, today)
  board.show(state, crossed_out: solution.truth.origin.scrubbed, overlay: Overlay {
    corner: calendar.date(today),
    reports: state.game.reports,
    notes: state.notes,
    replay: Replay { truth: solution.truth, today },
    highlight: Highlight { trail, color: :red },
  })

  ui.column(height: :fixed(4), padding: (1, 0), () => narrate(state, solution, today))

  if today == end {
    key_line([
      next_case_key(state),
      ("d", "debrief"),
      ("r", "replay"),
      ("arrows", "step"),
      ("q", "quit"),
    ])
    if is_typed('n') { state.open_next_case() }
    if is_typed('d') { state.open_debrief() }
  } else {
    key_line([
      ("Space", if is_playing { "pause" } else { "play" }),
      ("arrows", "step"),
      ("Enter", "skip to the verdict"),
      ("q", "quit"),
    ])
  }

  if is_playing and ui.every("replay", time_per_day) { state.show_day(today + 1, is_playing: true) }
  if is_typed(' ') { state.show_day(today, is_playing: not is_playing) }
  if is_typed('r') { state.show_day(0, is_playing: true) }
  if ui.is_pressed(:left) or is_typed('h') { state.show_day(today - 1, is_playing: false) }
  if ui.is_pressed(:right) or is_typed('l') { state.show_day(today + 1, is_playing: false) }
  if ui.is_pressed(:enter) { state.show_day(end, is_playing: false) }
  if is_typed('q') { ask_to_quit(edit state) }
}

fn debrief_page(edit state: App, review: Review) {
  debrief.show(state.seed, state.number, state.game.valley, review)
  key_line([next_case_key(state), ("d Esc", "back to the verdict"), ("q", "quit")])
  if is_typed('d') or ui.is_pressed(:escape) {
    state.show_day(state.game.valley.end(), is_playing: false)
  }

  if is_typed('n') { state.open_next_case() }
  if is_typed('q') { ask_to_quit(edit state) }
}

// The latest infections while the season runs, and the verdict at its end.
fn narrate(state: App, solution: Solution, today: Day) {
  season = state.game.valley
  accused = state.game.accused else panic("a solution follows an accusation")
  if today < season.end() {
    ui.label(narration.opening(season, accused), style: styles.strong)
    for line in narration.events(season, solution.truth, today).last_items(3) { ui.label(line) }
    return
  }

  style = match solution.verdict {
    :proved => Style { ..styles.clean, bold: true }
    :lucky(_) => styles.attention
    :wrong => styles.blight
  }

  ui.label(narration.verdict(season, accused, solution), style: style)
  ui.label(narration.origin(season, solution.truth))
  ui.text(narration.sure_way(season, solution))
}
