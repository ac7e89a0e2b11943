// The page that grades the player's tests, which opens from the verdict.
import extra/term_ui as ui
import ./app { App }
import ./controls { ask_to_quit, is_typed, key_line, next_case_key }
import ./grading { Debrief, GradedTest }
import ./levels { CaseNumber }
import ./page { entry, heading }
import ./valley { Sample, Valley }
import ./wording/parting
import ./wording/phrases { sample_name, with_result }

pub fn show(edit state: App, debrief: Debrief) {
  draw(state.seed, state.number, state.game.valley, debrief)
  key_line([next_case_key(state), ("d Esc", "back to the verdict"), ("q", "quit")])
  if is_typed('d') or ui.is_pressed(:escape) {
    state.show_day(state.game.valley.end(), is_playing: false)
  }

  if is_typed('n') { state.open_next_case() }
  if is_typed('q') { ask_to_quit(edit state) }
}

fn draw(seed: Int, number: CaseNumber, valley: Valley, debrief: Debrief) {
  page.show("DEBRIEF   Your tests", () => {
    ui.label(" ")
    if debrief.tests.is_empty() { ui.label("You made no tests.") }
    for graded in debrief.tests { ui.label(about_test(valley, graded)) }
    if debrief.missed is some(sample) {
      ui.label("You could still have made sure. {advice(valley, sample)}")
    }

    heading("The numbers")
    ui.text(
      "Each test was positive (+) or clean (-). Its two numbers count the vineyards that could have been the source, before the test and after it."
    )

    heading("The grades")
    ui.text(
      "There's a sure way if some plan, within the tests left, names the source whatever the results. A test gets the first grade that applies:"
    )
    entry("NOT NEEDED", 12, "Only one source was possible already.")
    entry("TOO LATE", 12, "There was no sure way before this test.")
    entry("WASTED", 12, "Only one result was possible.")
    entry("RISKY", 12, "Some result would have left no sure way, even if you got lucky.")
    entry("SAFE", 12, "Either result would have left a sure way.")
    ui.text("A sample to try is one that would have been a safe test at that point.")
    ui.label(" ")
    ui.label(parting.how_to_retry(seed, number))
  })
}

fn about_test(valley: Valley, graded: GradedTest) -> Text {
  grade = match graded.grade {
    :not_needed => "NOT NEEDED."
    :too_late => "TOO LATE."
    :wasted(better) => "WASTED. {advice(valley, better)}"
    :risky(better) => "RISKY. {advice(valley, better)}"
    :safe => "SAFE."
  }

  "{with_result(valley, graded.report)}: {graded.sources_before} to {graded.sources_after}. {grade}"
}

fn advice(valley: Valley, sample: Sample) -> Text { "Try {sample_name(valley, sample)}." }
