// The sentences that go with the replay, and the page about the player's tests. Unlike the
// captions, the replay's sentences know the truth.
import extra/term_ui as ui
import ./briefing { entry, heading }
import ./calendar
import ./captions { sample_name }
import ./evidence { Report }
import ./grading { GradedTest, Review }
import ./levels { CaseNumber }
import ./mystery { Solution }
import ./outbreak { Outbreak }
import ./styles
import ./trails
import ./valley { Day, Place, Sample, Valley, sample_day }

// A line for each vineyard that has caught the blight by today, the earliest first.
pub fn events(season: Valley, truth: Outbreak, today: Day) -> List<Text> {
  start = sample_day(truth.origin.week)
  if today < start { return ["The valley is still clean."] }

  var lines: List<Text> = [
    "{calendar.date(start)}: the blight appears at {season.vineyards[truth.origin.source].name}.",
  ]
  for loan in trails.downstream(season, truth, today).loans {
    (lender, borrower) = (season.vineyards[loan.lender].name, season.vineyards[loan.borrower].name)
    lines.push(
      "{calendar.date(loan.day)}: {borrower} catches it from {lender}, on the {loan.tool.name}."
    )
  }

  lines
}

pub fn verdict(season: Valley, accused: Place, solution: Solution) -> Text {
  name = season.vineyards[accused].name
  match solution.verdict {
    :proved => "SOLVED. You accused {name}, and your evidence left no doubt."
    :lucky([rival]) => "RIGHT, BY LUCK. Your evidence still allowed {season.vineyards[rival].name}."
    :lucky(rivals) => "RIGHT, BY LUCK. Your evidence still allowed {rivals.size} other vineyards."
    :wrong => "WRONG. You accused {name}, which didn't start it."
  }
}

pub fn origin(season: Valley, truth: Outbreak) -> Text {
  scrubbed = if truth.origin.scrubbed is some(tool) {
    " The {tool.name} carried nothing."
  } else {
    ""
  }

  "It began at {season.vineyards[truth.origin.source].name} in week {truth.origin.week}.{scrubbed}"
}

pub fn sure_way(season: Valley, solution: Solution) -> Text {
  tests = solution.sure_tests.map(report => with_result(season, report))
  "One sure way to find it: {tests.join(", then ")}."
}

fn with_result(season: Valley, report: Report) -> Text {
  "{sample_name(season, report.sample)} ({if report.is_positive { "+" } else { "-" }})"
}

pub fn how_to_retry(seed: Int, number: CaseNumber) -> Text {
  "To retry this valley, run the game with --case {number} --seed {seed}"
}

pub fn show(seed: Int, number: CaseNumber, season: Valley, review: Review) {
  ui.column(width: :at_most(100), height: :fill, padding: (1, 0), () => {
    ui.label("DEBRIEF   Your tests", style: styles.attention)
    ui.label(" ")
    if review.tests.is_empty() { ui.label("You made no tests.") }
    for graded in review.tests { ui.label(about_test(season, graded)) }
    if review.missed is some(sample) {
      ui.label("You could still have made sure. {advice(season, sample)}")
    }

    heading("The numbers")
    ui.text(
      "Each test was positive (+) or clean (-). Its two numbers count the vineyards that could have been the source, before the test and after it."
    )

    heading("The grades")
    ui.text(
      "There's a sure way if some plan, within the tests left, names the source whatever the results. A test gets the first grade that applies:"
    )
    entry("NOT NEEDED", 12, "Only one source was possible already.")
    entry("TOO LATE", 12, "There was no sure way before this test.")
    entry("WASTED", 12, "Only one result was possible.")
    entry("RISKY", 12, "Some result would have left no sure way, even if you got lucky.")
    entry("SAFE", 12, "Either result would have left a sure way.")
    ui.text("A sample to try is one that would have been a safe test at that point.")
    ui.label(" ")
    ui.label(how_to_retry(seed, number))
  })
}

fn about_test(season: Valley, graded: GradedTest) -> Text {
  grade = match graded.grade {
    :not_needed => "NOT NEEDED."
    :too_late => "TOO LATE."
    :wasted(better) => "WASTED. {advice(season, better)}"
    :risky(better) => "RISKY. {advice(season, better)}"
    :safe => "SAFE."
  }

  "{with_result(season, graded.report)}: {graded.sources_before} to {graded.sources_after}. {grade}"
}

fn advice(season: Valley, sample: Sample) -> Text { "Try {sample_name(season, sample)}." }
