import ./fixtures { small_valley }
import ./generator { generate }
import ./levels { CaseNumber }
import ./model { Planner, Story, possible_stories, sources_in, split_by }

const ash = Sample { place: 0, week: 1 }
const birch = Sample { place: 1, week: 1 }
const dale = Sample { place: 3, week: 7 }

test "a test gets the first grade that applies" {
  valley = small_valley()
  expect grade(valley, [Report { sample: ash, is_positive: true }], dale, 1) == :not_needed
  expect grade(valley, [], each(ash, dale), 1) == :too_late
  expect grade(valley, [], dale, each(2, 3)) == :wasted(ash)
  expect grade(valley, [], birch, 2) == :safe
}

test "a sure way is missed only with several sources possible and enough tests left" {
  valley = small_valley()
  expect debrief_of(valley, [], 2) == Debrief { tests: [], missed: ash }
  expect debrief_of(valley, [], each(0, 1)).missed is none
  expect debrief_of(valley, [Report { sample: ash, is_positive: false }], 2).missed == birch
  expect debrief_of(valley, [Report { sample: ash, is_positive: true }], 2).missed is none
}

// The grades as the debrief's page words them, by the slow model.
fn model_grade(edit planner: Planner, stories: [Story], sample: Sample, tests: Int) -> Grade {
  if sources_in(stories).size == 1 { return :not_needed }
  if not planner.has_sure_way(stories, tests) { return :too_late }
  better = planner.first_safe_test(stories, tests) else panic("a sure way begins with a safe test")
  (positive, clean) = split_by(stories, sample)
  if positive.is_empty() or clean.is_empty() { return :wasted(better) }
  if [positive, clean].any(left => not planner.has_sure_way(left, tests - 1)) {
    return :risky(better)
  }

  :safe
}

test "every sample gets the model's grade, and each debrief agrees, as a case is played" (
  number: CaseNumber,
  seed: Int,
  choices: [u8; 4],
) {
  set_time_limit(120s)

  var game = generate(seed, number)
  valley = copy game.valley
  var planner = Planner { valley }, graded = List<GradedTest>()
  loop {
    (stories, tests) = (possible_stories(valley, game.reports), game.tests_left())
    missed = if sources_in(stories).size > 1 {
      planner.first_safe_test(stories, tests)
    } else {
      none
    }

    expect debrief_of(valley, game.reports, game.allowance) == Debrief { tests: graded, missed }
    if tests == 0 { return }

    samples = valley.samples().filter(sample => game.refusal(sample) is none)
    grades = samples.map(sample => model_grade(edit planner, stories, sample, tests))
    expect samples.map(sample => grade(valley, game.reports, sample, tests)) == grades

    // Most samples lose the case, so half of the tests are safe ones, to reach the later grades.
    choice = choices[tests - 1]
    safe = samples.filter(sample => planner.is_safe(stories, sample, tests))
    sample = if choice % 2 == 0 and not safe.is_empty() {
      safe[choice / 2 % safe.size]
    } else {
      samples[choice / 2 % samples.size]
    }

    report = game.send_to_lab(sample)
    graded.push(GradedTest {
      report,
      sources_before: sources_in(stories).size,
      sources_after: sources_in(possible_stories(valley, game.reports)).size,
      grade: model_grade(edit planner, stories, sample, tests),
    })
  }
}
