// Grades the player's tests. It sees only the valley and the lab's reports, and never the truth.
import ./evidence { Report, stories_after, suspects_after }
import ./solver { Tests, solve }
import ./valley { Sample, Valley }

// `better` would have been safe in this test's place.
pub type Grade = not_needed | too_late | wasted(better: Sample) | risky(better: Sample) | safe

pub data GradedTest { report: Report, sources_before: Size, sources_after: Size, grade: Grade }

// `missed` is a safe test that was left, if several sources were still possible at the end.
pub data Review { tests: List<GradedTest>, missed: Sample? }

pub fn review(valley: Valley, reports: [Report], allowance: Tests) -> Review {
  require reports.size <= allowance

  var tests = List<GradedTest>()
  for at, report in reports {
    tests.push(GradedTest {
      report,
      sources_before: suspects_after(valley, reports[..at]).size,
      sources_after: suspects_after(valley, reports[..at + 1]).size,
      grade: grade(valley, reports[..at], report.sample, allowance - at),
    })
  }

  Review { tests, missed: first_safe_test(valley, reports, allowance - reports.size) }
}

// Grades a test by what was known before it. `tests` is how many were left, counting this one.
fn grade(valley: Valley, earlier: [Report], sample: Sample, tests: Tests) -> Grade {
  if suspects_after(valley, earlier).size == 1 { return :not_needed }
  better = first_safe_test(valley, earlier, tests) else return :too_late

  possible = stories_after(valley, earlier)
  if_positive = possible.filter(story => story.is_positive(sample))
  if_clean = possible.filter(story => not story.is_positive(sample))
  if if_positive.is_empty() or if_clean.is_empty() { return :wasted(better) }
  if solve(valley, if_positive, tests - 1) is none or solve(valley, if_clean, tests - 1) is none {
    return :risky(better)
  }

  :safe
}

// The solver tries samples by row and then by week, and begins its plan with the first that's safe.
fn first_safe_test(valley: Valley, reports: [Report], tests: Tests) -> Sample? {
  :test(sample, _, _) = try solve(valley, stories_after(valley, reports), tests) else return none
  sample
}
