// Grades the player's tests. It sees only the valley and the lab's reports, and never the truth.
import ./evidence {
  Report, could_be_source, is_possible, leaves_only, source_count, sources_after, stories_after,
}
import ./outbreak { Outbreak }
import ./solver {
  Plan, Tests, can_win, comes_before, could_go_either_way, has_one_source, keeps_a_win, solve, wins,
}
import ./valley { Place, Sample, Valley }

part proofs/grading

// `better` would have been safe in this test's place.
pub type Grade = not_needed | too_late | wasted(better: Sample) | risky(better: Sample) | safe

pub data GradedTest { report: Report, sources_before: Size, sources_after: Size, grade: Grade }

// `missed` is a safe test that was left, if several sources were still possible at the end.
pub data Debrief { tests: List<GradedTest>, missed: Sample? }

spec fn can_happen(valley: Valley, reports: [Report]) -> Bool {
  any story: Outbreak { is_possible(valley, reports, story) }
}

// These could be a case's reports.
pub spec fn are_real(valley: Valley, reports: [Report]) -> Bool {
  can_happen(valley, reports) and every report in reports { valley.has_sample(report.sample) }
}

spec fn is_settled(valley: Valley, reports: [Report]) -> Bool {
  any source: Place { leaves_only(valley, reports, source) }
}

// Some plan, within this many tests, names the source of every outbreak that fits.
spec fn has_sure_way(valley: Valley, reports: [Report], tests: Int) -> Bool {
  any plan: Plan {
    every story: Outbreak {
      if is_possible(valley, reports, story) { wins(plan, valley, story, tests) }
    }
  }
}

spec fn with_report(reports: [Report], sample: Sample, is_positive: Bool) -> [Report] {
  reports + [Report { sample, is_positive }]
}

spec fn has_two_results(valley: Valley, reports: [Report], sample: Sample) -> Bool {
  can_happen(valley, with_report(reports, sample, true))
    and can_happen(valley, with_report(reports, sample, false))
}

spec fn is_safe(valley: Valley, reports: [Report], tests: Int, sample: Sample) -> Bool {
  tests > 0
    and valley.has_sample(sample)
    and has_two_results(valley, reports, sample)
    and has_sure_way(valley, with_report(reports, sample, true), tests - 1)
    and has_sure_way(valley, with_report(reports, sample, false), tests - 1)
}

spec fn is_first_safe(valley: Valley, reports: [Report], tests: Int, first: Sample) -> Bool {
  is_safe(valley, reports, tests, first) and every sample: Sample {
    if is_safe(valley, reports, tests, sample) { not comes_before(sample, first) }
  }
}

// The grade is the first that applies.
spec fn is_deserved(
  valley: Valley,
  earlier: [Report],
  tests: Int,
  sample: Sample,
  given: Grade,
) -> Bool {
  if is_settled(valley, earlier) {
    given is :not_needed
  } else if not has_sure_way(valley, earlier, tests) {
    given is :too_late
  } else if not has_two_results(valley, earlier, sample) {
    given is :wasted(better) and is_first_safe(valley, earlier, tests, better)
  } else if not is_safe(valley, earlier, tests, sample) {
    given is :risky(better) and is_first_safe(valley, earlier, tests, better)
  } else {
    given is :safe
  }
}

// There's a test to suggest just when several sources are possible and there's a sure way.
spec fn is_sound_advice(valley: Valley, reports: [Report], tests: Int, advice: Sample?) -> Bool {
  (advice is not none) == (not is_settled(valley, reports) and has_sure_way(valley, reports, tests))
    and if advice is some(sample) { is_first_safe(valley, reports, tests, sample) }
}

spec fn is_fair_line(
  valley: Valley,
  reports: [Report],
  allowance: Int,
  at: Int,
  line: GradedTest,
) -> Bool {
  0 <= at < reports.size
    and line.report == reports[at]
    and line.sources_before == source_count(valley, reports[..at])
    and line.sources_after == source_count(valley, reports[..at + 1])
    and is_deserved(valley, reports[..at], allowance - at, reports[at].sample, line.grade)
}

pub spec fn is_fair(valley: Valley, reports: [Report], allowance: Int, shown: Debrief) -> Bool {
  shown.tests.size == reports.size
    and (every at, line in shown.tests { is_fair_line(valley, reports, allowance, at, line) })
    and is_sound_advice(valley, reports, allowance - reports.size, shown.missed)
}

pub fn debrief_of(valley: Valley, reports: [Report], allowance: Tests) -> Debrief {
  require reports.size <= allowance
  claim result.tests.size == reports.size
  claim if are_real(valley, reports) { is_fair(valley, reports, allowance, result) }

  var tests = List<GradedTest>()
  for at, report in reports {
    // Each line so far is fair. An outbreak that fits all the reports fits the earlier ones too.
    invariant if are_real(valley, reports) {
      every done, line in tests { is_fair_line(valley, reports, allowance, done, line) }
    }

    proof fewer_reports_can_happen(valley, reports, at)
    tests.push(GradedTest {
      report,
      sources_before: sources_after(valley, reports[..at]).size,
      sources_after: sources_after(valley, reports[..at + 1]).size,
      grade: grade(valley, reports[..at], report.sample, allowance - at),
    })
  }

  Debrief { tests, missed: first_safe_test(valley, reports, allowance - reports.size) }
}

// Grades a test by what was known before it. `tests` is how many were left, counting this one.
fn grade(valley: Valley, earlier: [Report], sample: Sample, tests: Tests) -> Grade {
  claim if can_happen(valley, earlier) and valley.has_sample(sample) {
    is_deserved(valley, earlier, tests, sample, result)
  }

  proof one_source_settles_it(valley, earlier, sources_after(valley, earlier))
  if sources_after(valley, earlier).size == 1 { return :not_needed }
  better = first_safe_test(valley, earlier, tests) else return :too_late

  possible = stories_after(valley, earlier)
  if_positive = possible.filter(story => story.is_positive(sample))
  if_clean = possible.filter(story => not story.is_positive(sample))
  proof safe_keeps_a_win(valley, earlier, possible, tests, sample)
  if if_positive.is_empty() or if_clean.is_empty() { return :wasted(better) }
  if solve(valley, if_positive, tests - 1) is none or solve(valley, if_clean, tests - 1) is none {
    return :risky(better)
  }

  :safe
}

// The solver tries samples by row and then by week, and begins its plan with the first that's safe.
fn first_safe_test(valley: Valley, reports: [Report], tests: Tests) -> Sample? {
  claim if can_happen(valley, reports) { is_sound_advice(valley, reports, tests, result) }

  possible = stories_after(valley, reports)
  proof list_stands_for_reports(valley, reports, possible, tests)
  prove every sample: Sample {
    is_safe(valley, reports, tests, sample) == keeps_a_win(valley, possible, tests, sample)
  } by {
    safe_keeps_a_win(valley, reports, possible, tests, sample)
  }

  :test(sample, _, _) = try solve(valley, possible, tests) else return none
  sample
}

// Two plays of a valley get the same grade for a test, if they agree up to its sample.
pub proof fn grade_takes_no_hindsight(
  valley: Valley,
  a: [Report],
  b: [Report],
  allowance: Tests,
  at: Size,
) {
  require at < a.size <= allowance and at < b.size <= allowance
  require are_real(valley, a) and are_real(valley, b)
  require a[..at] == b[..at] and a[at].sample == b[at].sample
  claim debrief_of(valley, a, allowance).tests[at].grade
    == debrief_of(valley, b, allowance).tests[at].grade
}
