// One case: its hidden outbreak, the lab and the accusation. The outbreak is private to this
// module, which gives it out only as lab reports until the player has accused someone.
import ./evidence {
  Report, could_be_source, explains_reports, is_allowed, is_possible, is_story, known_result,
  leaves_only, obeys_delay, sources_after, stories,
}
import ./notebook { Notebook }
import ./outbreak { Origin, Outbreak, obeys_rules }
import ./solver { Plan, Tests, reports_along, shortest_plan, wastes_no_test, wins }
import ./valley { Place, Sample, Valley }

pub type Mystery {
  pub readonly valley: Valley,
  pub readonly allowance: Tests,
  // The most tests that `plan` ever takes.
  pub readonly par: Tests,
  pub readonly reports: List<Report> = [],
  pub readonly accused: Place? = none,
  plan: Plan,
  truth: Outbreak,
}
  // The outbreak obeys the rules that the player is shown.
  claim obeys_rules(@truth, @valley.loans)
  claim is_allowed(@valley, @truth.origin) and obeys_delay(@valley, @truth)

  // One plan wins within the allowance, whichever outbreak lies behind what the player sees.
  claim @par <= @allowance and wins(@plan, @valley, @truth, @par)
  claim every story: Outbreak {
    if is_story(@valley, story) { wins(@plan, @valley, story, @par) }
  }

  // Each of its tests tells the player something.
  claim wastes_no_test(@plan, stories(@valley))

  // The lab tells the truth, and keeps to the allowance.
  claim every report in @reports {
    report.is_positive
      == (@truth.caught_on[report.sample.place] is some(day)
        and day <= 7 * (report.sample.week - 1))
  }
  claim @reports.size <= @allowance

  // No test is spent on a result that was known, and no report covers a vineyard's first spots.
  claim are_all_news(@valley, @reports)
  claim every report in @reports {
    @valley.has_sample(report.sample)
      and @valley.vineyards[report.sample.place].signs != :spots(report.sample.week)
  }

  // A test that's been spent is never handed back, and its report stays.
  claim every method {
    @reports.size >= (old @reports).size and @reports[..(old @reports).size] == old @reports
  }

  // Nothing that the player does changes the case, and an accusation is final.
  claim every method {
    @truth == old @truth and @valley == old @valley and @allowance == old @allowance
  }
  claim every method {
    if (old @accused) is not none { @accused == old @accused and @reports == old @reports }
  }

// Each of these samples was still untested and unknown after the reports before it.
spec fn are_all_news(valley: Valley, reports: List<Report>) -> Bool {
  every at, report in reports {
    known_result(valley, reports[..at], report.sample) is none
      and every earlier in reports[..at] { earlier.sample != report.sample }
  }
}

pub type Refusal = case_closed | no_such_sample | already_tested | no_tests_left | already_known

// `rivals` are the other vineyards that the player's evidence hadn't ruled out.
pub type Verdict = proved | lucky(rivals: List<Place>) | wrong

// What's revealed after the accusation. `sure_tests` are the ones that the plan would have made.
pub data Solution { truth: Outbreak, verdict: Verdict, sure_tests: List<Report> }

// Returns none if the origin doesn't fit the valley, or if the case could need a guess.
pub fn Mystery.of(valley: Valley, origin: Origin, allowance: Tests) -> Mystery? {
  claim if result is some(made) {
    made.valley == valley
      and made.truth.origin == origin
      and made.allowance == allowance
      and made.reports.is_empty()
      and made.accused is none
  }

  candidates = stories(valley)
  truth = try candidates.first_where(story => story.origin == origin)
  (plan, par) = try shortest_plan(valley, candidates, allowance)
  Mystery { valley, allowance, par, plan, truth }
}

pub fn Mystery.tests_left(self) -> Int { @allowance - @reports.size }

pub fn Mystery.report_on(self, sample: Sample) -> Report? {
  @reports.first_where(report => report.sample == sample)
}

pub fn Mystery.refusal(self, sample: Sample) -> Refusal? {
  if @accused is not none { return :case_closed }
  if not @valley.has_sample(sample) { return :no_such_sample }
  if @report_on(sample) is not none { return :already_tested }
  if @tests_left() == 0 { return :no_tests_left }
  if known_result(@valley, @reports, sample) is not none { return :already_known }
  none
}

pub fn Mystery.send_to_lab(edit self, sample: Sample) -> Report {
  claim succeeds
    == ((old @accused) is none
      and @valley.has_sample(sample)
      and (old @reports).size < @allowance
      and known_result(@valley, old @reports, sample) is none
      and every earlier in old @reports { earlier.sample != sample })
  claim if succeeds {
    result.sample == sample and @reports == old @reports + [result]
  }

  claim if fails { @reports == old @reports }
  claim @accused == old @accused

  if @refusal(sample) is some(reason) { fail reason }
  report = Report { sample, is_positive: @truth.is_positive(sample) }
  @reports.push(report)
  report
}

pub fn Mystery.accuse(edit self, place: Place) {
  require @accused is none and place < @valley.vineyards.size
  claim @accused == place and @reports == old @reports

  @accused = place
}

pub fn Mystery.solution(self) -> Solution? {
  claim (result is none) == (@accused is none)
  claim if result is some(shown) {
    shown.truth == @truth and (shown.verdict is :wrong) == (@accused != @truth.origin.source)
  }

  // It's solved just when the player's own evidence leaves the accused and nobody else.
  claim if result is some(shown) and @accused is some(named) {
    (shown.verdict is :proved) == leaves_only(@valley, @reports, named)
  }

  // A lucky player's rivals are the other vineyards that were still possible, each named once.
  claim if result is some(shown) and shown.verdict is :lucky(rivals) {
    every place: Place {
      rivals.count_of(place)
        == if @accused != place and could_be_source(@valley, @reports, place) { 1 } else { 0 }
    }
  }

  // The "one sure way" is true reports on real samples, within the allowance, that leave only the
  // source. They're the plan's own tests, so it takes no hindsight to choose them.
  claim if result is some(shown) {
    shown.sure_tests.size <= @allowance
      and shown.sure_tests.all(report => @valley.has_sample(report.sample))
      and explains_reports(@truth, shown.sure_tests)
      and leaves_only(@valley, shown.sure_tests, @truth.origin.source)
  }

  claim if result is some(shown) { shown.sure_tests == reports_along(@plan, @truth) }

  // The lab would take them all, in that order, from the start of the case.
  claim if result is some(shown) { are_all_news(@valley, shown.sure_tests) }

  accused = try @accused
  Solution { truth: @truth, verdict: @verdict(accused), sure_tests: @sure_tests() }
}

fn Mystery.verdict(self, accused: Place) -> Verdict {
  if accused != @truth.origin.source { return :wrong }
  rivals = sources_after(@valley, @reports).filter(place => place != accused)
  if rivals.is_empty() { :proved } else { :lucky(rivals) }
}

fn Mystery.sure_tests(self) -> List<Report> {
  var step = @plan, reports = List<Report>()
  spec var left = stories(@valley)
  while step is :test(sample, if_positive, if_clean) {
    invariant reports.size <= @par and explains_reports(@truth, reports)

    // What's left of the plan wins against each story that the reports so far leave.
    invariant every story: Outbreak {
      if is_possible(@valley, reports, story) { wins(step, @valley, story, @par - reports.size) }
    }

    // Those stories disagree about the next sample, so its result can't be known.
    invariant wastes_no_test(step, left) and are_all_news(@valley, reports)
    invariant every story in left { is_possible(@valley, reports, story) }

    is_positive = @truth.is_positive(sample)
    spec left = if is_positive {
      left.filter(story => story.is_positive(sample))
    } else {
      left.filter(story => not story.is_positive(sample))
    }

    reports.push(Report { sample, is_positive })
    step = if is_positive { if_positive } else { if_clean }
  }

  reports
}

// These two cases differ in nothing but their hidden outbreaks.
pub spec fn are_twins(a: Mystery, b: Mystery) -> Bool {
  a.valley == b.valley
    and a.allowance == b.allowance
    and a.par == b.par
    and a.plan == b.plan
    and a.reports == b.reports
    and a.accused == b.accused
}

// A valley is accepted with each of its stories as the truth, or with none. So the generator's
// retries favor no vineyard, and neither the par nor the plan can hint at the source.
pub proof fn truth_does_not_shape_case(valley: Valley, a: Outbreak, b: Outbreak, allowance: Tests) {
  require is_story(valley, a) and is_story(valley, b)
  claim match (Mystery.of(valley, a.origin, allowance), Mystery.of(valley, b.origin, allowance)) {
    (some(first), some(second)) => are_twins(first, second)
    (none, none) => true
    else => false
  }
}

// Until the accusation, only a lab report can tell twins apart.
pub proof fn twins_answer_alike(a: Mystery, b: Mystery, sample: Sample) {
  require are_twins(a, b) and a.accused is none
  claim a.tests_left() == b.tests_left()
    and a.refusal(sample) == b.refusal(sample)
    and a.report_on(sample) == b.report_on(sample)
    and a.solution() == b.solution()
}

// The true start is never struck out, whatever has been ringed and tested.
pub proof fn true_start_stands(game: Mystery, notes: Notebook) {
  claim not notes.struck_rings(game.valley, game.reports)
    .has(Sample { place: game.truth.origin.source, week: game.truth.origin.week })
}
