// Finds a way to name the source for certain. It sees only what the player does.
import ./evidence { Report, suspects }
import ./outbreak { Outbreak, had_blight_by }
import ./valley { Place, Sample, Valley }

// A plan tests a sample and goes on by its result, until it can accuse someone.
pub type Plan = accuse(Place) | test(Sample, if_positive: Plan, if_clean: Plan)

// The spec sets no number. Cases allow up to 4.
pub type Tests = Int where 0 <= it <= 9

// Following the plan names the story's source, after at most this many tests of real samples.
pub spec fn wins(plan: Plan, valley: Valley, story: Outbreak, tests: Int) -> Bool {
  match plan {
    :accuse(place) => place == story.origin.source
    :test(sample, if_positive, if_clean) => tests > 0
      and valley.has_sample(sample)
      and if story.is_positive(sample) {
        wins(if_positive, valley, story, tests - 1)
      } else {
        wins(if_clean, valley, story, tests - 1)
      }
  }
}

// Each test could go either way, among the stories that the tests before it leave.
pub spec fn wastes_no_test(plan: Plan, stories: [Outbreak]) -> Bool {
  :test(sample, if_positive, if_clean) = plan else return true
  stories.any(story => story.is_positive(sample))
    and stories.any(story => not story.is_positive(sample))
    and wastes_no_test(if_positive, stories.filter(story => story.is_positive(sample)))
    and wastes_no_test(if_clean, stories.filter(story => not story.is_positive(sample)))
}

// The reports that come back to someone who follows the plan, if this story is the true one.
pub spec fn reports_along(plan: Plan, story: Outbreak) -> [Report] {
  :test(sample, if_positive, if_clean) = plan else return []
  is_positive = had_blight_by(story, sample.place, sample.week)
  [Report { sample, is_positive }]
    + reports_along(if is_positive { if_positive } else { if_clean }, story)
}

// Returns a plan that wins whichever of the stories is true, or none if that takes more tests.
pub fn solve(valley: Valley, stories: [Outbreak], tests: Tests) -> Plan? {
  claim if result is some(plan) {
    every story in stories { wins(plan, valley, story, tests) }
  }

  claim if result is some(plan) { wastes_no_test(plan, stories) }

  source = (try stories.first()).origin.source
  if stories.all(story => story.origin.source == source) { return :accuse(source) }

  // Each test has two results, so it can at best halve the suspects.
  if tests == 0 or suspects(stories).size > 1 << tests { return none }

  for sample in telling_samples(valley, stories) {
    if_positive =
      solve(valley, stories.filter(story => story.is_positive(sample)), tests - 1) else continue
    if_clean =
      solve(valley, stories.filter(story => not story.is_positive(sample)), tests - 1) else continue
    return :test(sample, if_positive, if_clean)
  }

  none
}

// The samples on which the stories disagree. Blight never clears, so a sample that's positive in as
// many stories as the previous week's tells nothing more, and is left out.
fn telling_samples(valley: Valley, stories: [Outbreak]) -> List<Sample> {
  claim every sample in result { valley.has_sample(sample) }
  claim every sample in result {
    0 < stories.count(story => story.is_positive(sample)) < stories.size
  }

  var samples = List<Sample>()
  for place in 0..valley.vineyards.size {
    var previous = 0
    for week in 1..valley.rules.weeks + 1 {
      sample = Sample { place, week }
      positives = stories.count(story => story.is_positive(sample))
      if previous < positives < stories.size { samples.push(sample) }
      previous = positives
    }
  }

  samples
}

// Returns the plan that has the fewest tests in its worst case, and that number.
pub fn shortest_plan(valley: Valley, stories: [Outbreak], allowance: Tests) -> (Plan, Tests)? {
  claim if result is some((plan, tests)) {
    tests <= allowance and every story in stories { wins(plan, valley, story, tests) }
  }

  claim if result is some((plan, _)) { wastes_no_test(plan, stories) }

  for tests in 0..allowance + 1 {
    if solve(valley, stories, tests) is some(plan) { return (plan, tests) }
  }

  none
}
