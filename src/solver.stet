// Finds a way to name the source for certain. It sees only what the player does.
import ./evidence { Report, count_sources, has_source, sources_of }
import ./outbreak { Outbreak, had_blight_by }
import ./valley { Place, Sample, Valley, max_vineyards }

part proofs/solver

// A plan tests a sample and goes on by its result, until it can accuse someone.
pub type Plan = accuse(Place) | test(Sample, if_positive: Plan, if_clean: Plan)

// The spec sets no number. Cases allow up to 4.
pub type Tests = Int where 0 <= it <= 9

// Following the plan names the story's source, after at most this many tests of real samples.
pub spec fn wins(plan: Plan, valley: Valley, story: Outbreak, tests: Int) -> Bool {
  match plan {
    :accuse(place) => place == story.origin.source
    :test(sample, if_positive, if_clean) => tests > 0
      and valley.has_sample(sample)
      and if story.is_positive(sample) {
        wins(if_positive, valley, story, tests - 1)
      } else {
        wins(if_clean, valley, story, tests - 1)
      }
  }
}

// Some plan names the source within this many tests, whichever of the stories is true.
pub spec fn can_win(valley: Valley, stories: [Outbreak], tests: Int) -> Bool {
  any plan: Plan {
    every story in stories { wins(plan, valley, story, tests) }
  }
}

pub spec fn could_go_either_way(stories: [Outbreak], sample: Sample) -> Bool {
  stories.any(story => story.is_positive(sample))
    and stories.any(story => not story.is_positive(sample))
}

// Testing this sample tells the player something, and leaves a way to win after either result.
pub spec fn keeps_a_win(valley: Valley, stories: [Outbreak], tests: Int, sample: Sample) -> Bool {
  tests > 0
    and valley.has_sample(sample)
    and could_go_either_way(stories, sample)
    and can_win(valley, stories.filter(story => story.is_positive(sample)), tests - 1)
    and can_win(valley, stories.filter(story => not story.is_positive(sample)), tests - 1)
}

// It's in a higher row, or in an earlier week of the same one.
pub spec fn comes_before(a: Sample, b: Sample) -> Bool {
  a.place < b.place or (a.place == b.place and a.week < b.week)
}

pub spec fn has_one_source(stories: [Outbreak]) -> Bool {
  every a in stories {
    every b in stories { a.origin.source == b.origin.source }
  }
}

// Each test could go either way, among the stories that the tests before it leave.
pub spec fn wastes_no_test(plan: Plan, stories: [Outbreak]) -> Bool {
  :test(sample, if_positive, if_clean) = plan else return true
  stories.any(story => story.is_positive(sample))
    and stories.any(story => not story.is_positive(sample))
    and wastes_no_test(if_positive, stories.filter(story => story.is_positive(sample)))
    and wastes_no_test(if_clean, stories.filter(story => not story.is_positive(sample)))
}

// The reports that come back to someone who follows the plan, if this story is the true one.
pub spec fn reports_along(plan: Plan, story: Outbreak) -> [Report] {
  :test(sample, if_positive, if_clean) = plan else return []
  is_positive = had_blight_by(story, sample.place, sample.week)
  [Report { sample, is_positive }]
    + reports_along(if is_positive { if_positive } else { if_clean }, story)
}

// Returns a plan that wins whichever of the stories is true, or none if that takes more tests.
pub fn solve(valley: Valley, stories: [Outbreak], tests: Tests) -> Plan? {
  claim if result is some(plan) {
    every story in stories { wins(plan, valley, story, tests) }
  }

  claim if result is some(plan) { wastes_no_test(plan, stories) }

  // It never misses a plan.
  claim if result is none and stories.size > 0 { not can_win(valley, stories, tests) }

  // It tests only if it has to, and begins with the first sample that will do.
  claim if result is some(plan) { (plan is :accuse(_)) == has_one_source(stories) }
  claim if result is some(:test(first, _, _)) {
    keeps_a_win(valley, stories, tests, first) and every sample: Sample {
      if keeps_a_win(valley, stories, tests, sample) { not comes_before(sample, first) }
    }
  }

  source = (try stories.first()).origin.source
  if stories.all(story => story.origin.source == source) { return :accuse(source) }

  // Each test has two results, so it can at best halve the possible sources.
  proof what_a_win_takes(valley, stories, tests)
  if tests == 0 or sources_of(stories).size > 1 << tests { return none }

  samples = telling_samples(valley, stories)
  proof telling_samples_suffice(valley, stories, tests)
  for at, sample in samples {
    invariant every tried in samples[..at] { not keeps_a_win(valley, stories, tests, tried) }

    if_positive =
      solve(valley, stories.filter(story => story.is_positive(sample)), tests - 1) else continue
    if_clean =
      solve(valley, stories.filter(story => not story.is_positive(sample)), tests - 1) else continue
    prove every other in samples {
      if comes_before(other, sample) { samples[..at].has(other) }
    }

    prove every other: Sample {
      if is_telling(valley, stories, other) and comes_before(other, sample) {
        not keeps_a_win(valley, stories, tests, other)
      }
    }

    proof first_telling_is_first(valley, stories, tests, sample)
    return :test(sample, if_positive, if_clean)
  }

  none
}

spec fn count_positives(stories: [Outbreak], place: Place, week: Int) -> Int {
  stories.count(story => had_blight_by(story, place, week))
}

spec fn is_telling(valley: Valley, stories: [Outbreak], sample: Sample) -> Bool {
  valley.has_sample(sample)
    and count_positives(stories, sample.place, sample.week - 1)
      < count_positives(stories, sample.place, sample.week)
      < stories.size
}

// The samples on which the stories disagree. Blight never clears, so a sample that's positive in as
// many stories as the previous week's tells nothing more, and is left out.
fn telling_samples(valley: Valley, stories: [Outbreak]) -> List<Sample> {
  claim every sample in result { valley.has_sample(sample) }
  claim every sample in result {
    0 < stories.count(story => story.is_positive(sample)) < stories.size
  }

  claim every sample: Sample {
    if is_telling(valley, stories, sample) { result.has(sample) }
  }

  claim is_in_order(result)

  var samples = List<Sample>()
  for place in 0..valley.vineyards.size {
    var previous = 0
    for week in 1..valley.rules.weeks + 1 {
      invariant previous == count_positives(stories, place, week - 1)
      invariant is_in_order(samples)
        and every sample in samples { (sample.place, sample.week) < (place, week) }
      invariant every sample: Sample {
        if is_telling(valley, stories, sample) and (sample.place, sample.week) < (place, week) {
          samples.has(sample)
        }
      }

      sample = Sample { place, week }
      positives = stories.count(story => story.is_positive(sample))
      if previous < positives < stories.size { samples.push(sample) }
      previous = positives
    }
  }

  samples
}

spec fn is_in_order(samples: [Sample]) -> Bool {
  every later in 0..samples.size {
    every earlier in 0..later { comes_before(samples[earlier], samples[later]) }
  }
}

// Returns the plan that has the fewest tests in its worst case, and that number.
pub fn shortest_plan(valley: Valley, stories: [Outbreak], allowance: Tests) -> (Plan, Tests)? {
  claim if result is some((plan, tests)) {
    tests <= allowance and every story in stories { wins(plan, valley, story, tests) }
  }

  claim if result is some((plan, _)) { wastes_no_test(plan, stories) }

  for tests in 0..allowance + 1 {
    if solve(valley, stories, tests) is some(plan) { return (plan, tests) }
  }

  none
}
