// Why the solver's shortcuts lose no plan.
part of solver

// With several sources, a win begins with a test that keeps it, and can at best halve them with
// each.
proof fn what_a_win_takes(valley: Valley, stories: [Outbreak], tests: Tests) {
  require not has_one_source(stories)
  claim if can_win(valley, stories, tests) {
    count_sources(stories) <= 1 << tests
      and any sample: Sample { keeps_a_win(valley, stories, tests, sample) }
  }

  prove every plan: Plan {
    if every story in stories { wins(plan, valley, story, tests) } {
      count_sources(stories) <= 1 << tests
        and any sample: Sample { keeps_a_win(valley, stories, tests, sample) }
    }
  } by {
    tests_at_best_halve(plan, valley, stories, tests)
    some_test_keeps_the_win(plan, valley, stories, tests)
  }
}

proof fn tests_at_best_halve(plan: Plan, valley: Valley, stories: [Outbreak], tests: Tests) {
  require every story in stories { wins(plan, valley, story, tests) }
  claim count_sources(stories) <= 1 << tests

  places = range_list(0, max_vineyards)
  match plan {
    :test(sample, if_positive, if_clean) if tests > 0 => {
      positive = stories.filter(story => story.is_positive(sample))
      clean = stories.filter(story => not story.is_positive(sample))
      tests_at_best_halve(if_positive, valley, positive, tests - 1)
      tests_at_best_halve(if_clean, valley, clean, tests - 1)
      count_of_either(
        places,
        place => has_source(stories, place),
        place => has_source(positive, place),
        place => has_source(clean, place),
      )
    }
    :test(_, _, _) => count_range(places, place => has_source(stories, place))
    :accuse(accused) => {
      count_differs_at(places, accused, place => has_source(stories, place), _ => false)
    }
  }
}

proof fn count_of_either(
  xs: [Int],
  whole: fn(Int) -> Bool,
  f: fn(Int) -> Bool,
  g: fn(Int) -> Bool,
) {
  require every x in xs {
    if whole(x) { f(x) or g(x) }
  }

  claim xs.count(whole) <= xs.count(f) + xs.count(g)
}

// A plan's first test is one, unless it can go only one way. Then the rest of the plan has one.
proof fn some_test_keeps_the_win(plan: Plan, valley: Valley, stories: [Outbreak], tests: Int) {
  require not has_one_source(stories)
    and every story in stories { wins(plan, valley, story, tests) }
  claim any sample: Sample { keeps_a_win(valley, stories, tests, sample) }

  :test(sample, if_positive, if_clean) = plan else return
  if could_go_either_way(stories, sample) {
    prove every story in stories.filter(story => story.is_positive(sample)) {
      wins(if_positive, valley, story, tests - 1)
    }

    prove every story in stories.filter(story => not story.is_positive(sample)) {
      wins(if_clean, valley, story, tests - 1)
    }
  } else {
    // Every story takes the same branch, which wins with a test to spare.
    rest = if stories[0].is_positive(sample) { if_positive } else { if_clean }
    prove every story in stories { wins(rest, valley, story, tests) } by {
      spare_test_is_harmless(rest, valley, story, tests - 1)
    }

    some_test_keeps_the_win(rest, valley, stories, tests)
  }
}

proof fn spare_test_is_harmless(plan: Plan, valley: Valley, story: Outbreak, tests: Int) {
  require wins(plan, valley, story, tests)
  claim wins(plan, valley, story, tests + 1)
}

// If a sample keeps a win, so does a telling one that comes no later.
proof fn telling_samples_suffice(valley: Valley, stories: [Outbreak], tests: Int) {
  claim every sample: Sample {
    if keeps_a_win(valley, stories, tests, sample) { has_stand_in(valley, stories, tests, sample) }
  }

  prove every sample: Sample {
    if keeps_a_win(valley, stories, tests, sample) { has_stand_in(valley, stories, tests, sample) }
  } by {
    find_stand_in(valley, stories, tests, sample)
  }
}

proof fn first_telling_is_first(valley: Valley, stories: [Outbreak], tests: Int, first: Sample) {
  require every sample: Sample {
    if is_telling(valley, stories, sample) and comes_before(sample, first) {
      not keeps_a_win(valley, stories, tests, sample)
    }
  }

  claim every sample: Sample {
    if keeps_a_win(valley, stories, tests, sample) { not comes_before(sample, first) }
  }

  prove every sample: Sample {
    if keeps_a_win(valley, stories, tests, sample) { not comes_before(sample, first) }
  } by {
    find_stand_in(valley, stories, tests, sample)
  }
}

spec fn has_stand_in(valley: Valley, stories: [Outbreak], tests: Int, sample: Sample) -> Bool {
  any other: Sample {
    is_telling(valley, stories, other)
      and keeps_a_win(valley, stories, tests, other)
      and not comes_before(sample, other)
  }
}

// By induction on the week: a sample that isn't telling divides the stories as the one before does.
proof fn find_stand_in(valley: Valley, stories: [Outbreak], tests: Int, sample: Sample) {
  require keeps_a_win(valley, stories, tests, sample)
  claim has_stand_in(valley, stories, tests, sample)
  decreases sample.week

  if is_telling(valley, stories, sample) { return }
  blight_never_clears(stories, sample.place, sample.week)
  prove every story in stories {
    had_blight_by(story, sample.place, sample.week - 1) == story.is_positive(sample)
  }

  earlier = Sample { place: sample.place, week: sample.week - 1 }
  find_stand_in(valley, stories, tests, earlier)
}

proof fn blight_never_clears(stories: [Outbreak], place: Place, week: Int) {
  claim count_positives(stories, place, week - 1) <= count_positives(stories, place, week)
  claim if count_positives(stories, place, week - 1) == count_positives(stories, place, week) {
    every story in stories {
      had_blight_by(story, place, week - 1) == had_blight_by(story, place, week)
    }
  }
}
