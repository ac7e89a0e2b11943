import ./fixtures { small_case, small_valley }

fn at(place: Place, week: valley.Week) -> Sample { Sample { place, week } }

test "a case that would need a guess isn't made" {
  expect Mystery.of(small_valley(), Origin { source: 1, week: 1 }, 1) is none
}

test "nor is one whose outbreak breaks the rules or doesn't fit the spots" {
  expect Mystery.of(small_valley(), Origin { source: 3, week: 1 }, 2) is none
  expect Mystery.of(small_valley(), Origin { source: 2, week: 2 }, 2) is none
}

test "the lab reports on the sample that it's sent, until the tests run out" {
  var game = small_case()
  expect not game.send_to_lab(at(0, 3)).is_positive
  expect game.send_to_lab(at(1, 2)).is_positive
  expect game.send_to_lab(at(1, 1)) fails :no_tests_left
}

test "a refused sample costs no test" {
  var game = small_case()
  _ = game.send_to_lab(at(0, 3))
  expect game.send_to_lab(at(0, 3)) fails :already_tested
  expect game.send_to_lab(at(0, each(2, 4, 6))) fails :already_known
  expect game.send_to_lab(at(4, 3)) fails :no_such_sample
  expect game.send_to_lab(at(0, 8)) fails :no_such_sample
  game.accuse(0)
  expect game.send_to_lab(at(1, 1)) fails :case_closed
  expect game.tests_left() == 1
}

fn verdict_after(samples: [Sample], accused: Place) -> Verdict? {
  var game = small_case()
  for sample in samples { _ = game.send_to_lab(sample) }
  game.accuse(accused)
  game.solution()?.verdict
}

test "the verdict tells a proof from a guess" {
  expect verdict_after([at(1, 1)], 1) == :proved
  expect verdict_after([at(0, 1)], 1) == :lucky([2])
  expect verdict_after([], 1) == :lucky([0, 2])
  expect verdict_after([at(1, 1)], 2) == :wrong
}

test "the solution is held back until the accusation, and has the tests that were needed" {
  var game = small_case()
  expect game.solution() is none
  game.accuse(0)
  expect game.solution()?.sure_tests == [
    Report { sample: at(0, 1), is_positive: false },
    Report { sample: at(1, 1), is_positive: true },
  ]
}
