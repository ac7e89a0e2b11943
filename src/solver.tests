import ./evidence { stories }
import ./fixtures { small_valley }
import ./outbreak { Origin, spread }

test "three possible sources take two tests" {
  valley = small_valley()
  expect solve(valley, stories(valley), 1) is none
  (plan, tests) = shortest_plan(valley, stories(valley), 4) else panic("it has no plan")
  expect tests == 2
  expect plan == :test(
    Sample { place: 0, week: 1 },
    :accuse(0),
    :test(Sample { place: 1, week: 1 }, :accuse(1), :accuse(2)),
  )
}

test "one possible source takes no test, however many stories begin there" {
  valley = small_valley()
  both = [1, 2].map(week => spread(valley.loans, Origin { source: 2, week }))
  expect shortest_plan(valley, both, 3) == (:accuse(2), 0)
}

test "two sources that leave the same samples can't be told apart" {
  valley = small_valley()
  from_ash = Outbreak {
    origin: Origin { source: 0, week: 1 },
    caught_on: [7, 7, none, none, none, none, none, none],
  }

  from_birch = Outbreak { ..from_ash, origin: Origin { source: 1, week: 1 } }
  expect shortest_plan(valley, [from_ash, from_birch], 9) is none
}

test "there's no plan if no story fits" { expect solve(small_valley(), [], 3) is none }

// This tries every sample, with none of the solver's shortcuts.
fn can_be_solved(valley: Valley, candidates: [Outbreak], tests: Int) -> Bool {
  if candidates.all(story => story.origin.source == candidates[0].origin.source) { return true }
  if tests == 0 { return false }
  for place in 0..valley.vineyards.size {
    for week in 1..=valley.rules.weeks {
      sample = Sample { place, week }
      if can_be_solved(valley, candidates.filter(story => story.is_positive(sample)), tests - 1)
          and can_be_solved(
            valley,
            candidates.filter(story => not story.is_positive(sample)),
            tests - 1,
          ) {
        return true
      }
    }
  }

  false
}

type Start { source: Int, week: Int } where 0 <= source < 4 and 1 <= week <= 4

test "the shortcuts lose no plan" (first: Start, more: List<Start>) {
  valley = small_valley()
  candidates = ([first] + more.first_items(6)).map(start => {
    spread(valley.loans, Origin { source: start.source, week: start.week })
  })

  for tests in 0..=2 {
    expect (solve(valley, candidates, tests) is not none)
      == can_be_solved(valley, candidates, tests)
  }
}
