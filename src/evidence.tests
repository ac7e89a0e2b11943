import ./fixtures { small_valley }
import ./generator { generate }

test "the spots leave three possible sources in the small valley" {
  expect sources_of(stories(small_valley())) == [0, 1, 2]
}

test "early spots rule out a story in which the blight came too late" {
  var changed = small_valley()
  changed.vineyards[0].signs = :spots(5)
  expect sources_of(stories(changed)) == [0]
}

test "having no spots rules out an early infection, unless the vines are hardy" {
  var changed = small_valley()
  changed.vineyards[1].signs = :no_spots
  expect sources_of(stories(changed)) == [2]
  changed.vineyards[1].signs = :hardy
  expect sources_of(stories(changed)) == [0, 1, 2]
}

test "a late start and a scrubbed tool each add origins" {
  var changed = small_valley()
  changed.rules.latest_start = 3
  expect allowed_origins(changed).size == 4 * 3
  changed.rules.has_scrubbed_tool = true
  expect allowed_origins(changed).size == 4 * 3 * 2
}

test "a report rules out the stories that disagree with it" {
  reports = [Report { sample: Sample { place: 1, week: 2 }, is_positive: true }]
  expect sources_of(stories(small_valley()).filter(story => fits_reports(story, reports))) == [0, 1]
}

test "reports narrow the bounds of their own vineyard" {
  reports = [
    Report { sample: Sample { place: 0, week: 3 }, is_positive: false },
    Report { sample: Sample { place: 1, week: 2 }, is_positive: true },
  ]
  expect bounds(small_valley(), reports, 0) == Bounds { clean_until: 3, positive_from: 4 }
  expect bounds(small_valley(), reports, 1) == Bounds { clean_until: 0, positive_from: 2 }
  expect bounds(small_valley(), reports, 3) == Bounds { clean_until: 2, positive_from: 8 }
}

test "the bounds say just what the rule for spots does" {
  rules = small_valley().rules
  var all_signs: List<Signs> = [:no_spots, :hardy]
  for week in 1..=7 { all_signs.push(:spots(week)) }
  for signs in all_signs {
    known = bounds_from_signs(rules, signs)
    expect could_show(rules, none, signs) == (known.positive_from > 7)
    for first in 1..=7 {
      expect could_show(rules, first, signs) == (known.clean_until < first <= known.positive_from)
    }
  }
}

test "a story is contradicted just when it doesn't fit the spots or the reports" {
  var game = generate(0, each(1..=6))
  valley = game.valley
  for _ in 0..3 {
    unknown = valley.samples().filter(sample => known_result(valley, game.reports, sample) is none)
    _ = game.send_to_lab(unknown[unknown.size / 2])
    for origin in allowed_origins(valley) {
      story = spread(valley.loans, origin)
      fits = fits_signs(valley, story) and fits_reports(story, game.reports)
      expect (contradiction(valley, game.reports, story) is none) == fits
    }
  }
}
