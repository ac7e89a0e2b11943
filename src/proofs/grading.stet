// The solver's claims are about a list of stories, and the grades are about reports.
part of grading

spec fn lists_what_fits(valley: Valley, reports: [Report], stories: [Outbreak]) -> Bool {
  every story: Outbreak { stories.has(story) == is_possible(valley, reports, story) }
}

proof fn list_stands_for_reports(
  valley: Valley,
  reports: [Report],
  stories: [Outbreak],
  tests: Int,
) {
  require lists_what_fits(valley, reports, stories)
  claim can_happen(valley, reports) == (stories.size > 0)
  claim has_sure_way(valley, reports, tests) == can_win(valley, stories, tests)
  claim is_settled(valley, reports) == (stories.size > 0 and has_one_source(stories))

  if stories.size > 0 {
    // The one source that settles the case is the first story's.
    prove if has_one_source(stories) { leaves_only(valley, reports, stories[0].origin.source) }
  }
}

proof fn safe_keeps_a_win(
  valley: Valley,
  reports: [Report],
  stories: [Outbreak],
  tests: Int,
  sample: Sample,
) {
  require lists_what_fits(valley, reports, stories)
  claim has_two_results(valley, reports, sample) == could_go_either_way(stories, sample)
  claim is_safe(valley, reports, tests, sample) == keeps_a_win(valley, stories, tests, sample)

  list_stands_for_reports(
    valley,
    with_report(reports, sample, true),
    stories.filter(story => story.is_positive(sample)),
    tests - 1,
  )
  list_stands_for_reports(
    valley,
    with_report(reports, sample, false),
    stories.filter(story => not story.is_positive(sample)),
    tests - 1,
  )
}

proof fn one_source_settles_it(valley: Valley, reports: [Report], places: [Place]) {
  require every place: Place { places.has(place) == could_be_source(valley, reports, place) }
  require every place in places { places.count_of(place) == 1 }
  claim (places.size == 1) == is_settled(valley, reports)

  if places.size == 1 { prove leaves_only(valley, reports, places[0]) }
}

proof fn fewer_reports_can_happen(valley: Valley, reports: [Report], count: Int) {
  require 0 <= count <= reports.size
  claim if can_happen(valley, reports) { can_happen(valley, reports[..count]) }
}
