// What can be deduced from the spots on the vines and from the lab's reports.
import ./outbreak { Origin, Outbreak, had_blight_by, obeys_rules, rules_settle_outbreak, spread }
import ./valley { Place, Rules, Sample, Signs, Tool, Valley, Week, max_vineyards }

pub data Report { sample: Sample, is_positive: Bool }

// What the evidence about one vineyard says of its samples. They're clean up to `clean_until`, and
// positive from `positive_from` on. Either may lie outside the season.
pub data Bounds { clean_until: Int, positive_from: Int }

pub fn bounds_from_signs(rules: Rules, signs: Signs) -> Bounds {
  match signs {
    :spots(week) => Bounds {
      clean_until: week - rules.max_delay - 1,
      positive_from: week - rules.min_delay,
    }
    :no_spots => Bounds {
      clean_until: rules.weeks - rules.max_delay,
      positive_from: rules.weeks + 1,
    }
    :hardy => Bounds { clean_until: 0, positive_from: rules.weeks + 1 }
  }
}

// Blight never clears, so a report also settles the samples on one side of it.
pub fn bounds(valley: Valley, reports: [Report], place: Place) -> Bounds {
  var known = bounds_from_signs(valley.rules, valley.vineyards[place].signs)
  for report in reports {
    if report.sample.place != place { continue }
    if report.is_positive {
      known.positive_from = min(known.positive_from, report.sample.week)
    } else {
      known.clean_until = max(known.clean_until, report.sample.week)
    }
  }

  known
}

// Returns whether the sample is positive, or none if the vineyard's own evidence doesn't say.
pub fn known_result(valley: Valley, reports: [Report], sample: Sample) -> Bool? {
  // A sample is never called clean or blighted while some possible outbreak has it the other way.
  claim if result is some(is_positive) and valley.has_sample(sample) {
    every outbreak: Outbreak {
      if is_possible(valley, reports, outbreak) {
        is_positive == had_blight_by(outbreak, sample.place, sample.week)
      }
    }
  }

  known = bounds(valley, reports, sample.place)
  if sample.week >= known.positive_from {
    true
  } else if sample.week <= known.clean_until {
    false
  } else {
    none
  }
}

// Returns a known result that this story gets wrong.
pub fn contradiction(valley: Valley, reports: [Report], story: Outbreak) -> Report? {
  // An outbreak that's still possible, such as the true one, is never ruled out.
  claim if is_possible(valley, reports, story) { result is none }

  for sample in valley.samples() {
    is_positive = known_result(valley, reports, sample) else continue
    if story.is_positive(sample) != is_positive { return Report { sample, is_positive } }
  }

  none
}

// The tools that could have been the scrubbed one, if the blight began at this sample.
pub fn fitting_tools(valley: Valley, reports: [Report], start: Sample) -> List<Tool> {
  if not valley.rules.has_scrubbed_tool or start.week > valley.rules.latest_start { return [] }
  valley.rules.tools.filter(tool => {
    origin = Origin { source: start.place, week: start.week, scrubbed: tool }
    contradiction(valley, reports, spread(valley.loans, origin)) is none
  })
}

pub fn first_positive_week(outbreak: Outbreak, place: Place) -> Week? {
  claim every week: Week {
    outbreak.is_positive(Sample { place, week }) == (result is some(first) and first <= week)
  }

  day = try outbreak.caught_on[place]
  day.ceil_div(7) + 1
}

pub spec fn is_first_positive(outbreak: Outbreak, place: Place, week: Int) -> Bool {
  had_blight_by(outbreak, place, week) and not had_blight_by(outbreak, place, week - 1)
}

// The rule for spots, as the rules page words it. It calls none of the code that it judges, so keep
// it apart from `could_show` and `bounds_from_signs`.
pub spec fn explains_signs(rules: Rules, outbreak: Outbreak, place: Place, signs: Signs) -> Bool {
  match signs {
    :spots(week) => any first in week - rules.max_delay..=week - rules.min_delay {
      is_first_positive(outbreak, place, first)
    }
    // Either it stayed clean, or the season could have ended first.
    :no_spots => every first in 1..=rules.weeks - rules.max_delay {
      not is_first_positive(outbreak, place, first)
    }
    :hardy => true
  }
}

pub spec fn obeys_delay(valley: Valley, outbreak: Outbreak) -> Bool {
  every place in 0..valley.vineyards.size {
    explains_signs(valley.rules, outbreak, place, valley.vineyards[place].signs)
  }
}

// Returns whether a vineyard that first tested positive in that week could have shown these signs.
pub fn could_show(rules: Rules, first_positive: Week?, signs: Signs) -> Bool {
  match signs {
    :spots(week) =>
      first_positive is some(first) and rules.min_delay <= week - first <= rules.max_delay
    :no_spots => if first_positive is some(first) {
      first + rules.max_delay > rules.weeks
    } else {
      true
    }
    :hardy => true
  }
}

pub fn fits_signs(valley: Valley, outbreak: Outbreak) -> Bool {
  claim result == obeys_delay(valley, outbreak)

  every place in 0..valley.vineyards.size {
    could_show(valley.rules, first_positive_week(outbreak, place), valley.vineyards[place].signs)
  }
}

pub spec fn explains_reports(outbreak: Outbreak, reports: [Report]) -> Bool {
  every report in reports {
    report.is_positive == had_blight_by(outbreak, report.sample.place, report.sample.week)
  }
}

pub fn fits_reports(outbreak: Outbreak, reports: [Report]) -> Bool {
  claim result == explains_reports(outbreak, reports)

  reports.all(report => outbreak.is_positive(report.sample) == report.is_positive)
}

// The origins that the rules on the screen leave open.
pub spec fn is_allowed(valley: Valley, origin: Origin) -> Bool {
  origin.source < valley.vineyards.size
    and origin.week <= valley.rules.latest_start
    and match origin.scrubbed {
      some(tool) => valley.rules.has_scrubbed_tool and valley.rules.tools.has(tool)
      none => not valley.rules.has_scrubbed_tool
    }
}

pub fn scrubbed_choices(rules: Rules) -> List<Tool?> {
  if not rules.has_scrubbed_tool { return [none] }
  rules.tools.map(tool => some(tool))
}

pub fn allowed_origins(valley: Valley) -> List<Origin> {
  claim every origin: Origin { result.has(origin) == is_allowed(valley, origin) }

  var origins = List<Origin>()
  choices = scrubbed_choices(valley.rules)
  for at, scrubbed in choices {
    invariant every origin: Origin {
      origins.has(origin) == (is_allowed(valley, origin) and choices[..at].has(origin.scrubbed))
    }

    origins.append(origins_with(valley, scrubbed))
  }

  origins
}

fn origins_with(valley: Valley, scrubbed: Tool?) -> List<Origin> {
  claim every origin: Origin {
    result.has(origin)
      == (origin.scrubbed == scrubbed
        and origin.source < valley.vineyards.size
        and origin.week <= valley.rules.latest_start)
  }

  var origins = List<Origin>()
  for source in 0..valley.vineyards.size {
    for week in 1..valley.rules.latest_start + 1 {
      invariant every origin: Origin {
        origins.has(origin)
          == (origin.scrubbed == scrubbed
            and (origin.source, origin.week) < (source, week)
            and origin.week <= valley.rules.latest_start)
      }

      origins.push(Origin { source, week, scrubbed })
    }
  }

  origins
}

// A *story* is an outbreak that the player can't rule out before the first test.
pub spec fn is_story(valley: Valley, outbreak: Outbreak) -> Bool {
  is_allowed(valley, outbreak.origin)
    and obeys_rules(outbreak, valley.loans)
    and obeys_delay(valley, outbreak)
}

pub fn stories(valley: Valley) -> List<Outbreak> {
  claim every outbreak: Outbreak { result.has(outbreak) == is_story(valley, outbreak) }

  prove every outbreak: Outbreak {
    if obeys_rules(outbreak, valley.loans) { outbreak == spread(valley.loans, outbreak.origin) }
  } by {
    rules_settle_outbreak(outbreak, spread(valley.loans, outbreak.origin), valley.loans)
  }

  allowed_origins(valley)
    .map(origin => spread(valley.loans, origin))
    .filter(story => fits_signs(valley, story))
}

// A story that the lab's reports haven't ruled out either.
pub spec fn is_possible(valley: Valley, reports: [Report], outbreak: Outbreak) -> Bool {
  is_story(valley, outbreak) and explains_reports(outbreak, reports)
}

pub spec fn could_be_source(valley: Valley, reports: [Report], place: Place) -> Bool {
  any outbreak: Outbreak {
    is_possible(valley, reports, outbreak) and outbreak.origin.source == place
  }
}

pub spec fn could_be_start(valley: Valley, reports: [Report], sample: Sample) -> Bool {
  any outbreak: Outbreak {
    is_possible(valley, reports, outbreak)
      and outbreak.origin.source == sample.place
      and outbreak.origin.week == sample.week
  }
}

pub spec fn source_count(valley: Valley, reports: [Report]) -> Int {
  range_list(0, max_vineyards).count(place => could_be_source(valley, reports, place))
}

// The spots and these reports leave this vineyard as the source, and no other.
pub spec fn leaves_only(valley: Valley, reports: [Report], source: Place) -> Bool {
  every place: Place { could_be_source(valley, reports, place) == (place == source) }
}

pub spec fn has_source(candidates: [Outbreak], place: Int) -> Bool {
  any story in candidates { story.origin.source == place }
}

pub spec fn count_sources(candidates: [Outbreak]) -> Int {
  range_list(0, max_vineyards).count(place => has_source(candidates, place))
}

// The vineyards in which one of these stories begins.
pub fn sources_of(candidates: [Outbreak]) -> List<Place> {
  claim every place: Place {
    result.has(place) == any story in candidates { story.origin.source == place }
  }

  claim every place in result { result.count_of(place) == 1 }
  claim result.size == count_sources(candidates)

  var places = List<Place>()
  for story in candidates {
    invariant places.size == range_list(0, max_vineyards).count(place => places.has(place))

    spec before = places
    places.push_unique(story.origin.source)
    proof count_differs_at(
      range_list(0, max_vineyards),
      story.origin.source,
      place => before.has(place),
      place => places.has(place),
    )
  }

  places
}

// The outbreaks that fit the spots and these reports.
pub fn stories_after(valley: Valley, reports: [Report]) -> List<Outbreak> {
  claim every outbreak: Outbreak {
    result.has(outbreak) == is_possible(valley, reports, outbreak)
  }

  stories(valley).filter(story => fits_reports(story, reports))
}

// The samples at which one of those begins.
pub fn starts_after(valley: Valley, reports: [Report]) -> List<Sample> {
  claim every sample: Sample {
    result.has(sample) == could_be_start(valley, reports, sample)
  }

  claim every sample in result { result.count_of(sample) == 1 }

  var starts = List<Sample>()
  possible = stories_after(valley, reports)
  for at, story in possible {
    invariant every sample: Sample {
      starts.has(sample) == any earlier in possible[..at] { earlier.origin.start() == sample }
    }

    starts.push_unique(story.origin.start())
  }

  starts
}

// The vineyards that the spots and these reports haven't cleared.
pub fn sources_after(valley: Valley, reports: [Report]) -> List<Place> {
  claim every place: Place { result.has(place) == could_be_source(valley, reports, place) }
  claim every place in result { result.count_of(place) == 1 }
  claim result.size == source_count(valley, reports)

  sources_of(stories_after(valley, reports))
}
