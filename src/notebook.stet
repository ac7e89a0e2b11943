// The player's own marks. They have no effect on the case.
import ./evidence {
  Report, could_be_source, could_be_start, count_sources, has_source, is_possible, source_count,
  starts_after, stories_after, suspects,
}
import ./outbreak { Origin, Outbreak, had_blight_by }
import ./valley { Place, Sample, Tool, Valley, max_vineyards }

pub type Mark = unmarked | suspect | cleared

// A ring goes round a sample, as a note that the blight may have begun there and then.
pub data Notebook {
  marks: [Mark; max_vineyards] = [:unmarked; max_vineyards],
  rings: List<Sample> = [],
}

pub fn Notebook.cycle_mark(edit self, place: Place) {
  @marks[place] = match @marks[place] {
    :unmarked => :suspect
    :suspect => :cleared
    :cleared => :unmarked
  }
}

pub fn Notebook.toggle_ring(edit self, sample: Sample) {
  if @rings.has(sample) { @rings.retain(ring => ring != sample) } else { @rings.push(sample) }
}

pub fn Notebook.add_rings(edit self, samples: [Sample]) {
  claim every sample: Sample {
    @rings.has(sample) == ((old @rings).has(sample) or samples.has(sample))
  }

  claim @marks == old @marks

  for sample in samples { @rings.push_unique(sample) }
}

// The rings at which no outbreak that fits begins.
pub fn Notebook.struck_rings(self, valley: Valley, reports: [Report]) -> List<Sample> {
  claim every sample: Sample {
    result.has(sample) == (@rings.has(sample) and not could_be_start(valley, reports, sample))
  }

  starts = starts_after(valley, reports)
  @rings.filter(ring => not starts.has(ring))
}

// How many of the player's candidates each result of a test would leave. A good test halves them.
pub data Forecast { is_of_rings: Bool, if_positive: Size, if_clean: Size }

// A ring stands unless it's struck out.
spec fn has_standing_ring(notes: Notebook, valley: Valley, reports: [Report]) -> Bool {
  any ring in notes.rings { could_be_start(valley, reports, ring) }
}

// The forecast is about outbreaks that begin at a ring, or at a suspect if no ring stands. If a
// tool is supposed, they have it scrubbed.
spec fn is_candidate(
  notes: Notebook,
  valley: Valley,
  reports: [Report],
  supposed: Tool?,
  origin: Origin,
) -> Bool {
  (if supposed is some(tool) { origin.scrubbed == tool })
    and if has_standing_ring(notes, valley, reports) {
      notes.rings.has(Sample { place: origin.source, week: origin.week })
    } else {
      notes.marks[origin.source] is :suspect
    }
}

// A candidate that fits, and would give the next report, begins at this vineyard.
spec fn is_left(
  notes: Notebook,
  valley: Valley,
  reports: [Report],
  supposed: Tool?,
  next: Report,
  place: Int,
) -> Bool {
  any story: Outbreak {
    is_possible(valley, reports, story)
      and is_candidate(notes, valley, reports, supposed, story.origin)
      and had_blight_by(story, next.sample.place, next.sample.week) == next.is_positive
      and story.origin.source == place
  }
}

spec fn sources_left(
  notes: Notebook,
  valley: Valley,
  reports: [Report],
  supposed: Tool?,
  next: Report,
) -> Int {
  range_list(0, max_vineyards)
    .count(place => is_left(notes, valley, reports, supposed, next, place))
}

proof fn counts_sources_left(
  notes: Notebook,
  valley: Valley,
  reports: [Report],
  supposed: Tool?,
  next: Report,
  left: [Outbreak],
) {
  require every story: Outbreak {
    left.has(story)
      == (is_possible(valley, reports, story)
        and is_candidate(notes, valley, reports, supposed, story.origin)
        and had_blight_by(story, next.sample.place, next.sample.week) == next.is_positive)
  }

  claim count_sources(left) == sources_left(notes, valley, reports, supposed, next)
}

pub fn Notebook.forecast(
  self,
  valley: Valley,
  reports: [Report],
  sample: Sample,
  supposed: Tool?,
) -> Forecast? {
  claim (result is none)
    == (not has_standing_ring(self, valley, reports)
      and every mark in @marks { mark is not :suspect })
  claim if result is some(forecast) {
    forecast.is_of_rings == has_standing_ring(self, valley, reports)
      and forecast.if_positive
        == sources_left(self, valley, reports, supposed, Report { sample, is_positive: true })
      and forecast.if_clean
        == sources_left(self, valley, reports, supposed, Report { sample, is_positive: false })
  }

  possible = stories_after(valley, reports)
  is_of_rings = possible.any(story => @rings.has(story.origin.start()))
  if not is_of_rings and not @marks.has(:suspect) { return none }

  candidates = possible.filter(story => {
    origin = story.origin
    is_noted = if is_of_rings {
      @rings.has(origin.start())
    } else {
      @marks[origin.source] is :suspect
    }

    is_noted and (supposed is none or origin.scrubbed == supposed)
  })

  positive = candidates.filter(story => story.is_positive(sample))
  clean = candidates.filter(story => not story.is_positive(sample))
  proof counts_sources_left(
    self,
    valley,
    reports,
    supposed,
    Report { sample, is_positive: true },
    positive,
  )
  proof counts_sources_left(
    self,
    valley,
    reports,
    supposed,
    Report { sample, is_positive: false },
    clean,
  )
  Forecast { is_of_rings, if_positive: suspects(positive).size, if_clean: suspects(clean).size }
}

// Adding or removing rings that are struck out never changes the forecast.
pub proof fn struck_rings_play_no_part(
  a: Notebook,
  b: Notebook,
  valley: Valley,
  reports: [Report],
  sample: Sample,
  supposed: Tool?,
) {
  require a.marks == b.marks
  require every start: Sample {
    if could_be_start(valley, reports, start) { a.rings.has(start) == b.rings.has(start) }
  }

  claim a.forecast(valley, reports, sample, supposed)
    == b.forecast(valley, reports, sample, supposed)

  prove has_standing_ring(a, valley, reports) == has_standing_ring(b, valley, reports)
  prove every story: Outbreak {
    if is_possible(valley, reports, story) {
      a.rings.has(story.origin.start()) == b.rings.has(story.origin.start())
    }
  }

  prove every is_positive: Bool {
    sources_left(a, valley, reports, supposed, Report { sample, is_positive })
      == sources_left(b, valley, reports, supposed, Report { sample, is_positive })
  } by {
    count_same(
      range_list(0, max_vineyards),
      place => is_left(a, valley, reports, supposed, Report { sample, is_positive }, place),
      place => is_left(b, valley, reports, supposed, Report { sample, is_positive }, place),
    )
  }
}

// With every start that fits ringed, as g leaves them, and no tool supposed, the forecast for a
// result is just how many sources are possible once it has come back.
pub proof fn forecast_comes_true(notes: Notebook, valley: Valley, reports: [Report], next: Report) {
  require every start: Sample {
    if could_be_start(valley, reports, start) { notes.rings.has(start) }
  }

  require any story: Outbreak { is_possible(valley, reports, story) }
  claim notes.forecast(valley, reports, next.sample, none) is some(forecast)
    and (if next.is_positive { forecast.if_positive } else { forecast.if_clean })
      == source_count(valley, reports + [next])

  prove every story: Outbreak {
    if is_possible(valley, reports, story) { notes.rings.has(story.origin.start()) }
  }

  count_same(
    range_list(0, max_vineyards),
    place => could_be_source(valley, reports + [next], place),
    place => is_left(notes, valley, reports, none, next, place),
  )
}
