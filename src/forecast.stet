// Says how many of the player's candidates each result of a test would leave.
import ./evidence {
  Report, could_be_source, could_be_start, count_sources, is_possible, source_count, sources_of,
  stories_after,
}
import ./notebook { Notebook }
import ./outbreak { Origin, Outbreak, had_blight_by }
import ./valley { Sample, Tool, Valley, max_vineyards }

part proofs/forecast

// All that a forecast goes by. `supposed` is the tool that the player supposes was scrubbed.
pub data Basis { valley: read Valley, reports: [Report], notes: read Notebook, supposed: Tool? }

// The counts are of ringed vineyards, or else of suspects. A good test halves them.
pub data Forecast { is_of_rings: Bool, if_positive: Size, if_clean: Size }

pub fn Basis.forecast(self, sample: Sample) -> Forecast? {
  claim (result is none)
    == (not has_standing_ring(self) and every mark in @notes.marks { mark is not :suspect })
  claim if result is some(forecast) {
    forecast.is_of_rings == has_standing_ring(self)
      and forecast.if_positive == sources_left(self, Report { sample, is_positive: true })
      and forecast.if_clean == sources_left(self, Report { sample, is_positive: false })
  }

  possible = stories_after(@valley, @reports)
  is_of_rings = possible.any(story => @notes.rings.has(story.origin.start()))
  if not is_of_rings and not @notes.marks.has(:suspect) { return none }

  candidates = possible.filter(story => {
    origin = story.origin
    is_noted = if is_of_rings {
      @notes.rings.has(origin.start())
    } else {
      @notes.marks[origin.source] is :suspect
    }

    is_noted and (@supposed is none or origin.scrubbed == @supposed)
  })

  positive = candidates.filter(story => story.is_positive(sample))
  clean = candidates.filter(story => not story.is_positive(sample))
  proof counts_sources_left(self, Report { sample, is_positive: true }, positive)
  proof counts_sources_left(self, Report { sample, is_positive: false }, clean)
  Forecast { is_of_rings, if_positive: sources_of(positive).size, if_clean: sources_of(clean).size }
}

// A ring stands unless it's struck out.
spec fn has_standing_ring(basis: Basis) -> Bool {
  any ring in basis.notes.rings { could_be_start(basis.valley, basis.reports, ring) }
}

// The forecast is about outbreaks that begin at a ring, or at a suspect if no ring stands. If a
// tool is supposed, they have it scrubbed.
spec fn is_candidate(basis: Basis, origin: Origin) -> Bool {
  (if basis.supposed is some(tool) { origin.scrubbed == tool })
    and if has_standing_ring(basis) {
      basis.notes.rings.has(Sample { place: origin.source, week: origin.week })
    } else {
      basis.notes.marks[origin.source] is :suspect
    }
}

// A candidate that fits, and would give the next report, begins at this vineyard.
spec fn is_left(basis: Basis, next: Report, place: Int) -> Bool {
  any story: Outbreak {
    is_possible(basis.valley, basis.reports, story)
      and is_candidate(basis, story.origin)
      and had_blight_by(story, next.sample.place, next.sample.week) == next.is_positive
      and story.origin.source == place
  }
}

spec fn sources_left(basis: Basis, next: Report) -> Int {
  range_list(0, max_vineyards).count(place => is_left(basis, next, place))
}
