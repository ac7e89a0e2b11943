// Why the forecast's counts are right, and two promises that follow from them.
part of forecast

proof fn counts_sources_left(basis: Basis, next: Report, left: [Outbreak]) {
  require every story: Outbreak {
    left.has(story)
      == (is_possible(basis.valley, basis.reports, story)
        and is_candidate(basis, story.origin)
        and had_blight_by(story, next.sample.place, next.sample.week) == next.is_positive)
  }

  claim count_sources(left) == sources_left(basis, next)
}

// Adding or removing rings that are struck out never changes the forecast.
pub proof fn struck_rings_play_no_part(basis: Basis, notes: Notebook, sample: Sample) {
  require basis.notes.marks == notes.marks
  require every start: Sample {
    if could_be_start(basis.valley, basis.reports, start) {
      basis.notes.rings.has(start) == notes.rings.has(start)
    }
  }

  claim basis.forecast(sample) == Basis { ..basis, notes }.forecast(sample)

  other = Basis { ..basis, notes }
  prove has_standing_ring(basis) == has_standing_ring(other)
  prove every story: Outbreak {
    if is_possible(basis.valley, basis.reports, story) {
      basis.notes.rings.has(story.origin.start()) == notes.rings.has(story.origin.start())
    }
  }

  prove every is_positive: Bool {
    sources_left(basis, Report { sample, is_positive })
      == sources_left(other, Report { sample, is_positive })
  } by {
    count_same(
      range_list(0, max_vineyards),
      place => is_left(basis, Report { sample, is_positive }, place),
      place => is_left(other, Report { sample, is_positive }, place),
    )
  }
}

// With every start that fits ringed, as g leaves them, and no tool supposed, the forecast for a
// result is just how many sources are possible once it has come back.
pub proof fn forecast_comes_true(basis: Basis, next: Report) {
  require basis.supposed is none
  require every start: Sample {
    if could_be_start(basis.valley, basis.reports, start) { basis.notes.rings.has(start) }
  }

  require any story: Outbreak { is_possible(basis.valley, basis.reports, story) }
  claim basis.forecast(next.sample) is some(forecast)
    and (if next.is_positive { forecast.if_positive } else { forecast.if_clean })
      == source_count(basis.valley, basis.reports + [next])

  prove every story: Outbreak {
    if is_possible(basis.valley, basis.reports, story) {
      basis.notes.rings.has(story.origin.start())
    }
  }

  count_same(
    range_list(0, max_vineyards),
    place => could_be_source(basis.valley, basis.reports + [next], place),
    place => is_left(basis, next, place),
  )
}
