// The sentences below the timeline. They're made only from what the player may know.
import ./calendar
import ./evidence { Report, bounds }
import ./valley { Rules, Sample, Valley, sample_day }

pub fn sample_name(season: Valley, sample: Sample) -> Text {
  "{season.vineyards[sample.place].name}, week {sample.week}"
}

pub fn about_sample(season: Valley, reports: [Report], sample: Sample) -> Text {
  known = bounds(season, reports, sample.place)
  state = if sample.week >= known.positive_from {
    "blighted"
  } else if sample.week <= known.clean_until {
    "clean"
  } else {
    "unknown"
  }

  signs = match season.vineyards[sample.place].signs {
    :spots(week) => "Spots showed in week {week}."
    :no_spots => "No spots all season."
    :hardy => "Hardy: never shows spots."
  }

  "{sample_name(season, sample)} ({calendar.date(sample_day(sample.week))}): {state}. {signs}"
}

pub fn start_weeks(rules: Rules) -> Text {
  match rules.latest_start {
    1 => "in week 1"
    2 => "in week 1 or 2"
    else => "in weeks 1 to {rules.latest_start}"
  }
}

pub fn rules_in_brief(rules: Rules) -> Text {
  scrubbed = if rules.has_scrubbed_tool { " One tool carried nothing." } else { "" }
  "The blight began {start_weeks(rules)}. Spots show {rules.min_delay} to {rules.max_delay} weeks after a vineyard's first positive sample.{scrubbed}"
}
