// Words that more than one screen uses.
import ../evidence { Report }
import ../valley { Rules, Sample, Valley }

pub fn sample_name(valley: Valley, sample: Sample) -> Text {
  "{valley.vineyards[sample.place].name}, week {sample.week}"
}

// Such as "Ash, week 2 (+)".
pub fn with_result(valley: Valley, report: Report) -> Text {
  "{sample_name(valley, report.sample)} ({if report.is_positive { "+" } else { "-" }})"
}

pub fn start_weeks(rules: Rules) -> Text {
  match rules.latest_start {
    1 => "in week 1"
    2 => "in week 1 or 2"
    else => "in weeks 1 to {rules.latest_start}"
  }
}
