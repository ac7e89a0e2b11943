// Dates as the player reads them. Every season begins on Monday, May 3.
import ../valley { Day, Week, sample_day }

fn month_and_day(day: Day) -> (Str, Int) {
  in_may = day + 3
  if in_may <= 31 {
    ("May", in_may)
  } else if in_may <= 61 {
    ("Jun", in_may - 31)
  } else {
    ("Jul", in_may - 61)
  }
}

pub fn date(day: Day) -> Text {
  (month, number) = month_and_day(day)
  weekday = ["Mon", "Tue", "Wed", "Thu", "Fri", "Sat", "Sun"][day % 7]
  "{weekday} {month} {number}"
}

// The date above a week's column. Only the first in each month names it.
pub fn column_date(week: Week) -> Text {
  (month, number) = month_and_day(sample_day(week))
  if number <= 7 { "{month} {number}" } else { "{number}" }
}

expect date(0) == "Mon May 3" and date(30) == "Wed Jun 2" and date(60) == "Fri Jul 2"
expect column_date(5) == "31" and column_date(6) == "Jun 7"
