// The sentences below the board in the replay and at the verdict. Unlike the captions, these know
// the truth.
import ../mystery { Solution }
import ../outbreak { Outbreak }
import ../trails
import ../valley { Day, Place, Valley, sample_day }
import ./calendar
import ./phrases { with_result }

pub fn opening(valley: Valley, accused: Place) -> Text {
  "You accused {valley.vineyards[accused].name}. This is what really happened."
}

// A line for each vineyard that has caught the blight by today, the earliest first.
pub fn events(valley: Valley, truth: Outbreak, today: Day) -> List<Text> {
  start = sample_day(truth.origin.week)
  if today < start { return ["The valley is still clean."] }

  var lines: List<Text> = [
    "{calendar.date(start)}: the blight appears at {valley.vineyards[truth.origin.source].name}.",
  ]
  for loan in trails.downstream(valley, truth, today).loans {
    (lender, borrower) = (valley.vineyards[loan.lender].name, valley.vineyards[loan.borrower].name)
    lines.push(
      "{calendar.date(loan.day)}: {borrower} catches it from {lender}, on the {loan.tool.name}."
    )
  }

  lines
}

pub fn verdict(valley: Valley, accused: Place, solution: Solution) -> Text {
  name = valley.vineyards[accused].name
  match solution.verdict {
    :proved => "SOLVED. You accused {name}, and your evidence left no doubt."
    :lucky([rival]) => "RIGHT, BY LUCK. Your evidence still allowed {valley.vineyards[rival].name}."
    :lucky(rivals) => "RIGHT, BY LUCK. Your evidence still allowed {rivals.size} other vineyards."
    :wrong => "WRONG. You accused {name}, which didn't start it."
  }
}

pub fn origin(valley: Valley, truth: Outbreak) -> Text {
  scrubbed = if truth.origin.scrubbed is some(tool) {
    " The {tool.name} carried nothing."
  } else {
    ""
  }

  "It began at {valley.vineyards[truth.origin.source].name} in week {truth.origin.week}.{scrubbed}"
}

pub fn sure_way(valley: Valley, solution: Solution) -> Text {
  tests = solution.sure_tests.map(report => with_result(valley, report))
  "One sure way to find it: {tests.join(", then ")}."
}
