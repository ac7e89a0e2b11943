// The sentences below the board until the accusation, and those of a terminal that's too small.
// They're made only from what the player may know.
import ../app { Notice }
import ../evidence { Report, contradiction, fitting_tools, known_result }
import ../forecast { Basis }
import ../mystery { Refusal }
import ../outbreak { Origin, spread }
import ../valley { Loan, Place, Rules, Sample, Tool, Valley, sample_day, week_of }
import ./calendar
import ./phrases { sample_name, start_weeks }

pub fn about_sample(valley: Valley, reports: [Report], sample: Sample) -> Text {
  state = match known_result(valley, reports, sample) {
    some(true) => "blighted"
    some(false) => "clean"
    none => "unknown"
  }

  signs = match valley.vineyards[sample.place].signs {
    :spots(week) => "Spots showed in week {week}."
    :no_spots => "No spots all season."
    :hardy => "Hardy: never shows spots."
  }

  "{sample_name(valley, sample)} ({calendar.date(sample_day(sample.week))}): {state}. {signs}"
}

pub fn rules_in_brief(rules: Rules) -> Text {
  scrubbed = if rules.has_scrubbed_tool { " One tool carried nothing." } else { "" }
  "The blight began {start_weeks(rules)}. Spots show {rules.min_delay} to {rules.max_delay} weeks after a vineyard's first positive sample.{scrubbed}"
}

pub fn about_notice(valley: Valley, notice: Notice) -> Text {
  match notice {
    :reported(report) => about_report(valley, report)
    :refused(reason) => about_refusal(reason)
    :ringed(starts, vineyards) => about_rings(starts, vineyards)
    :undone => "Undone."
    :test_stays => "A lab test can't be undone. The next u goes past it."
    :nothing_to_undo => "Nothing to undo."
    :no_earlier_loan => "There's no earlier loan to follow."
    :no_later_loan => "There's no later loan to follow."
  }
}

fn about_report(valley: Valley, report: Report) -> Text {
  finding = if report.is_positive {
    "POSITIVE. It had the blight by then"
  } else {
    "CLEAN. The blight hadn't reached it"
  }

  "The lab reports on {sample_name(valley, report.sample)}: {finding}."
}

table about_refusal(reason: Refusal) -> Str {
  :case_closed    => "This case is closed."
  :no_such_sample => "There's no such sample."
  :already_tested => "The lab has already tested this sample."
  :no_tests_left  => "The lab will take no more samples. Press a on a vineyard to accuse it."
  :already_known  => "You already know what this sample would say."
}

fn about_rings(starts: Int, vineyards: Int) -> Text {
  "Ringed {starts.with_noun("start", "starts")} in {vineyards.with_noun("vineyard", "vineyards")}."
}

pub fn test_question(valley: Valley, sample: Sample) -> Text {
  "Send the sample from {sample_name(valley, sample)} to the lab?"
}

pub fn accusation_question(valley: Valley, place: Place) -> Text {
  "Accuse {valley.vineyards[place].name} of starting the blight? You get only one accusation."
}

pub const quit_question = "Leave this case? Your marks and lab reports won't be kept."

// On a terminal that's too small, this or the next is all that's shown.
pub const short_quit_question = "Quit? y/n"

pub fn about_size(needed: (Int, Int), size: (Int, Int)) -> Text {
  "The valley needs a terminal of {needed.0} by {needed.1}, and this is {size.0} by {size.1}. Enlarge it, or press q to quit."
}

pub fn about_loan(valley: Valley, loan: Loan) -> Text {
  (lender, borrower) = (valley.vineyards[loan.lender].name, valley.vineyards[loan.borrower].name)
  count = valley.loans.count(other => other.tool == loan.tool)
  number = valley.loans.count(other => other.tool == loan.tool and other.day <= loan.day)
  "Following the {loan.tool.name}, loan {number} of {count}: from {lender} to {borrower} on {calendar.date(loan.day)}, after the samples of week {week_of(loan.day)}."
}

// Says which starts would make this sample positive, and what each result would leave.
pub fn looking_back(basis: Basis, sample: Sample) -> Text {
  starts = about_starts(basis.valley.rules, sample, basis.supposed)
  forecast = basis.forecast(sample) else return starts
  counted = if forecast.is_of_rings { "Ringed vineyards" } else { "Suspects" }
  "{starts} {counted} left: {forecast.if_positive} if positive, {forecast.if_clean} if clean."
}

fn about_starts(rules: Rules, sample: Sample, scrubbed: Tool?) -> Text {
  // There's no heavy line to point to, since the cursor covers the only such start.
  if sample.week == 1 {
    return "No loan comes before this sample. It's positive if the blight began here, and clean if not."
  }

  if scrubbed is some(tool) {
    return "With the {tool.name} scrubbed, it's positive if the blight began on a heavy line, and clean if not."
  }

  if rules.has_scrubbed_tool {
    return "It's clean unless the blight began on a heavy line. Press x to leave out a tool."
  }

  "This sample is positive if the blight began on a heavy line, and clean if not."
}

// Says how an outbreak that began at this sample would square with the evidence.
pub fn looking_forward(valley: Valley, reports: [Report], start: Sample, scrubbed: Tool?) -> Text {
  if start.week > valley.rules.latest_start {
    return "Blight here could spread along the heavy lines. But it can't have begun this late: it began {start_weeks(valley.rules)}."
  }

  if valley.rules.has_scrubbed_tool and scrubbed is none {
    var names: List<Text> = fitting_tools(valley, reports, start).map(tool => tool.name)
    if names.is_empty() {
      return "Suppose it began here. That's RULED OUT, whichever tool was scrubbed. Press x to see why."
    }

    names[0] += " (drawn)"
    return "Suppose it began here. That FITS the evidence if the scrubbed tool was the {names.join(" or ")}. Press x to try each."
  }

  supposing = if scrubbed is some(tool) {
    "Suppose it began here, with the {tool.name} scrubbed."
  } else {
    "Suppose it began here."
  }

  origin = Origin { source: start.place, week: start.week, scrubbed }
  known = contradiction(valley, reports, spread(valley.loans, origin))
    else return "{supposing} That FITS all the evidence so far."
  (would_be, was) = if known.is_positive { ("clean", "blighted") } else { ("blighted", "clean") }
  "{supposing} That's RULED OUT: {sample_name(valley, known.sample)} would be {would_be}, but it was {was}."
}
