// The parts of the timeline that light up.
import ./outbreak { Outbreak }
import ./valley { Day, Loan, Place, Sample, Tool, Valley, max_vineyards, sample_day }

// A stretch of one vineyard's row, including both ends.
pub data Span { place: Place, from: Day, to: Day }

pub data Trail { spans: List<Span> = [], loans: List<Loan> = [] }

// Everywhere that a tool has been, from the start of the season to its end.
pub fn route(valley: Valley, tool: Tool) -> Trail {
  var trail = Trail { loans: valley.loans.filter(loan => loan.tool == tool) }, from: Day = 0
  for loan in trail.loans {
    trail.spans.push(Span { place: loan.lender, from, to: loan.day })
    from = loan.day
  }

  if trail.loans.last() is some(last) {
    trail.spans.push(Span { place: last.borrower, from, to: valley.end() })
  }

  trail
}

pub fn Trail.covers(self, sample: Sample) -> Bool {
  @spans.any(span => span.place == sample.place and span.from <= sample_day(sample.week) <= span.to)
}

// Every place and time from which blight would reach this sample, and the loans that would bring
// it.
pub fn upstream(valley: Valley, sample: Sample, scrubbed: Tool?) -> Trail {
  // Going back through the ledger, a vineyard's first loan that leads here is its last chance.
  var last_chance: [Day?; max_vineyards] = [none; max_vineyards], trail = Trail {}
  last_chance[sample.place] = sample_day(sample.week)
  for _, loan in reverse valley.loans {
    if scrubbed != loan.tool and last_chance[loan.borrower] is some(day) and loan.day < day {
      trail.loans.push(loan)
      if last_chance[loan.lender] is none { last_chance[loan.lender] = loan.day }
    }
  }

  for place, chance in last_chance {
    if chance is some(to) { trail.spans.push(Span { place, from: 0, to }) }
  }

  trail
}

// An outbreak as far as this day, with the loan that brought it to each vineyard.
pub fn downstream(valley: Valley, story: Outbreak, today: Day) -> Trail {
  var trail = Trail {
    loans: valley.loans.filter(
      loan => loan.day <= today
        and story.is_carried_by(loan)
        and story.caught_on[loan.borrower] == loan.day
    ),
  }

  for place, caught in story.caught_on {
    if caught is some(from) and from <= today { trail.spans.push(Span { place, from, to: today }) }
  }

  trail
}
