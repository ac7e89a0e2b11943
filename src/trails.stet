// The parts of the timeline that light up.
import ./valley { Day, Loan, Place, Tool, Valley, sample_day }

// A stretch of one vineyard's row, including both ends.
pub data Span { place: Place, from: Day, to: Day }

pub data Trail { spans: List<Span> = [], loans: List<Loan> = [] }

// Everywhere that a tool has been, from the start of the season to its end.
pub fn route(season: Valley, tool: Tool) -> Trail {
  var trail = Trail { loans: season.loans.filter(loan => loan.tool == tool) }, from: Day = 0
  for loan in trail.loans {
    trail.spans.push(Span { place: loan.lender, from, to: loan.day })
    from = loan.day
  }

  if trail.loans.last() is some(last) {
    trail.spans.push(Span { place: last.borrower, from, to: sample_day(season.rules.weeks) })
  }

  trail
}
