// A valley that's small enough to solve by hand.
import ./mystery { Mystery }
import ./outbreak { Origin }
import ./valley { Loan, Rules, Valley, Vineyard }

// The shears go round Ash, Birch and Cedar, so any of those could be the source. Dale gets the
// bins from Cedar late in the season.
pub fn small_valley() -> Valley {
  Valley {
    rules: Rules { weeks: 7, latest_start: 1, min_delay: 2, max_delay: 5, tools: [:shears, :bins] },
    vineyards: [
      Vineyard { name: "Ash", signs: :spots(6) },
      Vineyard { name: "Birch", signs: :spots(6) },
      Vineyard { name: "Cedar", signs: :spots(5) },
      Vineyard { name: "Dale", signs: :no_spots },
    ],
    loans: [
      Loan { tool: :shears, lender: 0, borrower: 1, day: 2 },
      Loan { tool: :shears, lender: 1, borrower: 2, day: 9 },
      Loan { tool: :shears, lender: 2, borrower: 0, day: 16 },
      Loan { tool: :shears, lender: 0, borrower: 1, day: 18 },
      Loan { tool: :bins, lender: 2, borrower: 3, day: 32 },
    ],
  }
}

// The blight began at Birch, and the lab takes two tests.
pub fn small_case() -> Mystery {
  Mystery.of(small_valley(), Origin { source: 1, week: 1 }, 2) else panic("it's solvable")
}
