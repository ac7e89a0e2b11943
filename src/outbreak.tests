// The shears go 0 → 1 → 2 in week 2, after the bins have left 1 for 3 in week 1.
fn ledger() -> Ledger {
  [
    Loan { tool: :bins, lender: 1, borrower: 3, day: 2 },
    Loan { tool: :shears, lender: 0, borrower: 1, day: 9 },
    Loan { tool: :shears, lender: 1, borrower: 2, day: 11 },
    Loan { tool: :bins, lender: 3, borrower: 2, day: 16 },
  ]
}

fn first_four(origin: Origin) -> List<Day?> { copy spread(ledger(), origin).caught_on[..4] }

test "blight follows a chain of loans, but not one that left before it came" {
  expect first_four(Origin { source: 0, week: 1 }) == [0, 9, 11, none]
}

test "a vineyard keeps the day on which it first caught it" {
  expect first_four(Origin { source: 1, week: 1 }) == [none, 0, 11, 2]
}

test "a late start misses the earlier loans" {
  expect first_four(Origin { source: 1, week: 2 }) == [none, 7, 11, none]
  expect first_four(Origin { source: 0, week: 3 }) == [14, none, none, none]
}

test "a scrubbed tool carries nothing" {
  expect first_four(Origin { source: 1, week: 1, scrubbed: :shears }) == [none, 0, 16, 2]
}

test "blight doesn't pass through a vineyard on the day that it arrives" {
  loans: Ledger = [
    Loan { tool: :shears, lender: 0, borrower: 1, day: 2 },
    Loan { tool: :bins, lender: 1, borrower: 2, day: 2 },
  ]
  expect spread(loans, Origin { source: 0, week: 1 }).caught_on[2] is none
}

test "a sample is positive from the first Monday with blight" {
  outbreak = spread(ledger(), Origin { source: 0, week: 1 })
  expect outbreak.is_positive(Sample { place: 0, week: 1 })
  expect not outbreak.is_positive(Sample { place: 1, week: 2 })
  expect outbreak.is_positive(Sample { place: 1, week: 3 })
  expect not outbreak.is_positive(Sample { place: 3, week: 11 })
}
