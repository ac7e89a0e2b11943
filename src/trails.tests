import ./fixtures { small_valley }

test "a tool's route has each stay and each loan" {
  expect route(small_valley(), :bins) == Trail {
    spans: [Span { place: 2, from: 0, to: 32 }, Span { place: 3, from: 32, to: 42 }],
    loans: [Loan { tool: :bins, lender: 2, borrower: 3, day: 32 }],
  }

  expect route(small_valley(), :shears).spans.map(span => span.place) == [0, 1, 2, 0, 1]
  expect route(small_valley(), :cart) == Trail {}
}
