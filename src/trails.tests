import ./evidence { scrubbed_choices }
import ./fixtures { small_valley }
import ./generator { generate }
import ./outbreak { Origin, spread }

test "a tool's route has each stay and each loan" {
  expect route(small_valley(), :bins) == Trail {
    spans: [Span { place: 2, from: 0, to: 32 }, Span { place: 3, from: 32, to: 42 }],
    loans: [Loan { tool: :bins, lender: 2, borrower: 3, day: 32 }],
  }

  expect route(small_valley(), :shears).spans.map(span => span.place) == [0, 1, 2, 0, 1]
  expect route(small_valley(), :cart) == Trail {}
}

test "looking back and looking forward both agree with how blight spreads" {
  valley = generate(each(0..2), each(2, 6)).valley
  for scrubbed in scrubbed_choices(valley.rules) {
    looks_back = valley.samples().map(sample => upstream(valley, sample, scrubbed))
    for start in valley.samples() {
      story = spread(valley.loans, Origin { source: start.place, week: start.week, scrubbed })
      forward = downstream(valley, story, valley.end())
      expect forward.loans.size == forward.spans.size - 1
      for at, sample in valley.samples() {
        expect looks_back[at].covers(start) == story.is_positive(sample)
        expect forward.covers(sample) == story.is_positive(sample)
      }
    }
  }
}

test "looking back leaves out a loan that left before the blight could come" {
  trail = upstream(small_valley(), Sample { place: 0, week: 4 }, none)
  expect trail.loans.map(loan => loan.day) == [16, 9, 2]
  expect upstream(small_valley(), Sample { place: 0, week: 3 }, none).loans.is_empty()
}

test "an outbreak is shown only as far as today" {
  story = spread(small_valley().loans, Origin { source: 0, week: 1 })
  trail = downstream(small_valley(), story, 8)
  expect trail.spans == [Span { place: 0, from: 0, to: 8 }, Span { place: 1, from: 2, to: 8 }]
  expect trail.loans.map(loan => loan.day) == [2]
}
