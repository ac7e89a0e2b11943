// How blight spreads. An origin and a ledger settle the whole outbreak, with nothing left to
// chance.
import ./valley {
  Day, Ledger, Loan, Place, Sample, Tool, Week, last_day, max_vineyards, sample_day,
}

// All that's hidden from the player. The blight appears at `source` in time for that week's sample.
// A `scrubbed` tool was cleaned before each of its loans, so it carries nothing.
pub data Origin { source: Place, week: Week, scrubbed: Tool? = none }

pub fn Origin.start(self) -> Sample { Sample { place: @source, week: @week } }

// `caught_on` has the day on which each vineyard caught the blight, if it did.
pub data Outbreak { origin: Origin, caught_on: [Day?; max_vineyards] }

pub fn Outbreak.has_blight(self, place: Place, day: Int) -> Bool {
  @caught_on[place] is some(caught) and caught <= day
}

pub fn Outbreak.is_positive(self, sample: Sample) -> Bool {
  claim result == had_blight_by(self, sample.place, sample.week)

  @has_blight(sample.place, sample_day(sample.week))
}

// Returns whether this loan left its lender with blight on the tool.
pub fn Outbreak.is_carried_by(self, loan: Loan) -> Bool {
  @origin.scrubbed != loan.tool and @has_blight(loan.lender, loan.day - 1)
}

// The vineyard had it in time for that week's Monday. The week may lie outside the season.
pub spec fn had_blight_by(outbreak: Outbreak, place: Place, week: Int) -> Bool {
  outbreak.caught_on[place] is some(day) and day <= 7 * (week - 1)
}

pub spec fn is_tainted(outbreak: Outbreak, loan: Loan) -> Bool {
  outbreak.origin.scrubbed != loan.tool
    and outbreak.caught_on[loan.lender] is some(caught)
    and caught < loan.day
}

// The source catches it on the origin's Monday, and nobody has it before then.
pub spec fn begins_at_origin(outbreak: Outbreak) -> Bool {
  start = 7 * (outbreak.origin.week - 1)
  outbreak.caught_on[outbreak.origin.source] is some(first)
    and first == start
    and every place in 0..max_vineyards {
      if outbreak.caught_on[place] is some(day) { day >= start }
    }
}

// Everyone else who catches it borrows a tool that day, from a vineyard that had it earlier.
pub spec fn comes_only_by_loan(outbreak: Outbreak, loans: [Loan]) -> Bool {
  every place in 0..max_vineyards {
    if place != outbreak.origin.source and outbreak.caught_on[place] is some(day) {
      any loan in loans {
        loan.borrower == place and loan.day == day and is_tainted(outbreak, loan)
      }
    }
  }
}

// Nobody borrows a tainted tool and gets away with it.
pub spec fn spares_no_borrower(outbreak: Outbreak, loans: [Loan]) -> Bool {
  every loan in loans {
    if is_tainted(outbreak, loan) {
      outbreak.caught_on[loan.borrower] is some(day) and day <= loan.day
    }
  }
}

pub spec fn obeys_rules(outbreak: Outbreak, loans: [Loan]) -> Bool {
  begins_at_origin(outbreak)
    and comes_only_by_loan(outbreak, loans)
    and spares_no_borrower(outbreak, loans)
}

pub fn spread(loans: Ledger, origin: Origin) -> Outbreak {
  claim result.origin == origin
  claim obeys_rules(result, loans)

  var outbreak = Outbreak { origin, caught_on: [none; max_vineyards] }
  outbreak.caught_on[origin.source] = sample_day(origin.week)
  for at, loan in loans {
    // The ledger is in order of date, so one pass is enough: the rules hold of the loans so far.
    invariant outbreak.origin == origin and obeys_rules(outbreak, loans[..at])

    if outbreak.is_carried_by(loan) and outbreak.caught_on[loan.borrower] is none {
      outbreak.caught_on[loan.borrower] = loan.day
    }
  }

  outbreak
}

// The rules leave nothing to chance: an origin has just one outbreak that obeys them. So what's
// proved of each outbreak that `spread` makes holds of any that the player could imagine.
pub proof fn rules_settle_outbreak(a: Outbreak, b: Outbreak, loans: [Loan]) {
  require a.origin == b.origin and obeys_rules(a, loans) and obeys_rules(b, loans)
  claim a == b

  agree_until(a, b, loans, last_day)
}

// By induction on the day: whoever catches it today got it from a vineyard on which they agree.
proof fn agree_until(a: Outbreak, b: Outbreak, loans: [Loan], today: Int) {
  require a.origin == b.origin and obeys_rules(a, loans) and obeys_rules(b, loans)
  claim every place in 0..max_vineyards {
    if a.has_blight(place, today) or b.has_blight(place, today) {
      a.caught_on[place] == b.caught_on[place]
    }
  }

  if today >= 0 { agree_until(a, b, loans, today - 1) }
}
