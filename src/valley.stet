// What everyone knows about a valley: its vineyards, the calendar and the ledger of loans.

// This many rows and weeks fit on a terminal of 80 by 24.
pub const max_vineyards = 8
pub const last_week = 11

// A vineyard, by its row on the timeline.
pub type Place = Int where 0 <= it < max_vineyards
pub type Week = Int where 1 <= it <= last_week

// Days are counted from the Monday of week 1, and the season ends with the last sample.
pub const last_day = 7 * (last_week - 1)
pub type Day = Int where 0 <= it <= last_day

// Leaf samples are picked on Mondays.
pub fn sample_day(week: Week) -> Day { 7 * (week - 1) }

// The week whose Monday is this day, or the last one before it.
pub fn week_of(day: Day) -> Week { day / 7 + 1 }

pub data Sample { place: Place, week: Week }

pub table Tool | letter: Str {
  shears       | "S"
  sprayer      | "P"
  bins         | "B"
  ladder       | "L"
  cart         | "C"
}

pub data Loan { tool: Tool, lender: Place, borrower: Place, day: Day }

// The lender's last sample before the loan, and the borrower's first one after it.
pub fn Loan.sample_before(self) -> Sample { Sample { place: @lender, week: week_of(@day) } }
pub fn Loan.sample_after(self) -> Sample { Sample { place: @borrower, week: week_of(@day) + 1 } }

// The season's loans, in order of date.
pub type Ledger = List<Loan>
  where every later in 0..it.size {
    every earlier in 0..later { it[earlier].day <= it[later].day }
  }

// What the grower saw on the vines. Hardy vines never show spots, whether they have blight or not.
pub type Signs = spots(Week) | no_spots | hardy

pub data Vineyard { name: Text, signs: Signs }

// The rules that differ from case to case. The player is shown all of them.
pub data Rules {
  weeks: Week,
  // The blight began in this week or an earlier one.
  latest_start: Week,
  // Spots show between this many weeks after a vineyard's first positive sample.
  min_delay: Week,
  max_delay: Week,
  tools: List<Tool>,
  has_scrubbed_tool: Bool = false,
}

pub data Valley { rules: Rules, vineyards: List<Vineyard>, loans: Ledger }
  where 1 <= vineyards.size <= max_vineyards

pub fn Valley.end(self) -> Day { sample_day(@rules.weeks) }

// Every sample that the growers have kept.
pub fn Valley.samples(self) -> List<Sample> {
  weeks = @rules.weeks
  List.filled_by(@vineyards.size * weeks, at => Sample { place: at / weeks, week: at % weeks + 1 })
}

pub fn Valley.has_sample(self, sample: Sample) -> Bool {
  sample.place < @vineyards.size and sample.week <= @rules.weeks
}
