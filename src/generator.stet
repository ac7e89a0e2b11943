// Invents cases. It proposes valleys that are hard enough, and `Mystery.of` accepts only those that
// can be solved.
import random { Rng }
import ./evidence { allowed_origins, first_positive_week, sources_of, stories }
import ./levels { CaseNumber, Level, level_for }
import ./mystery { Mystery }
import ./outbreak { Origin, spread }
import ./valley { Ledger, Loan, Place, Rules, Valley, Vineyard, sample_day }

const names: List<Text> = [
  "Ashcombe", "Bellefont", "Crow Hill", "Dovecote", "Elderfield", "Foxglove", "Greystone",
  "Hare Leap", "Ivy Bank", "Juniper", "Kestrel", "Larkrise", "Mossgate", "Nightjar", "Old Quarry",
  "Pipit Row", "Quince End", "Rookery", "Stillwater", "Thornlea", "Underhill", "Vesper",
  "Wren Hollow",
]

// Tools change hands on Wednesdays and Fridays, which each have a column on the timeline.
const loan_weekdays = [2, 4]

// Each of those days has this many tries at a loan, and a try may come to nothing.
const tries_per_day = 2

// Growers borrow from those who are at most this many rows away.
const max_reach = 3

// A draft that isn't good enough after this many changes is thrown away.
const changes_per_draft = 5000

// A try at lending a tool, given by its position in the rules.
data Offer { tool: Size, borrower: Place }

// The choices that a valley is built from. Any of them can change, and it's still a valid valley.
data Draft {
  first_holders: List<Place>,
  offers: List<Offer>,
  // The spots are those that this outbreak would leave, after each vineyard's delay.
  example: Origin,
  delays: List<Int>,
}

// The same seed and number always give the same case.
pub fn generate(seed: Int, number: CaseNumber) -> Mystery {
  level = level_for(number)
  var rng = random.stream(seed, number)
  loop {
    if propose(level, edit rng) is some(made) { return made }
  }
}

// In most random valleys the spots give the source away. So this changes a draft a little at a
// time, and keeps each change that leaves it no worse.
fn propose(level: Level, edit rng: Rng) -> Mystery? {
  // The truth is always a fresh draw, and never the example that the spots were made from.
  claim before Mystery.of(valley, truth, _) { last pick_origin(valley, _) returned truth }

  empty = empty_valley(level, edit rng)
  origins = allowed_origins(empty)
  var draft = random_draft(level, origins, edit rng)
  var least = shortfall(level, build(empty, draft))
  for _ in 0..changes_per_draft {
    changed = with_one_change(draft, level, origins, edit rng)
    proposed = build(empty, changed)
    missing = shortfall(level, proposed)
    if missing > least { continue }
    (draft, least) = (changed, missing)
    if missing > 0 { continue }

    origin = pick_origin(proposed, edit rng)
    made = Mystery.of(proposed, origin, level.allowance) else continue
    if made.par == level.par { return made }
  }

  none
}

// How far a valley is from making a good case. It needs enough possible sources, spots across
// the valley, and every tool and vineyard taking part.
fn shortfall(level: Level, proposed: Valley) -> Int {
  missing_sources = level.min_sources - sources_of(stories(proposed)).size
  missing_spots = proposed.vineyards.count(vineyard => vineyard.signs is :no_spots) - 1
  idle_tools = level.rules.tools.count(tool => proposed.loans.count(loan => loan.tool == tool) < 3)
  var dealings = List.filled(level.vineyards, 0)
  for loan in proposed.loans {
    dealings[loan.lender] += 1
    dealings[loan.borrower] += 1
  }

  max(missing_sources, 0) + max(missing_spots, 0) + idle_tools + dealings.count(count => count < 2)
}

// The truth is drawn afresh from the stories, with each possible source as likely as the next, so
// that knowing this generator's habits is no help.
fn pick_origin(valley: Valley, edit rng: Rng) -> Origin {
  candidates = stories(valley)
  source = rng.choice(sources_of(candidates)) else panic("a valley fits the outbreak that made it")
  from_source = candidates.filter(story => story.origin.source == source)
  from_source[rng.below(from_source.size)].origin
}

// A valley with its names and its hardy vines, but no loans or spots yet.
fn empty_valley(level: Level, edit rng: Rng) -> Valley {
  var vineyards = List<Vineyard>()
  for at, name in rng.sample(names, level.vineyards) {
    vineyards.push(Vineyard {
      name,
      signs: if at < level.hardy_vineyards { :hardy } else { :no_spots },
    })
  }

  vineyards.sort_by(vineyard => vineyard.name[..])
  Valley { rules: level.rules, vineyards, loans: [] }
}

fn random_offer(level: Level, edit rng: Rng) -> Offer {
  Offer { tool: rng.below(level.rules.tools.size), borrower: rng.below(level.vineyards) }
}

fn random_delay(level: Level, edit rng: Rng) -> Int {
  rng.between(level.rules.min_delay, level.rules.max_delay)
}

fn random_draft(level: Level, origins: [Origin], edit rng: Rng) -> Draft {
  tries = (level.rules.weeks - 1) * loan_weekdays.size * tries_per_day
  Draft {
    first_holders: level.rules.tools.map(_ => rng.below(level.vineyards)),
    offers: List.filled_by(tries, _ => random_offer(level, edit rng)),
    example: origins[rng.below(origins.size)],
    delays: List.filled_by(level.vineyards, _ => random_delay(level, edit rng)),
  }
}

fn with_one_change(take draft: Draft, level: Level, origins: [Origin], edit rng: Rng) -> Draft {
  match rng.below(10) {
    0 => draft.example = origins[rng.below(origins.size)]
    1 => draft.first_holders[rng.below(draft.first_holders.size)] = rng.below(level.vineyards)
    2..=4 => draft.delays[rng.below(draft.delays.size)] = random_delay(level, edit rng)
    else => draft.offers[rng.below(draft.offers.size)] = random_offer(level, edit rng)
  }

  draft
}

fn build(empty: Valley, draft: Draft) -> Valley {
  var valley = Valley { ..empty, loans: ledger(empty.rules, draft) }
  example = spread(valley.loans, draft.example)
  for place, delay in draft.delays {
    if valley.vineyards[place].signs is :hardy { continue }
    first = first_positive_week(example, place) else continue
    if first + delay <= valley.rules.weeks { valley.vineyards[place].signs = :spots(first + delay) }
  }

  valley
}

// Each tool is lent on by whoever borrowed it last.
fn ledger(rules: Rules, draft: Draft) -> Ledger {
  var holders = copy draft.first_holders, loans = List<Loan>()
  for at, offer in draft.offers {
    loan_day = at / tries_per_day
    day = sample_day(1 + loan_day / loan_weekdays.size)
      + loan_weekdays[loan_day % loan_weekdays.size]
    loan = Loan {
      tool: rules.tools[offer.tool],
      lender: holders[offer.tool],
      borrower: offer.borrower,
      day,
    }

    is_in_reach = 1 <= (loan.lender - loan.borrower).abs() <= max_reach
    if is_in_reach and not loans.any(other => collide(loan, other)) {
      loans.push(loan)
      holders[offer.tool] = offer.borrower
    }
  }

  loans
}

// Two loans on one day share a column, so their arrows have to keep to different rows.
fn collide(a: Loan, b: Loan) -> Bool {
  a.day == b.day
    and min(a.lender, a.borrower) <= max(b.lender, b.borrower)
    and min(b.lender, b.borrower) <= max(a.lender, a.borrower)
}
