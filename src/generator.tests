import ./fixtures { small_valley }
import ./model { Story, possible_stories, truth_of }
import ./solver { Plan, shortest_plan }
import ./valley { Sample, Tool }

// Plays the plan against the real lab, and checks each report against the model.
fn play(take game: Mystery, plan: Plan, truth: Story) -> Mystery {
  match plan {
    :accuse(place) => {
      game.accuse(place)
      game
    }
    :test(sample, if_positive, if_clean) => {
      report = game.send_to_lab(sample)
      expect report.is_positive == truth.is_positive(sample)
      play(game, if report.is_positive { if_positive } else { if_clean }, truth)
    }
  }
}

test "one plan proves the source of every outbreak that the model can fit to a case" {
  game = generate(each(0..4), each(1..=6))
  valley = game.valley
  (plan, _) = shortest_plan(valley, stories(valley), game.allowance) else panic("it has no plan")
  fitting = possible_stories(valley, [])
  for story in fitting {
    other = Mystery.of(valley, story.origin, game.allowance) else panic("it was refused")
    expect play(other, plan, story).solution()?.verdict == :proved
  }

  expect fitting.size == stories(valley).size
}

test "a case is as hard as its level says, and its tools go from borrower to borrower" {
  number = each(1..=6)
  game = generate(each(-1, Int.max_value()), number)
  level = level_for(number)
  expect sources_of(stories(game.valley)).size >= level.min_sources
  expect level.par == game.par and game.par <= game.allowance
  expect game.valley.vineyards.count(vineyard => vineyard.signs is :hardy) == level.hardy_vineyards

  for place in 0..level.vineyards {
    expect game.valley.loans.count(loan => loan.lender == place or loan.borrower == place) >= 2
  }

  for tool in level.rules.tools {
    expect game.valley.loans.count(loan => loan.tool == tool) >= 3
  }

  var holders = Map<Tool, Place>(), busy = Set<(Int, Int)>()
  for loan in game.valley.loans {
    expect loan.lender != loan.borrower and loan.borrower < level.vineyards
    expect loan.day % 7 is 2 | 4 and loan.day < sample_day(level.rules.weeks)
    if holders.get(loan.tool) is some(holder) { expect holder == loan.lender }
    holders[loan.tool] = loan.borrower

    // No two arrows are drawn over each other.
    for row in min(loan.lender, loan.borrower)..=max(loan.lender, loan.borrower) {
      expect not busy.has((loan.day, row))
      busy.add((loan.day, row))
    }
  }
}

test "a seed repeats its case, and another seed gives another" {
  expect generate(7, 2) == generate(7, 2)
  expect generate(7, 2).valley != generate(8, 2).valley
}

fn first_spots(vineyard: Vineyard) -> Int {
  if vineyard.signs is :spots(week) { week } else { 99 }
}

test "the first vineyard to show spots is often innocent" {
  var innocent = 0
  for seed in 0..20 {
    var game = generate(seed, 1)
    first = game.valley.vineyards.find_min_by(first_spots)
    game.accuse(first else panic("there are vineyards"))
    if game.solution()?.verdict == :wrong { innocent += 1 }
  }

  expect innocent >= 10
}

// Returns whether something that has this chance in each try came up about as often as it should,
// which is within four standard deviations. The seeds are fixed, so no run is unlucky.
fn is_fair_count(count: Int, tries: Int, one_in: Int) -> Bool {
  (count * one_in - tries).pow(2) <= 16 * tries * (one_in - 1)
}

test "each possible source is drawn as often as the next, however many stories begin there" {
  var valley = small_valley(), rng = random.new(1)
  valley.rules.latest_start = 3
  sources = stories(valley).map(story => story.origin.source)
  expect sources == [0, 1, 1, 2, 2, 2]

  drawn = List.filled_by(3000, _ => pick_origin(valley, edit rng))
  for place in 0..3 {
    expect is_fair_count(drawn.count(origin => origin.source == place), drawn.size, one_in: 3)
  }

  expect stories(valley).all(story => drawn.has(story.origin))
}

test "no rule of thumb finds the source of generated cases more or less often than chance" {
  var by_row = [0; 4], first_to_show = 0, busiest = 0, cases = 0
  for seed in 0..300 {
    game = generate(seed, 1)
    valley = game.valley
    places = sources_of(stories(valley))
    if places.size != by_row.size { continue }
    source = truth_of(game).origin.source
    cases += 1
    by_row[places.find(source) else panic("the true source is possible")] += 1
    if places.min_by(place => first_spots(valley.vineyards[place])) == source { first_to_show += 1 }
    if places.max_by(place => valley.loans.count(loan => loan.lender == place)) == source {
      busiest += 1
    }
  }

  expect cases >= 250
  for hits in by_row { expect is_fair_count(hits, cases, one_in: 4) }
  expect is_fair_count(first_to_show, cases, one_in: 4) and is_fair_count(busiest, cases, one_in: 4)
}
