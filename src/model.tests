// A slow model of the game, from the rules page alone. It calls none of the game's own rules.
import time
import ./evidence { Report }
import ./mystery { Mystery }
import ./outbreak { Origin }
import ./valley { Loan, Place, Rules, Sample, Signs, Tool, Valley }

// `first_weeks` has the first positive week of each vineyard, or 0. `carriers` are the loans that
// brought the blight to a vineyard.
pub data Story { origin: Origin, first_weeks: List<Int>, carriers: List<Loan> }

// Walks the season a week at a time.
pub fn story_from(valley: Valley, origin: Origin) -> Story {
  var sick = Set<Int>()
  var story = Story { origin, first_weeks: List.filled(valley.vineyards.size, 0), carriers: [] }
  for week in 1..=valley.rules.weeks {
    if week == origin.week { sick.add(origin.source) }
    for place in sick {
      if story.first_weeks[place] == 0 { story.first_weeks[place] = week }
    }

    for loan in valley.loans {
      if loan.day / 7 + 1 == week and sick.has(loan.lender) and origin.scrubbed != loan.tool {
        if not sick.has(loan.borrower) { story.carriers.push(loan) }
        sick.add(loan.borrower)
      }
    }
  }

  story
}

// Learns the hidden origin by making an accusation in a copy of the case.
pub fn truth_of(take game: Mystery) -> Story {
  if game.accused is none { game.accuse(0) }
  story_from(game.valley, (game.solution() else panic("it's closed")).truth.origin)
}

pub fn Story.is_positive(self, sample: Sample) -> Bool {
  0 < @first_weeks[sample.place] <= sample.week
}

fn can_show(rules: Rules, first_week: Int, signs: Signs) -> Bool {
  for delay in rules.min_delay..=rules.max_delay {
    shows = first_week > 0 and first_week + delay <= rules.weeks
    if signs == (if shows { :spots(first_week + delay) } else { :no_spots }) { return true }
  }

  signs is :hardy
}

// Every story that fits the spots and these reports.
pub fn possible_stories(valley: Valley, reports: [Report]) -> List<Story> {
  var choices: List<Tool?> = [none], found = List<Story>()
  if valley.rules.has_scrubbed_tool { choices = valley.rules.tools.map(tool => some(tool)) }
  for scrubbed in choices {
    for source in 0..valley.vineyards.size {
      for week in 1..=valley.rules.latest_start {
        found.push(story_from(valley, Origin { source, week, scrubbed }))
      }
    }
  }

  for place, vineyard in valley.vineyards {
    found.retain(story => can_show(valley.rules, story.first_weeks[place], vineyard.signs))
  }

  for report in reports {
    found.retain(story => story.is_positive(report.sample) == report.is_positive)
  }

  found
}

// The sample's result, if that vineyard's own spots and reports settle it.
pub fn own_result(valley: Valley, reports: [Report], sample: Sample) -> Bool? {
  own_reports = reports.filter(report => report.sample.place == sample.place)
  var results = Set<Bool>()
  for first in 0..=valley.rules.weeks {
    if can_show(valley.rules, first, valley.vineyards[sample.place].signs)
        and own_reports.all(report => report.is_positive == (0 < first <= report.sample.week)) {
      results.add(0 < first <= sample.week)
    }
  }

  if results.size == 1 { results.has(true) } else { none }
}

// A day of the season, as in "Wed May 5", by the real calendar of a year whose May 3 is a Monday.
pub fn date_of(day: Int) -> Text {
  first_monday = time.parse("2027-05-03T12:00:00Z") else panic("it's a valid time")
  date = time.date(first_monday + 24h * day)
  weekday = ["Mon", "Tue", "Wed", "Thu", "Fri", "Sat", "Sun"][day % 7]
  "{weekday} {["May", "Jun", "Jul"][date.month - 5]} {date.day}"
}

// The vineyards in which these stories begin.
pub fn sources_in(stories: [Story]) -> Set<Place> {
  Set.of(stories.map(story => story.origin.source))
}

// The stories in which the sample is positive, and those in which it's clean.
pub fn split_by(stories: [Story], sample: Sample) -> (List<Story>, List<Story>) {
  (
    stories.filter(story => story.is_positive(sample)),
    stories.filter(story => not story.is_positive(sample)),
  )
}

// Remembers its answers, since many orders of tests leave the same stories.
pub data Planner { valley: Valley, answers: Map<(List<Origin>, Int), Bool> = Map() }

// Tries every sample, with none of the solver's shortcuts.
pub fn Planner.has_sure_way(edit self, stories: [Story], tests: Int) -> Bool {
  if sources_in(stories).size <= 1 { return true }
  key = (stories.map(story => story.origin), tests)
  if @answers.get(key) is some(answer) { return answer }
  answer = @first_safe_test(stories, tests) is not none
  @answers[key] = answer
  answer
}

pub fn Planner.is_safe(edit self, stories: [Story], sample: Sample, tests: Int) -> Bool {
  (positive, clean) = split_by(stories, sample)
  tests > 0
    and not positive.is_empty()
    and not clean.is_empty()
    and @has_sure_way(positive, tests - 1)
    and @has_sure_way(clean, tests - 1)
}

pub fn Planner.first_safe_test(edit self, stories: [Story], tests: Int) -> Sample? {
  if tests == 0 { return none }
  for place in 0..@valley.vineyards.size {
    for week in 1..=@valley.rules.weeks {
      if @is_safe(stories, Sample { place, week }, tests) { return Sample { place, week } }
    }
  }

  none
}
