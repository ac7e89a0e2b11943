// How the cases get harder.
import ./solver { Tests }
import ./valley { Rules }

pub const last_case = 6
pub type CaseNumber = Int where 1 <= it <= last_case

pub data Level {
  title: Text,
  // What's new in this case, for the briefing.
  twist: Text,
  rules: Rules,
  vineyards: Size,
  hardy_vineyards: Size = 0,
  // The spots have to leave at least this many possible sources.
  min_sources: Size,
  // The best plan takes this many tests at worst. The rest of the allowance is spare.
  par: Tests,
  allowance: Tests,
}

const levels: List<Level> = [
  Level {
    title: "First Spots",
    twist: "A small valley, and a test to spare. The first vineyard to show spots needn't be the first that had the blight.",
    rules: Rules {
      weeks: 8,
      latest_start: 1,
      min_delay: 2,
      max_delay: 5,
      tools: [:shears, :sprayer, :bins],
    },
    vineyards: 5,
    min_sources: 4,
    par: 2,
    allowance: 3,
  },
  Level {
    title: "Good Neighbors",
    twist: "There are too many suspects to test one by one. Look for a sample that about half of them could have reached.",
    rules: Rules {
      weeks: 9,
      latest_start: 1,
      min_delay: 2,
      max_delay: 6,
      tools: [:shears, :sprayer, :bins],
    },
    vineyards: 6,
    min_sources: 5,
    par: 3,
    allowance: 3,
  },
  Level {
    title: "A Late Spring",
    twist: "Nobody knows just when it began, so a vineyard that was clean in week 1 may still be the source.",
    rules: Rules {
      weeks: 10,
      latest_start: 3,
      min_delay: 2,
      max_delay: 6,
      tools: [:shears, :sprayer, :bins, :ladder],
    },
    vineyards: 7,
    min_sources: 5,
    par: 3,
    allowance: 4,
  },
  Level {
    title: "Old Rootstock",
    twist: "Two vineyards grow hardy vines, which catch and pass on the blight without ever showing a spot.",
    rules: Rules {
      weeks: 11,
      latest_start: 3,
      min_delay: 2,
      max_delay: 6,
      tools: [:shears, :sprayer, :bins, :ladder],
    },
    vineyards: 7,
    hardy_vineyards: 2,
    min_sources: 6,
    par: 3,
    allowance: 3,
  },
  Level {
    title: "Soap and Water",
    twist: "One tool was scrubbed before every loan and carried nothing, but nobody remembers which.",
    rules: Rules {
      weeks: 11,
      latest_start: 2,
      min_delay: 2,
      max_delay: 6,
      tools: [:shears, :sprayer, :bins, :ladder],
      has_scrubbed_tool: true,
    },
    vineyards: 8,
    min_sources: 6,
    par: 3,
    allowance: 4,
  },
  Level {
    title: "The Whole Valley",
    twist: "A late start, hardy vines and a scrubbed tool at once, and no test to spare.",
    rules: Rules {
      weeks: 11,
      latest_start: 3,
      min_delay: 2,
      max_delay: 6,
      tools: [:shears, :sprayer, :bins, :ladder, :cart],
      has_scrubbed_tool: true,
    },
    vineyards: 8,
    hardy_vineyards: 2,
    min_sources: 7,
    par: 4,
    allowance: 4,
  },
]

pub fn level_for(number: CaseNumber) -> Level { levels[number - 1] }
