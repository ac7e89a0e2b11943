// Reads a case off the screen's text, as a player would. It uses none of the code that draws it.

// The words on these lines, with one space between each and the next.
pub fn flowed(screen: Str) -> Text { screen.words().list().join(" ") }

pub fn between(text: Str, before: Str, after: Str) -> Text {
  (_, some(rest)) = text.cut_text(before) else panic("no \"{before}\" in {text}")
  (found, some(_)) = rest.cut_text(after) else panic("no \"{after}\" in {rest}")
  found
}

pub fn number(text: Str) -> Int { text.to_int() else panic("{text} isn't a number") }

// Reads "in week 1", "in week 1 or 2" or "in weeks 1 to 3".
pub fn read_weeks(phrase: Str) -> List<Int> {
  match phrase.words().list()[..] {
    ["in", "week", only] => [number(only)]
    ["in", "week", first, "or", second] => [number(first), number(second)]
    ["in", "weeks", first, "to", last] => through(number(first), number(last))
    else => panic("{phrase} names no weeks")
  }
}

pub fn through(first: Int, last: Int) -> List<Int> {
  List.filled_by(last - first + 1, at => first + at)
}

// The fewest and the most weeks that spots take to show.
pub fn read_delay(text: Str) -> (Int, Int) {
  [fewest, "to", most] = between(
    text,
    "Spots show ",
    " weeks after a vineyard's first positive sample",
  )
      .words()
      .list()[..]
    else panic("{text} gives no delay")
  (number(fewest), number(most))
}

pub data RulesPage {
  start_weeks: List<Int>,
  delay: (Int, Int),
  has_hardy_vines: Bool,
  has_scrubbed_tool: Bool,
  allowance: Int,
}

pub fn read_rules_page(screen: Str) -> RulesPage {
  text = flowed(screen)
  RulesPage {
    start_weeks: read_weeks(between(text, "It began at one vineyard ", ", in time for Monday's")),
    delay: read_delay(text),
    has_hardy_vines: text.contains("hardy vines (~) never show spots"),
    has_scrubbed_tool: text.contains("just one of the tools was always scrubbed"),
    allowance: number(between(text, "but takes only ", ".")),
  }
}
