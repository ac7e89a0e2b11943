// Checks what's said after the accusation in generated cases, by what's on the screen.
import ./app { App }
import ./evidence { Report }
import ./keyboard { keys_to, type_into }
import ./levels { CaseNumber }
import ./model { Story, date_of, possible_stories, truth_of }
import ./reader { between, read_board, read_caption }

fn sources_left(season: Valley, reports: [Report]) -> Set<Place> {
  Set.of(possible_stories(season, reports).map(story => story.origin.source))
}

fn read_sure_way(screen: Str) -> List<Report> {
  board = read_board(screen)
  between(read_caption(screen), "One sure way to find it: ", ".")
    .split_text(", then ")
    .map(step => {
      Report {
        sample: board.sample_named(step.cut_text(" (").0),
        is_positive: between(step, "(", ")") == "+",
      }
    })
}

test "the verdict on each vineyard says just what the player's evidence had left" (
  number: CaseNumber,
  seed: Int,
  tested: [(u8, u8); 4],
) {
  set_time_limit(120s)  // A few seeds are slow to generate.

  var state = App.new(seed, number)
  (season, truth) = (copy state.game.valley, truth_of(state.game))
  _ = type_into(edit state, " ")

  // The early weeks' samples are the ones that tell most.
  for (place, week) in tested {
    _ = type_into(edit state, "{keys_to(place % 8, week % 5 + 1)}\ry")
  }

  rivals = sources_left(season, state.game.reports).filter(place => place != truth.origin.source)
  for place, vineyard in season.vineyards {
    var accuser = copy state
    question = type_into(edit accuser, "{keys_to(place, 1)}a")
    expect question.contains("Accuse {vineyard.name} of starting the blight?")
    expected = match rivals.map(rival => season.vineyards[rival].name)[..] {
      _ if place != truth.origin.source =>
        "WRONG. You accused {vineyard.name}, which didn't start it."
      [] => "SOLVED. You accused {vineyard.name}, and your evidence left no doubt."
      [rival] => "RIGHT, BY LUCK. Your evidence still allowed {rival}."
      else => "RIGHT, BY LUCK. Your evidence still allowed {rivals.size} other vineyards."
    }

    expect read_caption(type_into(edit accuser, "y\r")).starts_with(expected)
  }
}

test "the sure way on the screen gets those results from the lab, and solves the case" (
  number: CaseNumber,
  seed: Int,
) {
  set_time_limit(120s)  // A few seeds are slow to generate.

  var guesser = App.new(seed, number)
  var follower = copy guesser
  (season, truth) = (copy guesser.game.valley, truth_of(guesser.game))
  sure_way = read_sure_way(type_into(edit guesser, " ay\r"))

  _ = type_into(edit follower, " ")
  for step in sure_way {
    _ = type_into(edit follower, "{keys_to(step.sample.place, step.sample.week)}\ry")
  }

  expect follower.game.reports == sure_way
  expect sources_left(season, sure_way) == Set.of([truth.origin.source])
  verdict = type_into(edit follower, "{keys_to(truth.origin.source, 1)}ay\r")
  expect read_caption(verdict).starts_with("SOLVED")
}

test "the replay tells each infection on its day, and ends with the true origin" {
  var state = App.new(each(0..3), each(1..=6))
  (season, truth) = (copy state.game.valley, truth_of(state.game))
  names = season.vineyards.map(vineyard => vineyard.name)
  start = 7 * (truth.origin.week - 1)
  var told = List<Text>()
  for today in 0..season.end() {
    if today == start {
      told.push("{date_of(today)}: the blight appears at {names[truth.origin.source]}.")
    }

    for loan in truth.carriers.filter(loan => loan.day == today) {
      told.push(
        "{date_of(today)}: {names[loan.borrower]} catches it from {names[loan.lender]}, on the {loan.tool.name}."
      )
    }

    screen = type_into(edit state, if today == 0 { " ay" } else { "l" })
    latest = if told.is_empty() {
      "The valley is still clean."
    } else {
      told.last_items(3).join(" ")
    }

    expect read_caption(screen) == "You accused {names[0]}. This is what really happened. {latest}"
    expect screen.contains("\n {date_of(today)} ")
  }

  scrubbed = truth.origin.scrubbed.map(tool => " The {tool.name} carried nothing.") else ""
  expect between(read_caption(type_into(edit state, "l")), "It began at ", " One sure way")
    == "{names[truth.origin.source]} in week {truth.origin.week}.{scrubbed}"
}
