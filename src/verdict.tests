// Accusing a vineyard with a, the verdict, and the case that it leads to.
import ./app { App }
import ./evidence { Report }
import ./levels { CaseNumber }
import ./model { possible_stories, sources_in, truth_of }
import ./player { Player, open_case, open_small_case, pick_sample }
import ./reader { between, read_board, read_caption }
import ./valley { Sample }

test "an accusation is made only after y" {
  expect open_small_case().press("ja").contains("Accuse Birch of starting the blight?")
  expect open_small_case().press("jaaan") == open_small_case().press("j")
}

test "the verdict says whether the player knew or guessed" {
  expect open_small_case().press("j\ryay\r").contains("SOLVED. You accused Birch")
  expect open_small_case()
    .press("\ryjay\r")
    .contains("RIGHT, BY LUCK. Your evidence still allowed Cedar.")
  expect open_small_case().press("jay\r").contains("still allowed 2 other vineyards.")
}

test "the verdict on each vineyard says just what the player's evidence had left" (
  number: CaseNumber,
  seed: Int,
  tested: [(u8, u8); 4],
) {
  set_time_limit(120s)

  var player = open_case(number, seed)
  (valley, truth) = (copy player.state.game.valley, truth_of(player.state.game))

  // The early weeks' samples are the ones that tell most.
  for (place, week) in tested {
    _ = player.press_at(pick_sample(place, week, latest: 5), "\ry")
  }

  rivals = sources_in(possible_stories(valley, player.state.game.reports))
    .filter(place => place != truth.origin.source)
  for place, vineyard in valley.vineyards {
    var accuser = copy player
    question = accuser.press_at(Sample { place, week: 1 }, "a")
    expect question.contains("Accuse {vineyard.name} of starting the blight?")
    expected = match rivals.map(rival => valley.vineyards[rival].name)[..] {
      _ if place != truth.origin.source =>
        "WRONG. You accused {vineyard.name}, which didn't start it."
      [] => "SOLVED. You accused {vineyard.name}, and your evidence left no doubt."
      [rival] => "RIGHT, BY LUCK. Your evidence still allowed {rival}."
      else => "RIGHT, BY LUCK. Your evidence still allowed {rivals.size} other vineyards."
    }

    expect read_caption(accuser.press("y\r")).starts_with(expected)
  }
}

fn read_sure_way(screen: Str) -> List<Report> {
  board = read_board(screen)
  between(read_caption(screen), "One sure way to find it: ", ".")
    .split_text(", then ")
    .map(step => {
      Report {
        sample: board.sample_named(step.cut_text(" (").0),
        is_positive: between(step, "(", ")") == "+",
      }
    })
}

test "the sure way on the screen gets those results from the lab, and solves the case" (
  number: CaseNumber,
  seed: Int,
) {
  set_time_limit(120s)

  var guesser = open_case(number, seed)
  var follower = copy guesser
  (valley, truth) = (copy guesser.state.game.valley, truth_of(guesser.state.game))
  sure_way = read_sure_way(guesser.press("ay\r"))

  for step in sure_way { _ = follower.press_at(step.sample, "\ry") }

  expect follower.state.game.reports == sure_way
  expect sources_in(possible_stories(valley, sure_way)) == Set.of([truth.origin.source])
  verdict = follower.press_at(Sample { place: truth.origin.source, week: 1 }, "ay\r")
  expect read_caption(verdict).starts_with("SOLVED")
}

test "a win leads to a harder case, and a loss to a new valley" {
  expect open_small_case().press("jay\rn").contains("Case 2: Good Neighbors")
  lost = open_small_case().press("ay\rn")
  expect lost.contains("Case 1: First Spots") and not lost.contains("Birch")

  var player = Player(App { ..open_small_case().state, seed: Int.max_value(), number: 6 })
  _ = player.press("jsay\rn")
  expect player.state == App.new(Int.min_value(), 6)
}
