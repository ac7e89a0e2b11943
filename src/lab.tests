// Sending a sample to the lab with Enter. mystery.tests has the lab's rules without the screen.
import extra/tui { Style }
import ./model { own_result, truth_of }
import ./player { open_case, open_small_case }
import ./reader { between, read_board, read_caption, read_row, read_style }

const already_known = "You already know what this sample would say."

test "a lab test is sent only after y, and its result settles the samples on one side" {
  expect open_small_case().press("jl\r").contains("Send the sample from Birch, week 2 to the lab?")
  expect open_small_case().press("jl\r\r\rn").contains("2 tests left")
  expect open_small_case().press("jl\r\x1by").contains("2 tests left")

  screen = open_small_case().press("jl\ry")
  expect screen.contains("Birch, week 2: POSITIVE") and screen.contains("1 test left")
  expect read_row(screen, "Birch").starts_with("Birch          ?──▼─────[+]─S──────●")
  expect read_row(open_small_case().press("ll\ry"), "Ash")
    .starts_with("Ash            ○──S──────○────────[-]")
}

test "a positive report is bold red, a clean one is green, and a refusal is bold yellow" {
  var player = open_case(1)
  _ = player.press_at("Underhill, week 2", "\ry")
  expect read_style(player.styled_screen(), "POSITIVE") == Style { color: :red, bold: true }
  _ = player.press_at("Stillwater, week 1", "\ry")
  expect read_style(player.styled_screen(), "CLEAN") == Style { color: :green }
  _ = player.press("\r")
  expect read_style(player.styled_screen(), "The lab has already tested this sample.")
    == Style { color: :yellow, bold: true }
}

test "the lab says why it refuses" {
  expect open_small_case().press("\ry\r").contains("already tested")
  expect open_small_case().press("\ryl\ryl\r").contains("no more samples")
  expect open_small_case().press("llll\r").contains("You already know")
  expect not open_small_case().press("ll\r").contains("You already know")
}

test "the lab refuses a sample that's drawn as clean, blighted or first spots" {
  var player = open_case(1)
  for (name, week, symbol) in [
    ("Elderfield", 1, '○'),
    ("Greystone", 3, '●'),
    ("Greystone", 5, '*'),
  ] {
    screen = player.press_at("{name}, week {week}", "\r")
    expect read_caption(screen).ends_with(already_known) and player.press("y") == screen
    board = read_board(screen)
    expect board.symbol(board.sample_named("{name}, week {week}")) == symbol
    expect screen.contains("3 tests left")
  }
}

test "it refuses one that a report has settled too, but gives its other reasons first" {
  var player = open_case(1)
  expect player.press_at("Underhill, week 1", "\ry").contains("Underhill, week 1: POSITIVE")
  expect player.press("\r").contains("The lab has already tested this sample.")
  settled = player.press_at("Underhill, week 2", "\r")
  expect read_row(settled, "Underhill").contains("[●]") and settled.contains(already_known)

  // The source is known by now, so both of these could be worked out from the loans.
  expect player.press_at("Elderfield, week 4", "\ry").contains("Elderfield, week 4: CLEAN")
  expect player.press_at("Elderfield, week 8", "\ry").contains("Elderfield, week 8: POSITIVE")
  expect player.press_at("Underhill, week 2", "\r")
    .contains("The lab will take no more samples. Press a on a vineyard to accuse it.")
}

test "the lab takes just the unknown samples, names each one, and reports on it truly" {
  fresh = open_case(each(2, 6))
  valley = fresh.state.game.valley
  truth = truth_of(fresh.state.game)
  for sample in valley.samples() {
    var player = copy fresh
    name = "{valley.vineyards[sample.place].name}, week {sample.week}"
    question = read_caption(player.press_at(sample, "\r"))
    is_known = own_result(valley, [], sample) is not none
    expect question.contains("Send the sample from {name} to the lab?") == not is_known
    expect question.contains("You already know") == is_known
    if is_known { continue }

    finding = between(read_caption(player.press("y")), "The lab reports on {name}: ", ".")
    expect finding == if truth.is_positive(sample) { "POSITIVE" } else { "CLEAN" }
  }
}
