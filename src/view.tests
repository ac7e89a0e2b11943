import ./evidence { stories }
import ./fixtures { small_valley }
import ./keyboard { Sitting, keys_to, render, styled_screen, type_into }
import ./player { desk_keys }
import ./levels { CaseNumber }
import ./mystery { Mystery }
import ./outbreak { Origin }
import ./reader { read_board, read_caption, read_rules_page, read_valley }
import ./solver { shortest_plan }
import ./valley { Place, Sample, Tool }

fn small_case(source: Place) -> App {
  game = Mystery.of(small_valley(), Origin { source, week: 1 }, 2) else panic("it's solvable")
  App { seed: 1, number: 1, game, mode: :investigating }
}

// The screen after these keys, in the small valley with Birch as the source.
fn screen_after(keys: Str) -> Text {
  var state = small_case(1)
  type_into(edit state, keys)
}

// The text below the legend, with its line breaks taken out.
fn caption_of(screen: Str) -> Text { screen.lines()[19..].map(line => line.trim()).join(" ") }

fn row_of(screen: Str, name: Str) -> Text {
  line = screen.lines()
      .first_where(line => line.contains(" {name}  ") or line.contains(" {name} ~"))
    else panic("no row for {name}")
  line.trim()
}

test "each vineyard has a row with its loans and what's known of its samples" {
  screen = screen_after("")
  expect row_of(screen, "Ash")
    == "Ash           [?]─S──────?─────────?──▲──S───●─────────●─────────*─────────●"
  expect row_of(screen, "Dale")
    == "Dale           ○─────────○─────────?─────────?─────────?─────▼───?─────────?"
  expect screen.contains(" 2 tests left  May 3") and screen.contains("Jun 7")
}

test "arrows and letters move the cursor, which stops at the edges" {
  expect screen_after("\x1b[B\x1b[C")
    .contains("Birch, week 2 (Mon May 10): unknown. Spots showed in week 6.")
  expect screen_after("khjjjjjj").contains("Dale, week 1 (Mon May 3): clean. No spots all season.")
  expect screen_after("lllllllll").contains("Ash, week 7 (Mon Jun 14): blighted.")
}

test "a small terminal is asked to grow, and any size can be drawn" (columns: u8, rows: u8) {
  var state = small_case(0), session = ui.Session.new((Int(columns), Int(rows)))
  screen = render(edit session, edit state)
  if columns >= 20 and rows >= 10 {
    expect screen.contains("Enlarge") == (columns < 80 or rows < 24)
  }
}

test "a lab test is sent only after y, and its result settles the samples on one side" {
  expect screen_after("jl\r").contains("Send the sample from Birch, week 2 to the lab?")
  expect screen_after("jl\r\r\rn").contains("2 tests left")
  expect screen_after("jl\r\x1by").contains("2 tests left")

  screen = screen_after("jl\ry")
  expect screen.contains("Birch, week 2: POSITIVE") and screen.contains("1 test left")
  expect row_of(screen, "Birch").starts_with("Birch          ?──▼─────[+]─S──────●")
  expect row_of(screen_after("ll\ry"), "Ash").starts_with("Ash            ○──S──────○────────[-]")
}

test "the lab says why it refuses" {
  expect screen_after("\ry\r").contains("already tested")
  expect screen_after("\ryl\ryl\r").contains("no more samples")
  expect screen_after("llll\r").contains("You already know")
  expect not screen_after("ll\r").contains("You already know")
}

test "t lights up each tool's route in turn, and then none" {
  expect row_of(screen_after("t"), "Birch")
    .starts_with("Birch          ?──▼━━━━━━?━━S──────?──┃──▼━━━●")
  expect screen_after("tt")
    .contains("Following the bins, loan 1 of 1: from Cedar to Dale on Fri Jun 4")
  expect screen_after("ttt") == screen_after("") and screen_after("t\x1b") == screen_after("")
}

test "] follows a tool from borrower to borrower" {
  expect screen_after("]").contains("Birch, week 2 (")
  expect screen_after("]]").contains("Cedar, week 3 (")
  expect screen_after("]]]").contains("loan 3 of 4: from Cedar to Ash on Wed May 19")
  expect screen_after("]]]]]").contains("no later loan")
}

test "[ follows the last tool that came to a vineyard back to its lenders" {
  expect screen_after("lll[").contains("Cedar, week 3 (")
  expect screen_after("lll[[").contains("Birch, week 2 (")
  expect screen_after("lll[[[").contains("Ash, week 1 (")
  expect screen_after("ll[").contains("no earlier loan")
}

test "b lights up all that could have infected a sample, and moves with the cursor" {
  screen = screen_after("bjjll")
  expect row_of(screen, "Ash").starts_with("Ash            ?━━S──────?──")
  expect row_of(screen, "Birch").starts_with("Birch          ?━━▼━━━━━━?━━S──────?")
  expect not row_of(screen, "Dale").contains("━")
  expect screen_after("bb") == screen_after("")
}

test "b in week 1, where no line is heavy, says that the blight could have begun at the cursor" {
  screen = screen_after("jb")
  expect not screen.contains("━") and screen_after("jb\ry").contains("Birch, week 1: POSITIVE")
  expect caption_of(screen).contains("positive if the blight began here")
  expect not screen.contains("heavy line")
}

test "f says whether the blight could have begun at the cursor" {
  expect screen_after("f").contains("FITS all the evidence")
  expect screen_after("f\ryk").contains("RULED OUT: Ash, week 1 would be blighted")
  expect screen_after("fjjj").contains("RULED OUT: Ash, week 4 would be clean")
  expect caption_of(screen_after("fl")).contains("can't have begun this late")
}

test "x tries each tool as the scrubbed one, in a case that has one" {
  expect screen_after("fx") == screen_after("f")

  var season = small_valley()
  season.rules.has_scrubbed_tool = true
  origin = Origin { source: 1, week: 1, scrubbed: :bins }
  var state = App {
    ..small_case(1),
    game: Mystery.of(season, origin, 2) else panic("it's solvable"),
  }

  expect caption_of(type_into(edit state, "f"))
    .contains("if the scrubbed tool was the bins (drawn).")
  expect type_into(edit state, "x").contains("with the shears scrubbed. That's RULED OUT")
  expect type_into(edit state, "x").contains("with the bins scrubbed. That FITS")
  expect type_into(edit state, "xjjj").contains("whichever tool was scrubbed")
}

test "s marks a vineyard as a suspect, then as cleared, and then not at all" {
  expect row_of(screen_after("js"), "Birch").starts_with("! Birch")
  expect row_of(screen_after("jss"), "Birch").starts_with("× Birch")
  expect screen_after("jsss") == screen_after("j")
}

test "o rings a sample, and rubs the ring out" {
  expect row_of(screen_after("ol"), "Ash").starts_with("Ash           (?)─S─────[?]")
  expect screen_after("oo") == screen_after("")
}

test "looking back forecasts the suspects or ringed vineyards that each result would leave" {
  expect caption_of(screen_after("sjsjsklb")).contains("Suspects left: 2 if positive, 1 if clean.")
  expect caption_of(screen_after("solojb"))
    .contains("Ringed vineyards left: 1 if positive, 0 if clean.")
}

test "an accusation is made only after y" {
  expect screen_after("ja").contains("Accuse Birch of starting the blight?")
  expect screen_after("jaaan") == screen_after("j")
}

test "the true outbreak replays by itself, a day at a time, and ends in the verdict" {
  var state = small_case(1), session = ui.Session.new((80, 24))
  session.send_keys("ay")
  var screen = render(edit session, edit state)
  expect screen.contains("Mon May 3: the blight appears at Birch.")
    and not screen.contains("catches")
  for day in 1..=42 {
    session.advance(time_per_day)
    screen = render(edit session, edit state)
    expect screen.contains("Wed May 12: Cedar catches it from Birch, on the shears.")
      == (9 <= day < 42)
    expect screen.contains("WRONG. You accused Ash") == (day == 42)
  }

  expect row_of(screen, "Ash")
    == "Ash            ○──S──────○─────────○──▲━━S━━━●━━━━━━━━━●━━━━━━━━━*━━━━━━━━━●"
  expect screen.contains("It began at Birch in week 1.")
  expect screen.contains("One sure way to find it: Ash, week 1 (-), then Birch, week 1 (+).")
}

test "the replay can be stepped, skipped and started again" {
  expect screen_after("aylllh").contains(" Wed May 5 ")
  expect screen_after("ayh").contains(" Mon May 3 ") and screen_after("ay ").contains("Space play")
  expect screen_after("ay\rr") == screen_after("ay")
}

test "marks and rings stay on the replay" {
  screen = screen_after(each("sojssay", "sojssay\r"))
  expect row_of(screen, "Ash").starts_with("! Ash           (○)")
  expect row_of(screen, "Birch").starts_with("× Birch")
}

test "the verdict says whether the player knew or guessed" {
  expect screen_after("j\ryay\r").contains("SOLVED. You accused Birch")
  expect screen_after("\ryjay\r").contains("RIGHT, BY LUCK. Your evidence still allowed Cedar.")
  expect screen_after("jay\r").contains("still allowed 2 other vineyards.")
}

// The screen after these keys in a generated case, once Space has closed its rules.
fn case_after(number: CaseNumber, seed: Int, keys: Str) -> Text {
  var state = App.new(seed, number)
  type_into(edit state, " {keys}")
}

test "a ring doesn't hide a heavy line that ends on the next Wednesday" {
  screen = case_after(3, 0, "jojojlb")
  expect caption_of(screen).contains("Ringed vineyards left: 1 if positive, 0 if clean.")
  expect row_of(screen, "Elderfield").starts_with("Elderfield    ┫?┣P─")
  expect row_of(screen, "Hare Leap").starts_with("Hare Leap     ×○×┃─")
}

fn top_line(screen: Str) -> Text { screen.lines()[0].trim() }

// Moves to a vineyard's sample, and types these keys there.
fn type_at(edit state: App, name: Str, week: Int, keys: Str) -> Text {
  place = state.game.valley.vineyards.find_where(vineyard => vineyard.name == name)
    else panic("there's no {name}")
  type_into(edit state, "{keys_to(place, week)}{keys}")
}

fn at_desk(number: CaseNumber, seed: Int) -> App {
  App { ..App.new(seed, number), mode: :investigating }
}

test "f draws a start that fits with the tool that makes it fit, and supposes nothing" {
  var state = at_desk(5, 15)
  screen = type_at(edit state, "Stillwater", 1, "f")
  expect not row_of(screen, "Underhill").contains("━")
  expect read_caption(screen).ends_with("was the bins (drawn). Press x to try each.")
  expect not top_line(screen).contains("×")

  expect type_into(edit state, "x").contains("with the shears scrubbed. That's RULED OUT")
  supposed = type_into(edit state, "xx")
  expect supposed.contains("with the bins scrubbed. That FITS")
  expect read_board(supposed).cells[1..] == read_board(screen).cells[1..]
}

test "f draws the next tool that fits once a lab report rules out the first" {
  var state = at_desk(6, 1)
  before = type_at(edit state, "Old Quarry", 1, "f")
  board = read_board(before)
  expect read_caption(before).contains("the shears (drawn) or bins")
  expect board.is_on_heavy_line(board.sample_named("Quince End, week 10"), state.cursor)

  expect type_at(edit state, "Quince End", 10, "\ry").contains("Quince End, week 10: CLEAN")
  after = type_at(edit state, "Old Quarry", 1, "")
  expect read_caption(after).contains("the bins (drawn)")
  expect not row_of(after, "Quince End").contains("━")
}

test "f has room to list all five tools" {
  var state = at_desk(6, 21)
  expect read_caption(type_at(edit state, "Hare Leap", 1, "f")).ends_with(
    "Suppose it began here. That FITS the evidence if the scrubbed tool was the shears (drawn) or sprayer or bins or ladder or cart. Press x to try each."
  )
}

// The cursor's sample, and the loan or the caption that this key leaves below it.
fn follow(edit state: App, key: Str) -> (Text, Text) {
  lines = type_into(edit state, key).lines()
  (lines[19].trim().cut_text(" (").0, lines[20].trim().cut_text(": from").0)
}

test "turning round crosses the same loan, however it was picked" {
  var state = at_desk(1, 1)
  first_loan = "Following the bins, loan 1 of 4"
  _ = type_at(edit state, "Underhill", 1, "")
  expect follow(edit state, "]") == ("Greystone, week 2", first_loan)
  expect follow(edit state, "[") == ("Underhill, week 1", first_loan)
  expect follow(edit state, "[") == ("Underhill, week 1", "There's no earlier loan to follow.")
  _ = type_into(edit state, "\x1b")
  expect follow(edit state, "ttt") == ("Underhill, week 1", first_loan)
  expect follow(edit state, "]") == ("Greystone, week 2", first_loan)
}

test "turning round skips no borrower, even at the end of a tool's route" {
  var state = at_desk(1, 1)
  _ = type_at(edit state, "Underhill", 1, "")
  for (keys, sample, caption) in [
    ("]]", "Nightjar, week 4", "Following the bins, loan 2 of 4"),
    ("[", "Greystone, week 3", "Following the bins, loan 2 of 4"),
    ("[", "Underhill, week 1", "Following the bins, loan 1 of 4"),
    ("]", "Greystone, week 2", "Following the bins, loan 1 of 4"),
    ("]", "Nightjar, week 4", "Following the bins, loan 2 of 4"),
    ("]", "Stillwater, week 4", "Following the bins, loan 3 of 4"),
    ("]", "Nightjar, week 7", "Following the bins, loan 4 of 4"),
    ("]", "Nightjar, week 7", "There's no later loan to follow."),
    ("[", "Stillwater, week 6", "Following the bins, loan 4 of 4"),
  ] {
    expect follow(edit state, keys) == (sample, caption)
  }
}

// How each vineyard's sample of this week is drawn, from the top down.
fn column_of(screen: Str, week: Int) -> List<Text> {
  board = read_board(screen)
  List.filled_by(board.rows.size, place => board.framed(Sample { place, week }))
}

test "g rings the starts that fit, and counts them until the cursor moves" {
  var state = at_desk(1, 1)
  screen = type_at(edit state, "Elderfield", 2, "g")
  expect read_caption(screen).ends_with("Ringed 4 starts in 4 vineyards.")
  expect column_of(screen, 1) == [" ○─", "(?)", "(?)", "(?)", "(?)"]
  expect screen.contains("3 tests left") and type_into(edit state, "g") == screen
  expect type_into(edit state, "so").contains("Ringed 4 starts")
  expect not type_into(edit state, each("l", "b")).contains("Ringed 4 starts")
}

test "g counts each start once, whichever tools suit it and whatever is supposed" {
  screen = case_after(6, 1, each("g", "xg", "xxxg"))
  expect read_caption(screen).ends_with("Ringed 13 starts in 7 vineyards.")
}

test "g counts just the starts that the reports have left" {
  expect read_caption(case_after(1, 1, "gjjjj\ryg")).ends_with("Ringed 1 start in 1 vineyard.")
}

test "g and ×?× are on the rules page, and g is among the desk's keys" {
  var state = App.new(0, each(1..=6))
  expect type_into(edit state, "")
    .contains(" g     Ring all starts that fit the evidence. ×?× is a ring that's ruled out.")
  expect type_into(edit state, " ")
    .lines()[23]
    .ends_with(
      if state.number < 5 {
        " s suspect  o ring  g ring all  Enter lab test  a accuse  ? rules  q quit"
      } else {
        " x scrubbed  s suspect  o ring  g all  Enter lab test  a accuse  ? rules  q quit"
      }
    )
}

test "a report strikes out the rings that it rules out, and a heavy line hides those" {
  var state = at_desk(1, 1)
  expect type_at(edit state, "Underhill", 2, "g\ry").contains("Underhill, week 2: POSITIVE")
  expect column_of(type_into(edit state, "\x1b"), 1) == [" ○─", "×?×", "×?×", "(?)", "(?)"]
  expect column_of(type_at(edit state, "Greystone", 2, "b"), 1)
    == [" ○─", " ?━", " ?━", "┫?┣", "┫?┣"]
}

test "a ring is struck out at once, even under the cursor, and is still a ring" {
  var player = Sitting { state: at_desk(1, 1) }
  fresh = player.press("")
  expect column_of(player.press(each("o", "of")), 1)[0] == "×○×"
  expect player.press("q").contains("Leave this case?")
  expect player.press("no\x1b") == fresh
}

fn struck_rings(screen: Str, state: App) -> List<Sample> {
  board = read_board(screen)
  state.game.valley.samples().filter(sample => board.framed(sample).starts_with("×"))
}

test "only the evidence strikes out a ring, and never a supposition" {
  var state = at_desk(6, 1)
  for keys in ["g", "x", "x", "x"] {
    expect struck_rings(type_into(edit state, keys), state).is_empty()
  }

  expect type_at(edit state, "Quince End", 10, "\ry").contains("Quince End, week 10: CLEAN")
  screen = type_into(edit state, "\x1b")
  board = read_board(screen)
  ruled_out = [1, 2][..].map(week => board.sample_named("Quince End, week {week}"))
  expect struck_rings(screen, state) == ruled_out
  expect ruled_out.all(sample => board.framed(sample) == "×○×")

  again = type_into(edit state, "xg")
  expect top_line(again).contains("× ladder") and struck_rings(again, state) == ruled_out
  expect read_caption(again).ends_with("Ringed 11 starts in 6 vineyards.")
}

test "the replay strikes out rings by the player's evidence, and not by the truth" {
  var state = at_desk(1, 1)
  expect column_of(type_at(edit state, "Underhill", 2, "og\ryay"), 1)
    == [" ○─", "×○×", "×○×", "(○)", "┫●┣"]
  expect column_of(type_into(edit state, ""), 2)[4] == "×+×"
  expect column_of(type_into(edit state, "\r"), 2)[4] == "━+━"
}

fn forecast_at(edit state: App, name: Str, week: Int, keys: Str = "") -> Text {
  caption = read_caption(type_at(edit state, name, week, keys))
  caption.split_text(". ").last() else panic("a caption has sentences")
}

test "the forecast counts ringed vineyards, in week 1 too, and follows the reports" {
  var state = at_desk(1, 1)
  expect forecast_at(edit state, "Underhill", 2, "gb")
    == "Ringed vineyards left: 2 if positive, 2 if clean."
  expect forecast_at(edit state, "Underhill", 1)
    == "Ringed vineyards left: 1 if positive, 3 if clean."
  _ = type_at(edit state, "Underhill", 2, "\ry\x1b")
  expect forecast_at(edit state, "Greystone", 2, "b")
    == "Ringed vineyards left: 2 if positive, 0 if clean."
}

test "it counts suspects until there's a ring that isn't struck out, and needs one or the other" {
  var state = at_desk(1, 1)
  expect not forecast_at(edit state, "Underhill", 2, "b").contains("left")
  expect not forecast_at(edit state, "Nightjar", 1, "ss").contains("left")
  _ = type_into(edit state, "s")
  for name in ["Elderfield", "Greystone", "Stillwater", "Underhill"] {
    _ = type_at(edit state, name, 1, "s")
  }

  expect forecast_at(edit state, "Underhill", 2) == "Suspects left: 2 if positive, 1 if clean."
  expect forecast_at(edit state, "Elderfield", 5) == "Suspects left: 3 if positive, 0 if clean."
  expect column_of(type_at(edit state, "Elderfield", 1, "o"), 1)[0] == "×○×"
  expect forecast_at(edit state, "Underhill", 2) == "Suspects left: 2 if positive, 1 if clean."
  _ = type_at(edit state, "Greystone", 1, "o")
  expect forecast_at(edit state, "Underhill", 2)
    == "Ringed vineyards left: 0 if positive, 1 if clean."

  // This report strikes out that ring too.
  _ = type_into(edit state, "\ry")
  expect forecast_at(edit state, "Underhill", 1) == "Suspects left: 1 if positive, 1 if clean."
}

test "a ring that stands keeps the forecast from the suspects, even if the supposed tool rules it out" {
  var state = at_desk(6, 1)
  _ = type_at(edit state, "Kestrel", 2, "s")
  expect type_at(edit state, "Old Quarry", 1, "oxxf").contains("sprayer scrubbed. That's RULED OUT")
  expect forecast_at(edit state, "Crow Hill", 4, "b")
    == "Ringed vineyards left: 0 if positive, 0 if clean."
}

test "a ring that's struck out leaves the forecast to the suspects, until another ring stands" {
  var state = at_desk(6, 1)
  _ = type_at(edit state, "Crow Hill", 1, "o")
  expect not forecast_at(edit state, "Crow Hill", 4, "b").contains("left")
  for name in ["Crow Hill", "Foxglove", "Kestrel"] { _ = type_at(edit state, name, 1, "s") }
  expect forecast_at(edit state, "Crow Hill", 4) == "Suspects left: 2 if positive, 2 if clean."
  _ = type_at(edit state, "Kestrel", 2, "o")
  expect forecast_at(edit state, "Crow Hill", 4)
    == "Ringed vineyards left: 0 if positive, 1 if clean."
}

test "a vineyard can count on both sides, and a supposed tool narrows the forecast" {
  var state = at_desk(6, 1)
  for (keys, positive, clean) in [("gb", 7, 6), ("x", 7, 0), ("x", 3, 0), ("x", 0, 6)] {
    expect forecast_at(edit state, "Quince End", 10, keys)
      == "Ringed vineyards left: {positive} if positive, {clean} if clean."
  }
}

test "the forecast fits beside every wording of looking back" {
  var state = at_desk(each(1, 6), 1)
  _ = type_into(edit state, each("gb", "glb", "sb", "slb"))
  for _ in 0..6 {
    expect read_caption(type_into(edit state, "x")).ends_with(" if clean.")
  }
}

const already_known = "You already know what this sample would say."

test "the lab refuses a sample that's drawn as clean, blighted or first spots" {
  var state = at_desk(1, 1)
  for (name, week, symbol) in [
    ("Elderfield", 1, '○'),
    ("Greystone", 3, '●'),
    ("Greystone", 5, '*'),
  ] {
    screen = type_at(edit state, name, week, "\r")
    expect read_caption(screen).ends_with(already_known) and type_into(edit state, "y") == screen
    board = read_board(screen)
    expect board.symbol(board.sample_named("{name}, week {week}")) == symbol
    expect screen.contains("3 tests left")
  }
}

test "it refuses one that a report has settled too, but gives its other reasons first" {
  var state = at_desk(1, 1)
  expect type_at(edit state, "Underhill", 1, "\ry").contains("Underhill, week 1: POSITIVE")
  expect type_into(edit state, "\r").contains("The lab has already tested this sample.")
  settled = type_at(edit state, "Underhill", 2, "\r")
  expect row_of(settled, "Underhill").contains("[●]") and settled.contains(already_known)

  // The source is known by now, so both of these could be worked out from the loans.
  expect type_at(edit state, "Elderfield", 4, "\ry").contains("Elderfield, week 4: CLEAN")
  expect type_at(edit state, "Elderfield", 8, "\ry").contains("Elderfield, week 8: POSITIVE")
  expect type_at(edit state, "Underhill", 2, "\r")
    .contains("The lab will take no more samples. Press a on a vineyard to accuse it.")
}

test "the replay crosses out the tool that was scrubbed, and not the one that was supposed" {
  var state = App.new(77, 6)
  verdict = type_into(edit state, " xay\r")
  expect top_line(verdict).ends_with("S shears  P sprayer  B bins  L ladder  × cart")
  expect verdict.contains("It began at Bellefont in week 2. The cart carried nothing.")

  earlier = type_into(edit state, "\x1b[D".repeat(40))
  expect earlier.contains("Wed Jun 2: Greystone catches it from Larkrise, on the shears.")
  expect top_line(earlier) == top_line(verdict)

  restarted = type_into(edit state, "r")
  expect restarted.contains(" Mon May 3 ") and top_line(restarted) == top_line(verdict)
}

test "the verdict is the same for a player who supposed nothing" {
  expect case_after(6, 77, "ay\r") == case_after(6, 77, "xay\r")
}

test "the scrubbed tool is crossed out after a wrong accusation too" {
  verdict = case_after(5, 3, "xxay\r")
  expect top_line(verdict).ends_with("S shears  P sprayer  × bins  L ladder")
  expect verdict.contains("WRONG. You accused Ashcombe")
  expect verdict.contains("The bins carried nothing.")
}

test "only the supposed tool is crossed out until the accusation is confirmed" {
  screen = case_after(5, 3, each("xxa", "xxan"))
  expect top_line(screen).ends_with("S shears  × sprayer  B bins  L ladder")
}

test "the next case begins with nothing crossed out" {
  screen = case_after(6, 77, "xay\rn ")
  expect top_line(screen).ends_with("S shears  P sprayer  B bins  L ladder  C cart")
}

test "the replay crosses out nothing in a case with no scrubbed tool" {
  expect top_line(case_after(4, 77, "xay\r")).ends_with("S shears  P sprayer  B bins  L ladder")
}

test "a win leads to a harder case, and a loss to a new valley" {
  expect screen_after("jay\rn").contains("Case 2: Good Neighbors")
  lost = screen_after("ay\rn")
  expect lost.contains("Case 1: First Spots") and not lost.contains("Birch")

  var state = App { ..small_case(1), seed: Int.max_value(), number: 6 }
  _ = type_into(edit state, "jsay\rn")
  expect state == App.new(Int.min_value(), 6)
}

test "each case opens with all of its rules, which fit on the smallest screen" {
  number = each(1..=6)
  var state = App.new(0, number)
  screen = type_into(edit state, "")
  expect screen.contains("travels no other way") and screen.contains("You get one try.")
  expect screen.contains("takes only {state.game.allowance}.") and not screen.contains("…")
  expect screen.contains("hardy vines (~)") == (number is 4 | 6)
  expect screen.contains("always scrubbed") == (number is 5 | 6)

  desk_screen = type_into(edit state, " ")
  expect desk_screen.contains("q quit") and not desk_screen.contains("…")
  expect type_into(edit state, "?") == screen
}

fn quits_after(keys: Str) -> Bool {
  var state = small_case(1), session = ui.Session.new((80, 24))
  session.send_keys(keys)
  _ = render(edit session, edit state)
  session.has_quit()
}

test "q asks first only if there's work to lose" {
  expect quits_after("jq") and quits_after("?q") and quits_after("sayq")
  expect not quits_after("sq") and not quits_after("\ry?qn") and quits_after("\ryqy")
}

test "at full size, q does nothing while a test or an accusation is being asked about" {
  keys = each("a", "\r", "sa", "s\r")
  expect not quits_after("{keys}q") and screen_after("{keys}q") == screen_after(keys)
}

test "q asks on a terminal that's too small, and the question outlasts a resize" {
  var player = Sitting { state: at_desk(1, 1) }
  expect player.press("jjjj\ry").contains("Underhill, week 1: POSITIVE")
  notice = player.resize((70, 20))
  question = player.press("q")
  expect not player.has_quit()
  expect question.trim() == "Quit? y/n"
  expect player.press(each("n", "\x1b")) == notice and notice.contains("this is 70 by 20")

  _ = player.press("q")
  screen = player.resize((80, 24))
  expect row_of(screen, "Underhill").contains("[+]")
  expect screen.contains("2 tests left") and screen.contains("Leave this case?")
  expect player.resize((70, 20)) == question and not player.has_quit()
  _ = player.press("y")
  expect player.has_quit()
}

test "as much of the question shows as fits" {
  var player = Sitting { state: small_case(1) }
  _ = player.press("s")
  columns = each(1..=10)
  _ = player.resize((columns, each(1, 2, 30)))
  expect player.press("q").trim() == "Quit? y/n".first_bytes(columns).trim()
}

test "a small terminal can't confirm a test or an accusation, and q replaces that question" {
  var player = Sitting { state: at_desk(1, 1) }
  fresh = copy player.state.game
  desk_screen = player.press("jjjjs")
  question = player.press(each("a", "\r"))
  notice = player.resize((70, 20))
  expect player.press("y") == notice and player.resize((80, 24)) == question

  _ = player.resize((70, 20))
  expect player.press("q").trim() == "Quit? y/n"
  if each(true, false) {
    _ = player.press("y")
    expect player.has_quit()
  } else {
    expect player.press("n") == notice and player.resize((80, 24)) == desk_screen
  }

  expect player.state.game == fresh and player.state.next_case() == (1, 1)
}

test "nor can a y that comes before the shrunken screen is drawn" {
  var player = Sitting { state: small_case(1) }
  _ = player.press(each("a", "\r"))
  player.session.resize((70, 20))
  expect player.press("y").contains("Enlarge") and player.state.game == small_case(1).game
}

test "q quits a small terminal at once if there's nothing to lose, or the case is closed" {
  var player = Sitting { state: at_desk(1, 1) }
  _ = player.press(each("", "?", "a", "jjjj\r", "jjjjsay"))
  _ = player.resize((70, 20))
  _ = player.press("q")
  expect player.has_quit()
}

test "the notice about size takes only q" {
  var player = Sitting { state: small_case(1) }
  _ = player.press("s")
  before = copy player.state
  _ = player.resize(each((79, 24), (80, 23)))
  _ = player.press("uj\ryay")
  expect player.state == before and not player.has_quit()
  expect player.press("q").trim() == "Quit? y/n"
}

fn asks_to_quit(screen: Str) -> Bool {
  screen.contains("Leave this case?") or screen.starts_with("Q")
}

test "no keys or resizes lose an open case's work, except y to the question" (
  steps: [(u8, u8); 40],
) {
  sizes = [(80, 24), (80, 24), (120, 40), (79, 24), (80, 23), (70, 20), (1, 1)]
  keys = ["q", "q", "y", "n", "\x1b", "s", "o", "g", "u", "\r", "a", "?", "j", "l"]
  var player = Sitting { state: small_case(1) }, is_asking = false
  for (size_choice, key_choice) in steps {
    (size, key) = (sizes[size_choice % sizes.size], keys[key_choice % keys.size])
    expect asks_to_quit(player.resize(size)) == is_asking

    (game, notes) = (copy player.state.game, copy player.state.notes)
    is_blank = game.reports.is_empty()
      and notes.rings.is_empty()
      and notes.marks.all(mark => mark is :unmarked)
    can_lose_work = game.accused is none and not is_blank
    screen = player.press(key)
    if player.has_quit() {
      expect if can_lose_work { is_asking and key == "y" } else { key == "q" }
      (player, is_asking) = (Sitting { state: small_case(1) }, false)
      continue
    }

    if size.0 < 80 or size.1 < 24 {
      expect player.state.game == game and player.state.notes == notes
      if key == "q" { expect can_lose_work and asks_to_quit(screen) }
    }

    if is_asking {
      expect key != "y" and asks_to_quit(screen) == (key is not "n" | "\x1b")
    }

    is_asking = asks_to_quit(screen)
  }
}

test "no keys reopen a case, or get more from the lab than it promised" (choices: [u8; 40]) {
  var state = small_case(1)
  keys = desk_keys.filter(key => key != "n") + ["l\ry", "j\ry", "ay", "y", " ", "r", "d"]
  for choice in choices {
    before = copy state.game
    screen = type_into(edit state, keys[choice % keys.size])
    expect state.game.reports.first_items(before.reports.size) == before.reports
    expect state.game.reports.size <= 2
    expect before.accused is none or state.game == before
    expect screen.contains("You accused")
      or screen.contains("BY LUCK")
      or screen.contains("DEBRIEF")
      or state.game.accused is none
  }
}

const hardest_case = App.new(0, 6)

fn with_truth(story: u8) -> App {
  season = hardest_case.game.valley
  candidates = stories(season)
  origin = candidates[story % candidates.size].origin
  game = Mystery.of(season, origin, 4) else panic("it's solvable")
  App { ..hardest_case, game, mode: :investigating }
}

test "two outbreaks look the same until a lab report tells them apart" (
  a: u8,
  b: u8,
  choices: [u8; 24],
) {
  var first = with_truth(a), second = with_truth(b)
  for choice in choices {
    keys = desk_keys[choice % desk_keys.size]
    is_same = styled_screen(edit first, keys) == styled_screen(edit second, keys)
    if first.game.reports != second.game.reports { return }
    expect is_same
  }
}

test "no keys change the outbreak, or make a caption that doesn't fit" (
  story: u8,
  choices: [u8; 40],
) {
  var state = with_truth(story), untouched = with_truth(story).game
  keys = desk_keys.filter(key => key != "n") + ["a", "y", " ", "r", "d"]
  for choice in choices {
    expect not type_into(edit state, keys[choice % keys.size]).contains("…")
  }

  if state.game.accused is none { state.game.accuse(0) }
  untouched.accuse(0)
  expect state.game.solution()?.truth == untouched.solution()?.truth
}

// The tools on the top line that have a × for their letter. Just those are struck through.
fn crossed_out_tools(screen: List<List<Run>>) -> List<Tool> {
  marked = Tool.all.filter(tool => screen[0].any(run => run.text.contains("× {tool.name}")))
  struck =
    Tool.all.filter(tool => screen[0].any(run => run.style.strike and run.text.contains(tool.name)))
  expect marked == struck
  marked
}

test "each day of a replay crosses out the scrubbed tool, and shows no supposition or highlight" (
  number: CaseNumber,
  seed: u8,
  suppositions: u8,
  choices: [u8; 12],
  accused: u8,
) {
  fresh = App.new(seed, number)
  season = fresh.game.valley
  var player = copy fresh
  keys = choices[..].map(choice => desk_keys[choice % desk_keys.size]).join("")

  // Space closes the rules, and n declines a question that the keys left open.
  _ = type_into(edit player, " {"x".repeat(suppositions % 6)}{keys} n")

  // This one has the same lab reports, marks and rings, and has done nothing else.
  var plain = App { ..fresh, game: player.game, notes: player.notes, mode: :investigating }
  accusation = "{keys_to(accused % season.vineyards.size, 1)}ay"
  for day in 0..=season.end() {
    step = if day == 0 { accusation } else { "l" }
    screen = styled_screen(edit player, step)
    solution = player.game.solution() else panic("the accusation was confirmed")
    expect player.mode is :replay(today, _) and today == day
    expect crossed_out_tools(screen)
      == Tool.all.filter(tool => solution.truth.origin.scrubbed == tool)
    expect screen == styled_screen(edit plain, step)
  }
}

test "the question before an accusation doesn't give away the scrubbed tool" (
  a: u8,
  b: u8,
  suppositions: u8,
) {
  var first = with_truth(a), second = with_truth(b)
  for keys in ["{"x".repeat(suppositions % 6)}a", "n"] {
    expect styled_screen(edit first, keys) == styled_screen(edit second, keys)
  }
}

test "all six cases can be solved from the keyboard, by what the screen reports" {
  var state = App.new(each(10, 20), 1)
  for number in 1..=6 {
    expect type_into(edit state, " ").contains("Case {number}:")
    season = state.game.valley
    (plan, _) =
      shortest_plan(season, stories(season), state.game.allowance) else panic("it has no plan")
    var step = plan
    while step is :test(sample, if_positive, if_clean) {
      screen = type_into(edit state, "{keys_to(sample.place, sample.week)}\ry")
      step = if screen.contains("POSITIVE") { if_positive } else { if_clean }
    }

    :accuse(place) = step else panic("a plan ends in an accusation")
    verdict = type_into(edit state, "{keys_to(place, 1)}ay\r")
    expect verdict.contains("SOLVED") and not verdict.contains("…")
    _ = type_into(edit state, "n")
  }
}

test "a player who has only the screen can always solve the case" (number: CaseNumber, seed: Int) {
  set_time_limit(120s)  // A few seeds are slow to generate.

  var state = App.new(seed, number)
  page = read_rules_page(type_into(edit state, ""))
  season = read_valley(page, read_board(type_into(edit state, " ")))
  (plan, _) = shortest_plan(season, stories(season), page.allowance) else panic("it has no plan")
  var step = plan
  while step is :test(sample, if_positive, if_clean) {
    board = read_board(type_into(edit state, "{keys_to(sample.place, sample.week)}\ry"))
    step = if board.symbol(sample) == '+' { if_positive } else { if_clean }
  }

  :accuse(place) = step else panic("a plan ends in an accusation")
  expect type_into(edit state, "{keys_to(place, 1)}ay\r").contains("SOLVED")
}
