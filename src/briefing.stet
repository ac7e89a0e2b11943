// The page that opens each case. It has every rule that the outbreak obeys.
import extra/term_ui as ui
import ./app { App }
import ./controls { ask_to_quit, is_typed, key_line }
import ./levels { CaseNumber, level_for }
import ./mystery { Mystery }
import ./page { entry, heading }
import ./valley { Valley }
import ./wording/phrases { start_weeks }

pub fn show(edit state: App) {
  draw(state.number, state.game)
  key_line([("Space", "go to the valley"), ("q", "quit")])
  if is_typed(' ') or is_typed('?') or ui.is_pressed(:enter) or ui.is_pressed(:escape) {
    state.mode = :investigating
  }

  if is_typed('q') { ask_to_quit(edit state) }
}

fn draw(number: CaseNumber, game: Mystery) {
  level = level_for(number)
  page.show("TRACE THE VINEYARD BLIGHT   Case {number}: {level.title}", () => {
    ui.text(level.twist)
    heading("How it spreads")
    for rule in spreading_rules(game.valley) { entry("•", 2, rule) }
    heading("Name the vineyard where it began. Reasoning is always enough.")
    entry("S ▼", 6, "A loan runs from its tool's letter, at the lender, to the arrow's head.")
    entry("t [ ]", 6, "Pick a tool, and follow it back or on from borrower to borrower.")
    entry("f", 6, "Look forward: could it have begun at the cursor, and where would it go?")
    entry("s o", 6, "Mark a vineyard as suspect or cleared, or ring a possible start.")
    entry("g", 6, "Ring all starts that fit the evidence. ×?× is a ring that's ruled out.")
    entry("u", 6, "Undo your last change to marks or rings. A lab test can't be undone.")
    entry("b", 6, "Look back: who could have infected the sample at the cursor?")
    if game.valley.rules.has_scrubbed_tool {
      entry("x", 6, "Suppose that a tool was the scrubbed one, when you look forward or back.")
    }

    entry("Enter", 6, "Test a sample. The lab is never wrong, but takes only {game.allowance}.")
    entry("a", 6, "Accuse the vineyard at the cursor. You get one try.")
  })
}

fn spreading_rules(valley: Valley) -> List<Text> {
  rules = valley.rules
  var lines: List<Text> = [
    "It began at one vineyard {start_weeks(rules)}, in time for Monday's leaf sample.",
    "A vineyard that has it keeps it, and every tool that it lends on a later day infects the borrower at once. The blight travels no other way.",
    "Spots show {rules.min_delay} to {rules.max_delay} weeks after a vineyard's first positive sample, unless the season ends first.",
  ]

  if valley.vineyards.any(vineyard => vineyard.signs is :hardy) {
    lines.push("But hardy vines (~) never show spots, even with the blight.")
  }

  if rules.has_scrubbed_tool {
    lines.push("And just one of the tools was always scrubbed, so it infected nobody.")
  }

  lines
}
