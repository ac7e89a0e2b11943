// The lines that are printed on leaving, since nothing is saved. The debrief ends with the first.
import ../levels { CaseNumber }

pub fn how_to_retry(seed: Int, number: CaseNumber) -> Text {
  "To retry this valley, run the game with --case {number} --seed {seed}"
}

pub fn how_to_carry_on(seed: Int, number: CaseNumber) -> Text {
  "To carry on from case {number}, run the game with --case {number} --seed {seed}"
}
