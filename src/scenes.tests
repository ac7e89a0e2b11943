// A generated case in the middle of play, for a test to take as a parameter.
import ./levels { CaseNumber }
import ./player { Player, open_case, pick_sample }

// The case is open, after up to two lab tests, some presses of x, and some rings and marks.
pub data Scene {
  number: CaseNumber,
  seed: Int,
  tested: [(u8, u8); 2],
  suppositions: u8,
  noted: [(u8, u8); 7],
  uses_rings: Bool,
}

pub fn Scene.open(self) -> Player {
  var player = open_case(@number, @seed)
  _ = player.press("x".repeat(@suppositions % 6))
  for (place, week) in @tested { _ = player.press_at(pick_sample(place, week), "\ry") }

  for (place, week) in @noted {
    keys = if @uses_rings { "so" } else { "s" }
    _ = player.press_at(pick_sample(place, week, latest: 4), keys)
  }

  player
}
