// The inspector's desk: the open case, and all that the player can do to it. This module knows
// nothing about the screen.
import ./evidence { Report }
import ./generator
import ./levels { CaseNumber }
import ./mystery { Mystery, Refusal }
import ./valley { Sample }

// Whatever can't be undone is asked about first.
pub type Mode = investigating | confirming_test

// The answer to the last key, which stays until the cursor moves.
pub type Notice = reported(Report) | refused(Refusal)

pub data App {
  seed: Int,
  number: CaseNumber,
  game: Mystery,
  cursor: Sample = Sample { place: 0, week: 1 },
  mode: Mode = :investigating,
  notice: Notice? = none,
}

pub fn App.new(seed: Int, number: CaseNumber) -> App {
  App { seed, number, game: generator.generate(seed, number) }
}

// The cursor stops at the edges.
pub fn App.move_cursor(edit self, rows: Int, weeks: Int) {
  @notice = none
  @cursor = Sample {
    place: (@cursor.place + rows).clamp(0, @game.valley.vineyards.size - 1),
    week: (@cursor.week + weeks).clamp(1, @game.valley.rules.weeks),
  }
}

pub fn App.ask_to_test(edit self) {
  if @game.refusal(@cursor) is some(reason) {
    @notice = :refused(reason)
  } else {
    @mode = :confirming_test
  }
}

pub fn App.confirm_test(edit self) {
  @mode = :investigating
  report = @game.send_to_lab(@cursor) catch reason {
    @notice = :refused(reason)
    return
  }

  @notice = :reported(report)
}
