// The inspector's desk: the open case, and all that the player can do to it. This module knows
// nothing about the screen.
import ./generator
import ./levels { CaseNumber }
import ./mystery { Mystery }
import ./valley { Sample }

pub data App {
  seed: Int,
  number: CaseNumber,
  game: Mystery,
  cursor: Sample = Sample { place: 0, week: 1 },
}

pub fn App.new(seed: Int, number: CaseNumber) -> App {
  App { seed, number, game: generator.generate(seed, number) }
}

// The cursor stops at the edges.
pub fn App.move_cursor(edit self, rows: Int, weeks: Int) {
  @cursor = Sample {
    place: (@cursor.place + rows).clamp(0, @game.valley.vineyards.size - 1),
    week: (@cursor.week + weeks).clamp(1, @game.valley.rules.weeks),
  }
}
