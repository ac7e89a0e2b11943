// The state of the game: the case in play, and all that the player can do to it. This module knows
// nothing about the screen.
import ./evidence { Report, could_be_start, sources_after, starts_after }
import ./generator
import ./grading { Debrief, debrief_of, is_fair }
import ./levels { CaseNumber, last_case }
import ./mystery { Mystery, Refusal }
import ./notebook { Notebook }
import ./valley { Day, Loan, Sample, Tool, sample_day }

part following, undo

// Whatever can't be undone is asked about first.
pub type Mode =
  | briefing
  | investigating
  | confirming_test
  | confirming_accusation
  | confirming_quit
  | replay(today: Day, is_playing: Bool)
  | debrief(Debrief)

// The answer to the last key, which stays until the cursor moves. Undo's also give way to a move.
pub type Notice =
  | reported(Report)
  | refused(Refusal)
  | ringed(starts: Size, vineyards: Size)
  | undone
  | test_stays
  | nothing_to_undo
  | no_earlier_loan
  | no_later_loan

// What's highlighted. `tool` has the loan that the player has followed it to. The last two
// look from the cursor, and move with it.
pub type Lens = off | tool(Loan) | back | forward

pub data App {
  seed: Int,
  number: CaseNumber,
  game: Mystery,
  cursor: Sample = Sample { place: 0, week: 1 },
  mode: Mode = :briefing,
  notes: Notebook = Notebook {},
  last_step: Frozen<Step>? = none,
  lens: Lens = :off,
  // The tool that the player supposes was scrubbed, in a case where one was.
  supposed_scrubbed: Tool? = none,
  notice: Notice? = none,
}

pub fn App.new(seed: Int, number: CaseNumber) -> App {
  App { seed, number, game: generator.generate(seed, number) }
}

pub fn App.has_work_to_lose(self) -> Bool {
  claim result
    == (@game.accused is none
      and (@game.reports.size > 0
        or @notes.rings.size > 0
        or any mark in @notes.marks { mark is not :unmarked }))

  @game.accused is none and (not @game.reports.is_empty() or @notes != Notebook {})
}

// The cursor stops at the edges.
pub fn App.move_cursor(edit self, rows: Int, weeks: Int) {
  @notice = none
  @cursor = Sample {
    place: (@cursor.place + rows).clamp(0, @game.valley.vineyards.size - 1),
    week: (@cursor.week + weeks).clamp(1, @game.valley.rules.weeks),
  }
}

pub fn App.ask_to_test(edit self) {
  if @game.refusal(@cursor) is some(reason) {
    @notice = :refused(reason)
  } else {
    @mode = :confirming_test
  }
}

pub fn App.confirm_test(edit self) {
  claim @notes == old @notes
  claim if @game.reports == (old @game).reports {
    @last_step == old @last_step
  } else {
    is_one_step_after(self, old self, :lab_test)
  }

  @mode = :investigating
  report = @game.send_to_lab(@cursor) catch reason {
    @notice = :refused(reason)
    return
  }

  @record(:lab_test)
  @notice = :reported(report)
}

pub fn App.cycle_mark(edit self) {
  claim is_recorded(old self, self)

  place = @cursor.place
  @make_move((edit notes) => notes.cycle_mark(place))
}

pub fn App.toggle_ring(edit self) {
  claim is_recorded(old self, self)

  sample = @cursor
  @make_move((edit notes) => notes.toggle_ring(sample))
}

pub fn App.ring_fitting_starts(edit self) {
  claim every sample: Sample {
    @notes.rings.has(sample)
      == ((old @notes).rings.has(sample) or could_be_start(@game.valley, @game.reports, sample))
  }

  claim @notes.marks == (old @notes).marks and @game == old @game
  claim is_recorded(old self, self)

  starts = starts_after(@game.valley, @game.reports)
  @make_move((edit notes) => notes.add_rings(starts))
  @notice = :ringed(starts.size, sources_after(@game.valley, @game.reports).size)
}

pub fn App.set_lens(edit self, lens: Lens) {
  @lens = lens
  @notice = none
}

pub fn App.toggle_lens(edit self, lens: Lens) {
  @set_lens(if @lens == lens { :off } else { lens })
}

// Goes through the valley's tools in turn, with none before the first and after the last.
fn App.tool_after(self, current: Tool?) -> Tool? {
  tools = @game.valley.rules.tools
  tools.get(if current is some(tool) and tools.find(tool) is some(at) { at + 1 } else { 0 })
}

pub fn App.suppose_next_scrubbed(edit self) {
  @notice = none
  if @game.valley.rules.has_scrubbed_tool { @supposed_scrubbed = @tool_after(@supposed_scrubbed) }
}

pub fn App.confirm_accusation(edit self) {
  @game.accuse(@cursor.place)
  @show_day(0, is_playing: true)
}

// The replay stops at either end of the season.
pub fn App.show_day(edit self, day: Int, is_playing: Bool) {
  end = @game.valley.end()
  @mode = :replay(day.clamp(0, end), is_playing and day < end)
}

pub fn App.open_debrief(edit self) {
  claim @mode is :debrief(shown) and is_fair(@game.valley, @game.reports, @game.allowance, shown)

  @mode = :debrief(debrief_of(@game.valley, @game.reports, @game.allowance))
}

// Returns the seed and number of the case to play next, which is this one until it's closed. A
// right accusation leads to a harder case, and a wrong one to a new valley of the same kind.
pub fn App.next_case(self) -> (Int, CaseNumber) {
  solution = @game.solution() else return (@seed, @number)
  (@seed +% 1, if solution.verdict is :wrong { @number } else { min(@number + 1, last_case) })
}

pub fn App.open_next_case(edit self) {
  (seed, number) = @next_case()
  self = App.new(seed, number)
}
