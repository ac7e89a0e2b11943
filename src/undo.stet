// The history of moves and lab tests, and going back through it.
part of app

// A move is a change to the marks or rings.
pub type Action = move(notes_before: Notebook) | lab_test

// An action that undo has yet to come to, and the steps that led up to it. They're chained by
// Frozen because the App is copied for every key, which mustn't get slower as they pile up.
pub data Step { action: Action, previous: Frozen<Step>? }

// Every change to the marks or rings goes through here, so that undo can take it back. A move also
// dismisses what the last undo said, which is no longer true. A change of nothing isn't a move.
fn App.make_move(edit self, change: fn(edit Notebook)) {
  notes_before = @notes
  change(edit @notes)
  if @notes == notes_before { return }
  @record(:move(notes_before))
  @dismiss_undo_notice()
}

fn App.dismiss_undo_notice(edit self) {
  if @notice is some(:undone | :test_stays | :nothing_to_undo) { @notice = none }
}

fn App.record(edit self, take action: Action) {
  @last_step = Frozen.of(Step { action, previous: @last_step })
}

// At a lab test, this only says that it stays. Nobody can unsee a report, so undoing one would be a
// free test.
pub fn App.undo(edit self) {
  claim match old @last_step {
    none => @notice == :nothing_to_undo and @notes == old @notes and @last_step is none
    some(step) if step.action is :lab_test =>
      @notice == :test_stays and @notes == old @notes and @last_step == step.previous
    some(_) => @notice == :undone and is_one_move_after(old self, self)
  }

  claim @cursor == old @cursor
    and @lens == old @lens
    and @supposed_scrubbed == old @supposed_scrubbed

  // No test is handed back, no report is lost and no case is reopened.
  claim @game == old @game

  step = @last_step else {
    @notice = :nothing_to_undo
    return
  }

  match step.action {
    :move(notes_before) => {
      @notes = notes_before
      @notice = :undone
    }
    :lab_test => @notice = :test_stays
  }

  @last_step = step.previous
}

// `later` has all of the steps of `earlier`, and then this one.
spec fn is_one_step_after(later: App, earlier: App, action: Action) -> Bool {
  later.last_step is some(step) and step.action == action and step.previous == earlier.last_step
}

// That step is a move which began from the marks and rings of `earlier`.
spec fn is_one_move_after(later: App, earlier: App) -> Bool {
  is_one_step_after(later, earlier, :move(earlier.notes))
}

// A key is one move if it changed the marks or rings, and otherwise it's none. What undo said
// before a move isn't true after it.
spec fn is_recorded(before: App, after: App) -> Bool {
  if after.notes == before.notes {
    after.last_step == before.last_step
  } else {
    is_one_move_after(after, before)
      and after.notice is not some(:undone | :test_stays | :nothing_to_undo)
  }
}

// Undoing a move gives back just the marks, rings and steps from before it, whatever has happened
// to the rest of the App since. So the next undo comes to the step before that.
pub proof fn undo_restores(before: App, moved: App, later: App, undone: App) {
  require is_recorded(before, moved) and moved.notes != before.notes
  require later.last_step == moved.last_step and is_one_move_after(later, undone)
  claim undone.notes == before.notes and undone.last_step == before.last_step
}
