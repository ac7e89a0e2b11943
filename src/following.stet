// Following a tool from borrower to borrower.
part of app

// Going back crosses a loan from its borrower to its lender, and going on crosses it the other way.
type Direction = back | on

// Picks up the next tool, at its loan that's nearest to the cursor's week.
pub fn App.follow_next_tool(edit self) {
  followed: Tool? = if @lens is :tool(current) { current.tool } else { none }
  tool = @tool_after(followed) else return @set_lens(:off)
  today = sample_day(@cursor.week)
  loan = @game.valley.loans
      .filter(loan => loan.tool == tool)
      .min_by(loan => (loan.day - today).abs())
    else panic("every tool is lent")
  @set_lens(:tool(loan))
}

pub fn App.follow_back(edit self) {
  // Each direction ends where the other crosses the same loan, so turning round skips nobody.
  claim if @notice is none { @lens is :tool(loan) and is_just_before(self, loan) }
  claim if (old @lens) is :tool(loan) and is_just_after(old self, loan) {
    @notice is none and is_just_before(self, loan)
  }

  @follow(:back, at_the_end: :no_earlier_loan)
}

pub fn App.follow_on(edit self) {
  claim if @notice is none { @lens is :tool(loan) and is_just_after(self, loan) }
  claim if (old @lens) is :tool(loan) and is_just_before(old self, loan) {
    @notice is none and is_just_after(self, loan)
  }

  @follow(:on, at_the_end: :no_later_loan)
}

fn App.follow(edit self, direction: Direction, at_the_end: Notice) {
  loan = @loan_to_cross(direction) else {
    @notice = at_the_end
    return
  }

  @cursor = crossing(loan, direction).to
  @set_lens(:tool(loan))
}

// That's the followed loan if the cursor is about to cross it, and otherwise the tool's next one in
// that direction. With no tool in hand, it's the next one that leads away from the cursor's
// vineyard.
fn App.loan_to_cross(self, direction: Direction) -> Loan? {
  loans = @game.valley.loans
  match @lens {
    :tool(current) if @cursor == crossing(current, direction).from => current
    :tool(current) => next_loan(loans, current.day, direction, loan => loan.tool == current.tool)
    else => next_loan(
      loans,
      sample_day(@cursor.week),
      direction,
      loan => crossing(loan, direction).from.place == @cursor.place,
    )
  }
}

// The samples at a loan's two ends.
data Crossing { from: Sample, to: Sample }

fn crossing(loan: Loan, direction: Direction) -> Crossing {
  match direction {
    :back => Crossing { from: loan.sample_after(), to: loan.sample_before() }
    :on => Crossing { from: loan.sample_before(), to: loan.sample_after() }
  }
}

// The first loan that's wanted, going from this day in that direction.
fn next_loan(loans: [Loan], day: Day, direction: Direction, is_wanted: fn(Loan) -> Bool) -> Loan? {
  match direction {
    :back => loans.last_where(loan => loan.day < day and is_wanted(loan))
    :on => loans.first_where(loan => loan.day > day and is_wanted(loan))
  }
}

// This loan is being followed, and the cursor is on its lender's last sample before it.
spec fn is_just_before(state: App, loan: Loan) -> Bool {
  state.lens == :tool(loan)
    and state.cursor.place == loan.lender
    and 0 <= loan.day - sample_day(state.cursor.week) < 7
}

// The same, on its borrower's first sample after it.
spec fn is_just_after(state: App, loan: Loan) -> Bool {
  state.lens == :tool(loan)
    and state.cursor.place == loan.borrower
    and 0 < sample_day(state.cursor.week) - loan.day <= 7
}
