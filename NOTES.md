# Notes

## Open questions
None.

## Rules that must always hold
1. I can always find the source by reasoning, within the tests that I'm allowed. I never have to guess.
2. The outbreak follows the rules that I'm shown. No tool carries blight from a vineyard that only
   caught it later.
3. The lab tells the truth about the place and week that I asked for.
4. The outbreak is fixed before I play. Nothing that I do changes it, and it's the one that's replayed.
5. I get the tests that I was promised and no more, and one accusation.
6. The screen never misleads me, and gives nothing away before I accuse, such as which tool was
   scrubbed.
7. What the replay shows of the outbreak is true, whatever I supposed or highlighted before I accused.
8. Whenever `f` says FITS, the outbreak that it draws agrees with every sample that's shown as clean
   or blighted.
9. `q` never loses an open case's marks, rings or lab reports without asking, at any size.
10. No test is ever spent on a result that the board already shows, and the lab would take every test
    of the "one sure way", in its order, from the start of the case.
11. Until I accuse, rings and forecasts tell me nothing that I couldn't work out from the board, and
    the true start is never struck out.
12. After `g`, with no tool supposed, the forecast for the result that comes back is exactly how many
    sources are then possible.
13. No grade depends on that test's result or later ones, and the debrief never misses or invents a
    sure way.
14. Undoing a move leaves my marks and rings exactly as they were before it.
15. `u` never changes the cursor, the highlight or the supposed tool.
16. Straight after `]` crosses a loan, `[` crosses that same loan back, and the other way round.
17. `u` never takes back a move from before a lab test without first saying that the test stays.
18. The options given for a retry open the very valley and outbreak that I just played.

## Other rules
- Samples are picked on Mondays, and tools are lent on Wednesdays and Fridays, by whoever borrowed
  them last. Every vineyard takes part in at least two loans, and every tool in at least three.
- Every vineyard that the spots leave as a suspect is equally likely to be the source.
- A sample is drawn as clean or blighted only when that vineyard's own spots or lab reports say so.
  Reasoning across loans is left to the player.
- `[` crosses a loan to its lender's last sample before it, and `]` to its borrower's first sample
  after it. From one of those two samples of the followed loan, however it was picked, the key that
  leads to the other crosses that same loan. Otherwise they cross the tool's previous or next loan, or
  with none followed, the last loan to the cursor's vineyard or the next one from it.
- An outbreak *fits* if it obeys the case's rules, the spots and the reports so far. In cases 5 and 6,
  each scrubbed tool makes a separate outbreak.
- `g` rings every start of an outbreak that fits, whatever tool is supposed. It's free, removes no ring
  and changes no mark. Its caption counts all of those starts, even ones that were ringed already.
- A *move* is one press of `s`, `o` or `g` that changes the marks or rings. `u` takes them back one at a
  time, the latest first, as far as the start of the case, and there's no redo. Lab tests, the rules
  page, resizing and declined questions forget no moves.
- Lab tests and the accusation are final. When `u`, going back in order, comes to a test, it changes
  nothing and says "A lab test can't be undone. The next u goes past it." That happens just once for
  each test, even with no move before it, and never for one that was refused or declined.
- Otherwise `u` says "Undone.", or "Nothing to undo." if no move is left. It does nothing during a
  question, on the rules page, on a terminal that's too small, or in the replay, the verdict and the
  debrief.
- Those three captions and `g`'s count stay until the cursor moves or a key asks for another caption, as
  `b`, `f`, `t`, `x`, Esc and an arrow at the edge do. `u`'s also give way to `s` and `o`, which bring
  back the highlight's caption, or the rules in brief, and never one that `u` had replaced. Every other
  caption outlasts `s` and `o`.
- A ring where no outbreak that fits begins is struck out, as `×?×`, even under the cursor. Supposing a
  tool strikes out nothing. On any heavy line, with the cursor elsewhere, a struck ring isn't drawn.
  It's still a ring, for `o`, `u` and `q`.
- Looking back gives a forecast on any sample. It takes the outbreaks that fit, begin at a ring and have
  the supposed tool scrubbed, if one is supposed. For each result, it counts the different sources of
  those that would give it. If every ring is struck out, or there are none, it uses the marked
  suspects, and with no suspects either there's none. A supposed tool plays no part in that choice.
- From week 1 there's no heavy line to look back along, so the caption points to the cursor.
- In cases 5 and 6 with no tool supposed, `f` draws a start that fits with the first tool that its
  caption lists as the scrubbed one, and puts "(drawn)" after that name. That supposes nothing for
  the top line, `x` or `b`. A start that's ruled out or too late is drawn with no tool scrubbed.
- The lab takes any `?`, even one that could be worked out from the loans. Enter on any other sample
  asks nothing and spends nothing. The reason given is the first that applies: it's been tested,
  there are no tests left, or it's already known (`○`, `●` or `*`).
- A right accusation leads to the next case, even if it was a guess, whose verdict says that it was
  lucky. A wrong one leads to a new valley at the same level. Case 6 repeats with new valleys.
- Nothing is saved between runs. On leaving, the game prints the options for the case to play next. If
  the case is closed, it first prints the options to retry it, from any page, and after Ctrl-C too.
- The same case and seed always give the same valley and outbreak, with all of its tests, even after
  it's been left open. That's how a case is retried or shared.
- Until the accusation is confirmed, the top line crosses out only the tool that the player supposes
  was scrubbed. From then on, win or lose, it crosses out only the one that really was, if any.
  Each case begins with none crossed out.
- The player's marks and rings stay on the replay, where rings are struck out by the player's own
  evidence, and not by the truth.
- The verdict comes at the end of the replay, with tests that would have found the source.
- At the verdict, and only there, `d` opens the debrief. `d` or Esc goes back, and `n` and `q` work as
  at the verdict. It lists each test with its result, the possible sources before and after it, and a
  grade. Rings, marks and suppositions play no part. It ends with the options to retry the case, and
  all of it shows at 80 by 24, for any seed.
- There's a *sure way* if some plan, within the tests left, names the source of every outbreak that
  fits. A test's grade is the first that applies: NOT NEEDED if only one source was possible, TOO LATE
  if there was no sure way, WASTED if only one result was possible, RISKY if some result would have left
  no sure way, and otherwise SAFE.
- After WASTED or RISKY, "Try" names the test that would have been SAFE in its place, in the row nearest
  the top and then the earliest week. So does a last line, "You could still have made sure.", if the
  accusation came with several sources possible and a sure way left.
- `q` asks first only if an open case has marks, rings or lab reports. Ctrl-C never asks. At full size,
  `q` does nothing while a test or an accusation is being asked about.
- On a terminal that's too small, that question is "Quit? y/n", on one line that's cut at the edge,
  in place of the notice about size. `y` quits, and `n` or Esc goes back to the notice. It stays open
  through a resize, in the wording for the new size.
- A question about a test or an accusation can't be answered while the terminal is too small. It comes
  back when there's room, unless the question about quitting has replaced it.
