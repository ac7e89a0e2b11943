# Notes

## Open questions
- Should `q` work at full size while a test or an accusation is being asked about? It does nothing
  there, and the keys on show are `y` and `n`. Only on a terminal that's too small does it replace
  that question.

## Rules that must always hold
1. I can always find the source by reasoning, within the tests that I'm allowed. I never have to guess.
2. The outbreak follows the rules that I'm shown. No tool carries blight from a vineyard that only
   caught it later.
3. The lab tells the truth about the place and week that I asked for.
4. The outbreak is fixed before I play. Nothing that I do changes it, and it's the one that's replayed.
5. I get the tests that I was promised and no more, and one accusation.
6. The screen never misleads me, and gives nothing away before I accuse, such as which tool was
   scrubbed.
7. What the replay shows of the outbreak is true, whatever I supposed or highlighted before I accused.
8. Whenever `f` says FITS, the outbreak that it draws agrees with every sample that's shown as clean
   or blighted.
9. `q` never loses an open case's marks, rings or lab reports without asking, at any size.
10. No test is ever spent on a result that the board already shows, and the lab would take every test
    of the "one sure way", in its order, from the start of the case.

## Other rules
- Samples are picked on Mondays, and tools are lent on Wednesdays and Fridays, by whoever borrowed
  them last. Every vineyard takes part in at least two loans, and every tool in at least three.
- Every vineyard that the spots leave as a suspect is equally likely to be the source.
- A sample is drawn as clean or blighted only when that vineyard's own spots or lab reports say so.
  Reasoning across loans is left to the player.
- Looking back counts the rings on heavy lines, or the suspects if there are no rings. From week 1
  there's no heavy line, so the caption points to the cursor and counts nothing.
- In cases 5 and 6 with no tool supposed, `f` draws a start that fits with the first tool that its
  caption lists as the scrubbed one, and puts "(drawn)" after that name. That supposes nothing for
  the top line, `x` or `b`. A start that's ruled out or too late is drawn with no tool scrubbed.
- The lab takes any `?`, even one that could be worked out from the loans. Enter on any other sample
  asks nothing and spends nothing. The reason given is the first that applies: it's been tested,
  there are no tests left, or it's already known (`○`, `●` or `*`).
- A right accusation leads to the next case, even if it was a guess, whose verdict says that it was
  lucky. A wrong one leads to a new valley at the same level. Case 6 repeats with new valleys.
- Nothing is saved between runs. On leaving, the game prints the options for the case to play next.
- The same case and seed always give the same valley and outbreak, with all of its tests, even after
  it's been left open. That's how a case is retried or shared.
- Until the accusation is confirmed, the top line crosses out only the tool that the player supposes
  was scrubbed. From then on, win or lose, it crosses out only the one that really was, if any.
  Each case begins with none crossed out.
- The player's marks and rings stay on the replay.
- The verdict comes at the end of the replay, with tests that would have found the source.
- `q` asks first only if an open case has marks, rings or lab reports. Ctrl-C never asks.
- On a terminal that's too small, that question is "Quit? y/n", on one line that's cut at the edge,
  in place of the notice about size. `y` quits, and `n` or Esc goes back to the notice. It stays open
  through a resize, in the wording for the new size.
- A question about a test or an accusation can't be answered while the terminal is too small. It comes
  back when there's room, unless the question about quitting has replaced it.
