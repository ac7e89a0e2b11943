# Notes

## Open questions
- The spec doesn't say whether progress is kept between runs. Nothing is saved: on leaving, the game
  prints the options that reopen the same case from its start.
- The spec doesn't say what a right accusation is worth if it was a guess. It counts as a win, and
  the verdict says that it was lucky.
- Should leaving an open case give a new valley? The printed options reopen the same outbreak with
  all of its tests, so a player can quit and come back for more than the allowance.
- Should `q` work at full size while a test or an accusation is being asked about? It does nothing
  there, and the keys on show are `y` and `n`. Only on a terminal that's too small does it replace
  that question.
- Should the lab refuse a sample whose result is known? It takes one after a warning, which can
  leave too few tests to be sure. On a first-spots sample, the report also hides the `*`.

## Rules that must always hold
1. I can always find the source by reasoning, within the tests that I'm allowed. I never have to guess.
2. The outbreak follows the rules that I'm shown. No tool carries blight from a vineyard that only
   caught it later.
3. The lab tells the truth about the place and week that I asked for.
4. The outbreak is fixed before I play. Nothing that I do changes it, and it's the one that's replayed.
5. I get the tests that I was promised and no more, and one accusation.
6. The screen never misleads me, and gives nothing away before I accuse, such as which tool was
   scrubbed.
7. What the replay shows of the outbreak is true, whatever I supposed or highlighted before I accused.
8. Whenever `f` says FITS, the outbreak that it draws agrees with every sample that's shown as clean
   or blighted.
9. `q` never loses an open case's marks, rings or lab reports without asking, at any size.

## Other rules
- Samples are picked on Mondays, and tools are lent on Wednesdays and Fridays, by whoever borrowed
  them last. Every vineyard takes part in at least two loans, and every tool in at least three.
- Every vineyard that the spots leave as a suspect is equally likely to be the source.
- A sample is drawn as clean or blighted only when that vineyard's own spots or lab reports say so.
  Reasoning across loans is left to the player.
- A lab report takes the place of its sample's symbol, even the `*` for first spots. The caption
  still gives that week.
- Looking back counts the rings on heavy lines, or the suspects if there are no rings. From week 1
  there's no heavy line, so the caption points to the cursor and counts nothing.
- In cases 5 and 6 with no tool supposed, `f` draws a start that fits with the first tool that its
  caption lists as the scrubbed one, and puts "(drawn)" after that name. That supposes nothing for
  the top line, `x` or `b`. A start that's ruled out or too late is drawn with no tool scrubbed.
- A sample can't be tested twice. One whose result is already known can be, after a warning.
- A right accusation leads to the next case, and a wrong one to a new valley at the same level.
  Case 6 repeats with new valleys.
- Until the accusation is confirmed, the top line crosses out only the tool that the player supposes
  was scrubbed. From then on, win or lose, it crosses out only the one that really was, if any.
  Each case begins with none crossed out.
- The player's marks and rings stay on the replay.
- The verdict comes at the end of the replay, with tests that would have found the source.
- `q` asks first only if an open case has marks, rings or lab reports. Ctrl-C never asks.
- On a terminal that's too small, that question is "Quit? y/n", on one line that's cut at the edge,
  in place of the notice about size. `y` quits, and `n` or Esc goes back to the notice. It stays open
  through a resize, in the wording for the new size.
- A question about a test or an accusation can't be answered while the terminal is too small. It comes
  back when there's room, unless the question about quitting has replaced it.
