# Notes

## Open questions
None.

## Rules that must always hold
1. I can always find the source by reasoning, within the tests that I'm allowed. I never have to guess.
2. The outbreak follows the rules that I'm shown. No tool carries blight from a vineyard that only
   caught it later.
3. The lab tells the truth about the place and week that I asked for.
4. The outbreak is fixed before I play, and the replay shows it truly. Nothing that I do, suppose or
   highlight changes the outbreak or what the replay shows of it.
5. I get the tests that I was promised and no more, and one accusation.
6. The screen never misleads me, and gives nothing away before I accuse, such as which tool was
   scrubbed. Rings and forecasts tell me nothing that I couldn't work out from the board, and the true
   start is never struck out.
7. Whenever `f` says FITS, the outbreak that it draws agrees with every sample that's shown as clean
   or blighted.
8. `q` never loses an open case's marks, rings or lab reports without asking, at any size.
9. No test is ever spent on a result that the board already shows, and the lab would take every test
   of the "one sure way", in its order, from the start of the case.
10. After `g`, with no tool supposed, the forecast for the result that comes back is exactly how many
    sources are then possible.
11. No grade depends on that test's result or later ones, and the debrief never misses or invents a
    sure way.
12. Undoing a move leaves my marks and rings exactly as they were before it. `u` never changes the
    cursor, the highlight or the supposed tool, and never takes back a move from before a lab test
    without first saying that the test stays.
13. Straight after `]` crosses a loan, `[` crosses that same loan back, and the other way round.
14. The options given for a retry open the very valley and outbreak that I just played. The same case
    and seed always do, with all of the tests, even if the case was left open.

## Other rules
- **The valley.** Samples are picked on Mondays, and tools are lent on Wednesdays and Fridays, by
  whoever borrowed them last. Every vineyard takes part in at least two loans, and every tool in at
  least three. In cases 5 and 6, each scrubbed tool makes a separate outbreak.
- **Samples.** A sample is drawn as clean or blighted only when that vineyard's own spots or lab
  reports say so. Reasoning across loans is left to the player.
- **The lab** takes any `?`, even one that could be worked out from the loans. Enter on any other
  sample asks nothing and spends nothing. The reason given is the first that applies: it's been tested,
  there are no tests left, or it's already known (`○`, `●` or `*`).
- **Following.** `t` picks the next tool at its loan that's nearest to the cursor's week, and leaves
  the cursor where it is. From a sample at either end of the followed loan, however it was picked, the
  key that leads to the other end crosses that same loan. Otherwise `[` and `]` cross the tool's
  previous or next loan, or with none followed, the last loan to the cursor's vineyard or the next one
  from it.
- **Looking back** gives a forecast on any sample. A supposed tool plays no part in choosing between
  rings and suspects. From week 1 there's no heavy line to look back along, so the caption points to
  the cursor.
- **Looking forward.** In cases 5 and 6 with no tool supposed, `f` draws a start that fits with the
  first tool that its caption lists as the scrubbed one, and puts "(drawn)" after that name. That
  supposes nothing for the top line, `x` or `b`. A start that's ruled out or too late is drawn with no
  tool scrubbed.
- **Rings.** A supposed tool makes no difference to what `g` rings or to what's struck out. `g`'s
  caption counts all of the starts that fit, even ones that were ringed already. A struck ring shows
  under the cursor too, and it's still a ring for `o`, `u` and `q`. Marks and rings stay on the replay,
  where rings are struck out by the player's own evidence, and not by the truth.
- **Undo.** A *move* is one press of `s`, `o` or `g` that changes the marks or rings. `u` takes back the
  latest and says "Undone.", or says "Nothing to undo.", and there's no redo. When it comes to a lab
  test, it changes nothing and says "A lab test can't be undone. The next u goes past it." That happens
  just once for each test, even with no move before it, and never for one that was refused or declined.
  It does nothing during a question, on the rules page, on a terminal that's too small, or after the
  accusation. Lab tests, the rules page, resizing and declined questions forget no moves.
- **Captions.** `u`'s three captions and `g`'s count stay until the cursor moves or a key asks for
  another caption, as `b`, `f`, `t`, `x`, Esc and an arrow at the edge do. Only `u`'s give way to `s`
  and `o`, which bring back the highlight's caption, or the rules in brief, and never one that `u` had
  replaced.
- **The scrubbed tool.** Until the accusation is confirmed, the top line crosses out only the tool that
  the player supposes was scrubbed. From then on, win or lose, it crosses out only the one that really
  was, if any. Each case begins with none crossed out.
- **The debrief** opens only at the verdict. `d` or Esc goes back, and `n` and `q` work as they do
  there. It lists each test in order, with its result and the possible sources before and after it.
  Rings, marks and suppositions play no part. All of it shows at 80 by 24, for any seed.
- **Grades.** There's a *sure way* if some plan, within the tests left, names the source of every
  outbreak that fits. A test's grade is the first that applies: NOT NEEDED if only one source was
  possible, TOO LATE if there was no sure way, WASTED if only one result was possible, RISKY if some
  result would have left no sure way, and otherwise SAFE. After WASTED or RISKY, "Try" names the test
  that would have been SAFE in its place, in the row nearest the top and then the earliest week. So
  does a last line, "You could still have made sure.", if the accusation came with several sources
  possible and a sure way left.
- **Quitting.** At full size, `q` does nothing while a test or an accusation is being asked about. On a
  terminal that's too small, its question is "Quit? y/n", on one line that's cut at the edge, in place
  of the notice about size. `y` quits, and `n` or Esc goes back to the notice. It stays open through a
  resize, in the wording for the new size. The parting lines are printed from any page, and after
  Ctrl-C too.
- **A terminal that's too small** can't answer a question about a test or an accusation. That comes
  back when there's room, unless the question about quitting has replaced it.
