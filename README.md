# Trace the Vineyard Blight

This is a deduction game for the terminal. Blight has crossed a valley on borrowed tools, and you are
the inspector who has to name the vineyard where it began. You follow the season's loans back, spend
three or four lab tests, and make one accusation. Then you watch the true outbreak replay. Every case
can be solved by reasoning, so you never have to guess.

## A first case
The game needs a terminal of at least 80 by 24. Build it, and open the first case:

    stet build
    tmp/main --case 1 --seed 1

The case opens with its rules. Press Space to go to the board, and type `jjjjl` to move the cursor to
Underhill, week 2. Press `g` to ring every place where the blight could have started, and then `b` to
look back from the cursor. The screen now looks like this:

```
 Case 1: First Spots                                S shears  P sprayer  B bins

          Week   1       2       3       4       5       6       7       8
 3 tests left  May 3     10      17      24      31    Jun 7     14      21
  Elderfield     ○───────○───────○───────?─▲──S──?───────?───────?─▲─────?
                                           │  │                    │
                                           │  │                    │
  Greystone     (?)▲──▲──?─P─────●─B─────●─│──│──*───────●─▲─────●─S──▲──●
                   │  │    │       │       │  │            │          │
                   │  │    │       │       │  │            │          │
  Nightjar      (?)P──│──?─│──▲──?─▼──B──●─S──▼──●────S──*─│──▲──●────│──●
                      │    │  │       │               │    │  │       │
                      │    │  │       │               │    │  │       │
  Stillwater    ┫?┣S──│──?─│──│──?────▼──●───────●─▲──▼──*─S──B──●────P──●
                   ┃  │    │  │                    │
                   ┃  │    │  │                    │
  Underhill     ┫?┣▼━━B━[?]▼──S──?───────●───────●─P─────*───────●───────●

══ ○ clean  ● blighted  ? unknown  * first spots  +- lab  ~ hardy  ═════════════
 Underhill, week 2 (Mon May 10): unknown. Spots showed in week 6.
 This sample is positive if the blight began on a heavy line, and clean if not.
 Ringed vineyards left: 2 if positive, 2 if clean.
 arrows move  b look back  f look forward  t tool  [ ] follow  Esc clear  u undo
 s suspect  o ring  g ring all  Enter lab test  a accuse  ? rules  q quit
```

Each row is a vineyard, and each symbol on it is a leaf sample from one Monday. A loan runs from its
tool's letter, at the lender, to the arrow's head, at the borrower. Four vineyards are ringed, and the
heavy lines show that only two of them could have infected the sample at the cursor. So either result
of a test here will leave two of the four.

1. Press Enter and then `y` to test this sample. It's POSITIVE, which strikes out the rings on
   Greystone and Nightjar.
2. Type `kh` to move to Stillwater, week 1, and press Enter and `y` again. It's CLEAN, which leaves
   only Underhill.
3. Press `j` to move to Underhill, and then `a` and `y` to accuse it. The outbreak replays, and ends
   with "SOLVED. You accused Underhill, and your evidence left no doubt."
4. Press `d` to see your tests graded, `n` for the next case, or `q` to quit.

## How to play
Run `tmp/main` with no options for a new valley. Each case opens with the rules that its outbreak
obeys. An outbreak *fits* if it obeys those rules and agrees with the spots on the vines and your lab
reports so far. Its *source* is the vineyard where it begins, and its *start* is that vineyard and week.

| Key | What it does |
|-|-|
| arrows, or `h` `j` `k` `l` | Move over the weekly leaf samples. |
| `t` | Pick a tool, and light up its route. |
| `[` or `,` | Follow a tool back, to the lender's last sample before the loan. |
| `]` or `.` | Follow a tool on, to the borrower's first sample after the loan. |
| `b` | Look back, to see who could have infected this sample and what each result would leave. |
| `f` | Look forward, to see whether it could have begun here and whom it would infect. |
| `x` | In cases 5 and 6, suppose that a tool was the scrubbed one. |
| Esc | Clear the highlight. |
| `s` | Mark this vineyard as a suspect, then as cleared, and then not at all. |
| `o` | Ring this sample as a possible start, or rub its ring out. |
| `g` | Ring every start that fits. It costs no test, removes no ring and changes no mark. |
| `u` | Undo your last change to marks or rings, as far back as the start of the case. |
| Enter, then `y` | Send this sample to the lab, if it's a `?`. A test can't be undone. |
| `a`, then `y` | Accuse this vineyard. You get one try. |
| `n` or Esc | Say no to a question. |
| `?` | Show the rules again. Space, Enter, Esc or `?` goes back to the board. |
| `q` | Quit. It asks first if an open case has marks, rings or lab reports. Ctrl-C never asks. |

If you're stuck, press `g`, and then use `b` to find a sample whose *forecast* leaves about half of the
ringed vineyards either way. For each result, the forecast counts the sources of the outbreaks that
would still fit and that begin at a ring. If you have no ring that isn't struck out, it uses the
vineyards that you've marked as suspects, and with no suspects either there's no forecast. If you've
supposed that a tool was scrubbed, it counts only the outbreaks in which it was.

A ring looks like `(?)`, or like `┫?┣` when it's on a heavy line and the cursor is elsewhere. Once no
outbreak that fits begins there, it's struck out as `×?×`, and gives way to a heavy line.

In the replay, Space pauses or plays, the left and right arrows step by a day, Enter skips to the
verdict, and `r` starts again. The verdict says whether you were right, and whether it was by luck, and
gives "one sure way" to find the source. There, `d` opens the debrief, which grades each of your tests,
and `n` opens another case.

A right accusation leads to the next case, even if it was lucky, and a wrong one leads to a new valley
at the same level. The six cases bring more possible sources, an unknown starting week, hardy vines
that never show spots, a scrubbed tool that carried nothing, and at last all of those with no test to
spare. Case 6 then repeats with new valleys.

Nothing is saved, but the same `--case` and `--seed` always give the same valley and outbreak. When you
leave, the game prints the options to carry on. Once you've accused, it first prints the options to
retry that valley or pass it on, and the debrief ends with those too.

## What's proved
Stet's prover checks these promises for every case that the game can make. They're about what the game
works out. That the keys ask for the right thing, and that the screen shows the answer, is only tested.

1. **You never need to guess.** Every case has a plan of tests, within your allowance, that finds the
   source whichever of the outbreaks that fit is the true one.
2. **The outbreak obeys the rules, and never changes.** It begins in one of the starting weeks, and
   travels only on loans from a vineyard that had it on an earlier day. Every such loan passes it on,
   unless its tool was the scrubbed one, and any spots show within the case's delay. No test or
   accusation alters it.
3. **The lab tells the truth.** Each report is true of its place and week. Until you accuse, the lab
   takes any untested sample whose result isn't known, up to your allowance, and it takes no other.
4. **The verdict is fair.** It's WRONG just when you named the wrong vineyard, and SOLVED just when your
   evidence leaves the accused and nobody else. The lab would take the tests of its "one sure way" in
   that order, and they leave only the source.

These smaller promises are proved too:

- A sample counts as clean or blighted only if it's so in every outbreak that fits.
- Ringing all the starts adds just the ones that fit. A ring is struck out just when no outbreak that
  fits begins there, so the true start never is.
- The forecast counts just what's described above. With every start that fits ringed and no tool
  supposed, it's exactly how many sources are possible once that result has come back.
- When you follow a tool across a loan and then turn round, you cross that same loan back.
- Undoing a change leaves your marks and rings exactly as they were before it. Undo pauses at each lab
  test before it takes back an older change. It never hands back a test, or changes the cursor, the
  choice of highlight or the supposed tool.
- The debrief gives each test the first grade on its page that applies, without using that test's
  result or later ones. Any test that it tells you to try would have been SAFE, and it offers one at
  the end just when several sources were left and you could still have made sure.
- The game sends a sample or accuses only after you've confirmed a question. The same goes for quitting
  an open case that has marks, rings or reports, except by Ctrl-C.

`stet prove --list-claims` lists the exact claims.

## What's only tested
- Everything on the screen is only tested. The tests read the rules page, the loans, the symbols, the
  highlights, the rings, the captions, the replay and the verdict back from cases of every level. They
  compare those with a separate, slow model of the rules, and solve cases from the screen alone.
- So is secrecy. The tests check that two outbreaks in one valley look the same, in text and color,
  until a lab report tells them apart.
- So is what each key does, including that a question is about the right sample or vineyard and that
  only `y` confirms it.
- The tests check that `f` says FITS just when a start fits, and that a sample is shown as known
  whenever its own vineyard's evidence settles it.
- They check that the game always finds a case, that it's as hard as its level says, and that each
  vineyard which the spots leave possible is as likely as the next to be the source.
- They check that the options for a retry open the valley and outbreak that you just played.
- They play the first case above, and compare the screen with its picture.

A few rules are checked on every call instead, and a bug that broke one would panic. The loans have to
be in order of date, every place, week and day has to be in range, and an accusation has to be the
case's first and name one of its vineyards.

To run all of the checks, use `stet prove --thorough` and then `stet test --thorough --scripts`.
AGENTS.md has a map of the code.
