# Trace the Vineyard Blight

Blight has crossed the valley on borrowed tools. Follow the season's loans back, spend three or four
lab tests, and name the vineyard where it began. Then watch the true outbreak replay.

```
 Case 1: First Spots                                S shears  P sprayer  B bins

          Week   1       2       3       4       5       6       7       8
 3 tests left  May 3     10      17      24      31    Jun 7     14      21
  Elderfield     ○───────○───────○───────?─▲──S──?───────?───────?─▲─────?
                                           │  │                    │
                                           │  │                    │
  Greystone     (?)▲──▲──?─P─────●─B─────●─│──│──*───────●─▲─────●─S──▲──●
                   │  │    │       │       │  │            │          │
                   │  │    │       │       │  │            │          │
  Nightjar      (?)P──│──?─│──▲──?─▼──B──●─S──▼──●────S──*─│──▲──●────│──●
                      │    │  │       │               │    │  │       │
                      │    │  │       │               │    │  │       │
  Stillwater    ┫?┣S──│──?─│──│──?────▼──●───────●─▲──▼──*─S──B──●────P──●
                   ┃  │    │  │                    │
                   ┃  │    │  │                    │
  Underhill     ┫?┣▼━━B━[?]▼──S──?───────●───────●─P─────*───────●───────●

══ ○ clean  ● blighted  ? unknown  * first spots  +- lab  ~ hardy  ═════════════
 Underhill, week 2 (Mon May 10): unknown. Spots showed in week 6.
 This sample is positive if the blight began on a heavy line, and clean if not.
 Ringed vineyards left: 2 if positive, 2 if clean.
 arrows move  b look back  f look forward  t tool  [ ] follow  Esc clear  u undo
 s suspect  o ring  g ring all  Enter lab test  a accuse  ? rules  q quit
```

## Running it
Build it with `stet build`. It needs a terminal of at least 80 by 24.

    tmp/main                        # a new valley, from the first case
    tmp/main --case 4 --seed 1234   # the same case and seed give the same valley

Each case opens with its rules and the keys, and `?` brings them back. Once you've accused, the
debrief ends with the options to retry that valley or pass it on, and leaving prints them too.

| Key | What it does |
|-|-|
| arrows, or `h` `j` `k` `l` | Move over the weekly leaf samples |
| `t`, `[`, `]` | Pick a tool, and follow it back or on from borrower to borrower. Turning round crosses the same loan back |
| `b` | Look back: who could have infected this sample, and what would each result leave? |
| `f` | Look forward: could it have begun here, and whom would it infect? |
| `x` | In cases 5 and 6, suppose that a tool was the scrubbed one |
| `s`, `o` | Mark a vineyard as suspect or cleared, or ring a possible start |
| `g` | Ring every start that fits the evidence |
| `u` | Undo your last change to marks or rings, as far back as the start of the case. Lab tests and the accusation are final, and it stops once at each test to say so |
| Enter, then `y` | Send this sample to the lab, if it's a `?` |
| `a`, then `y` | Accuse this vineyard |
| `d` | At the verdict, open the debrief, which grades your tests |
| Esc, `q` | Clear the highlight, or quit |

If you're stuck, press `g` to ring the starts that fit. Then use `b` to find a sample whose forecast
leaves about half of the ringed vineyards either way, and test it. A ring looks like `(?)`, or like
`┫?┣` when it's on a heavy line and the cursor is elsewhere. Once the evidence rules it out, it's
struck out as `×?×`, and gives way to a heavy line.

The six cases bring more suspects, an unknown starting week, hardy vines that never show spots, a
tool that carried nothing, and at last all of those with no test to spare.

## What's proved
These hold of every case that's made. What each key does, and the words and the drawing on the
screen, are only tested. Below, an outbreak *fits* if it obeys the case's rules and agrees with the
spots and your lab reports so far. Its *start* is the vineyard and week where it begins.

**The outbreak**
- The hidden outbreak obeys the case's rules. It begins in one of the starting weeks. Everyone but
  the source catches the blight on a loan from a vineyard that had it on an earlier day, and every
  such loan passes it on, unless its tool was the scrubbed one.
- Spots show within the case's delay after a vineyard's first positive sample. A vineyard with no
  spots is hardy, stayed clean, or caught it so late that the season could end first.
- No test or accusation changes the outbreak, and the case reveals it only once you've accused.
- You never need to guess. Every case has a plan of tests, within the allowance, that finds the source
  whichever of the outbreaks that fit is the true one.
- That plan, and which samples the lab refuses, are the same whichever of them is true.

**The lab and the verdict**
- Each lab report is true of its place and week. No report is lost, and no test is handed back.
- The lab takes any untested sample whose result isn't known, until the tests run out or you accuse
  someone. It takes no other, and never one with first spots.
- A sample counts as known to be clean or blighted only if it's so in every outbreak that fits.
- An accusation is final. The verdict is WRONG just when you named the wrong vineyard, and SOLVED just
  when the evidence leaves the accused and nobody else. If you were right by luck, it counts just the
  other vineyards that were still possible.
- The verdict's "one sure way" is the plan's tests, with their true results. They leave only the
  source, and the lab would take them all, in that order, from the start of the case.

**Asking first**
- The game sends a sample or accuses only after you've confirmed a question.
- At any size, it quits only after you've confirmed a question, unless the case is closed or has no
  marks, rings or reports. Ctrl-C never asks.
- That it was the right question, about the right sample or vineyard, is only tested.

**Help with your reasoning**
- Following a tool across a loan lands on the lender's last sample before it, or the borrower's first
  one after it. From there, following the other way crosses that same loan back. Which loan is crossed
  from any other sample is only tested.
- When `f` compares an outbreak with the known samples, it never rules out one that fits. That it
  tries the right starting weeks and scrubbed tools before it says RULED OUT is only tested.
- Ringing all the starts adds just those of the outbreaks that fit. It removes no ring, and changes no
  mark and nothing about the case.
- A ring is struck out just when no outbreak that fits begins there, so the true start never is.
- For each result of a test, the forecast counts just the sources of the outbreaks that would still fit
  and that begin at a ring. If you have no ring that isn't struck out, it uses your suspects, and with
  no suspects either there's no forecast. If you've supposed that a tool was scrubbed, it counts only
  outbreaks in which it was.
- Adding or removing a ring that's struck out never changes the forecast.
- With every start that fits ringed and no tool supposed, the forecast for a result is exactly how
  many sources are possible once that result has come back.

**Undo**
- Marking, ringing or ringing all the starts is one move if it changes your marks or rings, and
  otherwise none. A move leaves no answer from an earlier undo on show.
- A test that the lab takes adds one stop after the moves so far, and forgets none of them. One that
  it refuses adds nothing.
- Undoing goes back by just one move or stop. At a move, it leaves the marks and rings exactly as they
  were before it. At a stop, it leaves them alone and answers that the test stays. With neither left,
  it leaves them alone too.
- Undoing never changes the cursor, the choice of highlight, the supposed tool or the case, so it
  hands back no test and loses no report.

**The debrief**
- It has each of your tests in order, with the number of possible sources before and after it, and the
  first grade on its page that applies. No grade depends on that test's result or later ones.
- It's always right about whether some plan could still have found the source with the tests left.
- A test that it tells you to try would have been SAFE, and is the first such by row and then by week.
  It offers one at the end just when several sources were possible and you could still have made sure.

## What's only tested
- That the generator always finds a case, that it's as hard as its level says, and that each suspect
  is as likely as the next to be the source of the cases that it keeps.
- That `f` says a start FITS just when it does, and that a sample is shown as known whenever its own
  vineyard's evidence settles it.
- That an outbreak which FITS is drawn over every sample that's shown as blighted, and no clean one.
- That the samples which the lab counts as unknown are just those drawn as `?`.
- All that's on the screen. Tests read the rules page, the arrows, the symbols, the highlights, the
  rings, the captions, the replay and the verdict back from generated cases of every level. They
  compare them with the case and with a separate, slow model, and solve cases from the screen alone.
  Each sentence of a level's introduction is checked against eight of its cases. The debrief's
  wording is checked on chosen cases.
- That the screen gives nothing away, even by its rings and forecasts. Two outbreaks in one valley
  look the same, in text and color, until a lab report tells them apart. The replay is the same
  whatever you supposed or highlighted.
- That the keys reach the lab and the accusation as they should, and that none changes the outbreak,
  gets an extra test or reopens a closed case.
- That `g` rings the starts and counts them, and that `d` opens the debrief only at the verdict.
- That `s`, `o` and `g` make those moves, and that `u` undoes them only on an open case's board, at full
  size with no question showing. That other keys and resizing forget no moves or stops, that a declined
  test adds none, and that each case begins with none. How long each caption lasts otherwise.
- That the options given for a retry open the valley and outbreak that you just played.

## What's checked as it runs
- The loans are in order of date, every place, week and day is in range, and an accusation is the
  case's first and names one of its vineyards. A bug that broke one of these would panic.
