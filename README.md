# Trace the Vineyard Blight

Blight has crossed the valley on borrowed tools. Follow the season's loans back, spend three or four
lab tests, and name the vineyard where it began. Then watch the true outbreak replay.

```
 Case 1: First Spots                                S shears  P sprayer  B bins

          Week   1       2       3       4       5       6       7       8
 3 tests left  May 3     10      17      24      31    Jun 7     14      21
! Elderfield     ○───────○───────○───────?─▲──S──?───────?───────?─▲─────?
                                           │  │                    │
                                           │  │                    │
! Greystone      ?━▲━━▲━[?]P─────●─B─────●─│──│──*───────●─▲─────●─S──▲──●
                   ┃  ┃    │       │       │  │            │          │
                   ┃  ┃    │       │       │  │            │          │
  Nightjar       ?━P──┃──?─│──▲──?─▼──B──●─S──▼──●────S──*─│──▲──●────│──●
                      ┃    │  │       │               │    │  │       │
                      ┃    │  │       │               │    │  │       │
! Stillwater     ?━S──┃──?─│──│──?────▼──●───────●─▲──▼──*─S──B──●────P──●
                   ┃  ┃    │  │                    │
                   ┃  ┃    │  │                    │
! Underhill      ?━▼━━B──?─▼──S──?───────●───────●─P─────*───────●───────●

══ ○ clean  ● blighted  ? unknown  * first spots  +- lab  ~ hardy  ═════════════
 Greystone, week 2 (Mon May 10): unknown. Spots showed in week 5.
 This sample is positive if the blight began on a heavy line, and clean if not.
 Suspects on heavy lines: 3 of 4.
 arrows move  b look back  f look forward  t tool  [ ] follow it  Esc clear
 s suspect  o ring  Enter lab test  a accuse  ? rules  q quit
```

## Running it
Build it with `stet build`. It needs a terminal of at least 80 by 24.

    tmp/main                        # a new valley, from the first case
    tmp/main --case 4 --seed 1234   # the same case and seed give the same valley

Each case opens with its rules and the keys, and `?` brings them back.

| Key | What it does |
|-|-|
| arrows, or `h` `j` `k` `l` | Move over the weekly leaf samples |
| `t`, `[`, `]` | Pick a tool, and follow it back or on from borrower to borrower |
| `b` | Look back: who could have infected this sample? |
| `f` | Look forward: could it have begun here, and whom would it infect? |
| `x` | In cases 5 and 6, suppose that a tool was the scrubbed one |
| `s`, `o` | Mark a vineyard as suspect or cleared, or ring a possible start |
| Enter, then `y` | Send this sample to the lab, if it's a `?` |
| `a`, then `y` | Accuse this vineyard |
| Esc, `q` | Clear the highlight, or quit |

If you're stuck, use `f` to find the starts that fit, and ring them. Then use `b` to find a sample that
about half of them reach, and test it. A ring looks like `(?)`, or like `┫?┣` when it's on a heavy
line and the cursor is elsewhere.

The six cases bring more suspects, an unknown starting week, hardy vines that never show spots, a
tool that carried nothing, and at last all of those with no test to spare.

## What's proved
These hold of every case that's made. They're about the case and its deductions, and stop short of
the words and the drawing on the screen.

- The hidden outbreak obeys the case's rules. It begins in one of the starting weeks. Everyone but
  the source catches the blight on a loan from a vineyard that had it on an earlier day, and every
  such loan passes it on, unless its tool was the scrubbed one.
- Spots show within the delay after a vineyard's first positive sample. A vineyard that has none is
  hardy, stayed clean, or caught it so late that the season could end first.
- Every case has one plan of tests, within the allowance, that names the source of any outbreak that
  obeys those rules and fits the spots. A case is only made once that plan has been found.
- Each lab report is true of its place and week. The lab takes any new sample whose result isn't
  known, until the tests run out or you accuse someone, and takes no other. No test is spent on a
  sample with first spots. No report is lost, and no test is handed back.
- No test or accusation changes the outbreak, and an accusation is final. A case hands over its
  outbreak only after one, and the verdict is WRONG just when you named another vineyard.
- The screen asks the lab or accuses only after its question is confirmed, so it can't peek at the
  outbreak that way. Which keys confirm it is only tested.
- At any size, the screen quits only after a question is confirmed, or after it finds that the case
  is closed or has no marks, rings or reports. Which question and which keys are only tested. Ctrl-C
  never asks.
- The verdict is SOLVED just when the spots and your lab reports leave the accused and nobody else.
  If you were lucky, its rivals are just the other vineyards that were still possible.
- The "one sure way" is that plan's own tests, with their true results. There are no more of them
  than the allowance, and they leave only the source. Each is still untested and unknown after those
  before it, so the lab would take them all, in that order, from the start of the case.
- A sample counts as known to be clean or blighted only if it's so in every outbreak that's still
  possible. The check behind `f` never rules out such an outbreak.
- Whether a valley is accepted, its plan, and the lab's refusals don't depend on which of the
  outbreaks that fit is the true one. The truth is drawn once the valley is finished.

## What's only tested
- That the generator always finds a case, that it's as hard as its level says, and that its draw
  makes each suspect as likely as the next.
- That `f` says a start FITS only if it does, and that a sample is shown as known whenever its own
  vineyard's evidence settles it.
- That an outbreak which FITS is drawn over every sample that's shown as blighted, and no clean one.
- That the samples which the lab counts as unknown are just those drawn as `?`.
- All that's on the screen. Tests read the rules page, the arrows, the symbols, the highlights, the
  captions, the replay and the verdict back from generated cases of every level. They compare them
  with the case and with a separate, slow model, and solve cases from the screen alone. Each
  sentence of a level's introduction is checked against eight of its cases.
- That the screen gives nothing away. Two outbreaks in one valley look the same, in text and color,
  until a lab report tells them apart. The replay is the same whatever you supposed or highlighted.
- That the keys reach the lab and the accusation as they should, and that none reopens a closed case.

## What's checked as it runs
- The loans are in order of date, every place, week and day is in range, and an accusation is the
  case's first and names one of its vineyards. A bug that broke one of these would panic.
