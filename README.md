# Trace the Vineyard Blight

Blight has crossed the valley on borrowed tools. Follow the season's loans back, spend three or four
lab tests, and name the vineyard where it began. Then watch the true outbreak replay.

```
 Case 1: First Spots                                S shears  P sprayer  B bins

          Week   1       2       3       4       5       6       7       8
 3 tests left  May 3     10      17      24      31    Jun 7     14      21
! Elderfield     ○───────○───────○───────?─▲──S──?───────?───────?─▲─────?
                                           │  │                    │
                                           │  │                    │
! Greystone      ?━▲━━▲━[?]P─────●─B─────●─│──│──*───────●─▲─────●─S──▲──●
                   ┃  ┃    │       │       │  │            │          │
                   ┃  ┃    │       │       │  │            │          │
  Nightjar       ?━P──┃──?─│──▲──?─▼──B──●─S──▼──●────S──*─│──▲──●────│──●
                      ┃    │  │       │               │    │  │       │
                      ┃    │  │       │               │    │  │       │
! Stillwater     ?━S──┃──?─│──│──?────▼──●───────●─▲──▼──*─S──B──●────P──●
                   ┃  ┃    │  │                    │
                   ┃  ┃    │  │                    │
! Underhill      ?━▼━━B──?─▼──S──?───────●───────●─P─────*───────●───────●

══ ○ clean  ● blighted  ? unknown  * first spots  +- lab  ~ hardy  ═════════════
 Greystone, week 2 (Mon May 10): unknown. Spots showed in week 5.
 This sample is positive if the blight began on a heavy line, and clean if not.
 Suspects on heavy lines: 3 of 4.
 arrows move  b look back  f look forward  t tool  [ ] follow it  Esc clear
 s suspect  o ring  Enter lab test  a accuse  ? rules  q quit
```

## Running it
Build it with `stet build`. It needs a terminal of at least 80 by 24.

    tmp/main                        # a new valley, from the first case
    tmp/main --case 4 --seed 1234   # the same case and seed give the same valley

Each case opens with its rules and the keys, and `?` brings them back.

| Key | What it does |
|-|-|
| arrows, or `h` `j` `k` `l` | Move over the weekly leaf samples |
| `t`, `[`, `]` | Pick a tool, and follow it back or on from borrower to borrower |
| `b` | Look back: who could have infected this sample? |
| `f` | Look forward: could it have begun here, and whom would it infect? |
| `x` | In cases 5 and 6, suppose that a tool was the scrubbed one |
| `s`, `o` | Mark a vineyard as suspect or cleared, or ring a possible start |
| Enter, then `y` | Send this sample to the lab |
| `a`, then `y` | Accuse this vineyard |
| Esc, `q` | Clear the highlight, or quit |

If you're stuck, use `f` to find the starts that fit, and ring them. Then use `b` to find a sample that
about half of them reach, and test it.

The six cases bring more suspects, an unknown starting week, hardy vines that never show spots, a
tool that carried nothing, and at last all of those with no test to spare.

## What's proved
- The hidden outbreak obeys the rules. Everyone but the source catches the blight on a loan from a
  vineyard that had it on an earlier day, and every such loan passes it on, unless its tool was the
  scrubbed one.
- Every case has one plan of tests, within the allowance, that names the source of whichever outbreak
  lies behind the loans and spots. A case is only made once that plan has been found.
- Each lab report is true of its place and week. The lab takes any new sample until the tests run
  out or you accuse someone, and none after that.
- No test or accusation changes the outbreak, and an accusation is final. The outbreak is handed to
  the replay only after it, and you're told that you're wrong just when you named another vineyard.

## What's only tested
- The rule for when spots show, which the proofs take as written. It's compared with a separate model.
- That the generator always finds a case, and that it's as hard as its level says.
- Telling a lucky accusation from a reasoned one.
- All that's on the screen: the highlights and captions agree with the rules, the replay shows the
  outbreak and its scrubbed tool whatever you supposed or highlighted, and two outbreaks look the same
  until a lab report tells them apart.
