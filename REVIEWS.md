# Reviews

## 2027-01-06, at 03e8b51 (after undo)
**No bug found.**

### What was tried
All of it was on the built program, through a pseudo-terminal.

- 624 games over all six cases, with about 68,000 random keys, against a new model that knew only
  what the screen showed. After each key it checked the samples, marks, rings, undo, the tests left,
  and the heavy lines and captions of `b` and `f`. It then checked the verdict, the replay's last day,
  the sure way and the grades. Every case could be solved, and every verdict and grade came up.
- `u` around lab tests, questions, the rules page, a shrunken terminal, the verdict and a new case.
  Quitting, and opening the next case, after 300,000 moves (20 MB).
- Sizes from 0 by 0 to 1000 by 300, pasted text, Esc run together with a key, Ctrl-C, signals, no
  terminal, bad options, and the smallest and largest seeds.
- Opening 400 seeds of each case. The slowest took 0.6 seconds.

### For the owner to decide
Each of these follows NOTES.md, but could hurt a player. The keys begin on a fresh board.

1. **`u` straight after a lab test says "Undone.", but undoes something else.** In `--case 1 --seed 1`,
   press `g`, test Underhill, week 1, and press `u`. The test stays spent, and all four rings go. A
   player who wanted the test back loses an older move instead, with no redo. Should the caption say
   what was undone?
2. **"Nothing to undo." stays up when it's no longer true.** In `--case 1 --seed 1`, press `u` and then
   `s`. The caption is still there, yet `u` would take the mark off. The ticket asks for it to last that
   long, but rule 6 says that the screen never misleads. Should `s` and `o` clear it?
3. **A ring that isn't drawn can decide the forecast.** In `--case 6 --seed 1`, ring Crow Hill, week 1,
   move to week 4 and press `b`. No ring shows, since a heavy line hides a struck one, and the caption
   says "Ringed vineyards left: 0 if positive, 0 if clean." One struck ring also replaces a forecast of
   marked suspects with those zeros. Should it count the suspects when every ring is struck out?
