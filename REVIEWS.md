# Reviews

The owner's ticket of 2027-01-07 settled all five of the questions below. NOTES.md has the rules.

## 2027-01-06, at 03e8b51 (after undo)
**No bug found.**

### What was tried
All of it was on the built program, through a pseudo-terminal.

- 624 games over all six cases, with about 68,000 random keys, against a new model that knew only
  what the screen showed. After each key it checked the samples, marks, rings, undo, the tests left,
  and the heavy lines and captions of `b` and `f`. It then checked the verdict, the replay's last day,
  the sure way and the grades. Every case could be solved, and every verdict and grade came up.
- `u` around lab tests, questions, the rules page, a shrunken terminal, the verdict and a new case.
  Quitting, and opening the next case, after 300,000 moves (20 MB).
- Sizes from 0 by 0 to 1000 by 300, pasted text, Esc run together with a key, Ctrl-C, signals, no
  terminal, bad options, and the smallest and largest seeds.
- Opening 400 seeds of each case. The slowest took 0.6 seconds.

### For the owner to decide
Each of these follows NOTES.md, but could hurt a player. The keys begin on a fresh board.

1. **`u` straight after a lab test says "Undone.", but undoes something else.** In `--case 1 --seed 1`,
   press `g`, test Underhill, week 1, and press `u`. The test stays spent, and all four rings go. A
   player who wanted the test back loses an older move instead, with no redo. Should the caption say
   what was undone?
2. **"Nothing to undo." stays up when it's no longer true.** In `--case 1 --seed 1`, press `u` and then
   `s`. The caption is still there, yet `u` would take the mark off. The ticket asks for it to last that
   long, but rule 6 says that the screen never misleads. Should `s` and `o` clear it?
3. **A ring that isn't drawn can decide the forecast.** In `--case 6 --seed 1`, ring Crow Hill, week 1,
   move to week 4 and press `b`. No ring shows, since a heavy line hides a struck one, and the caption
   says "Ringed vineyards left: 0 if positive, 0 if clean." One struck ring also replaces a forecast of
   marked suspects with those zeros. Should it count the suspects when every ring is struck out?

## 2027-01-06, at 188c5e8 (a second look at the same code)
**No bug found.** The three questions above are still open.

### What was tried
This looked where the last review didn't. All but the last item were on the built program, in tmux.

- 96 games over all six cases, at random sizes from 80 by 24 up to 240 by 70, against a new model that
  read only the screen. It checked the cursor, the caption and the heavy lines after each of 14,400
  steps, chiefly `t`, `[`, `]` and the arrows. It then checked every day of each replay before the
  verdict, 6,048 in all. Each of 480 resizes and back gave the same screen, in text and color.
- A run of 16 cases from a fresh seed, losing and winning in turn. Each parting line led to the same
  valley that `n` opened.
- Ctrl-Z, `bg` and `fg` on every page and question. Pausing, restarting and shrinking a running replay.
  Enter, `y`, `a` and `n` held down. Closing the terminal, and piping the game into itself.
- Function and keypad keys of several terminals, control keys, capitals, non-ASCII and invalid text,
  mouse reports, and a terminal's replies. `NO_COLOR`, `LC_ALL=C` and other values of `TERM`.
- 3,000 seeds of each case, drawn at 80 by 24 by a scratch caller. No text was cut short and no valley
  came twice. Every truth fitted the board, and every sure way left only the source. None of eight rules
  of thumb, such as the suspect with the most outbreaks that fit, beat chance.

### For the owner to decide
Neither breaks a written rule, but each could hurt a player. The keys begin on a fresh board.

1. **A finished case can't be retried or shared from what the game shows.** NOTES.md says that the case
   and seed are the way to do that. But no screen shows the seed, and after an accusation the parting
   line gives only the next valley's. In `--case 1 --seed 1`, `a`, `y` and `q` print `--case 1 --seed 2`.
   A player who began with no `--seed`, lost, and wants to try the debrief's advice has to guess that
   the seed was one less. Should the verdict or the parting line name the case just played?
2. **`[` doesn't retrace `]`, and turning round skips a borrower.** In `--case 1 --seed 1`, press `]` on
   Underhill, week 1, which follows the bins to Greystone. `[` then says "There's no earlier loan to
   follow." and stays there, though Esc and `[` do go back to Underhill. After `]` twice, to Nightjar,
   `[` jumps over Greystone to Underhill, and `]` jumps over it again. The captions are true, since the
   keys step by loans, but the rules page says "from borrower to borrower". Should a change of
   direction first cross the same loan?
