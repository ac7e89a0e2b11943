# Notes

## Open questions
- The spec doesn't say whether progress is kept between runs. Nothing is saved: on leaving, the game
  prints the options that reopen the same case from its start.
- The spec doesn't say what a right accusation is worth if it was a guess. It counts as a win, and
  the verdict says that it was lucky.

## Rules that must always hold
1. I can always find the source by reasoning, within the tests that I'm allowed. I never have to guess.
2. The outbreak follows the rules that I'm shown. No tool carries blight from a vineyard that only
   caught it later.
3. The lab tells the truth about the place and week that I asked for.
4. The outbreak is fixed before I play. Nothing that I do changes it, and it's the one that's replayed.
5. I get the tests that I was promised and no more, and one accusation.
6. The screen never misleads me, and gives nothing away before I accuse.
