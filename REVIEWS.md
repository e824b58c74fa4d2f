# Reviews

## 2027-01-06, at d82202d (after `--tiebreak`)
**No bug found.**

### What I tried
- 600 whole games through the built program, at all three levels, with and without `--tiebreak`,
  mixing hints, random moves and undos. A separate model agreed with every board, `try`, verdict and
  receipt total, and with Maureen's choices at `distracted` and `attentive`. Every hint kept its
  promise, each way back led to the last win in sight, and `--moves` gave the same ending. The
  spoiler won all 120 deals on which I tried it.
- Ties: 53 among those games, and 24 more in 1,500 games of pacing between two lanes at `retired`.
  Between them, the tiebreak gave wins, losses and draws. The slowest of the 1,500 took 1.5 s.
- 150 seeded sessions without `--tiebreak`, against a build from before that ticket (e3c2b10). They
  printed the same. The 16 cases in ticket.jsonl and examples.jsonl match too.
- Options: `--moves` without `--seed`, empty, or with spaces or bytes that aren't text; seeds out of
  range; and options repeated, misspelled or missing their values.
- Input: huge and negative numbers, `undo` at and past its limits, CRLF, NUL, a 300 MB line, a closed
  input, a folder as input, a full disk as output, and the game piped into itself.

### For the owner to decide
README.md names both of these gaps, so neither is a bug, but each could cost a player a game.

1. **With `--tiebreak`, you can't look up the counts that settle a tie.** No command shows them
   during play. After `--moves` you can't count the announcements either, since they aren't printed.
   With `--seed 16 --moves 4131525212 --tiebreak`, `try 1` shows both households out and says that it
   "would end the game", but not who would win. `1` then gives "Managers caused: you 2, Maureen 1.
   Maureen wins." The ticket keeps the board as it was, but SPEC.md asks for "nothing hidden".
   Should the counts be shown somewhere?
2. **A hint can send you back from a game that you can still win.** With `--seed 4 --moves 541215`,
   `hint` says "No win or draw is in sight." and offers an undo. Lanes 2, 4, 1, 2 and 4 win from
   there. README.md warns that a hint can miss a win, but the game's `help` doesn't. Should it?
