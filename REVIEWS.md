# Reviews

## 2027-01-06, at d82202d (after `--tiebreak`)
**No bug found.**

### What I tried
- 600 whole games through the built program, at all three levels, with and without `--tiebreak`,
  mixing hints, random moves and undos. A separate model agreed with every board, `try`, verdict and
  receipt total, and with Maureen's choices at `distracted` and `attentive`. Every hint kept its
  promise, each way back led to the last win in sight, and `--moves` gave the same ending. The
  spoiler won all 120 deals on which I tried it.
- Ties: 53 among those games, and 24 more in 1,500 games of pacing between two lanes at `retired`.
  Between them, the tiebreak gave wins, losses and draws. The slowest of the 1,500 took 1.5 s.
- 150 seeded sessions without `--tiebreak`, against a build from before that ticket (e3c2b10). They
  printed the same. The 16 cases in ticket.jsonl and examples.jsonl match too.
- Options: `--moves` without `--seed`, empty, or with spaces or bytes that aren't text; seeds out of
  range; and options repeated, misspelled or missing their values.
- Input: huge and negative numbers, `undo` at and past its limits, CRLF, NUL, a 300 MB line, a closed
  input, a folder as input, a full disk as output, and the game piped into itself.

### For the owner to decide
README.md names both of these gaps, so neither is a bug, but each could cost a player a game.

1. **With `--tiebreak`, you can't look up the counts that settle a tie.** No command shows them
   during play. After `--moves` you can't count the announcements either, since they aren't printed.
   With `--seed 16 --moves 4131525212 --tiebreak`, `try 1` shows both households out and says that it
   "would end the game", but not who would win. `1` then gives "Managers caused: you 2, Maureen 1.
   Maureen wins." The ticket keeps the board as it was, but SPEC.md asks for "nothing hidden".
   Should the counts be shown somewhere?
2. **A hint can send you back from a game that you can still win.** With `--seed 4 --moves 541215`,
   `hint` says "No win or draw is in sight." and offers an undo. Lanes 2, 4, 1, 2 and 4 win from
   there. README.md warns that a hint can miss a win, but the game's `help` doesn't. Should it?

## 2027-01-06, at 1af5082 (where the review above didn't look)
**No bug found in the program.** One sentence of README.md is false with `--tiebreak`: see below.

### What I tried
- 1,320 whole games against a new model, at all levels, with and without `--tiebreak`. It agreed with
  Maureen's 5,369 replies at `retired`, and with the lane, turns and way back of 4,277 hints. So did
  the boards, who each manager sent, who went out, and the receipt's rows for each move and its
  INCL. rows. A minute kept its announcement after an undo.
- 360 of those were steered toward closing. 250 were settled by items left, 70 of them ties. In 33,
  a household got out on the very last scan, and in one of those both did.
- 3,000 deals at each level, with seeds up to the largest. None ran out of tries, no two seeds gave
  the same deal, and each spoiler won on the model. With random games by `--moves`, the five slowest
  deals took 1.1 s at most.
- A terminal: Ctrl-C, Ctrl-D on an empty and a half-typed line, arrows, backspace, stopping and
  resuming, a hangup, and a pasted game. Prompts arrive before the game waits, through `tee` too.
- A command split across writes, an input that doesn't block, `+3`, `03`, a byte order mark, and
  digits and spaces that aren't ASCII. 200,000 moves and undos took 6 s, in under 1 MB.

### For the owner to decide
The two questions above are still open.

3. **With `--tiebreak`, careless play wins about one deal in six at `retired`.** README.md says, "A
   deal isn't won by a player who chooses as Maureen does but looks only one move ahead, or two at
   `retired`." But `--level retired --seed 4 --moves 513234345252 --tiebreak` is that player's game,
   and it ends "Managers caused: you 1, Maureen 7. You win." Without the option it's a draw. In the
   built program, that player won 56 of seeds 1 to 300 with the option, and none without. On the
   model, over 3,000 deals each, they won 2% at `distracted`, 6% at `attentive` and 18% at `retired`.

   The program does as the ticket asks, since deals don't change and Maureen doesn't care about
   ties. If that's still wanted, the sentence needs "without `--tiebreak`". So does "A deal is thrown
   away if its level's stand-in would win it" in NOTES.md.
