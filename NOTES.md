# Notes

## Rules that must always hold
1. The lane I stand in never advances, and nor does Maureen's. Every other lane scans one item.
2. Shoppers never vanish or duplicate.
3. Maureen plays by my rules: we take turns, and we both have to change lanes.
4. When one of us joins the other, the back half of that queue goes to the shortest one, reversed.
5. The first household out wins. Otherwise the game ends at closing, and fewer items left wins.
   `--tiebreak` gives a tie to whoever caused fewer managers, and changes who wins no other game.
6. Nothing is hidden. Maureen knows nothing that I can't see, and a board shows all that decides who
   wins. With `--tiebreak`, its counts of managers are those that would settle a tie there.
7. However I got here, by typing, undoing, asking for hints or `--moves`, the game is exactly as if
   I had typed only the moves that stand, apart from the receipt's MOVES RETURNED and HINTS.
8. A hint keeps its promise, with or without `--tiebreak`. If it says I can win in N turns and I
   keep following hints, I win within N. If it says draw, I don't lose. If it sends me back, it also
   tells me that it can miss a win.

## Other rules
### The game
- Each household has 32 items in its ten carts.
- You and Maureen don't count toward a queue's length, and the manager never moves either of you.
- Either of you may join an empty lane.
- The back half of an odd queue is the smaller half, so whoever is at the register stays.
- The shortest queue has the fewest shoppers among the other four. A tie goes to the lowest number.
- Maureen uses no chance, so she always answers a position in the same way.
- Without `--tiebreak`, pacing between lanes 2 and 3 wins about one deal in six at `distracted`, and
  one in forty at the other levels.
- If 200 tries find no deal to keep, the program says so, and exits with 1.
- Each minute has an announcement of its own, and gets the same one if it's played again. They don't
  affect play.
- "Turns to closing" counts your own. So `try` on your last turn shows 0, though Maureen has one.

### Commands and options
- A line that isn't a legal move costs no turn. Commands ignore case. `b`, `q`, `t` and `u` are short
  for them, and `h` and `?` mean `help`.
- In `undo N`, any N but 1 to 15 is an unexpected item.
- The turns that a hint promises are your own, and count this one.
- After `--moves`, the opening says "You've been here since 8:30." and shows only the latest board.
  `undo` can take those moves back. An empty list is the same as none, and needs no `--seed`.
- `--moves` is refused for a missing `--seed`, which the error names. Failing that, it's refused at
  the first character that isn't 1 to 5, lane you're already in, or move after the end, which the
  error names as in "move 2". Either way, nothing goes to standard output.
- With `--tiebreak`, the rules in the opening and in `help` end with a line about ties.
- No answer takes over about two seconds.

### The end
- The end of the input is the same as `quit`. The exit code is 0 whoever wins, and 2 for a bad
  option or input that can't be read.
- On the receipt, each move is a minute. "Held up by you" adds a minute for each relative who was in
  your lane during a scan. "Managers caused" counts only the times that you joined Maureen.
- "Moves returned" (your moves taken back) and "Hints" (times asked) appear only above zero. They
  count this run only, and `undo` lowers neither.
- The options to carry on are left out if no moves stand, and the options to go back are left out if
  the last win in sight was at 8:30.
- With `--tiebreak`, a tie's verdict has a second line, with both counts of managers and the result.
  What follows is as for any other win, loss or draw.
- With it, each line of options ends with ` --tiebreak`, even past 80 columns.
- Ctrl-C ends the program at once, with no receipt.
