# Notes

## Open questions about the spec
None.

## Rules that must always hold
1. The lane I stand in never advances, and nor does Maureen's. Every other lane scans one item.
2. Shoppers never vanish or duplicate.
3. Maureen plays by my rules: we take turns, we both have to change lanes, and she knows nothing
   that I can't see.
4. When one of us joins the other, the back half of that queue goes to the shortest one, reversed.
5. The first household out wins. Otherwise the game ends at closing, and fewer items left wins.
6. However I got here, by typing, undoing, asking for hints or `--moves`, the game is exactly as if
   I had typed only the moves that stand, apart from the receipt's MOVES RETURNED and HINTS.
7. A hint keeps its promise. If it says I can win in N turns and I keep following hints, I win
   within N. If it says draw, I don't lose. That holds with `--tiebreak` too.
8. `--tiebreak` never changes who wins a game that wouldn't have been a draw.
9. With it, a tie goes to whoever caused fewer managers.
10. Without it, every game with a seed prints just what it did before there was such an option,
    apart from rule 12's line.
11. A board shows all that decides who wins. With `--tiebreak`, its counts of managers are the ones
    that would settle a tie in that position.
12. A hint that sends me back also tells me that it can miss a win.

## Other rules
### The game
- Each household has ten shoppers and 32 items, in the same ten carts. Each queue starts with four.
- You start in lane 1 and move first. Maureen starts in lane 5.
- You and Maureen don't count toward a queue's length, and the manager never moves either of you.
- Either of you may join an empty lane.
- The back half of an odd queue is the smaller half, so whoever is at the register stays.
- The shortest queue has the fewest shoppers among the other four. A tie goes to the lowest number.
- It's a tie if both households finish on one scan, or have as many items left at closing. That's a
  draw, unless `--tiebreak` is on and one of you has caused fewer managers.
- You cause a manager by joining the other's lane, even if there's nothing to halve.
- Deals, Maureen's play, `spoiler` and the receipt take no notice of `--tiebreak`.
- Maureen uses no chance, so she always answers a position in the same way.
- A deal is thrown away if its level's stand-in would win it without `--tiebreak`. That player looks
  one move ahead, or two at `retired`, and judges a position as Maureen does at that level.
- Careless play may sometimes win. Without `--tiebreak`, pacing between lanes 2 and 3 wins about one
  deal in six at `distracted`, and one in forty at the other levels.
- If 200 tries find no deal to keep, the program says so, and exits with 1.
- Each minute has an announcement of its own, and gets the same one if it's played again. They don't
  affect play.
- "Turns to closing" counts your own. So `try` on your last turn shows 0, though Maureen has one.

### Commands
- A line that isn't a legal move costs no turn. Commands ignore case. `b`, `q`, `t` and `u` are short
  for them, and `h` and `?` mean `help`.
- `undo N` takes back N of your moves, from 1 to 15, with Maureen's replies. Any other N is an
  unexpected item, and asking for more than you've made changes nothing.
- A hint pictures joining each lane and finishing the game, with Maureen at her level and you
  choosing as a retired Maureen would. It names the win that takes fewest of your turns, counting
  this one, and then the lowest lane. With no win, it names the lowest lane that draws.
- With `--tiebreak`, hints and the last win in sight count a pictured tie as the option would settle
  it. The pictured moves are the same, since a retired Maureen doesn't care about ties.
- A hint that sees no win also gives the last win in sight, and the `undo` that goes back to it.
  That's the latest earlier turn at which a hint would have promised a win, with its lane.
- `--moves` starts with those lanes joined and answered, and `undo` can take them back. The opening
  says "You've been here since 8:30." and shows only the latest board. An empty list is the same as
  none.
- `--moves` without `--seed` is refused before its moves are looked at, unless the list is empty. The
  error names `--seed`, and nothing goes to standard output.
- `--moves` is refused for a character that isn't 1 to 5, a lane you're already in, or a move after
  the end. The error names the first, as in "move 2", and nothing goes to standard output.
- With `--tiebreak`, the rules in the opening and in `help` end with a line about ties.
- No answer takes over about two seconds.

### The end
- The end of the input is the same as `quit`. The exit code is 0 whoever wins, and 2 for a bad
  option or input that can't be read.
- The receipt covers only the moves that stand, including those from `--moves`. Each is a minute.
  "Held up by you" adds a minute for each relative who was in your lane during a scan. "Managers
  caused" counts only the times that you joined Maureen.
- "Moves returned" (your moves taken back) and "Hints" (times asked) appear only above zero. They
  count this run only, and `undo` lowers neither.
- An unfinished game with any moves standing ends with the options that carry it on. A loss or a
  draw ends with the last win in sight and, unless that was at 8:30, the options that go back to it.
- With `--tiebreak`, a tie's verdict has a second line, with both counts of managers and the result.
  What follows is as for any other win, loss or draw.
- With it, each line of options ends with ` --tiebreak`, even past 80 columns. A hint's
  `To go back, type "undo 2".` has no options, so it doesn't.
- Ctrl-C ends the program at once, with no receipt.
