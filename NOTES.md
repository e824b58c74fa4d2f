# Notes

## Open questions about the spec
Each has an answer for now, which the owner may want to change.

- **What is the back half of an odd queue?** The smaller half, so whoever is at the register stays.
- **Which queue is the shortest?** The one with the fewest shoppers, among the other four. A tie
  goes to the lowest number.
- **Does the manager come before the scan?** Yes, so someone sent to an empty lane is scanned at once.
- **Can Maureen call the manager?** Yes, by joining your lane, since she plays by your rules.
- **What if both households finish on one scan, or have as many items left at closing?** It's a draw.
- **When is closing time?** After 15 turns each. Most games take about 11.
- **Should careless play ever win?** It can. Pacing between lanes 2 and 3 wins about one deal in six
  at `distracted`, and one in forty at the other levels. Throwing away more deals would make that
  rarer, and would change which deal a seed gives.

## Rules that must always hold
1. The lane I stand in never advances, and nor does Maureen's. Every other lane scans one item.
2. Shoppers never vanish or duplicate.
3. Maureen plays by my rules: we take turns, we both have to change lanes, and she knows nothing
   that I can't see.
4. When one of us joins the other, the back half of that queue goes to the shortest one, reversed.
5. The first household out wins. Otherwise the game ends at closing, and fewer items left wins.

## Other rules
- Each household has ten shoppers and 32 items, in the same ten carts. Each queue starts with four.
- You start in lane 1 and move first. Maureen starts in lane 5.
- You and Maureen don't count toward a queue's length, and the manager never moves either of you.
- Either of you may join an empty lane.
- Maureen uses no chance, so she always answers a position in the same way.
- A deal is thrown away if its level's stand-in would win it. That looks one move ahead, or two at
  `retired`, and judges a position as Maureen does at that level.
- If 200 tries find no deal to keep, the program says so, and exits with 1.
- Every move gets an announcement, and none is heard twice in a game. They don't affect play.
- "Turns to closing" counts your own. So `try` on your last turn shows 0, though Maureen has one.
- A line that isn't a legal move costs no turn. Commands ignore case, and `b`, `h`, `?`, `q` and `t`
  are short for them.
- The end of the input is the same as `quit`. The exit code is 0 whoever wins, and 2 for a bad
  option or input that can't be read.
- On the receipt, each move is a minute. "Held up by you" adds a minute for each relative who was
  in your lane during a scan. "Managers caused" counts only the times that you joined Maureen.
- Ctrl-C ends the program at once, with no receipt.
