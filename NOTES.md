# Notes

## Open questions about the spec
Each has an answer for now, which the owner may want to change.

- **What is the back half of an odd queue?** The smaller half, so whoever is at the register stays.
- **Which queue is the shortest?** The one with the fewest shoppers, among the other four. A tie
  goes to the lowest number.
- **Does the manager come before the scan?** Yes, so someone sent to an empty lane is scanned at once.
- **Can Maureen call the manager?** Yes, by joining your lane, since she plays by your rules.
- **What if both households finish on one scan, or have as many items left at closing?** It's a draw.
- **When is closing time?** After 15 turns each. Most games take about 11.

## Rules that must always hold
1. The lane I stand in never advances, and nor does Maureen's. Every other lane scans one item.
2. Shoppers never vanish or duplicate.
3. Maureen plays by my rules: we take turns, we both have to change lanes, and she knows nothing
   that I can't see.
4. When one of us joins the other, the back half of that queue goes to the shortest one, reversed.
5. The first household out wins. Otherwise the game ends at closing, and fewer items left wins.
