WHICHEVER LINE YOU JOIN

Any line you join stops moving. Maureen has the same condition.
Get your household (o) outside before hers (#). You are holding one lemon.

- On your turn you must change lanes. Then every lane without either of you
  scans one item, from the top. Then Maureen does the same.
- If one of you joins the other, a manager first sends the back half of that
  queue (rounded down) to the shortest other one, in reverse order. That's
  the one with the fewest people, and then the lowest number.
- The store closes at 9:00. Then the household with fewer items left wins.

Type a lane's number to join it, or "try 3" to see what lane 3 would do.
You can also type undo, hint, board, spoiler, help or quit.
This is deal 4. Maureen is attentive, and thinks 4 moves ahead.

You've been here since 8:30.

8:42 pm, 9 turns to closing. Items left: yours 14 (o), Maureen's 10 (#).

[1]===========  [2]===========  [3] STOPPED ==  [4]===========  [5] STOPPED ==
HUSBAND  ###    Grandpa  oo     TWIN     #      Sister   oo     Aunt     oooo
GODSON   #      UNCLE    #####  Grandma  ooooo                    >> you <<
                                Stepdad  o
                                >> MAUREEN <<

Which lane: 1, 2, 3 or 4?

No win or draw is in sight.
The last win in sight was at 8:40, by lane 2.
To go back, type "undo 1".
Or play on, since a hint can miss a win.

Which lane: 1, 2, 3 or 4?

That never happened. It's 8:40 again.

8:40 pm, 10 turns to closing. Items left: yours 16 (o), Maureen's 15 (#).

[1] STOPPED ==  [2]===========  [3]===========  [4]===========  [5] STOPPED ==
IN-LAW   #      DAUGHTER #      TWIN     ##     NEPHEW   #      Aunt     oooo
HUSBAND  ####   Grandpa  ooo    Grandma  ooooo  Sister   ooo    Stepdad  o
GODSON   #      UNCLE    #####                                  >> MAUREEN <<
  >> you <<

Which lane: 2, 3, 4 or 5?

Join lane 2. You can win in 6 turns.

Which lane: 2, 3, 4 or 5?

You put down the lemon and go. Your lane moves.

  \/\/\/\/\/\/\/\/\/\/\/\/\/\/\/\/\/\/\/\/\/\/\/
  |              KWIK-WAIT FOODS               |
  |               CUSTOMER COPY                |
  | ------------------------------------------ |
  | 8:30 LANE 5 SCALE, WEIGHED           2 MIN |
  | 8:32 LANE 4 GRANDCHILD X 41          2 MIN |
  | 8:34 LANE 1 PIN, APPROXIMATE         2 MIN |
  | 8:36 LANE 2 BAG, WRONG END           2 MIN |
  | 8:38 LANE 1 BIRD                     2 MIN |
  | TOTAL WAITING                       10 MIN |
  | ------------------------------------------ |
  | YOUR FAMILY, HELD UP BY YOU          7 MIN |
  |   INCL. GRANDPA                      2 MIN |
  | HER FAMILY, HELD UP BY YOU          21 MIN |
  |   INCL. HUSBAND                      4 MIN |
  | MANAGERS CAUSED                          2 |
  | MOVES RETURNED                           1 |
  | HINTS                                    2 |
  | ------------------------------------------ |
  | 1 LEMON                        NOT SCANNED |
  | AMOUNT DUE                            0.00 |
  |                                            |
  |       PLEASE TRY OUR OTHER LOCATIONS       |
  \/\/\/\/\/\/\/\/\/\/\/\/\/\/\/\/\/\/\/\/\/\/\/

This deal can be won. To try again, use --level attentive --seed 4
To carry on, use --level attentive --seed 4 --moves 54121
