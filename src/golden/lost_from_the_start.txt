WHICHEVER LINE YOU JOIN

Any line you join stops moving. Maureen has the same condition.
Get your household (o) outside before hers (#). You are holding one lemon.

- On your turn you must change lanes. Then every lane without either of you
  scans one item, from the top. Then Maureen does the same.
- If one of you joins the other, a manager first sends the back half of that
  queue (rounded down) to the shortest other one, in reverse order. That's
  the one with the fewest people, and then the lowest number.
- The store closes at 9:00. Then the household with fewer items left wins.

Type a lane's number to join it, or "try 3" to see what lane 3 would do.
You can also type undo, hint, board, spoiler, help or quit.
This is deal 4. Maureen is attentive, and thinks 4 moves ahead.

You've been here since 8:30.

8:48 pm, 6 turns to closing. Items left: yours 5 (o), Maureen's 3 (#).

[1]===========  [2]===========  [3] STOPPED ==  [4]===========  [5]===========
UNCLE    ##                     TWIN     #      Grandma  oo
Grandpa  ooo                      >> you <<
                                >> MAUREEN <<

Which lane: 1, 2, 4 or 5?

8:48  You join lane 2.
      "Lane 2 is paused because a yogurt has expired in the meantime."
8:49  Maureen joins lane 2.
      "Lane 2 is paused for an unidentifiable root."
      A manager comes, finds nothing to halve, and leaves.
      Out: her uncle, her twin and your grandma.

8:50 pm. Items left: yours 3 (o), Maureen's 0 (#).

[1]===========  [2] STOPPED ==  [3]===========  [4]===========  [5]===========
Grandpa  ooo      >> you <<
                >> MAUREEN <<

Her household is out. Maureen wins. She says it was nice to see you.

  \/\/\/\/\/\/\/\/\/\/\/\/\/\/\/\/\/\/\/\/\/\/\/
  |              KWIK-WAIT FOODS               |
  |               CUSTOMER COPY                |
  | ------------------------------------------ |
  | 8:30 LANE 2 SCALE, WEIGHED           2 MIN |
  | 8:32 LANE 1 GRANDCHILD X 41          2 MIN |
  | 8:34 LANE 3 PIN, APPROXIMATE         2 MIN |
  | 8:36 LANE 1 BAG, WRONG END           2 MIN |
  | 8:38 LANE 3 BIRD                     2 MIN |
  | 8:40 LANE 2 MELON, NO ID             2 MIN |
  | 8:42 LANE 3 BELT, RETROGRADE         2 MIN |
  | 8:44 LANE 2 LOYALTY, DOUBTED         2 MIN |
  | 8:46 LANE 3 CHECK, LONGHAND          2 MIN |
  | 8:48 LANE 2 YOGURT, LATE             2 MIN |
  | TOTAL WAITING                       20 MIN |
  | ------------------------------------------ |
  | YOUR FAMILY, HELD UP BY YOU          9 MIN |
  |   INCL. GRANDPA                      5 MIN |
  | HER FAMILY, HELD UP BY YOU          35 MIN |
  |   INCL. TWIN                         8 MIN |
  | MANAGERS CAUSED                          2 |
  | ------------------------------------------ |
  | 1 LEMON                        NOT SCANNED |
  | AMOUNT DUE                            0.00 |
  |                                            |
  |       PLEASE TRY OUR OTHER LOCATIONS       |
  \/\/\/\/\/\/\/\/\/\/\/\/\/\/\/\/\/\/\/\/\/\/\/

This deal can be won. To try again, use --level attentive --seed 4
The last win in sight was at 8:30, by lane 5.
