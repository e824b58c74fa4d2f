WHICHEVER LINE YOU JOIN

Any line you join stops moving. Maureen has the same condition.
Get your household (o) outside before hers (#). You are holding one lemon.

- On your turn you must change lanes. Then every lane without either of you
  scans one item, from the top. Then Maureen does the same.
- If one of you joins the other, a manager first sends the back half of that
  queue (rounded down) to the shortest other one, in reverse order. That's
  the one with the fewest people, and then the lowest number.
- The store closes at 9:00. Then the household with fewer items left wins.

Type a lane's number to join it, or "try 3" to see what lane 3 would do.
You can also type undo, hint, board, spoiler, help or quit.
This is deal 4. Maureen is distracted, and thinks 3 moves ahead.

You've been here since 8:30.

8:58 pm, 1 turn to closing. Items left: yours 3 (o), Maureen's 3 (#).

[1] STOPPED ==  [2]===========  [3] STOPPED ==  [4]===========  [5]===========
>> MAUREEN <<   UNCLE    ###    Grandma  ooo
                                  >> you <<

Which lane: 1, 2, 4 or 5?

You picture yourself in lane 2, before Maureen's move.

? 8:59 pm, 0 turns to closing. Items left: yours 2 (o), Maureen's 3 (#).
?
? [1] STOPPED ==  [2] STOPPED ==  [3]===========  [4]===========  [5]===========
? >> MAUREEN <<   UNCLE    ###    Grandma  oo
?                   >> you <<

You haven't actually moved.

Which lane: 1, 2, 4 or 5?

8:58  You join lane 2.
      "Lane 2 is paused while the eggs are checked individually."
8:59  Maureen joins lane 2.
      "Lane 2 is paused for the key. Denise has the key. Denise has moved."
      A manager comes, finds nothing to halve, and leaves.

9:00 pm. Items left: yours 1 (o), Maureen's 3 (#).

[1]===========  [2] STOPPED ==  [3]===========  [4]===========  [5]===========
                UNCLE    ###    Grandma  o
                  >> you <<
                >> MAUREEN <<

The store closes. Your household has fewer items left. You win.

  \/\/\/\/\/\/\/\/\/\/\/\/\/\/\/\/\/\/\/\/\/\/\/
  |              KWIK-WAIT FOODS               |
  |               CUSTOMER COPY                |
  | ------------------------------------------ |
  | 8:30 LANE 2 SCALE, WEIGHED           2 MIN |
  | 8:32 LANE 3 GRANDCHILD X 41          2 MIN |
  | 8:34 LANE 2 PIN, APPROXIMATE         2 MIN |
  | 8:36 LANE 3 BAG, WRONG END           2 MIN |
  | 8:38 LANE 2 BIRD                     2 MIN |
  | 8:40 LANE 3 MELON, NO ID             2 MIN |
  | 8:42 LANE 2 BELT, RETROGRADE         2 MIN |
  | 8:44 LANE 3 LOYALTY, DOUBTED         2 MIN |
  | 8:46 LANE 2 CHECK, LONGHAND          2 MIN |
  | 8:48 LANE 3 YOGURT, LATE             2 MIN |
  | 8:50 LANE 2 SCONE, STATUS OF         2 MIN |
  | 8:52 LANE 3 CHANGE, EXACT            2 MIN |
  | 8:54 LANE 2 CHECKER, MISSING         2 MIN |
  | 8:56 LANE 3 GRAPES, FORMER           2 MIN |
  | 8:58 LANE 2 EGGS, AUDITED            2 MIN |
  | TOTAL WAITING                       30 MIN |
  | ------------------------------------------ |
  | YOUR FAMILY, HELD UP BY YOU         32 MIN |
  |   INCL. GRANDMA                     14 MIN |
  | HER FAMILY, HELD UP BY YOU          32 MIN |
  |   INCL. UNCLE                       14 MIN |
  | MANAGERS CAUSED                          5 |
  | ------------------------------------------ |
  | 1 LEMON                        NOT SCANNED |
  | AMOUNT DUE                            0.00 |
  |                                            |
  |       PLEASE TRY OUR OTHER LOCATIONS       |
  \/\/\/\/\/\/\/\/\/\/\/\/\/\/\/\/\/\/\/\/\/\/\/
