WHICHEVER LINE YOU JOIN

Any line you join stops moving. Maureen has the same condition.
Get your household (o) outside before hers (#). You are holding one lemon.

- On your turn you must change lanes. Then every lane without either of you
  scans one item, from the top. Then Maureen does the same.
- If one of you joins the other, a manager first sends the back half of that
  queue (rounded down) to the shortest other one, in reverse order. That's
  the one with the fewest people, and then the lowest number.
- The store closes at 9:00. Then the household with fewer items left wins.
- A tie goes to whichever of you has caused fewer managers.

Type a lane's number to join it, or "try 3" to see what lane 3 would do.
You can also type undo, hint, board, spoiler, help or quit.
This is deal 4. Maureen is retired, and thinks 8 moves ahead.

You've been here since 8:30.

8:54 pm. Items left: yours 0 (o), Maureen's 0 (#).
Managers caused: you 1, Maureen 7.

[1]===========  [2] STOPPED ==  [3]===========  [4]===========  [5]===========
                  >> you <<
                >> MAUREEN <<

Both households reach the door together, and wedge.
Managers caused: you 1, Maureen 7. You win.

  \/\/\/\/\/\/\/\/\/\/\/\/\/\/\/\/\/\/\/\/\/\/\/
  |              KWIK-WAIT FOODS               |
  |               CUSTOMER COPY                |
  | ------------------------------------------ |
  | 8:30 LANE 5 SCALE, WEIGHED           2 MIN |
  | 8:32 LANE 1 GRANDCHILD X 41          2 MIN |
  | 8:34 LANE 3 PIN, APPROXIMATE         2 MIN |
  | 8:36 LANE 2 BAG, WRONG END           2 MIN |
  | 8:38 LANE 3 BIRD                     2 MIN |
  | 8:40 LANE 4 MELON, NO ID             2 MIN |
  | 8:42 LANE 3 BELT, RETROGRADE         2 MIN |
  | 8:44 LANE 4 LOYALTY, DOUBTED         2 MIN |
  | 8:46 LANE 5 CHECK, LONGHAND          2 MIN |
  | 8:48 LANE 2 YOGURT, LATE             2 MIN |
  | 8:50 LANE 5 SCONE, STATUS OF         2 MIN |
  | 8:52 LANE 2 CHANGE, EXACT            2 MIN |
  | TOTAL WAITING                       24 MIN |
  | ------------------------------------------ |
  | YOUR FAMILY, HELD UP BY YOU         12 MIN |
  |   INCL. AUNT                         4 MIN |
  | HER FAMILY, HELD UP BY YOU          31 MIN |
  |   INCL. UNCLE                        9 MIN |
  | MANAGERS CAUSED                          1 |
  | ------------------------------------------ |
  | 1 LEMON                        NOT SCANNED |
  | AMOUNT DUE                            0.00 |
  |                                            |
  |       PLEASE TRY OUR OTHER LOCATIONS       |
  \/\/\/\/\/\/\/\/\/\/\/\/\/\/\/\/\/\/\/\/\/\/\/
