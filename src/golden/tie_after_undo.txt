WHICHEVER LINE YOU JOIN

Any line you join stops moving. Maureen has the same condition.
Get your household (o) outside before hers (#). You are holding one lemon.

- On your turn you must change lanes. Then every lane without either of you
  scans one item, from the top. Then Maureen does the same.
- If one of you joins the other, a manager first sends the back half of that
  queue (rounded down) to the shortest other one, in reverse order. That's
  the one with the fewest people, and then the lowest number.
- The store closes at 9:00. Then the household with fewer items left wins.
- A tie goes to whichever of you has caused fewer managers.

Type a lane's number to join it, or "try 3" to see what lane 3 would do.
You can also type undo, hint, board, spoiler, help or quit.
This is deal 18. Maureen is attentive, and thinks 4 moves ahead.

You've been here since 8:30.

8:46 pm, 7 turns to closing. Items left: yours 8 (o), Maureen's 7 (#).
Managers caused: you 1, Maureen 2.

[1] STOPPED ==  [2]===========  [3]===========  [4]===========  [5] STOPPED ==
DAUGHTER ###    Mom      ooo    UNCLE    ####                   Grandma  o
  >> you <<                                                     Aunt     oooo
                                                                >> MAUREEN <<

Which lane: 2, 3, 4 or 5?

8:46  You join lane 5.
      "Lane 5 is paused while the register installs an update. 1 of 212."
      A manager sends your aunt to lane 4.
8:47  Maureen joins lane 2.
      "Lane 2 is paused for a coupon from a previous government."

8:48 pm, 6 turns to closing. Items left: yours 5 (o), Maureen's 3 (#).
Managers caused: you 2, Maureen 2.

[1]===========  [2] STOPPED ==  [3]===========  [4]===========  [5] STOPPED ==
DAUGHTER #      Mom      oo     UNCLE    ##     Aunt     oo     Grandma  o
                >> MAUREEN <<                                     >> you <<

Which lane: 1, 2, 3 or 4?

That never happened. It's 8:46 again.

8:46 pm, 7 turns to closing. Items left: yours 8 (o), Maureen's 7 (#).
Managers caused: you 1, Maureen 2.

[1] STOPPED ==  [2]===========  [3]===========  [4]===========  [5] STOPPED ==
DAUGHTER ###    Mom      ooo    UNCLE    ####                   Grandma  o
  >> you <<                                                     Aunt     oooo
                                                                >> MAUREEN <<

Which lane: 2, 3, 4 or 5?

8:46  You join lane 5.
      "Lane 5 is paused while the register installs an update. 1 of 212."
      A manager sends your aunt to lane 4.
8:47  Maureen joins lane 2.
      "Lane 2 is paused for a coupon from a previous government."

8:48 pm, 6 turns to closing. Items left: yours 5 (o), Maureen's 3 (#).
Managers caused: you 2, Maureen 2.

[1]===========  [2] STOPPED ==  [3]===========  [4]===========  [5] STOPPED ==
DAUGHTER #      Mom      oo     UNCLE    ##     Aunt     oo     Grandma  o
                >> MAUREEN <<                                     >> you <<

Which lane: 1, 2, 3 or 4?

8:48  You join lane 3.
      "Lane 3 is paused for a bird."
      Out: her daughter and your grandma.
8:49  Maureen joins lane 4.
      "Lane 4 is paused until the lobster is located."

8:50 pm, 5 turns to closing. Items left: yours 2 (o), Maureen's 2 (#).
Managers caused: you 2, Maureen 2.

[1]===========  [2]===========  [3] STOPPED ==  [4] STOPPED ==  [5]===========
                Mom      o      UNCLE    ##     Aunt     o
                                  >> you <<     >> MAUREEN <<

Which lane: 1, 2, 4 or 5?

8:50  You join lane 1.
      "Lane 1 is paused while a PIN is narrowed down."
      Out: your mom.
8:51  Maureen joins lane 1.
      "Lane 1 is paused because the cashier went to school with someone."
      A manager comes, finds nothing to halve, and leaves.
      Out: her uncle and your aunt.

8:52 pm. Items left: yours 0 (o), Maureen's 0 (#).
Managers caused: you 2, Maureen 3.

[1] STOPPED ==  [2]===========  [3]===========  [4]===========  [5]===========
  >> you <<
>> MAUREEN <<

Both households reach the door together, and wedge.
Managers caused: you 2, Maureen 3. You win.

  \/\/\/\/\/\/\/\/\/\/\/\/\/\/\/\/\/\/\/\/\/\/\/
  |              KWIK-WAIT FOODS               |
  |               CUSTOMER COPY                |
  | ------------------------------------------ |
  | 8:30 LANE 2 GRANDCHILD X 41          2 MIN |
  | 8:32 LANE 1 SURVEY, SHORT            2 MIN |
  | 8:34 LANE 2 YOGURT, LATE             2 MIN |
  | 8:36 LANE 1 EGGS, AUDITED            2 MIN |
  | 8:38 LANE 5 CHANGE, EXACT            2 MIN |
  | 8:40 LANE 4 BARCODE, FREEHAND        2 MIN |
  | 8:42 LANE 3 HAM, FOREIGN             2 MIN |
  | 8:44 LANE 1 COMMEMORATION            2 MIN |
  | 8:46 LANE 5 UPDATE 1 OF 212          2 MIN |
  | 8:48 LANE 3 BIRD                     2 MIN |
  | 8:50 LANE 1 PIN, APPROXIMATE         2 MIN |
  | TOTAL WAITING                       22 MIN |
  | ------------------------------------------ |
  | YOUR FAMILY, HELD UP BY YOU         17 MIN |
  |   INCL. GRANDMA                      4 MIN |
  | HER FAMILY, HELD UP BY YOU          21 MIN |
  |   INCL. UNCLE                        4 MIN |
  | MANAGERS CAUSED                          2 |
  | MOVES RETURNED                           1 |
  | ------------------------------------------ |
  | 1 LEMON                        NOT SCANNED |
  | AMOUNT DUE                            0.00 |
  |                                            |
  |       PLEASE TRY OUR OTHER LOCATIONS       |
  \/\/\/\/\/\/\/\/\/\/\/\/\/\/\/\/\/\/\/\/\/\/\/
