WHICHEVER LINE YOU JOIN

Any line you join stops moving. Maureen has the same condition.
Get your household (o) outside before hers (#). You are holding one lemon.

- On your turn you must change lanes. Then every lane without either of you
  scans one item, from the top. Then Maureen does the same.
- If one of you joins the other, a manager first sends the back half of that
  queue (rounded down) to the shortest other one, in reverse order. That's
  the one with the fewest people, and then the lowest number.
- The store closes at 9:00. Then the household with fewer items left wins.

Type a lane's number to join it, or "try 3" to see what lane 3 would do.
You can also type undo, hint, board, spoiler, help or quit.
This is deal 4294967295. Maureen is retired, and thinks 8 moves ahead.

You've been here since 8:30.

8:48 pm, 6 turns to closing. Items left: yours 2 (o), Maureen's 6 (#).

[1]===========  [2] STOPPED ==  [3]===========  [4]===========  [5] STOPPED ==
Sister   oo     HUSBAND  ###                                    DAUGHTER ###
                >> MAUREEN <<                                     >> you <<

Which lane: 1, 2, 3 or 4?

From the start, these lanes win: 3 2 3 2 4 5 4 2 5 2 3

Which lane: 1, 2, 3 or 4?

8:48  You join lane 2.
      "Lane 2 is paused until the lobster is located."
      A manager comes, finds nothing to halve, and leaves.
8:49  Maureen joins lane 1.
      "Lane 1 is paused for a loyalty card whose loyalty is in doubt."

8:50 pm, 5 turns to closing. Items left: yours 1 (o), Maureen's 4 (#).

[1] STOPPED ==  [2] STOPPED ==  [3]===========  [4]===========  [5]===========
Sister   o      HUSBAND  ###                                    DAUGHTER #
>> MAUREEN <<     >> you <<

Which lane: 1, 3, 4 or 5?

8:50  You join lane 3.
      "Lane 3 is paused to feed the receipt printer."
      Out: her daughter.
8:51  Maureen joins lane 2.
      "Lane 2 is paused because a yogurt has expired in the meantime."
      Out: your sister.

8:52 pm. Items left: yours 0 (o), Maureen's 2 (#).

[1]===========  [2] STOPPED ==  [3] STOPPED ==  [4]===========  [5]===========
                HUSBAND  ##       >> you <<
                >> MAUREEN <<

Your household is out. You win. They leave without you.

  \/\/\/\/\/\/\/\/\/\/\/\/\/\/\/\/\/\/\/\/\/\/\/
  |              KWIK-WAIT FOODS               |
  |               CUSTOMER COPY                |
  | ------------------------------------------ |
  | 8:30 LANE 3 GRANDCHILD X 41          2 MIN |
  | 8:32 LANE 2 CHANGE, EXACT            2 MIN |
  | 8:34 LANE 3 ROOT, UNIDENTIFIED       2 MIN |
  | 8:36 LANE 2 GRAPES, FORMER           2 MIN |
  | 8:38 LANE 4 CHECKER, MISSING         2 MIN |
  | 8:40 LANE 5 PIN, APPROXIMATE         2 MIN |
  | 8:42 LANE 4 MELON, NO ID             2 MIN |
  | 8:44 LANE 2 UPDATE 1 OF 212          2 MIN |
  | 8:46 LANE 5 REUNION, SMALL           2 MIN |
  | 8:48 LANE 2 LOBSTER, AT LARGE        2 MIN |
  | 8:50 LANE 3 PRINTER, FED             2 MIN |
  | TOTAL WAITING                       22 MIN |
  | ------------------------------------------ |
  | YOUR FAMILY, HELD UP BY YOU         12 MIN |
  |   INCL. AUNT                         4 MIN |
  | HER FAMILY, HELD UP BY YOU          29 MIN |
  |   INCL. HUSBAND                      7 MIN |
  | MANAGERS CAUSED                          2 |
  | ------------------------------------------ |
  | 1 LEMON                        NOT SCANNED |
  | AMOUNT DUE                            0.00 |
  |                                            |
  |       PLEASE TRY OUR OTHER LOCATIONS       |
  \/\/\/\/\/\/\/\/\/\/\/\/\/\/\/\/\/\/\/\/\/\/\/
