WHICHEVER LINE YOU JOIN

Any line you join stops moving. Maureen has the same condition.
Get your household (o) outside before hers (#). You are holding one lemon.

- On your turn you must change lanes. Then every lane without either of you
  scans one item, from the top. Then Maureen does the same.
- If one of you joins the other, a manager first sends the back half of that
  queue (rounded down) to the shortest other one, in reverse order. That's
  the one with the fewest people, and then the lowest number.
- The store closes at 9:00. Then the household with fewer items left wins.

Type a lane's number to join it, or "try 3" to see what lane 3 would do.
You can also type undo, hint, board, spoiler, help or quit.
This is deal 3. Maureen is distracted, and thinks 3 moves ahead.

You've been here since 8:30.

8:58 pm, 1 turn to closing. Items left: yours 1 (o), Maureen's 2 (#).

[1]===========  [2] STOPPED ==  [3] STOPPED ==  [4]===========  [5]===========
Niece    o      SON      ##       >> you <<
                >> MAUREEN <<

Which lane: 1, 2, 4 or 5?

8:58  You join lane 1.
      "Lane 1 is paused until the lobster is located."
8:59  Maureen joins lane 1.
      "Lane 1 is paused because the belt is going the other way."
      A manager comes, finds nothing to halve, and leaves.

9:00 pm. Items left: yours 1 (o), Maureen's 1 (#).

[1] STOPPED ==  [2]===========  [3]===========  [4]===========  [5]===========
Niece    o      SON      #
  >> you <<
>> MAUREEN <<

The store closes, with as many items left on each side. It's a draw.

  \/\/\/\/\/\/\/\/\/\/\/\/\/\/\/\/\/\/\/\/\/\/\/
  |              KWIK-WAIT FOODS               |
  |               CUSTOMER COPY                |
  | ------------------------------------------ |
  | 8:30 LANE 2 BORDER DISPUTE           2 MIN |
  | 8:32 LANE 1 MELON, NO ID             2 MIN |
  | 8:34 LANE 3 PRINTER, FED             2 MIN |
  | 8:36 LANE 1 BARCODE, FREEHAND        2 MIN |
  | 8:38 LANE 2 TRAINEE, NESTED          2 MIN |
  | 8:40 LANE 3 CHECK, LONGHAND          2 MIN |
  | 8:42 LANE 5 REUNION, SMALL           2 MIN |
  | 8:44 LANE 3 SCONE, STATUS OF         2 MIN |
  | 8:46 LANE 1 ITEM, EXPECTED           2 MIN |
  | 8:48 LANE 3 COUPON, PREV. GOVT       2 MIN |
  | 8:50 LANE 1 CHANGE, EXACT            2 MIN |
  | 8:52 LANE 3 GRAPES, FORMER           2 MIN |
  | 8:54 LANE 2 PIN, APPROXIMATE         2 MIN |
  | 8:56 LANE 3 BIRD                     2 MIN |
  | 8:58 LANE 1 LOBSTER, AT LARGE        2 MIN |
  | TOTAL WAITING                       30 MIN |
  | ------------------------------------------ |
  | YOUR FAMILY, HELD UP BY YOU         33 MIN |
  |   INCL. NIECE                       10 MIN |
  | HER FAMILY, HELD UP BY YOU          33 MIN |
  |   INCL. SON                          9 MIN |
  | MANAGERS CAUSED                          2 |
  | ------------------------------------------ |
  | 1 LEMON                        NOT SCANNED |
  | AMOUNT DUE                            0.00 |
  |                                            |
  |       PLEASE TRY OUR OTHER LOCATIONS       |
  \/\/\/\/\/\/\/\/\/\/\/\/\/\/\/\/\/\/\/\/\/\/\/

This deal can be won. To try again, use --level distracted --seed 3
The last win in sight was at 8:58, by lane 2.
To go back, use --level distracted --seed 3 --moves 21312353131323
