WHICHEVER LINE YOU JOIN

Any line you join stops moving. Maureen has the same condition.
Get your household (o) outside before hers (#). You are holding one lemon.

- On your turn you must change lanes. Then every lane without either of you
  scans one item, from the top. Then Maureen does the same.
- If one of you joins the other, a manager first sends the back half of that
  queue (rounded down) to the shortest other one, in reverse order. That's
  the one with the fewest people, and then the lowest number.
- The store closes at 9:00. Then the household with fewer items left wins.

Type a lane's number to join it, or "try 3" to see what lane 3 would do.
You can also type undo, hint, board, spoiler, help or quit.
This is deal 6. Maureen is distracted, and thinks 3 moves ahead.

You've been here since 8:30.

8:52 pm, 4 turns to closing. Items left: yours 1 (o), Maureen's 1 (#).

[1]===========  [2] STOPPED ==  [3] STOPPED ==  [4]===========  [5]===========
Cousin   o      IN-LAW   #      >> MAUREEN <<
                  >> you <<

Which lane: 1, 3, 4 or 5?

Join lane 3. You can get a draw.
The last win in sight was at 8:48, by lane 2.
To go back, type "undo 2".
Or play on, since a hint can miss a win.

Which lane: 1, 3, 4 or 5?

8:52  You join lane 3.
      "Lane 3 is paused while a bag is opened from the wrong end."
      A manager comes, finds nothing to halve, and leaves.
      Out: your cousin and her in-law.

8:53 pm. Items left: yours 0 (o), Maureen's 0 (#).

[1]===========  [2]===========  [3] STOPPED ==  [4]===========  [5]===========
                                  >> you <<
                                >> MAUREEN <<

Both households reach the door together, and wedge. It's a draw.

  \/\/\/\/\/\/\/\/\/\/\/\/\/\/\/\/\/\/\/\/\/\/\/
  |              KWIK-WAIT FOODS               |
  |               CUSTOMER COPY                |
  | ------------------------------------------ |
  | 8:30 LANE 5 TRAINEE, NESTED          2 MIN |
  | 8:32 LANE 3 GRANDCHILD X 41          2 MIN |
  | 8:34 LANE 2 BARCODE, FREEHAND        2 MIN |
  | 8:36 LANE 3 COMMEMORATION            2 MIN |
  | 8:38 LANE 1 BIRD                     2 MIN |
  | 8:40 LANE 4 EGGS, AUDITED            2 MIN |
  | 8:42 LANE 3 REUNION, SMALL           2 MIN |
  | 8:44 LANE 1 SURVEY, SHORT            2 MIN |
  | 8:46 LANE 5 BELT, RETROGRADE         2 MIN |
  | 8:48 LANE 1 COUPON, PREV. GOVT       2 MIN |
  | 8:50 LANE 2 MELON, NO ID             2 MIN |
  | 8:52 LANE 3 BAG, WRONG END           1 MIN |
  | TOTAL WAITING                       23 MIN |
  | ------------------------------------------ |
  | YOUR FAMILY, HELD UP BY YOU         16 MIN |
  |   INCL. COUSIN                       6 MIN |
  | HER FAMILY, HELD UP BY YOU          32 MIN |
  |   INCL. IN-LAW                       7 MIN |
  | MANAGERS CAUSED                          4 |
  | HINTS                                    1 |
  | ------------------------------------------ |
  | 1 LEMON                        NOT SCANNED |
  | AMOUNT DUE                            0.00 |
  |                                            |
  |       PLEASE TRY OUR OTHER LOCATIONS       |
  \/\/\/\/\/\/\/\/\/\/\/\/\/\/\/\/\/\/\/\/\/\/\/

This deal can be won. To try again, use --level distracted --seed 6
The last win in sight was at 8:48, by lane 2.
To go back, use --level distracted --seed 6 --moves 532314315
