WHICHEVER LINE YOU JOIN

Any line you join stops moving. Maureen has the same condition.
Get your household (o) outside before hers (#). You are holding one lemon.

- On your turn you must change lanes. Then every lane without either of you
  scans one item, from the top. Then Maureen does the same.
- If one of you joins the other, a manager first sends the back half of that
  queue (rounded down) to the shortest other one, in reverse order. That's
  the one with the fewest people, and then the lowest number.
- The store closes at 9:00. Then the household with fewer items left wins.
- A tie goes to whichever of you has caused fewer managers.

Type a lane's number to join it, or "try 3" to see what lane 3 would do.
You can also type undo, hint, board, spoiler, help or quit.
This is deal 16. Maureen is attentive, and thinks 4 moves ahead.

You've been here since 8:30.

8:51 pm. Items left: yours 0 (o), Maureen's 0 (#).
Managers caused: you 2, Maureen 1.

[1] STOPPED ==  [2]===========  [3]===========  [4] STOPPED ==  [5]===========
  >> you <<                                     >> MAUREEN <<

Both households reach the door together, and wedge.
Managers caused: you 2, Maureen 1. Maureen wins.

  \/\/\/\/\/\/\/\/\/\/\/\/\/\/\/\/\/\/\/\/\/\/\/
  |              KWIK-WAIT FOODS               |
  |               CUSTOMER COPY                |
  | ------------------------------------------ |
  | 8:30 LANE 4 TRAINEE, NESTED          2 MIN |
  | 8:32 LANE 1 LOBSTER, AT LARGE        2 MIN |
  | 8:34 LANE 3 LOYALTY, DOUBTED         2 MIN |
  | 8:36 LANE 1 BORDER DISPUTE           2 MIN |
  | 8:38 LANE 5 APOLOGY FOR DELAY        2 MIN |
  | 8:40 LANE 2 REUNION, SMALL           2 MIN |
  | 8:42 LANE 5 BAG, WRONG END           2 MIN |
  | 8:44 LANE 2 ITEM, EXPECTED           2 MIN |
  | 8:46 LANE 1 MELON, NO ID             2 MIN |
  | 8:48 LANE 2 COMMEMORATION            2 MIN |
  | 8:50 LANE 1 HAM, FOREIGN             1 MIN |
  | TOTAL WAITING                       21 MIN |
  | ------------------------------------------ |
  | YOUR FAMILY, HELD UP BY YOU         19 MIN |
  |   INCL. SISTER                       5 MIN |
  | HER FAMILY, HELD UP BY YOU          31 MIN |
  |   INCL. MOTHER                       7 MIN |
  | MANAGERS CAUSED                          2 |
  | ------------------------------------------ |
  | 1 LEMON                        NOT SCANNED |
  | AMOUNT DUE                            0.00 |
  |                                            |
  |       PLEASE TRY OUR OTHER LOCATIONS       |
  \/\/\/\/\/\/\/\/\/\/\/\/\/\/\/\/\/\/\/\/\/\/\/

This deal can be won. To try again, use --level attentive --seed 16 --tiebreak
The last win in sight was at 8:48, by lane 5.
To go back, use --level attentive --seed 16 --moves 413152521 --tiebreak
