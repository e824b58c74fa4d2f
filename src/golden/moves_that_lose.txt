WHICHEVER LINE YOU JOIN

Any line you join stops moving. Maureen has the same condition.
Get your household (o) outside before hers (#). You are holding one lemon.

- On your turn you must change lanes. Then every lane without either of you
  scans one item, from the top. Then Maureen does the same.
- If one of you joins the other, a manager first sends the back half of that
  queue (rounded down) to the shortest other one, in reverse order. That's
  the one with the fewest people, and then the lowest number.
- The store closes at 9:00. Then the household with fewer items left wins.

Type a lane's number to join it, or "try 3" to see what lane 3 would do.
You can also type undo, hint, board, spoiler, help or quit.
This is deal 5. Maureen is retired, and thinks 8 moves ahead.

You've been here since 8:30.

8:52 pm. Items left: yours 3 (o), Maureen's 0 (#).

[1] STOPPED ==  [2]===========  [3]===========  [4]===========  [5]===========
Grandpa  ooo
  >> you <<
>> MAUREEN <<

Her household is out. Maureen wins. She says it was nice to see you.

  \/\/\/\/\/\/\/\/\/\/\/\/\/\/\/\/\/\/\/\/\/\/\/
  |              KWIK-WAIT FOODS               |
  |               CUSTOMER COPY                |
  | ------------------------------------------ |
  | 8:30 LANE 5 SCONE, STATUS OF         2 MIN |
  | 8:32 LANE 4 BIRD                     2 MIN |
  | 8:34 LANE 2 SCALE, WEIGHED           2 MIN |
  | 8:36 LANE 3 EGGS, AUDITED            2 MIN |
  | 8:38 LANE 4 PIN, APPROXIMATE         2 MIN |
  | 8:40 LANE 3 YOGURT, LATE             2 MIN |
  | 8:42 LANE 5 BAG, WRONG END           2 MIN |
  | 8:44 LANE 3 MELON, NO ID             2 MIN |
  | 8:46 LANE 2 SURVEY, SHORT            2 MIN |
  | 8:48 LANE 3 BORDER DISPUTE           2 MIN |
  | 8:50 LANE 1 GRAPES, FORMER           2 MIN |
  | TOTAL WAITING                       22 MIN |
  | ------------------------------------------ |
  | YOUR FAMILY, HELD UP BY YOU         17 MIN |
  |   INCL. GRANDPA                      7 MIN |
  | HER FAMILY, HELD UP BY YOU          24 MIN |
  |   INCL. NANA                         8 MIN |
  | MANAGERS CAUSED                          5 |
  | ------------------------------------------ |
  | 1 LEMON                        NOT SCANNED |
  | AMOUNT DUE                            0.00 |
  |                                            |
  |       PLEASE TRY OUR OTHER LOCATIONS       |
  \/\/\/\/\/\/\/\/\/\/\/\/\/\/\/\/\/\/\/\/\/\/\/

This deal can be won. To try again, use --level retired --seed 5
The last win in sight was at 8:38, by lane 5.
To go back, use --level retired --seed 5 --moves 5423
