WHICHEVER LINE YOU JOIN

Any line you join stops moving. Maureen has the same condition.
Get your household (o) outside before hers (#). You are holding one lemon.

- On your turn you must change lanes. Then every lane without either of you
  scans one item, from the top. Then Maureen does the same.
- If one of you joins the other, a manager first sends the back half of that
  queue (rounded down) to the shortest other one, in reverse order. That's
  the one with the fewest people, and then the lowest number.
- The store closes at 9:00. Then the household with fewer items left wins.
- A tie goes to whichever of you has caused fewer managers.

Type a lane's number to join it, or "try 3" to see what lane 3 would do.
You can also type undo, hint, board, spoiler, help or quit.
This is deal 6. Maureen is attentive, and thinks 4 moves ahead.

You've been here since 8:30.

8:51 pm. Items left: yours 0 (o), Maureen's 3 (#).
Managers caused: you 3, Maureen 2.

[1] STOPPED ==  [2] STOPPED ==  [3]===========  [4]===========  [5]===========
NANA     ###      >> you <<
>> MAUREEN <<

Your household is out. You win. They leave without you.

  \/\/\/\/\/\/\/\/\/\/\/\/\/\/\/\/\/\/\/\/\/\/\/
  |              KWIK-WAIT FOODS               |
  |               CUSTOMER COPY                |
  | ------------------------------------------ |
  | 8:30 LANE 5 ITEM, EXPECTED           2 MIN |
  | 8:32 LANE 2 GRAPES, FORMER           2 MIN |
  | 8:34 LANE 5 CHANGE, EXACT            2 MIN |
  | 8:36 LANE 4 SCALE, WEIGHED           2 MIN |
  | 8:38 LANE 2 MELON, NO ID             2 MIN |
  | 8:40 LANE 3 LOBSTER, AT LARGE        2 MIN |
  | 8:42 LANE 2 BAG, WRONG END           2 MIN |
  | 8:44 LANE 3 REUNION, SMALL           2 MIN |
  | 8:46 LANE 2 ROOT, UNIDENTIFIED       2 MIN |
  | 8:48 LANE 1 BORDER DISPUTE           2 MIN |
  | 8:50 LANE 2 BELT, RETROGRADE         1 MIN |
  | TOTAL WAITING                       21 MIN |
  | ------------------------------------------ |
  | YOUR FAMILY, HELD UP BY YOU         12 MIN |
  |   INCL. GRANDMA                      4 MIN |
  | HER FAMILY, HELD UP BY YOU          24 MIN |
  |   INCL. DAUGHTER                     8 MIN |
  | MANAGERS CAUSED                          3 |
  | ------------------------------------------ |
  | 1 LEMON                        NOT SCANNED |
  | AMOUNT DUE                            0.00 |
  |                                            |
  |       PLEASE TRY OUR OTHER LOCATIONS       |
  \/\/\/\/\/\/\/\/\/\/\/\/\/\/\/\/\/\/\/\/\/\/\/
