WHICHEVER LINE YOU JOIN

Any line you join stops moving. Maureen has the same condition.
Get your household (o) outside before hers (#). You are holding one lemon.

- On your turn you must change lanes. Then every lane without either of you
  scans one item, from the top. Then Maureen does the same.
- If one of you joins the other, a manager first sends the back half of that
  queue (rounded down) to the shortest other one, in reverse order. That's
  the one with the fewest people, and then the lowest number.
- The store closes at 9:00. Then the household with fewer items left wins.
- A tie goes to whichever of you has caused fewer managers.

Type a lane's number to join it, or "try 3" to see what lane 3 would do.
You can also type undo, hint, board, spoiler, help or quit.
This is deal 11. Maureen is retired, and thinks 8 moves ahead.

You've been here since 8:30.

8:50 pm, 5 turns to closing. Items left: yours 1 (o), Maureen's 2 (#).
Managers caused: you 2, Maureen 3.

[1]===========  [2] STOPPED ==  [3]===========  [4]===========  [5] STOPPED ==
                Brother  o                                      MOTHER   ##
                >> MAUREEN <<                                     >> you <<

Which lane: 1, 2, 3 or 4?

8:50  You join lane 1.
      "Lane 1 is paused for a price check that left here in March."
8:51  Maureen joins lane 1.
      "Lane 1 is paused to mark ten years since it was last this slow."
      A manager comes, finds nothing to halve, and leaves.
      Out: your brother and her mother.

8:52 pm. Items left: yours 0 (o), Maureen's 0 (#).
Managers caused: you 2, Maureen 4.

[1] STOPPED ==  [2]===========  [3]===========  [4]===========  [5]===========
  >> you <<
>> MAUREEN <<

Both households reach the door together, and wedge.
Managers caused: you 2, Maureen 4. You win.

  \/\/\/\/\/\/\/\/\/\/\/\/\/\/\/\/\/\/\/\/\/\/\/
  |              KWIK-WAIT FOODS               |
  |               CUSTOMER COPY                |
  | ------------------------------------------ |
  | 8:30 LANE 4 GRAPES, FORMER           2 MIN |
  | 8:32 LANE 1 BARCODE, FREEHAND        2 MIN |
  | 8:34 LANE 4 BORDER DISPUTE           2 MIN |
  | 8:36 LANE 1 SURVEY, SHORT            2 MIN |
  | 8:38 LANE 4 BELT, RETROGRADE         2 MIN |
  | 8:40 LANE 1 MELON, NO ID             2 MIN |
  | 8:42 LANE 4 BIRD                     2 MIN |
  | 8:44 LANE 5 CHECK, LONGHAND          2 MIN |
  | 8:46 LANE 3 LOBSTER, AT LARGE        2 MIN |
  | 8:48 LANE 5 ITEM, EXPECTED           2 MIN |
  | 8:50 LANE 1 CHECKER, MISSING         2 MIN |
  | TOTAL WAITING                       22 MIN |
  | ------------------------------------------ |
  | YOUR FAMILY, HELD UP BY YOU          7 MIN |
  |   INCL. SISTER                       6 MIN |
  | HER FAMILY, HELD UP BY YOU          36 MIN |
  |   INCL. NANA                         8 MIN |
  | MANAGERS CAUSED                          2 |
  | ------------------------------------------ |
  | 1 LEMON                        NOT SCANNED |
  | AMOUNT DUE                            0.00 |
  |                                            |
  |       PLEASE TRY OUR OTHER LOCATIONS       |
  \/\/\/\/\/\/\/\/\/\/\/\/\/\/\/\/\/\/\/\/\/\/\/
