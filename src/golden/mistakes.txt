WHICHEVER LINE YOU JOIN

Any line you join stops moving. Maureen has the same condition.
Get your household (o) outside before hers (#). You are holding one lemon.

- On your turn you must change lanes. Then every lane without either of you
  scans one item, from the top. Then Maureen does the same.
- If one of you joins the other, a manager first sends the back half of that
  queue (rounded down) to the shortest other one, in reverse order. That's
  the one with the fewest people, and then the lowest number.
- The store closes at 9:00. Then the household with fewer items left wins.

Type a lane's number to join it, or "try 3" to see what lane 3 would do.
You can also type undo, hint, board, spoiler, help or quit.
This is deal 2. Maureen is attentive, and thinks 4 moves ahead.

"Lanes 1 and 5 are paused for the usual reasons."

8:30 pm, 15 turns to closing. Items left: yours 32 (o), Maureen's 32 (#).

[1] STOPPED ==  [2]===========  [3]===========  [4]===========  [5] STOPPED ==
SON      ###    IN-LAW   ##     NANA     ###    Mom      oooo   Aunt     oooo
NEPHEW   ##     Dad      ooooo  DAUGHTER ####   GODSON   #      Niece    oo
TWIN     ###    Brother  ooo    Grandpa  ooo    Stepdad  o      Grandma  ooooo
Sister   ooo    MOTHER   #####  HUSBAND  ####   UNCLE    #####  Cousin   oo
  >> you <<                                                     >> MAUREEN <<

Which lane: 2, 3, 4 or 5?

You're in lane 1. You have to move.

Which lane: 2, 3, 4 or 5?

You're in lane 1. You have to move.

Which lane: 2, 3, 4 or 5?

Unexpected item in the typing area.
Type a lane's number to join it, or "try 3" to see what lane 3 would do.
You can also type undo, hint, board, spoiler, help or quit.

Which lane: 2, 3, 4 or 5?

Unexpected item in the typing area.
Type a lane's number to join it, or "try 3" to see what lane 3 would do.
You can also type undo, hint, board, spoiler, help or quit.

Which lane: 2, 3, 4 or 5?

Unexpected item in the typing area.
Type a lane's number to join it, or "try 3" to see what lane 3 would do.
You can also type undo, hint, board, spoiler, help or quit.

Which lane: 2, 3, 4 or 5?

Unexpected item in the typing area.
Type a lane's number to join it, or "try 3" to see what lane 3 would do.
You can also type undo, hint, board, spoiler, help or quit.

Which lane: 2, 3, 4 or 5?

Unexpected item in the typing area.
Type a lane's number to join it, or "try 3" to see what lane 3 would do.
You can also type undo, hint, board, spoiler, help or quit.

Which lane: 2, 3, 4 or 5?

8:30  You join lane 3.
      "Lane 3 is paused for a coupon from a previous government."
8:31  Maureen joins lane 3.
      "Lane 3 is paused to mark ten years since it was last this slow."
      A manager sends her husband and your grandpa to lane 1.
      Out: her in-law.

8:32 pm, 14 turns to closing. Items left: yours 29 (o), Maureen's 28 (#).

[1]===========  [2]===========  [3] STOPPED ==  [4]===========  [5]===========
SON      #      Dad      ooooo  NANA     ###    Mom      oo     Aunt     ooo
NEPHEW   ##     Brother  ooo    DAUGHTER ####   GODSON   #      Niece    oo
TWIN     ###    MOTHER   #####    >> you <<     Stepdad  o      Grandma  ooooo
Sister   ooo                    >> MAUREEN <<   UNCLE    #####  Cousin   oo
HUSBAND  ####
Grandpa  ooo

Which lane: 1, 2, 4 or 5?

You're in lane 3. You have to move.

Which lane: 1, 2, 4 or 5?
You put down the lemon and go. Your lane moves.

  \/\/\/\/\/\/\/\/\/\/\/\/\/\/\/\/\/\/\/\/\/\/\/
  |              KWIK-WAIT FOODS               |
  |               CUSTOMER COPY                |
  | ------------------------------------------ |
  | 8:30 LANE 3 COUPON, PREV. GOVT       2 MIN |
  | TOTAL WAITING                        2 MIN |
  | ------------------------------------------ |
  | YOUR FAMILY, HELD UP BY YOU          1 MIN |
  |   INCL. GRANDPA                      1 MIN |
  | HER FAMILY, HELD UP BY YOU           5 MIN |
  |   INCL. DAUGHTER                     2 MIN |
  | MANAGERS CAUSED                          0 |
  | ------------------------------------------ |
  | 1 LEMON                        NOT SCANNED |
  | AMOUNT DUE                            0.00 |
  |                                            |
  |       PLEASE TRY OUR OTHER LOCATIONS       |
  \/\/\/\/\/\/\/\/\/\/\/\/\/\/\/\/\/\/\/\/\/\/\/

This deal can be won. To try again, use --level attentive --seed 2
To carry on, use --level attentive --seed 2 --moves 3
