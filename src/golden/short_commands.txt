WHICHEVER LINE YOU JOIN

Any line you join stops moving. Maureen has the same condition.
Get your household (o) outside before hers (#). You are holding one lemon.

- On your turn you must change lanes. Then every lane without either of you
  scans one item, from the top. Then Maureen does the same.
- If one of you joins the other, a manager first sends the back half of that
  queue (rounded down) to the shortest other one, in reverse order. That's
  the one with the fewest people, and then the lowest number.
- The store closes at 9:00. Then the household with fewer items left wins.

Type a lane's number to join it, or "try 3" to see what lane 3 would do.
You can also type undo, hint, board, spoiler, help or quit.
This is deal 9. Maureen is distracted, and thinks 3 moves ahead.

"Lanes 1 and 5 are paused for the usual reasons."

8:30 pm, 15 turns to closing. Items left: yours 32 (o), Maureen's 32 (#).

[1] STOPPED ==  [2]===========  [3]===========  [4]===========  [5] STOPPED ==
Aunt     oooo   UNCLE    #####  Niece    oo     Brother  ooo    HUSBAND  ####
NEPHEW   ##     NANA     ###    Cousin   oo     Stepdad  o      Mom      oooo
DAUGHTER ####   Sister   ooo    IN-LAW   ##     MOTHER   #####  Grandpa  ooo
GODSON   #      TWIN     ###    Dad      ooooo  SON      ###    Grandma  ooooo
  >> you <<                                                     >> MAUREEN <<

Which lane: 2, 3, 4 or 5?

You picture yourself in lane 3, before Maureen's move.

? 8:31 pm, 14 turns to closing. Items left: yours 30 (o), Maureen's 31 (#).
?
? [1]===========  [2]===========  [3] STOPPED ==  [4]===========  [5] STOPPED ==
? Aunt     ooo    UNCLE    ####   Niece    oo     Brother  oo     HUSBAND  ####
? NEPHEW   ##     NANA     ###    Cousin   oo     Stepdad  o      Mom      oooo
? DAUGHTER ####   Sister   ooo    IN-LAW   ##     MOTHER   #####  Grandpa  ooo
? GODSON   #      TWIN     ###    Dad      ooooo  SON      ###    Grandma  ooooo
?                                   >> you <<                     >> MAUREEN <<

You haven't actually moved.

Which lane: 2, 3, 4 or 5?

8:30 pm, 15 turns to closing. Items left: yours 32 (o), Maureen's 32 (#).

[1] STOPPED ==  [2]===========  [3]===========  [4]===========  [5] STOPPED ==
Aunt     oooo   UNCLE    #####  Niece    oo     Brother  ooo    HUSBAND  ####
NEPHEW   ##     NANA     ###    Cousin   oo     Stepdad  o      Mom      oooo
DAUGHTER ####   Sister   ooo    IN-LAW   ##     MOTHER   #####  Grandpa  ooo
GODSON   #      TWIN     ###    Dad      ooooo  SON      ###    Grandma  ooooo
  >> you <<                                                     >> MAUREEN <<

Which lane: 2, 3, 4 or 5?

Any line you join stops moving. Maureen has the same condition.
Get your household (o) outside before hers (#). You are holding one lemon.

- On your turn you must change lanes. Then every lane without either of you
  scans one item, from the top. Then Maureen does the same.
- If one of you joins the other, a manager first sends the back half of that
  queue (rounded down) to the shortest other one, in reverse order. That's
  the one with the fewest people, and then the lowest number.
- The store closes at 9:00. Then the household with fewer items left wins.

Type a lane's number to join it, or "try 3" to see what lane 3 would do.
You can also type undo, hint, board, spoiler, help or quit.

Which lane: 2, 3, 4 or 5?

Any line you join stops moving. Maureen has the same condition.
Get your household (o) outside before hers (#). You are holding one lemon.

- On your turn you must change lanes. Then every lane without either of you
  scans one item, from the top. Then Maureen does the same.
- If one of you joins the other, a manager first sends the back half of that
  queue (rounded down) to the shortest other one, in reverse order. That's
  the one with the fewest people, and then the lowest number.
- The store closes at 9:00. Then the household with fewer items left wins.

Type a lane's number to join it, or "try 3" to see what lane 3 would do.
You can also type undo, hint, board, spoiler, help or quit.

Which lane: 2, 3, 4 or 5?

8:30  You join lane 4.
      "Lane 4 is paused because the cashier went to school with someone."
8:31  Maureen joins lane 1.
      "Lane 1 is paused over the position of the divider."
      Out: your niece.

8:32 pm, 14 turns to closing. Items left: yours 29 (o), Maureen's 29 (#).

[1] STOPPED ==  [2]===========  [3]===========  [4] STOPPED ==  [5]===========
Aunt     ooo    UNCLE    ###    Cousin   oo     Brother  ooo    HUSBAND  ###
NEPHEW   ##     NANA     ###    IN-LAW   ##     Stepdad  o      Mom      oooo
DAUGHTER ####   Sister   ooo    Dad      ooooo  MOTHER   #####  Grandpa  ooo
GODSON   #      TWIN     ###                    SON      ###    Grandma  ooooo
>> MAUREEN <<                                     >> you <<

Which lane: 1, 2, 3 or 5?

You put down the lemon and go. Your lane moves.

  \/\/\/\/\/\/\/\/\/\/\/\/\/\/\/\/\/\/\/\/\/\/\/
  |              KWIK-WAIT FOODS               |
  |               CUSTOMER COPY                |
  | ------------------------------------------ |
  | 8:30 LANE 4 REUNION, SMALL           2 MIN |
  | TOTAL WAITING                        2 MIN |
  | ------------------------------------------ |
  | YOUR FAMILY, HELD UP BY YOU          4 MIN |
  |   INCL. BROTHER                      2 MIN |
  | HER FAMILY, HELD UP BY YOU           4 MIN |
  |   INCL. MOTHER                       2 MIN |
  | MANAGERS CAUSED                          0 |
  | ------------------------------------------ |
  | 1 LEMON                        NOT SCANNED |
  | AMOUNT DUE                            0.00 |
  |                                            |
  |       PLEASE TRY OUR OTHER LOCATIONS       |
  \/\/\/\/\/\/\/\/\/\/\/\/\/\/\/\/\/\/\/\/\/\/\/

This deal can be won. To try again, use --level distracted --seed 9
To carry on, use --level distracted --seed 9 --moves 4
