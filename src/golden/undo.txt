WHICHEVER LINE YOU JOIN

Any line you join stops moving. Maureen has the same condition.
Get your household (o) outside before hers (#). You are holding one lemon.

- On your turn you must change lanes. Then every lane without either of you
  scans one item, from the top. Then Maureen does the same.
- If one of you joins the other, a manager first sends the back half of that
  queue (rounded down) to the shortest other one, in reverse order. That's
  the one with the fewest people, and then the lowest number.
- The store closes at 9:00. Then the household with fewer items left wins.

Type a lane's number to join it, or "try 3" to see what lane 3 would do.
You can also type undo, hint, board, spoiler, help or quit.
This is deal 0. Maureen is attentive, and thinks 4 moves ahead.

"Lanes 1 and 5 are paused for the usual reasons."

8:30 pm, 15 turns to closing. Items left: yours 32 (o), Maureen's 32 (#).

[1] STOPPED ==  [2]===========  [3]===========  [4]===========  [5] STOPPED ==
NEPHEW   ##     Dad      ooooo  Grandpa  ooo    HUSBAND  ####   TWIN     ###
GODSON   #      Mom      oooo   IN-LAW   ##     Grandma  ooooo  Cousin   oo
UNCLE    #####  DAUGHTER ####   SON      ###    Niece    oo     Brother  ooo
Sister   ooo    NANA     ###    Stepdad  o      Aunt     oooo   MOTHER   #####
  >> you <<                                                     >> MAUREEN <<

Which lane: 2, 3, 4 or 5?

You can't take back more moves than you've made.

Which lane: 2, 3, 4 or 5?

8:30  You join lane 2.
      "Lane 2 is paused while a PIN is narrowed down."
8:31  Maureen joins lane 4.
      "Lane 4 is paused for photographs of a grandchild."
      Out: her nephew.

8:32 pm, 14 turns to closing. Items left: yours 30 (o), Maureen's 28 (#).

[1]===========  [2] STOPPED ==  [3]===========  [4] STOPPED ==  [5]===========
GODSON   #      Dad      ooooo  Grandpa  o      HUSBAND  ###    TWIN     ##
UNCLE    #####  Mom      oooo   IN-LAW   ##     Grandma  ooooo  Cousin   oo
Sister   ooo    DAUGHTER ####   SON      ###    Niece    oo     Brother  ooo
                NANA     ###    Stepdad  o      Aunt     oooo   MOTHER   #####
                  >> you <<                     >> MAUREEN <<

Which lane: 1, 3, 4 or 5?

8:32  You join lane 1.
      "Lane 1 is paused while a melon is asked for identification."
      Out: your grandpa.
8:33  Maureen joins lane 3.
      "Lane 3 is paused while a check is written out in full."
      Out: her twin.

8:34 pm, 13 turns to closing. Items left: yours 27 (o), Maureen's 25 (#).

[1] STOPPED ==  [2]===========  [3] STOPPED ==  [4]===========  [5]===========
GODSON   #      Dad      ooo    IN-LAW   ##     HUSBAND  ##     Cousin   oo
UNCLE    #####  Mom      oooo   SON      ###    Grandma  ooooo  Brother  ooo
Sister   ooo    DAUGHTER ####   Stepdad  o      Niece    oo     MOTHER   #####
  >> you <<     NANA     ###    >> MAUREEN <<   Aunt     oooo

Which lane: 2, 3, 4 or 5?

You can't take back more moves than you've made.

Which lane: 2, 3, 4 or 5?

That never happened. It's 8:32 again.

8:32 pm, 14 turns to closing. Items left: yours 30 (o), Maureen's 28 (#).

[1]===========  [2] STOPPED ==  [3]===========  [4] STOPPED ==  [5]===========
GODSON   #      Dad      ooooo  Grandpa  o      HUSBAND  ###    TWIN     ##
UNCLE    #####  Mom      oooo   IN-LAW   ##     Grandma  ooooo  Cousin   oo
Sister   ooo    DAUGHTER ####   SON      ###    Niece    oo     Brother  ooo
                NANA     ###    Stepdad  o      Aunt     oooo   MOTHER   #####
                  >> you <<                     >> MAUREEN <<

Which lane: 1, 3, 4 or 5?

8:32  You join lane 1.
      "Lane 1 is paused while a melon is asked for identification."
      Out: your grandpa.
8:33  Maureen joins lane 3.
      "Lane 3 is paused while a check is written out in full."
      Out: her twin.

8:34 pm, 13 turns to closing. Items left: yours 27 (o), Maureen's 25 (#).

[1] STOPPED ==  [2]===========  [3] STOPPED ==  [4]===========  [5]===========
GODSON   #      Dad      ooo    IN-LAW   ##     HUSBAND  ##     Cousin   oo
UNCLE    #####  Mom      oooo   SON      ###    Grandma  ooooo  Brother  ooo
Sister   ooo    DAUGHTER ####   Stepdad  o      Niece    oo     MOTHER   #####
  >> you <<     NANA     ###    >> MAUREEN <<   Aunt     oooo

Which lane: 2, 3, 4 or 5?

Unexpected item in the typing area.
Type a lane's number to join it, or "try 3" to see what lane 3 would do.
You can also type undo, hint, board, spoiler, help or quit.

Which lane: 2, 3, 4 or 5?

That never happened. It's 8:30 again.

8:30 pm, 15 turns to closing. Items left: yours 32 (o), Maureen's 32 (#).

[1] STOPPED ==  [2]===========  [3]===========  [4]===========  [5] STOPPED ==
NEPHEW   ##     Dad      ooooo  Grandpa  ooo    HUSBAND  ####   TWIN     ###
GODSON   #      Mom      oooo   IN-LAW   ##     Grandma  ooooo  Cousin   oo
UNCLE    #####  DAUGHTER ####   SON      ###    Niece    oo     Brother  ooo
Sister   ooo    NANA     ###    Stepdad  o      Aunt     oooo   MOTHER   #####
  >> you <<                                                     >> MAUREEN <<

Which lane: 2, 3, 4 or 5?

You put down the lemon and go. Your lane moves.

  \/\/\/\/\/\/\/\/\/\/\/\/\/\/\/\/\/\/\/\/\/\/\/
  |              KWIK-WAIT FOODS               |
  |               CUSTOMER COPY                |
  | ------------------------------------------ |
  | TOTAL WAITING                        0 MIN |
  | ------------------------------------------ |
  | YOUR FAMILY, HELD UP BY YOU          0 MIN |
  | HER FAMILY, HELD UP BY YOU           0 MIN |
  | MANAGERS CAUSED                          0 |
  | MOVES RETURNED                           3 |
  | ------------------------------------------ |
  | 1 LEMON                        NOT SCANNED |
  | AMOUNT DUE                            0.00 |
  |                                            |
  |       PLEASE TRY OUR OTHER LOCATIONS       |
  \/\/\/\/\/\/\/\/\/\/\/\/\/\/\/\/\/\/\/\/\/\/\/

This deal can be won. To try again, use --level attentive --seed 0
