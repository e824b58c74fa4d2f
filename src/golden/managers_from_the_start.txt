WHICHEVER LINE YOU JOIN

Any line you join stops moving. Maureen has the same condition.
Get your household (o) outside before hers (#). You are holding one lemon.

- On your turn you must change lanes. Then every lane without either of you
  scans one item, from the top. Then Maureen does the same.
- If one of you joins the other, a manager first sends the back half of that
  queue (rounded down) to the shortest other one, in reverse order. That's
  the one with the fewest people, and then the lowest number.
- The store closes at 9:00. Then the household with fewer items left wins.
- A tie goes to whichever of you has caused fewer managers.

Type a lane's number to join it, or "try 3" to see what lane 3 would do.
You can also type undo, hint, board, spoiler, help or quit.
This is deal 3. Maureen is distracted, and thinks 3 moves ahead.

"Lanes 1 and 5 are paused for the usual reasons."

8:30 pm, 15 turns to closing. Items left: yours 32 (o), Maureen's 32 (#).
Managers caused: you 0, Maureen 0.

[1] STOPPED ==  [2]===========  [3]===========  [4]===========  [5] STOPPED ==
UNCLE    #####  Grandma  ooooo  TWIN     ###    NANA     ###    Stepdad  o
Dad      ooooo  Grandpa  ooo    IN-LAW   ##     Mom      oooo   Aunt     oooo
NEPHEW   ##     Cousin   oo     GODSON   #      Sister   ooo    HUSBAND  ####
Niece    oo     SON      ###    MOTHER   #####  Brother  ooo    DAUGHTER ####
  >> you <<                                                     >> MAUREEN <<

Which lane: 2, 3, 4 or 5?

You picture yourself in lane 5, before Maureen's move.

? 8:31 pm, 14 turns to closing. Items left: yours 31 (o), Maureen's 29 (#).
? Managers caused: you 1, Maureen 0.
?
? [1]===========  [2]===========  [3]===========  [4]===========  [5] STOPPED ==
? UNCLE    ####   Grandma  oooo   TWIN     ##     NANA     ##     Stepdad  o
? Dad      ooooo  Grandpa  ooo    IN-LAW   ##     Mom      oooo   Aunt     oooo
? NEPHEW   ##     Cousin   oo     GODSON   #      Sister   ooo      >> you <<
? Niece    oo     SON      ###    MOTHER   #####  Brother  ooo    >> MAUREEN <<
? DAUGHTER ####
? HUSBAND  ####

You haven't actually moved.

Which lane: 2, 3, 4 or 5?

You picture yourself in lane 2, before Maureen's move.

? 8:31 pm, 14 turns to closing. Items left: yours 32 (o), Maureen's 29 (#).
? Managers caused: you 0, Maureen 0.
?
? [1]===========  [2] STOPPED ==  [3]===========  [4]===========  [5] STOPPED ==
? UNCLE    ####   Grandma  ooooo  TWIN     ##     NANA     ##     Stepdad  o
? Dad      ooooo  Grandpa  ooo    IN-LAW   ##     Mom      oooo   Aunt     oooo
? NEPHEW   ##     Cousin   oo     GODSON   #      Sister   ooo    HUSBAND  ####
? Niece    oo     SON      ###    MOTHER   #####  Brother  ooo    DAUGHTER ####
?                   >> you <<                                     >> MAUREEN <<

You haven't actually moved.

Which lane: 2, 3, 4 or 5?

8:30  You join lane 5.
      "Lane 5 is paused over the position of the divider."
      A manager sends her daughter and her husband to lane 1.
8:31  Maureen joins lane 2.
      "Lane 2 is paused for a price check that left here in March."

8:32 pm, 14 turns to closing. Items left: yours 31 (o), Maureen's 26 (#).
Managers caused: you 1, Maureen 0.

[1]===========  [2] STOPPED ==  [3]===========  [4]===========  [5] STOPPED ==
UNCLE    ###    Grandma  oooo   TWIN     #      NANA     #      Stepdad  o
Dad      ooooo  Grandpa  ooo    IN-LAW   ##     Mom      oooo   Aunt     oooo
NEPHEW   ##     Cousin   oo     GODSON   #      Sister   ooo      >> you <<
Niece    oo     SON      ###    MOTHER   #####  Brother  ooo
DAUGHTER ####   >> MAUREEN <<
HUSBAND  ####

Which lane: 1, 2, 3 or 4?

You put down the lemon and go. Your lane moves.

  \/\/\/\/\/\/\/\/\/\/\/\/\/\/\/\/\/\/\/\/\/\/\/
  |              KWIK-WAIT FOODS               |
  |               CUSTOMER COPY                |
  | ------------------------------------------ |
  | 8:30 LANE 5 BORDER DISPUTE           2 MIN |
  | TOTAL WAITING                        2 MIN |
  | ------------------------------------------ |
  | YOUR FAMILY, HELD UP BY YOU          4 MIN |
  |   INCL. AUNT                         2 MIN |
  | HER FAMILY, HELD UP BY YOU           0 MIN |
  | MANAGERS CAUSED                          1 |
  | ------------------------------------------ |
  | 1 LEMON                        NOT SCANNED |
  | AMOUNT DUE                            0.00 |
  |                                            |
  |       PLEASE TRY OUR OTHER LOCATIONS       |
  \/\/\/\/\/\/\/\/\/\/\/\/\/\/\/\/\/\/\/\/\/\/\/

This deal can be won. To try again, use --level distracted --seed 3 --tiebreak
To carry on, use --level distracted --seed 3 --moves 5 --tiebreak
