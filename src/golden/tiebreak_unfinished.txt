WHICHEVER LINE YOU JOIN

Any line you join stops moving. Maureen has the same condition.
Get your household (o) outside before hers (#). You are holding one lemon.

- On your turn you must change lanes. Then every lane without either of you
  scans one item, from the top. Then Maureen does the same.
- If one of you joins the other, a manager first sends the back half of that
  queue (rounded down) to the shortest other one, in reverse order. That's
  the one with the fewest people, and then the lowest number.
- The store closes at 9:00. Then the household with fewer items left wins.
- A tie goes to whichever of you has caused fewer managers.

Type a lane's number to join it, or "try 3" to see what lane 3 would do.
You can also type undo, hint, board, spoiler, help or quit.
This is deal 7. Maureen is attentive, and thinks 4 moves ahead.

"Lanes 1 and 5 are paused for the usual reasons."

8:30 pm, 15 turns to closing. Items left: yours 32 (o), Maureen's 32 (#).
Managers caused: you 0, Maureen 0.

[1] STOPPED ==  [2]===========  [3]===========  [4]===========  [5] STOPPED ==
MOTHER   #####  UNCLE    #####  Brother  ooo    Grandma  ooooo  Aunt     oooo
HUSBAND  ####   Dad      ooooo  Cousin   oo     Stepdad  o      TWIN     ###
NANA     ###    Sister   ooo    DAUGHTER ####   Mom      oooo   GODSON   #
SON      ###    Grandpa  ooo    NEPHEW   ##     Niece    oo     IN-LAW   ##
  >> you <<                                                     >> MAUREEN <<

Which lane: 2, 3, 4 or 5?

Any line you join stops moving. Maureen has the same condition.
Get your household (o) outside before hers (#). You are holding one lemon.

- On your turn you must change lanes. Then every lane without either of you
  scans one item, from the top. Then Maureen does the same.
- If one of you joins the other, a manager first sends the back half of that
  queue (rounded down) to the shortest other one, in reverse order. That's
  the one with the fewest people, and then the lowest number.
- The store closes at 9:00. Then the household with fewer items left wins.
- A tie goes to whichever of you has caused fewer managers.

Type a lane's number to join it, or "try 3" to see what lane 3 would do.
You can also type undo, hint, board, spoiler, help or quit.

Which lane: 2, 3, 4 or 5?

8:30  You join lane 5.
      "Lane 5 is paused for an unidentifiable root."
      A manager sends her in-law and her godson to lane 1.
8:31  Maureen joins lane 2.
      "Lane 2 is paused to establish how many grapes there were at first."

8:32 pm, 14 turns to closing. Items left: yours 28 (o), Maureen's 29 (#).
Managers caused: you 1, Maureen 0.

[1]===========  [2] STOPPED ==  [3]===========  [4]===========  [5] STOPPED ==
MOTHER   ###    UNCLE    ####   Brother  o      Grandma  ooo    Aunt     oooo
HUSBAND  ####   Dad      ooooo  Cousin   oo     Stepdad  o      TWIN     ###
NANA     ###    Sister   ooo    DAUGHTER ####   Mom      oooo     >> you <<
SON      ###    Grandpa  ooo    NEPHEW   ##     Niece    oo
IN-LAW   ##     >> MAUREEN <<
GODSON   #

Which lane: 1, 2, 3 or 4?

From the start, these lanes win: 5 2 1 3 1 5 2 1 4 1

Which lane: 1, 2, 3 or 4?

You put down the lemon and go. Your lane moves.

  \/\/\/\/\/\/\/\/\/\/\/\/\/\/\/\/\/\/\/\/\/\/\/
  |              KWIK-WAIT FOODS               |
  |               CUSTOMER COPY                |
  | ------------------------------------------ |
  | 8:30 LANE 5 ROOT, UNIDENTIFIED       2 MIN |
  | TOTAL WAITING                        2 MIN |
  | ------------------------------------------ |
  | YOUR FAMILY, HELD UP BY YOU          2 MIN |
  |   INCL. AUNT                         2 MIN |
  | HER FAMILY, HELD UP BY YOU           2 MIN |
  |   INCL. TWIN                         2 MIN |
  | MANAGERS CAUSED                          1 |
  | ------------------------------------------ |
  | 1 LEMON                        NOT SCANNED |
  | AMOUNT DUE                            0.00 |
  |                                            |
  |       PLEASE TRY OUR OTHER LOCATIONS       |
  \/\/\/\/\/\/\/\/\/\/\/\/\/\/\/\/\/\/\/\/\/\/\/

This deal can be won. To try again, use --level attentive --seed 7 --tiebreak
To carry on, use --level attentive --seed 7 --moves 5 --tiebreak
