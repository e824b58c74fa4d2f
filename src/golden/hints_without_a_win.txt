WHICHEVER LINE YOU JOIN

Any line you join stops moving. Maureen has the same condition.
Get your household (o) outside before hers (#). You are holding one lemon.

- On your turn you must change lanes. Then every lane without either of you
  scans one item, from the top. Then Maureen does the same.
- If one of you joins the other, a manager first sends the back half of that
  queue (rounded down) to the shortest other one, in reverse order. That's
  the one with the fewest people, and then the lowest number.
- The store closes at 9:00. Then the household with fewer items left wins.

Type a lane's number to join it, or "try 3" to see what lane 3 would do.
You can also type undo, hint, board, spoiler, help or quit.
This is deal 7. Maureen is attentive, and thinks 4 moves ahead.

You've been here since 8:30.

8:36 pm, 12 turns to closing. Items left: yours 19 (o), Maureen's 25 (#).

[1]===========  [2] STOPPED ==  [3]===========  [4]===========  [5] STOPPED ==
MOTHER   ##     UNCLE    ##     DAUGHTER ###    Mom      oooo   Aunt     oo
HUSBAND  ####   Dad      ooooo  NEPHEW   ##     Niece    oo     TWIN     ###
NANA     ###    Sister   ooo                                    GODSON   #
                Grandpa  ooo                                    IN-LAW   ##
                >> MAUREEN <<                                   SON      ###
                                                                  >> you <<

Which lane: 1, 2, 3 or 4?

Join lane 2. You can get a draw.
The last win in sight was at 8:32, by lane 2.
To go back, type "undo 2".
Or play on, since a hint can miss a win.

Which lane: 1, 2, 3 or 4?

8:36  You join lane 1.
      "Lane 1 is paused for a coupon from a previous government."
8:37  Maureen joins lane 4.
      "Lane 4 is paused while the trainee trains a newer trainee."
      Out: your aunt.

8:38 pm, 11 turns to closing. Items left: yours 16 (o), Maureen's 22 (#).

[1] STOPPED ==  [2]===========  [3]===========  [4] STOPPED ==  [5]===========
MOTHER   ##     UNCLE    #      DAUGHTER #      Mom      ooo    TWIN     ###
HUSBAND  ####   Dad      ooooo  NEPHEW   ##     Niece    oo     GODSON   #
NANA     ###    Sister   ooo                    >> MAUREEN <<   IN-LAW   ##
  >> you <<     Grandpa  ooo                                    SON      ###

Which lane: 2, 3, 4 or 5?

No win or draw is in sight.
The last win in sight was at 8:32, by lane 2.
To go back, type "undo 3".
Or play on, since a hint can miss a win.

Which lane: 2, 3, 4 or 5?

That never happened. It's 8:32 again.

8:32 pm, 14 turns to closing. Items left: yours 28 (o), Maureen's 29 (#).

[1]===========  [2] STOPPED ==  [3]===========  [4]===========  [5] STOPPED ==
MOTHER   ###    UNCLE    ####   Brother  o      Grandma  ooo    Aunt     oooo
HUSBAND  ####   Dad      ooooo  Cousin   oo     Stepdad  o      TWIN     ###
NANA     ###    Sister   ooo    DAUGHTER ####   Mom      oooo     >> you <<
SON      ###    Grandpa  ooo    NEPHEW   ##     Niece    oo
IN-LAW   ##     >> MAUREEN <<
GODSON   #

Which lane: 1, 2, 3 or 4?

Join lane 2. You can win in 9 turns.

Which lane: 1, 2, 3 or 4?
You put down the lemon and go. Your lane moves.

  \/\/\/\/\/\/\/\/\/\/\/\/\/\/\/\/\/\/\/\/\/\/\/
  |              KWIK-WAIT FOODS               |
  |               CUSTOMER COPY                |
  | ------------------------------------------ |
  | 8:30 LANE 5 ROOT, UNIDENTIFIED       2 MIN |
  | TOTAL WAITING                        2 MIN |
  | ------------------------------------------ |
  | YOUR FAMILY, HELD UP BY YOU          2 MIN |
  |   INCL. AUNT                         2 MIN |
  | HER FAMILY, HELD UP BY YOU           2 MIN |
  |   INCL. TWIN                         2 MIN |
  | MANAGERS CAUSED                          1 |
  | MOVES RETURNED                           3 |
  | HINTS                                    3 |
  | ------------------------------------------ |
  | 1 LEMON                        NOT SCANNED |
  | AMOUNT DUE                            0.00 |
  |                                            |
  |       PLEASE TRY OUR OTHER LOCATIONS       |
  \/\/\/\/\/\/\/\/\/\/\/\/\/\/\/\/\/\/\/\/\/\/\/

This deal can be won. To try again, use --level attentive --seed 7
To carry on, use --level attentive --seed 7 --moves 5
