WHICHEVER LINE YOU JOIN

Any line you join stops moving. Maureen has the same condition.
Get your household (o) outside before hers (#). You are holding one lemon.

- On your turn you must change lanes. Then every lane without either of you
  scans one item, from the top. Then Maureen does the same.
- If one of you joins the other, a manager first sends the back half of that
  queue (rounded down) to the shortest other one, in reverse order. That's
  the one with the fewest people, and then the lowest number.
- The store closes at 9:00. Then the household with fewer items left wins.

Type a lane's number to join it, or "try 3" to see what lane 3 would do.
You can also type undo, hint, board, spoiler, help or quit.
This is deal 16. Maureen is attentive, and thinks 4 moves ahead.

You've been here since 8:30.

8:50 pm, 5 turns to closing. Items left: yours 1 (o), Maureen's 1 (#).

[1]===========  [2] STOPPED ==  [3]===========  [4] STOPPED ==  [5]===========
                NANA     #      Sister   o      >> MAUREEN <<
                  >> you <<

Which lane: 1, 3, 4 or 5?

You picture yourself in lane 1, which would end the game.

? 8:51 pm. Items left: yours 0 (o), Maureen's 0 (#).
?
? [1] STOPPED ==  [2]===========  [3]===========  [4] STOPPED ==  [5]===========
?   >> you <<                                     >> MAUREEN <<

You haven't actually moved.

Which lane: 1, 3, 4 or 5?

You picture yourself in lane 4, which would end the game.

? 8:51 pm. Items left: yours 0 (o), Maureen's 0 (#).
?
? [1]===========  [2]===========  [3]===========  [4] STOPPED ==  [5]===========
?                                                   >> you <<
?                                                 >> MAUREEN <<

You haven't actually moved.

Which lane: 1, 3, 4 or 5?

8:50 pm, 5 turns to closing. Items left: yours 1 (o), Maureen's 1 (#).

[1]===========  [2] STOPPED ==  [3]===========  [4] STOPPED ==  [5]===========
                NANA     #      Sister   o      >> MAUREEN <<
                  >> you <<

Which lane: 1, 3, 4 or 5?

Any line you join stops moving. Maureen has the same condition.
Get your household (o) outside before hers (#). You are holding one lemon.

- On your turn you must change lanes. Then every lane without either of you
  scans one item, from the top. Then Maureen does the same.
- If one of you joins the other, a manager first sends the back half of that
  queue (rounded down) to the shortest other one, in reverse order. That's
  the one with the fewest people, and then the lowest number.
- The store closes at 9:00. Then the household with fewer items left wins.

Type a lane's number to join it, or "try 3" to see what lane 3 would do.
You can also type undo, hint, board, spoiler, help or quit.

Which lane: 1, 3, 4 or 5?

You put down the lemon and go. Your lane moves.

  \/\/\/\/\/\/\/\/\/\/\/\/\/\/\/\/\/\/\/\/\/\/\/
  |              KWIK-WAIT FOODS               |
  |               CUSTOMER COPY                |
  | ------------------------------------------ |
  | 8:30 LANE 4 TRAINEE, NESTED          2 MIN |
  | 8:32 LANE 1 LOBSTER, AT LARGE        2 MIN |
  | 8:34 LANE 3 LOYALTY, DOUBTED         2 MIN |
  | 8:36 LANE 1 BORDER DISPUTE           2 MIN |
  | 8:38 LANE 5 APOLOGY FOR DELAY        2 MIN |
  | 8:40 LANE 2 REUNION, SMALL           2 MIN |
  | 8:42 LANE 5 BAG, WRONG END           2 MIN |
  | 8:44 LANE 2 ITEM, EXPECTED           2 MIN |
  | 8:46 LANE 1 MELON, NO ID             2 MIN |
  | 8:48 LANE 2 COMMEMORATION            2 MIN |
  | TOTAL WAITING                       20 MIN |
  | ------------------------------------------ |
  | YOUR FAMILY, HELD UP BY YOU         19 MIN |
  |   INCL. SISTER                       5 MIN |
  | HER FAMILY, HELD UP BY YOU          31 MIN |
  |   INCL. MOTHER                       7 MIN |
  | MANAGERS CAUSED                          2 |
  | ------------------------------------------ |
  | 1 LEMON                        NOT SCANNED |
  | AMOUNT DUE                            0.00 |
  |                                            |
  |       PLEASE TRY OUR OTHER LOCATIONS       |
  \/\/\/\/\/\/\/\/\/\/\/\/\/\/\/\/\/\/\/\/\/\/\/

This deal can be won. To try again, use --level attentive --seed 16
To carry on, use --level attentive --seed 16 --moves 4131525212
