WHICHEVER LINE YOU JOIN

Any line you join stops moving. Maureen has the same condition.
Get your household (o) outside before hers (#). You are holding one lemon.

- On your turn you must change lanes. Then every lane without either of you
  scans one item, from the top. Then Maureen does the same.
- If one of you joins the other, a manager first sends the back half of that
  queue (rounded down) to the shortest other one, in reverse order. That's
  the one with the fewest people, and then the lowest number.
- The store closes at 9:00. Then the household with fewer items left wins.
- A tie goes to whichever of you has caused fewer managers.

Type a lane's number to join it, or "try 3" to see what lane 3 would do.
You can also type undo, hint, board, spoiler, help or quit.
This is deal 4. Maureen is retired, and thinks 8 moves ahead.

You've been here since 8:30.

8:46 pm, 7 turns to closing. Items left: yours 6 (o), Maureen's 6 (#).
Managers caused: you 1, Maureen 5.

[1]===========  [2]===========  [3]===========  [4] STOPPED ==  [5]===========
Grandma  oooo   Grandpa  o      TWIN     ##     Aunt     o      UNCLE    ####
                                                  >> you <<
                                                >> MAUREEN <<

Which lane: 1, 2, 3 or 5?

8:46  You join lane 5.
      "Lane 5 is paused while a check is written out in full."
      Out: your grandpa.
8:47  Maureen joins lane 1.
      "Lane 1 is paused over the position of the divider."
      Out: her twin and your aunt.

8:48 pm, 6 turns to closing. Items left: yours 3 (o), Maureen's 4 (#).
Managers caused: you 1, Maureen 5.

[1] STOPPED ==  [2]===========  [3]===========  [4]===========  [5] STOPPED ==
Grandma  ooo                                                    UNCLE    ####
>> MAUREEN <<                                                     >> you <<

Which lane: 1, 2, 3 or 4?

That never happened. It's 8:42 again.

8:42 pm, 9 turns to closing. Items left: yours 11 (o), Maureen's 12 (#).
Managers caused: you 1, Maureen 4.

[1] STOPPED ==  [2]===========  [3]===========  [4] STOPPED ==  [5]===========
HUSBAND  ##     Grandpa  ooo    MOTHER   #      Aunt     ooo    GODSON   #
Grandma  ooooo                  TWIN     ###    UNCLE    #####
>> MAUREEN <<                                     >> you <<

Which lane: 1, 2, 3 or 5?

8:42 pm, 9 turns to closing. Items left: yours 11 (o), Maureen's 12 (#).
Managers caused: you 1, Maureen 4.

[1] STOPPED ==  [2]===========  [3]===========  [4] STOPPED ==  [5]===========
HUSBAND  ##     Grandpa  ooo    MOTHER   #      Aunt     ooo    GODSON   #
Grandma  ooooo                  TWIN     ###    UNCLE    #####
>> MAUREEN <<                                     >> you <<

Which lane: 1, 2, 3 or 5?

That never happened. It's 8:30 again.

8:30 pm, 15 turns to closing. Items left: yours 32 (o), Maureen's 32 (#).
Managers caused: you 0, Maureen 0.

[1] STOPPED ==  [2]===========  [3]===========  [4]===========  [5] STOPPED ==
Mom      oooo   Dad      ooooo  Niece    oo     SON      ###    NANA     ###
IN-LAW   ##     DAUGHTER ####   MOTHER   #####  Brother  ooo    Cousin   oo
HUSBAND  ####   Grandpa  ooo    TWIN     ###    Stepdad  o      NEPHEW   ##
GODSON   #      UNCLE    #####  Grandma  ooooo  Aunt     oooo   Sister   ooo
  >> you <<                                                     >> MAUREEN <<

Which lane: 2, 3, 4 or 5?

You put down the lemon and go. Your lane moves.

  \/\/\/\/\/\/\/\/\/\/\/\/\/\/\/\/\/\/\/\/\/\/\/
  |              KWIK-WAIT FOODS               |
  |               CUSTOMER COPY                |
  | ------------------------------------------ |
  | TOTAL WAITING                        0 MIN |
  | ------------------------------------------ |
  | YOUR FAMILY, HELD UP BY YOU          0 MIN |
  | HER FAMILY, HELD UP BY YOU           0 MIN |
  | MANAGERS CAUSED                          0 |
  | MOVES RETURNED                           9 |
  | ------------------------------------------ |
  | 1 LEMON                        NOT SCANNED |
  | AMOUNT DUE                            0.00 |
  |                                            |
  |       PLEASE TRY OUR OTHER LOCATIONS       |
  \/\/\/\/\/\/\/\/\/\/\/\/\/\/\/\/\/\/\/\/\/\/\/

This deal can be won. To try again, use --level retired --seed 4 --tiebreak
