WHICHEVER LINE YOU JOIN

Any line you join stops moving. Maureen has the same condition.
Get your household (o) outside before hers (#). You are holding one lemon.

- On your turn you must change lanes. Then every lane without either of you
  scans one item, from the top. Then Maureen does the same.
- If one of you joins the other, a manager first sends the back half of that
  queue (rounded down) to the shortest other one, in reverse order. That's
  the one with the fewest people, and then the lowest number.
- The store closes at 9:00. Then the household with fewer items left wins.

Type a lane's number to join it, or "try 3" to see what lane 3 would do.
You can also type undo, hint, board, spoiler, help or quit.
This is deal 1. Maureen is attentive, and thinks 4 moves ahead.

You've been here since 8:30.

8:42 pm, 9 turns to closing. Items left: yours 9 (o), Maureen's 17 (#).

[1]===========  [2]===========  [3] STOPPED ==  [4]===========  [5]===========
Dad      oooo   HUSBAND  #      NANA     #      Mom      oo     UNCLE    #
NEPHEW   ##     Cousin   oo       >> you <<     MOTHER   #####  Stepdad  o
                DAUGHTER ####   >> MAUREEN <<                   SON      ###

Which lane: 1, 2, 4 or 5?

Join lane 4. You can win in 3 turns.

Which lane: 1, 2, 4 or 5?

8:42  You join lane 4.
      "Lane 4 is paused for a bird."
      Out: her husband and her uncle.
8:43  Maureen joins lane 4.
      "Lane 4 is paused for exact change, which is in the car."
      A manager sends her mother to lane 3.
      Out: her nana and your stepdad.

8:44 pm, 8 turns to closing. Items left: yours 5 (o), Maureen's 14 (#).

[1]===========  [2]===========  [3]===========  [4] STOPPED ==  [5]===========
Dad      oo     Cousin   o      MOTHER   #####  Mom      oo     SON      ###
NEPHEW   ##     DAUGHTER ####                     >> you <<
                                                >> MAUREEN <<

Which lane: 1, 2, 3 or 5?

Join lane 2. You can win in 2 turns.

Which lane: 1, 2, 3 or 5?

8:44  You join lane 2.
      "Lane 2 is paused because a yogurt has expired in the meantime."
8:45  Maureen joins lane 1.
      "Lane 1 is paused because the cashier went to school with someone."

8:46 pm, 7 turns to closing. Items left: yours 3 (o), Maureen's 10 (#).

[1] STOPPED ==  [2] STOPPED ==  [3]===========  [4]===========  [5]===========
Dad      o      Cousin   o      MOTHER   ###    Mom      o      SON      #
NEPHEW   ##     DAUGHTER ####
>> MAUREEN <<     >> you <<

Which lane: 1, 3, 4 or 5?

Join lane 3. You can win in 1 turn.

Which lane: 1, 3, 4 or 5?

8:46  You join lane 3.
      "Lane 3 is paused while the eggs are checked individually."
      Out: your cousin, your mom and her son.
8:47  Maureen joins lane 2.
      "Lane 2 is paused for a short survey about waiting times."
      Out: your dad.

8:48 pm. Items left: yours 0 (o), Maureen's 9 (#).

[1]===========  [2] STOPPED ==  [3] STOPPED ==  [4]===========  [5]===========
NEPHEW   ##     DAUGHTER ####   MOTHER   ###
                >> MAUREEN <<     >> you <<

Your household is out. You win. They leave without you.

  \/\/\/\/\/\/\/\/\/\/\/\/\/\/\/\/\/\/\/\/\/\/\/
  |              KWIK-WAIT FOODS               |
  |               CUSTOMER COPY                |
  | ------------------------------------------ |
  | 8:30 LANE 3 SCONE, STATUS OF         2 MIN |
  | 8:32 LANE 1 GRANDCHILD X 41          2 MIN |
  | 8:34 LANE 3 APOLOGY FOR DELAY        2 MIN |
  | 8:36 LANE 5 ITEM, EXPECTED           2 MIN |
  | 8:38 LANE 4 BELT, RETROGRADE         2 MIN |
  | 8:40 LANE 3 MELON, NO ID             2 MIN |
  | 8:42 LANE 4 BIRD                     2 MIN |
  | 8:44 LANE 2 YOGURT, LATE             2 MIN |
  | 8:46 LANE 3 EGGS, AUDITED            2 MIN |
  | TOTAL WAITING                       18 MIN |
  | ------------------------------------------ |
  | YOUR FAMILY, HELD UP BY YOU         14 MIN |
  |   INCL. MOM                          4 MIN |
  | HER FAMILY, HELD UP BY YOU          26 MIN |
  |   INCL. NANA                         6 MIN |
  | MANAGERS CAUSED                          1 |
  | HINTS                                    3 |
  | ------------------------------------------ |
  | 1 LEMON                        NOT SCANNED |
  | AMOUNT DUE                            0.00 |
  |                                            |
  |       PLEASE TRY OUR OTHER LOCATIONS       |
  \/\/\/\/\/\/\/\/\/\/\/\/\/\/\/\/\/\/\/\/\/\/\/
