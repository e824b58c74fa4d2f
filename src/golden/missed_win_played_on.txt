WHICHEVER LINE YOU JOIN

Any line you join stops moving. Maureen has the same condition.
Get your household (o) outside before hers (#). You are holding one lemon.

- On your turn you must change lanes. Then every lane without either of you
  scans one item, from the top. Then Maureen does the same.
- If one of you joins the other, a manager first sends the back half of that
  queue (rounded down) to the shortest other one, in reverse order. That's
  the one with the fewest people, and then the lowest number.
- The store closes at 9:00. Then the household with fewer items left wins.

Type a lane's number to join it, or "try 3" to see what lane 3 would do.
You can also type undo, hint, board, spoiler, help or quit.
This is deal 4. Maureen is attentive, and thinks 4 moves ahead.

You've been here since 8:30.

8:42 pm, 9 turns to closing. Items left: yours 14 (o), Maureen's 10 (#).

[1]===========  [2]===========  [3] STOPPED ==  [4]===========  [5] STOPPED ==
HUSBAND  ###    Grandpa  oo     TWIN     #      Sister   oo     Aunt     oooo
GODSON   #      UNCLE    #####  Grandma  ooooo                    >> you <<
                                Stepdad  o
                                >> MAUREEN <<

Which lane: 1, 2, 3 or 4?

No win or draw is in sight.
The last win in sight was at 8:40, by lane 2.
To go back, type "undo 1".
Or play on, since a hint can miss a win.

Which lane: 1, 2, 3 or 4?

8:42  You join lane 2.
      "Lane 2 is paused because the belt is going the other way."
8:43  Maureen joins lane 2.
      "Lane 2 is paused until the lobster is located."
      A manager sends her uncle to lane 4.
      Out: her twin and your sister.

8:44 pm, 8 turns to closing. Items left: yours 10 (o), Maureen's 7 (#).

[1]===========  [2] STOPPED ==  [3]===========  [4]===========  [5]===========
HUSBAND  #      Grandpa  oo     Grandma  ooooo  UNCLE    #####  Aunt     oo
GODSON   #        >> you <<     Stepdad  o
                >> MAUREEN <<

Which lane: 1, 3, 4 or 5?

8:44  You join lane 4.
      "Lane 4 is paused for a loyalty card whose loyalty is in doubt."
      Out: her husband.
8:45  Maureen joins lane 1.
      "Lane 1 is paused to feed the receipt printer."
      Out: your aunt.

8:46 pm, 7 turns to closing. Items left: yours 5 (o), Maureen's 6 (#).

[1] STOPPED ==  [2]===========  [3]===========  [4] STOPPED ==  [5]===========
GODSON   #      Grandpa  o      Grandma  ooo    UNCLE    #####
>> MAUREEN <<                   Stepdad  o        >> you <<

Which lane: 1, 2, 3 or 5?

8:46  You join lane 1.
      "Lane 1 is paused while a check is written out in full."
      A manager comes, finds nothing to halve, and leaves.
      Out: your grandpa.
8:47  Maureen joins lane 2.
      "Lane 2 is paused over the position of the divider."

8:48 pm, 6 turns to closing. Items left: yours 2 (o), Maureen's 4 (#).

[1] STOPPED ==  [2] STOPPED ==  [3]===========  [4]===========  [5]===========
GODSON   #      >> MAUREEN <<   Grandma  o      UNCLE    ###
  >> you <<                     Stepdad  o

Which lane: 2, 3, 4 or 5?

8:48  You join lane 2.
      "Lane 2 is paused because a yogurt has expired in the meantime."
      A manager comes, finds nothing to halve, and leaves.
      Out: her godson and your grandma.
8:49  Maureen joins lane 3.
      "Lane 3 is paused for an unidentifiable root."

8:50 pm, 5 turns to closing. Items left: yours 1 (o), Maureen's 1 (#).

[1]===========  [2] STOPPED ==  [3] STOPPED ==  [4]===========  [5]===========
                  >> you <<     Stepdad  o      UNCLE    #
                                >> MAUREEN <<

Which lane: 1, 3, 4 or 5?

8:50  You join lane 4.
      "Lane 4 is paused to decide whether a scone is a bread."
8:51  Maureen joins lane 1.
      "Lane 1 is paused for a short survey about waiting times."
      Out: your stepdad.

8:52 pm. Items left: yours 0 (o), Maureen's 1 (#).

[1] STOPPED ==  [2]===========  [3]===========  [4] STOPPED ==  [5]===========
>> MAUREEN <<                                   UNCLE    #
                                                  >> you <<

Your household is out. You win. They leave without you.

  \/\/\/\/\/\/\/\/\/\/\/\/\/\/\/\/\/\/\/\/\/\/\/
  |              KWIK-WAIT FOODS               |
  |               CUSTOMER COPY                |
  | ------------------------------------------ |
  | 8:30 LANE 5 SCALE, WEIGHED           2 MIN |
  | 8:32 LANE 4 GRANDCHILD X 41          2 MIN |
  | 8:34 LANE 1 PIN, APPROXIMATE         2 MIN |
  | 8:36 LANE 2 BAG, WRONG END           2 MIN |
  | 8:38 LANE 1 BIRD                     2 MIN |
  | 8:40 LANE 5 MELON, NO ID             2 MIN |
  | 8:42 LANE 2 BELT, RETROGRADE         2 MIN |
  | 8:44 LANE 4 LOYALTY, DOUBTED         2 MIN |
  | 8:46 LANE 1 CHECK, LONGHAND          2 MIN |
  | 8:48 LANE 2 YOGURT, LATE             2 MIN |
  | 8:50 LANE 4 SCONE, STATUS OF         2 MIN |
  | TOTAL WAITING                       22 MIN |
  | ------------------------------------------ |
  | YOUR FAMILY, HELD UP BY YOU         11 MIN |
  |   INCL. GRANDPA                      4 MIN |
  | HER FAMILY, HELD UP BY YOU          28 MIN |
  |   INCL. UNCLE                        7 MIN |
  | MANAGERS CAUSED                          5 |
  | HINTS                                    1 |
  | ------------------------------------------ |
  | 1 LEMON                        NOT SCANNED |
  | AMOUNT DUE                            0.00 |
  |                                            |
  |       PLEASE TRY OUR OTHER LOCATIONS       |
  \/\/\/\/\/\/\/\/\/\/\/\/\/\/\/\/\/\/\/\/\/\/\/
