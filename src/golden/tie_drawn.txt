WHICHEVER LINE YOU JOIN

Any line you join stops moving. Maureen has the same condition.
Get your household (o) outside before hers (#). You are holding one lemon.

- On your turn you must change lanes. Then every lane without either of you
  scans one item, from the top. Then Maureen does the same.
- If one of you joins the other, a manager first sends the back half of that
  queue (rounded down) to the shortest other one, in reverse order. That's
  the one with the fewest people, and then the lowest number.
- The store closes at 9:00. Then the household with fewer items left wins.
- A tie goes to whichever of you has caused fewer managers.

Type a lane's number to join it, or "try 3" to see what lane 3 would do.
You can also type undo, hint, board, spoiler, help or quit.
This is deal 12. Maureen is attentive, and thinks 4 moves ahead.

You've been here since 8:30.

8:52 pm, 4 turns to closing. Items left: yours 1 (o), Maureen's 2 (#).
Managers caused: you 4, Maureen 3.

[1]===========  [2] STOPPED ==  [3] STOPPED ==  [4]===========  [5]===========
                Sister   o      HUSBAND  ##
                >> MAUREEN <<     >> you <<

Which lane: 1, 2, 4 or 5?

8:52  You join lane 1.
      "Lane 1 is paused while the register installs an update. 1 of 212."
8:53  Maureen joins lane 1.
      "Lane 1 is paused to mark ten years since it was last this slow."
      A manager comes, finds nothing to halve, and leaves.
      Out: your sister and her husband.

8:54 pm. Items left: yours 0 (o), Maureen's 0 (#).
Managers caused: you 4, Maureen 4.

[1] STOPPED ==  [2]===========  [3]===========  [4]===========  [5]===========
  >> you <<
>> MAUREEN <<

Both households reach the door together, and wedge.
Managers caused: you 4, Maureen 4. It's a draw.

  \/\/\/\/\/\/\/\/\/\/\/\/\/\/\/\/\/\/\/\/\/\/\/
  |              KWIK-WAIT FOODS               |
  |               CUSTOMER COPY                |
  | ------------------------------------------ |
  | 8:30 LANE 5 SCONE, STATUS OF         2 MIN |
  | 8:32 LANE 2 LOBSTER, AT LARGE        2 MIN |
  | 8:34 LANE 5 HAM, FOREIGN             2 MIN |
  | 8:36 LANE 1 GRAPES, FORMER           2 MIN |
  | 8:38 LANE 3 APOLOGY FOR DELAY        2 MIN |
  | 8:40 LANE 1 ROOT, UNIDENTIFIED       2 MIN |
  | 8:42 LANE 4 TRAINEE, NESTED          2 MIN |
  | 8:44 LANE 1 YOGURT, LATE             2 MIN |
  | 8:46 LANE 3 EGGS, AUDITED            2 MIN |
  | 8:48 LANE 1 SURVEY, SHORT            2 MIN |
  | 8:50 LANE 3 GRANDCHILD X 41          2 MIN |
  | 8:52 LANE 1 UPDATE 1 OF 212          2 MIN |
  | TOTAL WAITING                       24 MIN |
  | ------------------------------------------ |
  | YOUR FAMILY, HELD UP BY YOU          7 MIN |
  |   INCL. AUNT                         2 MIN |
  | HER FAMILY, HELD UP BY YOU          30 MIN |
  |   INCL. HUSBAND                      9 MIN |
  | MANAGERS CAUSED                          4 |
  | ------------------------------------------ |
  | 1 LEMON                        NOT SCANNED |
  | AMOUNT DUE                            0.00 |
  |                                            |
  |       PLEASE TRY OUR OTHER LOCATIONS       |
  \/\/\/\/\/\/\/\/\/\/\/\/\/\/\/\/\/\/\/\/\/\/\/

This deal can be won. To try again, use --level attentive --seed 12 --tiebreak
The last win in sight was at 8:44, by lane 2.
To go back, use --level attentive --seed 12 --moves 5251314 --tiebreak
