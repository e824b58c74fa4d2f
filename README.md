# Whichever Line You Join

A terminal board game. Any checkout line you join stops moving, and Maureen has the same condition.
Get your household (`o`) out of the store before hers (`#`). You are holding one lemon.

    [1]===========  [2] STOPPED ==  [3] STOPPED ==  [4]===========  [5]===========
    MOTHER   ###    UNCLE    ####   Brother  ooo    Grandma  ooo    Aunt     ooo
    HUSBAND  ####   Dad      ooooo  Cousin   oo     Stepdad  o      TWIN     ###
    NANA     ###    Sister   ooo    DAUGHTER ####   Mom      oooo   GODSON   #
    SON      ###    Grandpa  ooo    NEPHEW   ##     Niece    oo     IN-LAW   ##
                    >> MAUREEN <<     >> you <<

On your turn you must change lanes, and then every lane without either of you scans an item, from
the top. If one of you joins the other, a manager first sends the back half of that queue to the
shortest one, in reverse order. The first household out wins. After 15 turns each the store closes,
and the household with fewer items left wins. Your receipt itemizes your waiting.

## Playing

    stet build
    tmp/main
    tmp/main --level retired --seed 7

| Type | To |
|-|-|
| `1` to `5` | join that lane |
| `try 3` | see what joining lane 3 would do, without moving |
| `board`, `help` | see the store, or the rules, again |
| `spoiler` | see lanes that win this deal from the start, since every deal can be won |
| `quit` | leave, with your receipt |

| `--level` | Maureen thinks ahead | She looks at |
|-|-|-|
| `distracted` | 3 moves | how many items are left |
| `attentive` (the default) | 4 moves | who is stuck behind whom |
| `retired` | 8 moves | the same, and she has all day |

The same `--seed` and `--level` give the same deal. The game prints both when it starts.

## What's proved
- A lane with you or Maureen in it never advances. Every other lane scans exactly one item from its
  front shopper, if it has one.
- Shoppers never vanish or duplicate: each of the twenty is in one queue once, or outside.
- You and Maureen take turns, each has to change lanes, and neither moves once the game is over.
- The manager comes just when one of you joins the other, and sends exactly the back half of that
  queue to the shortest other one, reversed.
- The game ends just when a household is out or the store closes. The first household out wins, and
  at closing the one with fewer items does. That count is of every item in the household's queued
  carts. It's zero just when the household is out, and no move raises it.

## What's only tested
- Whole games agree with a separate, plain model of the rules.
- The board shows every shopper and item, and the announcements, verdict and receipt say what
  happened.
- Maureen's search picks the same lane as one that tries every line, up to four moves ahead, and
  each level beats the one below it. She's given only the position that the board shows.
- The spoiler wins. Each deal is also played through to a win at run time, before it's offered.
