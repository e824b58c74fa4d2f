# Whichever Line You Join

A terminal board game. Any checkout line you join stops moving, and Maureen has the same condition.
Get your household (`o`) out of the store before hers (`#`). You are holding one lemon.

    [1]===========  [2] STOPPED ==  [3] STOPPED ==  [4]===========  [5]===========
    MOTHER   ###    UNCLE    ####   Brother  ooo    Grandma  ooo    Aunt     ooo
    HUSBAND  ####   Dad      ooooo  Cousin   oo     Stepdad  o      TWIN     ###
    NANA     ###    Sister   ooo    DAUGHTER ####   Mom      oooo   GODSON   #
    SON      ###    Grandpa  ooo    NEPHEW   ##     Niece    oo     IN-LAW   ##
                    >> MAUREEN <<     >> you <<

On your turn you must change lanes, and then every lane without either of you scans an item, from
the top. If one of you joins the other, a manager first sends the back half of that queue to the
shortest one, in reverse order. The first household out wins. After 15 turns each the store closes,
and the household with fewer items left wins. Your receipt itemizes your waiting.

## Playing

    stet build
    tmp/main
    tmp/main --level retired --seed 7
    tmp/main --level retired --seed 7 --moves 212
    tmp/main --level retired --tiebreak

| Type | To |
|-|-|
| `1` to `5` | join that lane |
| `try 3` | see what joining lane 3 would do, without moving |
| `undo`, `undo 3` | take back your last move, or your last three, with Maureen's replies |
| `hint` | be told a lane that wins or draws from here, or where the last win in sight was |
| `board`, `help` | see the store, or the rules, again |
| `spoiler` | see lanes that win this deal from the start, since every deal can be won |
| `quit` | leave, with your receipt |

| `--level` | Maureen thinks ahead | She looks at |
|-|-|-|
| `distracted` | 3 moves | how many items are left |
| `attentive` (the default) | 4 moves | who is stuck behind whom |
| `retired` | 8 moves | the same, and she has all day |

The same `--seed` and `--level` give the same deal. The game prints both when it starts.
`--moves 212`, which needs `--seed`, starts with those lanes already joined and answered. If you
leave early, the game prints the options that carry it on. If you lose or draw, it says where the
last win in sight was, and how to go back there.

`--tiebreak` is a house rule. A game that would be a draw, at the door or at closing, goes to
whichever of you has caused fewer managers. You cause one by joining the other's lane, even if
there's nothing to halve. Equal counts are still a draw. Maureen doesn't care, and plays as usual.
The option makes the game easier, since she doesn't play for ties. At `retired`, a player who chooses
as she does but looks only two moves ahead wins about one deal in six with it, and none without.

With the option, every board has a line under its clock, such as `Managers caused: you 2, Maureen 1.`
It covers the moves that stand, including those from `--moves`. On the board that `try` draws, it
covers the pictured move too.

A hint pictures each lane that you may join, and then the rest of the game with a retired Maureen
choosing your moves. She doesn't try everything, so **a hint can miss a win**, or a quicker one, or
a draw. One that sees no win ends with "Or play on, since a hint can miss a win.", whether or not a
win remains. What a hint does promise, you get by following the hints. With `--tiebreak`, it counts a
pictured tie as the win, loss or draw that it would really be.

## What's proved
The proofs are about the game itself. **Nearly all that's printed is only tested**: the board, the
verdict, the receipt, what `try` shows, and the lanes, times and options that the game suggests. So is
reading the options, and any command but a lane's number. The proofs don't rule out a crash, or say
that the program keeps asking for moves until the game ends or you quit.

### The rules
- A lane with you or Maureen in it never advances. Every other lane scans exactly one item from its
  front shopper, if it has one.
- Shoppers never vanish or duplicate: each of the twenty is in one queue once, or outside.
- Every deal starts with four shoppers in each queue, all with full carts.
- You and Maureen take turns, each has to change lanes, and neither moves once the game is over.
- The manager comes when one of you joins the other, and only then. Exactly the back half of that
  queue goes to the shortest other one, reversed.
- The game ends when a household is out or the store closes, and only then. The first household out
  wins, and at closing the one with fewer items left does.
- A household's items left are all those in its queued carts. No move adds to them, and having none
  is the same as being out.
- Each player's count of managers is the number of times that they've joined the other.
- With `--tiebreak`, a tie goes to whoever caused fewer managers, and equal counts are a draw. The
  option changes the winner of no other game, and has no effect on what a move does or on Maureen's
  reply.
- A move that's only pictured, by Maureen, a hint or `try`, comes out as the real one would.
- At every level, Maureen picks the lane that she'd rate best if she tried every sequence of moves,
  as far ahead as she thinks.

### Your moves
- Typing the number of any lane but your own plays your move, then Maureen's at her level unless
  yours ended the game, and nothing else. The answer ends with the board for that position.
- An undo takes back just the moves that it asks for, or none if you haven't made that many. A line
  that's neither a move nor an undo leaves the game as it was.
- `--moves` plays its lanes in order. It stops early only at one that can't be played, and gives that
  move's number.
- However you got here, by typing, undoing, asking for hints or `--moves`, the game is as if you had
  typed only the moves that you haven't taken back. That includes its announcements.
- The search for a deal always ends, and so does the answer to each line.

### Hints
- Of the games that it pictures, a hint picks the quickest win, or else a draw. If several lanes are
  as good, it picks the lowest.
- A hint keeps its promise. If it finds a win in N turns and you keep following hints, you win
  within N. If it finds a draw, you don't lose. That holds with or without `--tiebreak`.
- A hint that finds no win ends by saying that it can miss one.
- When a hint finds no win, or you lose or draw, there's always an earlier turn at which a hint finds
  one. The "last win in sight" is the latest such turn, with that hint's lane.

## What's checked at run time
Each deal is played through to a win before it's offered, and is thrown away if that fails. It's
proved that no deal skips this, and that the lanes which won there also win in the real game.

## What's only tested
- The position can be read back from the board: every shopper and item, both players' marks, the
  STOPPED signs, the clock, the counts of items and, with `--tiebreak`, the counts of managers. The
  last board is enough to tell who has won. `try` draws the position that its move makes, and says
  whether Maureen would get a reply.
- Maureen needs nothing that the board doesn't show. A separate search, given only that, picks the
  same lane as hers up to four moves ahead. Over 30 games, each level beats the one below it more
  often than it loses.
- Whole games, as the program prints them, agree with a separate, plain model of the rules. So do
  their verdicts, and the totals on their receipts.
- `--tiebreak` changes no deal, spoiler or receipt, and adds just its counts to a board. Without
  it, games print what they did before there was such an option, apart from a hint's "Or play on".
- `--moves` without `--seed` is refused.
- The announcements and the rest of the receipt say what happened, and `spoiler` prints the lanes
  that win.
- The deal and level that a game prints play it again, and the moves that it prints carry it on.
- The words of each hint, and of the way back to the last win, agree with a plain version all through
  a game. The receipt covers only the moves that stand, and counts moves returned and hints.
- Answers are quick. The slowest of 4,000 careless games at `retired` took about a second to deal,
  replay and search for its last win.
- The two households have the same carts.
- Without `--tiebreak`, a deal isn't won by a player who chooses as Maureen does but looks only one
  move ahead, or two at `retired`. Other careless play sometimes wins (see NOTES.md).
- The search finds a deal well within its 200 tries. No known seed runs out, so the message for that
  is neither proved nor tested.
