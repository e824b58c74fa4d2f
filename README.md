# Whichever Line You Join

This is a board game for one player, against the computer, in a terminal. Any checkout line that you
join stops moving, and Maureen has the same condition. Your ten relatives and her ten are scattered
through five queues, and you want yours out of the store first. Your only weapon is to stand in the
right lane, though stalling her uncle usually stalls your grandmother behind him. You are holding
one lemon.

## The rules
You start in lane 1 and move first, and Maureen starts in lane 5. On your turn you must change
lanes, and then every lane without either of you scans one item from the shopper at its front.
Maureen then does the same. If one of you joins the other, a manager first sends the back half of
that queue to the shortest other one, in reverse order.

The first household out wins. After 15 turns each the store closes, and the household with fewer
items left wins. It's a tie if both get out on the same scan, or have as many items left at closing.
A tie is a draw, unless you play with `--tiebreak`. Every deal can be won.

## Building and playing
You need the Stet toolchain. From the top of the project, build the game and start deal 1:

    stet build
    tmp/main --seed 1

The game prints its rules, and then the store. The registers are at the top. Each `o` is an item in
the cart of one of your relatives, and each `#` is an item in one of hers.

    8:30 pm, 15 turns to closing. Items left: yours 32 (o), Maureen's 32 (#).

    [1] STOPPED ==  [2]===========  [3]===========  [4]===========  [5] STOPPED ==
    GODSON   #      TWIN     ###    Niece    oo     Grandpa  ooo    Brother  ooo
    Sister   ooo    Aunt     oooo   IN-LAW   ##     Grandma  ooooo  UNCLE    #####
    Dad      ooooo  HUSBAND  ####   NANA     ###    Mom      oooo   Stepdad  o
    DAUGHTER ####   Cousin   oo     NEPHEW   ##     MOTHER   #####  SON      ###
      >> you <<                                                     >> MAUREEN <<

    Which lane: 2, 3, 4 or 5?

Type `3` and press Enter. You join lane 3, and Maureen replies.

    8:30  You join lane 3.
          "Lane 3 is paused to decide whether a scone is a bread."
          Out: her godson.
    8:31  Maureen joins lane 1.
          "Lane 1 is paused while a check is written out in full."

    8:32 pm, 14 turns to closing. Items left: yours 29 (o), Maureen's 29 (#).

    [1] STOPPED ==  [2]===========  [3] STOPPED ==  [4]===========  [5]===========
    Sister   ooo    TWIN     #      Niece    oo     Grandpa  o      Brother  oo
    Dad      ooooo  Aunt     oooo   IN-LAW   ##     Grandma  ooooo  UNCLE    #####
    DAUGHTER ####   HUSBAND  ####   NANA     ###    Mom      oooo   Stepdad  o
    >> MAUREEN <<   Cousin   oo     NEPHEW   ##     MOTHER   #####  SON      ###
                                      >> you <<

    Which lane: 1, 2, 4 or 5?

Type `hint` to be told what to do next.

    Join lane 1. You can win in 8 turns.

Type `quit` to leave. You get a receipt that itemizes your waiting, and then the way to come back.

    This deal can be won. To try again, use --level attentive --seed 1
    To carry on, use --level attentive --seed 1 --moves 3

### What you can type
| Type | To |
|-|-|
| `1` to `5` | join that lane |
| `try 3` | see what joining lane 3 would do, without moving |
| `undo`, `undo 3` | take back your last move, or your last three, with Maureen's replies |
| `hint` | be told a lane that wins or draws from here, or where the last win in sight was |
| `board`, `help` | see the store, or the rules, again |
| `spoiler` | see lanes that win this deal from the start |
| `quit` | leave, with your receipt |

### Options
`--level` says how hard Maureen is to beat.

| `--level` | Maureen thinks ahead | She looks at |
|-|-|-|
| `distracted` | 3 moves | how many items are left |
| `attentive` (the default) | 4 moves | who is stuck behind whom |
| `retired` | 8 moves | the same, and she has all day |

`--seed 7` chooses the deal, which is otherwise random. The same seed and level always give the same
deal, and the game prints both when it starts.

`--moves 212`, which needs `--seed`, starts with those lanes already joined and answered. If you
leave early, the game prints the options that carry it on. If you lose or draw, it says where the
last win in sight was, and how to go back there.

`--tiebreak` is a house rule, which gives a tie to whichever of you has caused fewer managers. You
cause one by joining the other's lane, even if there's nothing to halve. Equal counts are still a
draw. Every board then has a line under its clock, such as `Managers caused: you 2, Maureen 1.` It
counts the moves that stand, including those from `--moves`, and on the board that `try` shows it
counts the pictured move too. The option makes the game easier, since Maureen doesn't play for ties.
At `retired`, a player who chooses as she does but looks only two moves ahead wins about one deal in
six with it, and none without.

### Hints
A hint pictures each lane that you may join, and then the rest of the game, with Maureen at her
level and a retired Maureen choosing your moves. A win that it finds in this way is "in sight". With
`--tiebreak`, it counts a pictured tie as the win, loss or draw that it would really be.

What a hint promises, you get by following the hints. But it doesn't try everything, so **a hint can
miss a win**, or a quicker one, or a draw. One that sees no win says where the last win in sight was
and which `undo` goes back there. It ends with "Or play on, since a hint can miss a win.", whether
or not a win remains.

## What's proved
The proofs are about the game itself. **Nearly all that's printed is only tested**: the board, the
verdict, the receipt, what `try` shows, and the lanes, times and options that the game suggests. So is
reading the options, and any command but a lane's number. The proofs don't rule out a crash, or say
that the program keeps asking for moves until the game ends or you quit.

### Turns and endings
- A lane with you or Maureen in it never advances. Every other lane scans exactly one item from its
  front shopper, if it has one.
- Shoppers never vanish or duplicate: each of the twenty is in one queue once, or outside.
- Every deal starts with four shoppers in each queue, all with full carts.
- You and Maureen take turns, each has to change lanes, and neither moves once the game is over.
- The manager comes when one of you joins the other, and only then. Exactly the back half of that
  queue goes to the shortest other one, reversed.
- The game ends when a household is out or the store closes, and only then. The first household out
  wins, and at closing the one with fewer items left does.
- A household's items left are all those in its queued carts. No move adds to them, and having none
  is the same as being out.
- Each player's count of managers is the number of times that they've joined the other.
- With `--tiebreak`, a tie goes to whoever caused fewer managers, and equal counts are a draw. The
  option changes the winner of no other game, and has no effect on what a move does or on Maureen's
  reply.
- A move that's only pictured, by Maureen, a hint or `try`, comes out as the real one would.
- At every level, Maureen picks the lane that she'd rate best if she tried every sequence of moves,
  as far ahead as she thinks.

### Your moves
- Typing the number of any lane but your own plays your move, then Maureen's at her level unless
  yours ended the game, and nothing else. The answer ends with the board for that position.
- An undo takes back just the moves that it asks for, or none if you haven't made that many. A line
  that's neither a move nor an undo leaves the game as it was.
- `--moves` plays its lanes in order. It stops early only at one that can't be played, and gives that
  move's number.
- However you got here, by typing, undoing, asking for hints or `--moves`, the game is as if you had
  typed only the moves that you haven't taken back. That includes its announcements.
- The search for a deal always ends, and so does the answer to each line.

### What a hint says
- Of the games that it pictures, a hint picks the quickest win, or else a draw. If several lanes are
  as good, it picks the lowest.
- A hint keeps its promise. If it finds a win in N turns and you keep following hints, you win
  within N. If it finds a draw, you don't lose. That holds with or without `--tiebreak`.
- A hint that finds no win ends by saying that it can miss one.
- When a hint finds no win, or you lose or draw, there's always an earlier turn at which a hint finds
  one. The "last win in sight" is the latest such turn, with that hint's lane.

## What's checked at run time
Before a deal is offered, a retired Maureen plays it through in your place, and it's thrown away
unless she wins without a tiebreak. It's proved that no deal skips this, and that the lanes which
won there also win in the real game.

## What's only tested
- The position can be read back from the board: every shopper and item, both players' marks, the
  STOPPED signs, the clock, the counts of items and, with `--tiebreak`, the counts of managers. The
  last board is enough to tell who has won. `try` draws the position that its move makes, and says
  whether Maureen would get a reply.
- Maureen needs nothing that the board doesn't show. A separate search, given only that, picks the
  same lane as hers up to four moves ahead. Over 30 games, each level beats the one below it more
  often than it loses.
- Whole games, as the program prints them, agree with a separate, plain model of the rules. So do
  their verdicts, and the totals on their receipts.
- `--tiebreak` changes no deal, spoiler or receipt, and adds just its counts to a board.
- The example above runs as shown, and the games in src/golden/ print just what's recorded there.
- `--moves` without `--seed` is refused.
- The announcements and the rest of the receipt say what happened, and `spoiler` prints the lanes
  that win.
- The deal and level that a game prints play it again, and the moves that it prints carry it on.
- The words of each hint, and of the way back to the last win, agree with a plain version all through
  a game. The receipt covers only the moves that stand, and counts moves returned and hints.
- Answers are quick. The slowest game known, out of 4,000 careless ones at `retired`, takes about a
  second to deal, replay and search for its last win.
- The two households have the same carts.
- Without `--tiebreak`, a deal isn't won by a player who chooses as Maureen does but looks only one
  move ahead, or two at `retired`. Other careless play sometimes wins (see NOTES.md).
- The search finds a deal well within its 200 tries. No known seed runs out, so the message for that
  is neither proved nor tested.

## Working on it
`stet prove --thorough` checks the proofs, and `stet test --thorough --scripts` runs the tests.
SPEC.md is the owner's brief, and NOTES.md has the rules that a change has to keep.

| To change | Look in src/ at |
|-|-|
| the options, and the reading and printing of lines | main.stet |
| what a typed line means, and what the game does about it | command.stet, session.stet |
| the moves that stand, `undo` and `--moves` | history.stet, visit.stet |
| the words and pictures | narration.stet, board.stet, receipt.stet, stoppages.stet |
| the rules | game.stet, checkout.stet, relatives.stet |
| how Maureen chooses | planner.stet |
| deals and hints, and the games that they play out | deal.stet, hint.stet, rehearsal.stet |

The claims are written in terms from answers.stet, best_play.stet, promise.stet and replay.stet, and
the tests' plain model is in model.tests. These say the rules a second time on purpose. Keep them
apart from the code that they check, or one slip could change both.
