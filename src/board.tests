import random
import ./deal
import ./positions { game_of }

test "the board shows every cart, and where both players stand" {
  game = game_of("uncle 5, grandma 5 | | daughter 4, stepdad 1, twin 2 | mom 1 |", [])
  expect draw(game).join("\n") == """
    8:30 pm, 15 turns to closing. Items left: yours 7 (o), Maureen's 11 (#).

    [1] STOPPED ==  [2]===========  [3]===========  [4]===========  [5] STOPPED ==
    UNCLE    #####                  DAUGHTER ####   Mom      o      >> MAUREEN <<
    Grandma  ooooo                  Stepdad  o
      >> you <<                     TWIN     ##
    """
}

expect clock(0) == "8:30" and clock(29) == "8:59" and clock(30) == "9:00"

test "nothing is hidden: every item is drawn, all through a game" (seed: u32) {
  var rng = random.new(seed)
  var game = Game(deal.scatter(edit rng))
  while game.outcome() is none {
    lane = rng.below(lane_count)
    if game.allows(lane) { game = game.after(lane) }

    lines = draw(game)
    expect lines.all(line => line.size < 80)
    for lane_drawn, queue in game.checkout.queues {
      for place, shopper in queue {
        cell = lines[3 + place][16 * lane_drawn..]
        expect cell.starts_with(shopper.relative.title)
        expect cell[9..].first_bytes(5).trim().size == shopper.items
      }
    }
  }
}
