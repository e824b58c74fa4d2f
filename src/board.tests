import random
import ./deal
import ./model { model_of }
import ./positions { game_of, stalled_game }
import ./relatives { Relative }
import ./screen { read_board }

test "the board shows every cart, and where both players stand" {
  game = game_of("uncle 5, grandma 5 | | daughter 4, stepdad 1, twin 2 | mom 1 |", [])
  expect render(game, :no_tiebreak).join("\n") == """
    8:30 pm, 15 turns to closing. Items left: yours 7 (o), Maureen's 11 (#).

    [1] STOPPED ==  [2]===========  [3]===========  [4]===========  [5] STOPPED ==
    UNCLE    #####                  DAUGHTER ####   Mom      o      >> MAUREEN <<
    Grandma  ooooo                  Stepdad  o
      >> you <<                     TWIN     ##
    """
}

test "both players are drawn when they share a lane" {
  game = game_of("mom 2 | | twin 2 | | uncle 5, grandma 5, son 3", [4])
  expect render(game, :no_tiebreak).join("\n") == """
    8:31 pm, 14 turns to closing. Items left: yours 6 (o), Maureen's 8 (#).

    [1]===========  [2]===========  [3]===========  [4]===========  [5] STOPPED ==
    Mom      o      SON      ##     TWIN     #                      UNCLE    #####
                                                                    Grandma  ooooo
                                                                      >> you <<
                                                                    >> MAUREEN <<
    """
}

expect clock(0) == "8:30" and clock(29) == "8:59" and clock(30) == "9:00"

// The planner's tests show that this model is all that Maureen's choice depends on.
test "nothing is hidden: the whole position can be read back, all through a game" (seed: u32) {
  var rng = random.new(seed)
  var game = Game(deal.scatter(edit rng))
  expect read_board(render(game, :no_tiebreak)) == model_of(game)
  while game.outcome() is none {
    lane = rng.below(lane_count)
    if game.allows(lane) { _ = game.play(lane) }

    expect read_board(render(game, :no_tiebreak)) == model_of(game)
  }
}

test "the players are drawn in every pair of lanes, behind the longest queue or none" {
  everyone = Relative.all.map(it => "{it.name} {it.cart}").join(", ")
  position = each("{everyone} | | | |", "| | | | {everyone}")
  (yours, hers): (Lane, Lane) = (each(0..5), each(0..5))

  // Each goes by way of another lane, since neither may stay put.
  moves: [Lane; 4] = [if yours == 1 { 2 } else { 1 }, if hers == 3 { 2 } else { 3 }, yours, hers]
  game = game_of(position, moves)
  seen = read_board(render(game, :no_tiebreak))
  expect seen == model_of(game) and seen.mover_at == yours and seen.other_at == hers
}

test "the board counts down to closing" {
  game = stalled_game("uncle 5, mother 5, husband 4, mom 2, twin 3", each(0..=closing_time))
  expect read_board(render(game, :no_tiebreak)) == model_of(game)
}
