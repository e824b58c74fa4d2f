import random
import ./deal
import ./positions { game_of }

test "a hint names the lowest lane that wins soonest" (level: Level, tie_rule: TieRule) {
  expect find(game_of("| | mom 1 | twin 1 |", []), level, tie_rule) == :win(3, 1)
  expect find(game_of("mom 1 | | | twin 5 |", []), level, tie_rule) == :win(1, 1)
}

test "a hint settles for the lowest draw, or for nothing" (level: Level) {
  // Her twin can't be stopped, since you have to leave lane 0.
  expect find(game_of("twin 1 | mom 1 | | |", []), level, :no_tiebreak) == :draw(2)
  expect find(game_of("twin 1 | mom 2 | | |", []), level, :no_tiebreak) == :nothing
}

test "a hint doesn't offer a draw that the tiebreak would give to Maureen" (level: Level) {
  game = game_of("| mom 3 | | | twin 1", [4, 3])
  expect find(game, level, :no_tiebreak) == :draw(0)
  expect find(game, level, :fewer_managers) == :nothing
}

test "a hint offers a win that only the tiebreak gives you" (level: Level) {
  game = game_of("| mom 5 | twin 3 | |", [3, 3, 2, 4])
  expect find(game, level, :no_tiebreak) == :draw(0)
  expect find(game, level, :fewer_managers) == :win(0, 1)
}

// Returns the game's end, and how many of your turns it took to get there.
fn follow_hints(take start: Game, level: Level, tie_rule: TieRule) -> (Game, Int) {
  var game = start, turns = 0
  while game.outcome() is none {
    lane = match find(game, level, tie_rule) {
      :win(lane, _) | :draw(lane) => lane
      :nothing => panic("the hints gave up")
    }

    game = after_round(game, level, lane) else panic("a hint names a lane that you can't join")
    turns += 1
  }

  (game, turns)
}

// Some way into a game, as the stand-in would play it but for a slip or two.
fn wander(seed: u32, level: Level) -> Game {
  var rng = random.new(seed)
  var game = deal.find(edit rng, level).game
  for _ in 0..5 + rng.below(4) {
    lane = if rng.below(4) == 0 { rng.below(5) } else { stand_in.choose(game) }
    next = after_round(game, level, lane) else continue
    if next.outcome() is none { game = next }
  }

  game
}

test "a hint keeps its promise" (seed: u32, level: Level) {
  tie_rule = each(TieRule.all)
  game = wander(seed, level)
  match find(game, level, tie_rule) {
    :win(_, promised) => {
      (end, turns) = follow_hints(game, level, tie_rule)
      expect end.winner(tie_rule) == :you and turns <= promised
    }
    :draw(_) => expect follow_hints(game, level, tie_rule).0.winner(tie_rule) != :maureen
    :nothing => {}
  }
}
