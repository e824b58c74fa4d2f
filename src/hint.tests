import random
import ./positions { game_of }

test "a hint names the lowest lane that wins soonest" (level: Level) {
  expect find(game_of("| | mom 1 | twin 1 |", []), level) == :win(3, 1)
  expect find(game_of("mom 1 | | | twin 5 |", []), level) == :win(1, 1)
}

test "a hint settles for the lowest draw, or for nothing" (level: Level) {
  // Her twin can't be stopped, since you have to leave lane 0.
  expect find(game_of("twin 1 | mom 1 | | |", []), level) == :draw(2)
  expect find(game_of("twin 1 | mom 2 | | |", []), level) == :nothing
}

// Returns the game's end, and how many of your turns it took to get there.
fn follow_hints(take start: Game, level: Level) -> (Game, Int) {
  var game = start, turns = 0
  while game.outcome() is none {
    lane = match find(game, level) {
      :win(lane, _) | :draw(lane) => lane
      :nothing => panic("the hints gave up")
    }

    game = deal.after_round(game, level, lane) else panic("a hint names a lane that you can't join")
    turns += 1
  }

  (game, turns)
}

// Some way into a game, as the stand-in would play it but for a slip or two.
fn wander(seed: u32, level: Level) -> Game {
  var rng = random.new(seed)
  var game = deal.find(edit rng, level).game
  for _ in 0..5 + rng.below(4) {
    lane = if rng.below(4) == 0 { rng.below(5) } else { stand_in.choose(game) }
    next = deal.after_round(game, level, lane) else continue
    if next.outcome() is none { game = next }
  }

  game
}

test "a hint keeps its promise" (seed: u32, level: Level) {
  game = wander(seed, level)
  match find(game, level) {
    :win(_, promised) => {
      (end, turns) = follow_hints(game, level)
      expect end.outcome()?.winner == :you and turns <= promised
    }
    :draw(_) => expect follow_hints(game, level).0.outcome()?.winner != :maureen
    :nothing => {}
  }
}
