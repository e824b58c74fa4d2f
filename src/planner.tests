import random
import ./deal
import ./positions { game_of }

test "every level takes a win that's there" (level: Level) {
  expect level.planner.choose(game_of("| | mom 1 | twin 1 |", [])) == 3
}

test "every level calls the manager to free a relative" (level: Level) {
  // Grandma is sent to the empty lane 0 and scanned at once. After any other move, she's stuck.
  expect level.planner.choose(game_of("| twin 2 | | | uncle 5, grandma 1", [])) == 4
}

// Tries every line of play, with no pruning.
fn plain_score(planner: Planner, game: Game, moves_ahead: Int) -> Int {
  var scores = List<Int>()
  for lane in 0..lane_count {
    if moves_ahead > 0 and game.allows(lane) {
      scores.push(-plain_score(planner, game.after(lane), moves_ahead - 1))
    }
  }

  scores.max() else planner.judge(game)
}

type FewMoves = Int where 1 <= it <= 4

test "pruning never changes the choice" (seed: u32, moves_ahead: FewMoves, measure: Measure) {
  planner = Planner { moves_ahead, measure }
  var rng = random.new(seed)
  var game = Game(deal.scatter(edit rng))
  while game.outcome() is none {
    var options = List<(Int, Lane)>()
    for lane in 0..lane_count {
      if game.allows(lane) {
        options.push((plain_score(planner, game.after(lane), moves_ahead - 1), lane))
      }
    }

    expect planner.choose(game) == options.sorted()[0].1
    game = game.after(options[rng.below(options.size)].1)
  }
}

// Plays each of some deals from both sides, and returns the first level's wins less its losses.
fn lead(level: Level, rival: Level) -> Int {
  var total = 0
  for seed in 0..15 {
    for side in Side.all {
      var rng = random.new(seed)
      var game = Game(deal.scatter(edit rng))
      while game.outcome() is none {
        planner = if game.mover() == side { level.planner } else { rival.planner }
        game = game.after(planner.choose(game))
      }

      if game.outcome()?.winner is some(winner) {
        total += if winner == side { 1 } else { -1 }
      }
    }
  }

  total
}

test "each level beats the one below it" {
  expect lead(:attentive, :distracted) > 0
  expect lead(:retired, :attentive) > 0
}
