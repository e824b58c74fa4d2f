import random
import ./deal
import ./model { Model, model_of }
import ./positions { game_of, random_lane_besides, stalled_game }

test "every level takes a win that's there" (level: Level) {
  expect level.planner.choose(game_of("| | mom 1 | twin 1 |", [])) == 3
}

test "every level calls the manager to free a relative" (level: Level) {
  // Grandma is sent to the empty lane 0 and scanned at once. After any other move, she's stuck.
  expect level.planner.choose(game_of("| twin 2 | | | uncle 5, grandma 1", [])) == 4
}

// The squares of how many scans each lane needs to get this household through it.
fn plain_waits(model: Model, side: Side) -> Int {
  model.lanes.sum(items => {
    var scans = 0
    for place, owner in items {
      if owner.side == side { scans = place + 1 }
    }

    scans * scans
  })
}

// What the position is worth to `side`. A win beats any lead, and a sooner one beats a later one.
fn plain_judge(model: Model, side: Side, measure: Measure) -> Int {
  other: Side = if side == :you { :maureen } else { :you }
  item_lead = model.items(other) - model.items(side)
  if model.is_over() { return item_lead.sign() * (100_000 - model.moves) }
  match measure {
    :items => item_lead
    :waits => plain_waits(model, other) - plain_waits(model, side)
  }
}

// What each legal move is worth to `side`, by trying every line of play on the model. This shares
// no code with the planner or the game.
fn plain_options(model: Model, side: Side, measure: Measure, moves_ahead: Int) -> List<(Int, Int)> {
  [0, 1, 2, 3, 4].filter(lane => lane != model.mover_at).map(lane => {
    var next = copy model
    next.join(lane)
    if moves_ahead == 1 or next.is_over() { return (plain_judge(next, side, measure), lane) }
    replies = plain_options(next, side, measure, moves_ahead - 1).map(it => it.0).sorted()
    is_own_turn = (next.moves % 2 == 0) == (side == :you)
    (if is_own_turn { replies[3] } else { replies[0] }, lane)
  })
}

fn plain_choice(model: Model, planner: Planner) -> Int {
  side: Side = if model.moves % 2 == 0 { :you } else { :maureen }
  options = plain_options(model, side, planner.measure, planner.moves_ahead)
  options.sorted_by(it => -it.0)[0].1
}

type FewMoves = Int where 1 <= it <= 4

test "the choice is that of a plain search" (seed: u32, moves_ahead: FewMoves, measure: Measure) {
  planner = Planner { moves_ahead, measure }
  var rng = random.new(seed)
  var game = Game(deal.scatter(edit rng))
  while game.outcome() is none {
    expect planner.choose(game) == plain_choice(model_of(game), planner)
    lane = random_lane_besides(edit rng, game.lane_of(game.mover()))
    if not game.allows(lane) { panic("a legal move was refused") }
    _ = game.play(lane)
  }
}

// Random games seldom last until closing.
test "the choice is that of a plain search as the store closes" {
  planner = Planner { moves_ahead: 4, measure: each(Measure.all) }
  queue = "uncle 5, mother 5, husband 3, mom {each(1..=4)}, twin 2, dad 1, son 1"
  game = stalled_game(queue, each(25..30))
  if game.outcome() is not none { panic("the game should still be on") }
  expect planner.choose(game) == plain_choice(model_of(game), planner)
}

// Plays each of some deals from both sides, and returns the first level's wins less its losses.
fn lead(level: Level, rival: Level) -> Int {
  var total = 0
  for seed in 0..15 {
    for side in Side.all {
      var rng = random.new(seed)
      var game = Game(deal.scatter(edit rng))
      while game.outcome() is none {
        planner = if game.mover() == side { level.planner } else { rival.planner }
        game = game.after(planner.choose(game))
      }

      if game.outcome()?.leader is some(leader) {
        total += if leader == side { 1 } else { -1 }
      }
    }
  }

  total
}

test "each level beats the one below it" {
  expect lead(:attentive, :distracted) > 0
  expect lead(:retired, :attentive) > 0
}
