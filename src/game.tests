import random
import ./deal
import ./model { model_of }
import ./positions { game_of, queues_of, random_lane_besides, stalled_game }

test "you have to change lanes, and so does Maureen" {
  lanes: [Lane; 5] = [0, 1, 2, 3, 4]
  position = "grandma 5 | uncle 5 | | |"
  expect lanes.filter(lane => game_of(position, []).allows(lane)) == [1, 2, 3, 4]
  expect lanes.filter(lane => game_of(position, [1]).allows(lane)) == [0, 1, 2, 3]
}

test "stalling her uncle stalls your grandmother, through Maureen's move too" {
  game = game_of("mom 4 | uncle 1, grandma 5 | twin 3 | | son 3", [1, 2])
  expect game.checkout.queues == queues_of("mom 2 | uncle 1, grandma 5 | twin 2 | | son 2")
}

test "the manager comes before the scan, for either player" {
  yours = game_of("| | | | uncle 5, dad 5, twin 3, mom 4", [4])
  expect yours.checkout.queues == queues_of("mom 3, twin 3 | | | | uncle 5, dad 5")

  hers = game_of("| uncle 5, dad 5, twin 3, mom 4 | | |", [1, 1])
  expect hers.checkout.queues == queues_of("mom 3, twin 3 | uncle 5, dad 5 | | |")
}

test "the first household out wins, and a dead heat is a draw" {
  position = "| mom 1 | twin 1 | |"
  expect game_of(position, []).outcome() is none
  expect game_of(position, [2]).outcome() == Outcome { ending: :out, leader: :you }
  expect game_of(position, [1]).outcome() == Outcome { ending: :out, leader: :maureen }
  expect game_of(position, [3]).outcome() == Outcome { ending: :out, leader: none }
  expect not game_of(position, [3]).allows(0)
}

test "joining the other's lane causes a manager, even with nothing to halve" {
  game = game_of("| mom 4 | uncle 5 | |", [4, 3, 3])
  expect game.managers_caused(:you) == 2 and game.managers_caused(:maureen) == 0
}

test "a tiebreak gives a tie to whoever caused fewer managers" {
  (moves, winner): ([Lane; 2], Side?) = each(([3, 3], :you), ([4, 3], :maureen), ([3, 0], none))
  game = game_of("| mom 2 | twin 2 | |", moves)
  expect game.outcome() == Outcome { ending: :out, leader: none }
  expect game.winner(:fewer_managers) == winner and game.winner(:no_tiebreak) is none
}

test "managers don't decide a game that's won, or one that isn't over" (tie_rule: TieRule) {
  expect game_of("| mom 1 | twin 2 | |", [4]).winner(tie_rule) == :you
  expect game_of("| mom 3 | twin 2 | |", [3, 3]).winner(tie_rule) == :maureen
  expect game_of("| mom 2 | twin 2 | |", [4]).winner(tie_rule) is none
}

// The first three carts take all evening, so the last two are never reached.
fn stalemate(last_two: Str) -> Outcome? {
  stalled_game("uncle 5, mother 5, husband 4, {last_two}", closing_time).outcome()
}

test "closing time settles a stalemate by items left" {
  expect stalemate("mom 2, twin 3") == Outcome { ending: :closing, leader: :you }
  expect stalemate("mom 4, twin 3") == Outcome { ending: :closing, leader: :maureen }
  expect stalemate("mom 3, twin 3") == Outcome { ending: :closing, leader: none }
}

test "whole games agree with a plain model" (seed: u32) {
  var rng = random.new(seed)
  var game = Game(deal.scatter(edit rng))
  var model = model_of(game)
  while not model.is_over() {
    lane = random_lane_besides(edit rng, model.mover_at)
    if not game.allows(lane) { panic("a legal move was refused") }
    imagined = game.after(lane)
    _ = game.play(lane)
    model.join(lane)
    expect model_of(game) == model and imagined == game
    for side in Side.all { expect game.checkout.items_left(side) == model.items(side) }
  }

  outcome = game.outcome() else panic("the game should be over")
  expect outcome.leader == model.winner()
}
