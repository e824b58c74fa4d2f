// What a planner's choice is proved against: a search that tries every line, with a judge of its
// own. None of this runs.
part of planner

// What the game is worth to whoever has the turn, if both players do their best.
spec fn worth(measure: Measure, game: Game, moves_ahead: Int) -> Int {
  decreases (moves_ahead, lane_count + 2)

  if moves_ahead <= 0 or game.outcome() is not none { return face_value(measure, game) }
  best_worth(measure, game, lane_count, moves_ahead)
}

// The worth of the best move to one of the first `lanes` lanes.
spec fn best_worth(measure: Measure, game: Game, lanes: Int, moves_ahead: Int) -> Int {
  decreases (moves_ahead, lanes + 1)

  if lanes <= 0 or lanes > lane_count or moves_ahead <= 0 { return -unbounded }
  last = move_worth(measure, game, lanes - 1, moves_ahead)
  max(best_worth(measure, game, lanes - 1, moves_ahead), last)
}

// What a move is worth to whoever makes it. One that isn't allowed is worse than any loss.
spec fn move_worth(measure: Measure, game: Game, lane: Lane, moves_ahead: Int) -> Int {
  decreases (moves_ahead, 0)

  if moves_ahead <= 0 { return -unbounded }
  next = successor(game, lane) else return -unbounded
  -worth(measure, next, moves_ahead - 1)
}

// What the game is worth to whoever has the turn, without looking ahead.
spec fn face_value(measure: Measure, game: Game) -> Int {
  opaque

  claim -win <= result <= win
  claim if game.outcome() is none { -largest_burden <= result <= largest_burden }

  side = game.mover()
  if game.outcome() is some(outcome) {
    if outcome.leader == side { return win - game.minutes }
    return if outcome.leader is none { 0 } else { game.minutes - win }
  }

  proof burden_is_small(measure, game.checkout, side)
  proof burden_is_small(measure, game.checkout, side.rival)
  burden(measure, game.checkout, side.rival) - burden(measure, game.checkout, side)
}

spec fn burden(measure: Measure, checkout: Checkout, side: Side) -> Int {
  match measure {
    :items => items_queued(checkout.queues, side)
    :waits => checkout.queues.sum(queue => scans_needed(queue, side).power(2))
  }
}

// The items in the queue, leaving out the other household's shoppers at the back.
spec fn scans_needed(queue: [Shopper], side: Side) -> Int {
  claim 0 <= result <= largest_cart * queue.size

  last = queue.last() else return 0
  if last.relative.side == side { return queue.sum(it => Int(it.items)) }
  scans_needed(queue[..queue.size - 1], side)
}

// This is as if every lane had everyone in it, with the largest cart.
const largest_burden = lane_count * (Relative.all.size * largest_cart).pow(2)

proof fn burden_is_small(measure: Measure, checkout: Checkout, side: Side) {
  claim 0 <= burden(measure, checkout, side) <= largest_burden

  queues_are_short(checkout)
}
