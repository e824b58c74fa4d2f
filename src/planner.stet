// Chooses a move by looking ahead. A planner is given the game and nothing else, tries its ideas
// with `Game.after`, and rolls no dice.
part best_play

import ./checkout { Checkout, Lane, items_queued, lane_count, queues_are_short }
import ./game { Game, closing_time, is_move }
import ./relatives { Relative, Shopper, Side, largest_cart }

// How to judge a position that isn't over. `items` counts what's in the carts. `waits` also sees
// who is stuck behind whom, which matters far more than looking further ahead.
pub type Measure = items | waits

// Both players' moves count.
pub type MovesAhead = Int where 1 <= it <= 10

pub data Planner { moves_ahead: MovesAhead, measure: Measure }

// This is more than either measure can give, since there are only 64 items.
const win = 1_000_000

// Any score is strictly between this and its negative.
const unbounded = 2 * win

// Returns the best lane for whoever has the turn, and the first of those if there's a tie.
pub fn Planner.choose(self, game: Game) -> Lane {
  proved require game.outcome() is none
  claim game.allows(result)

  // Pruning loses nothing: no lane is worth more to a search that tries every line.
  claim every lane: Lane {
    chosen = move_worth(@measure, game, result, @moves_ahead)
    other = move_worth(@measure, game, lane, @moves_ahead)
    other < chosen or (other == chosen and result <= lane)
  }

  var best: Lane = if game.allows(0) { 0 } else { 1 }, best_score = -unbounded
  for lane in 0..lane_count {
    invariant best_score == -unbounded
      or (best < lane and best_score == move_worth(@measure, game, best, @moves_ahead))
    invariant every earlier in 0..lane {
      move_worth(@measure, game, earlier, @moves_ahead) <= best_score
    }

    invariant every earlier in 0..lane {
      if game.allows(earlier) { best_score > -unbounded }
    }

    invariant every earlier in 0..best {
      best_score == -unbounded or move_worth(@measure, game, earlier, @moves_ahead) < best_score
    }

    next = successor(game, lane) else continue
    score = -@score(next, @moves_ahead - 1, -unbounded, -best_score)
    if score > best_score {
      best = lane
      best_score = score
    }
  }

  best
}

// The game after this move, or none if it isn't allowed. The proofs need the optional, since their
// search also names the lines of play that pruning never runs.
fn successor(game: Game, lane: Lane) -> Game? {
  claim (result is not none) == game.allows(lane)
  claim if result is some(next) { is_move(game, lane, next) }

  if game.allows(lane) { game.after(lane) } else { none }
}

// What the game is worth to whoever has the turn, by negamax with alpha-beta pruning. The answer is
// exact between `floor` and `ceiling`, and otherwise just says which side of them it's on.
fn Planner.score(self, game: Game, moves_ahead: Int, floor: Int, ceiling: Int) -> Int {
  proved require -unbounded <= floor < ceiling <= unbounded and moves_ahead >= 0
  claim result.clamp(floor, ceiling) == worth(@measure, game, moves_ahead).clamp(floor, ceiling)
  claim min(ceiling, -win) <= result <= max(floor, win)

  if moves_ahead == 0 or game.outcome() is not none { return @judge(game) }

  var best = floor
  for lane in 0..lane_count {
    invariant best < ceiling and best == max(floor, best_worth(@measure, game, lane, moves_ahead))

    next = successor(game, lane) else continue
    best = max(best, -@score(next, moves_ahead - 1, -ceiling, -best))
    if best >= ceiling { break }
  }

  best
}

// What the game is worth to whoever has the turn, without looking ahead.
fn Planner.judge(self, game: Game) -> Int {
  claim result == face_value(@measure, game)

  // No lead, however large, is worth as much as a win, and none is as bad as a loss.
  claim if game.outcome() is none { result.abs() < win - closing_time }

  side = game.mover()
  if game.outcome() is some(outcome) {
    leader = outcome.leader else return 0

    // Win soon, and lose late, in case the other player slips.
    return if leader == side { win - game.minutes } else { game.minutes - win }
  }

  @trouble(game.checkout, side.rival) - @trouble(game.checkout, side)
}

fn Planner.trouble(self, checkout: Checkout, side: Side) -> Int {
  match @measure {
    :items => checkout.items_left(side)

    // A household waits for its slowest lane, so one long wait is worse than two short ones.
    :waits => checkout.queues.sum(queue => scans_to_clear(queue, side).pow(2))
  }
}

// How many scans it takes before the last of this household has left the queue.
fn scans_to_clear(queue: [Shopper], side: Side) -> Int {
  claim result == scans_needed(queue, side)

  last = queue.find_last_where(it => it.relative.side == side) else return 0
  queue[..last + 1].sum(it => Int(it.items))
}

// Maureen's levels.
pub table Level | planner: Planner {
  distracted    | Planner { moves_ahead: 3, measure: :items }
  attentive     | Planner { moves_ahead: 4, measure: :waits }
  retired       | Planner { moves_ahead: 8, measure: :waits }
}
