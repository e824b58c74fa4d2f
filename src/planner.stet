// Chooses a move by looking ahead. A planner is given the game and nothing else, tries its ideas
// with `Game.play`, and rolls no dice.
import ./checkout { Checkout, Lane, lane_count }
import ./game { Game }
import ./relatives { Shopper, Side }

// How to judge a position that isn't over. `items` counts what's in the carts. `waits` also sees
// who is stuck behind whom, which matters far more than looking further ahead.
pub type Measure = items | waits

// Both players' moves count.
pub type MovesAhead = Int where 1 <= it <= 10

pub data Planner { moves_ahead: MovesAhead, measure: Measure }

// This is more than either measure can give, since there are only 64 items.
const win = 1_000_000

// Any score is strictly between this and its negative.
const unbounded = 2 * win

// Returns the best lane for whoever has the turn, and the first of those if there's a tie.
pub fn Planner.choose(self, game: Game) -> Lane {
  proved require game.outcome() is none
  claim game.allows(result)

  var best: Lane = if game.allows(0) { 0 } else { 1 }, best_score = -unbounded
  for lane in 0..lane_count {
    if not game.allows(lane) { continue }
    score = -@score(game.after(lane), @moves_ahead - 1, -unbounded, -best_score)
    if score > best_score {
      best = lane
      best_score = score
    }
  }

  best
}

// What the game is worth to whoever has the turn, by negamax with alpha-beta pruning. The answer is
// exact between `floor` and `ceiling`, and otherwise just says which side of them it's on.
fn Planner.score(self, game: Game, moves_ahead: Int, floor: Int, ceiling: Int) -> Int {
  if moves_ahead == 0 or game.outcome() is not none { return @judge(game) }

  var best = floor
  for lane in 0..lane_count {
    if not game.allows(lane) { continue }
    best = max(best, -@score(game.after(lane), moves_ahead - 1, -ceiling, -best))
    if best >= ceiling { break }
  }

  best
}

// What the game is worth to whoever has the turn, without looking ahead.
fn Planner.judge(self, game: Game) -> Int {
  side = game.mover()
  if game.outcome() is some(outcome) {
    winner = outcome.winner else return 0

    // Win soon, and lose late, in case the other player slips.
    return if winner == side { win - game.minutes } else { game.minutes - win }
  }

  @trouble(game.checkout, side.rival) - @trouble(game.checkout, side)
}

fn Planner.trouble(self, checkout: Checkout, side: Side) -> Int {
  match @measure {
    :items => checkout.items_left(side)

    // A household waits for its slowest lane, so one long wait is worse than two short ones.
    :waits => checkout.queues.sum(queue => scans_to_clear(queue, side).pow(2))
  }
}

// How many scans it takes before the last of this household has left the queue.
fn scans_to_clear(queue: [Shopper], side: Side) -> Int {
  last = queue.find_last_where(it => it.relative.side == side) else return 0
  queue[..last + 1].sum(it => Int(it.items))
}

// Maureen's levels.
pub table Level | planner: Planner {
  distracted    | Planner { moves_ahead: 3, measure: :items }
  attentive     | Planner { moves_ahead: 4, measure: :waits }
  retired       | Planner { moves_ahead: 8, measure: :waits }
}
