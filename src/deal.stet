// Sets up a game.
import random
import ./checkout { Checkout, Lane, Queues, lane_count }
import ./game { Game }
import ./planner { Level, Planner }
import ./rehearsal { lanes_win, rehearse, stand_in, stand_in_wins }
import ./relatives { Relative, Shopper }

const queue_length = Relative.all.size / lane_count

// Nobody has a head start.
pub spec fn is_fresh(checkout: Checkout) -> Bool {
  checkout.outside.is_empty() and every lane: Lane {
    checkout.queues[lane].size == 4
      and every it in checkout.queues[lane] { it.items == it.relative.cart }
  }
}

// Scatters everyone through queues of equal length, with full carts.
pub fn scatter(edit rng: random.Rng) -> Checkout {
  claim is_fresh(result)

  var shoppers = Relative.all.map(relative => Shopper { relative, items: relative.cart })
  rng.shuffle(edit shoppers)
  var queues: Queues = [[], [], [], [], []]
  for place, shopper in shoppers {
    invariant every lane: Lane { queues[lane].size == (place - 4 * lane).clamp(0, 4) }
    invariant every lane: Lane {
      every it in queues[lane] { it.items == it.relative.cart }
    }

    queues[place / queue_length].push(shopper)
  }

  Checkout(queues, outside: [])
}

// Maureen always answers a position in the same way, so these lanes beat her every time.
pub data Deal { game: Game, winning_lanes: List<Lane> }

// About one scattering in seven will do at the hardest level, and more at the others. So all of
// these fail about once in 10^14 searches, unless a change to the rules has made good deals rare.
const max_tries = 200

pub type NoDeal {}

// Many scatterings settle the game before it starts. So this tries them until it finds one that the
// stand-in wins and a careless player doesn't, which takes a handful of tries. A tie isn't a win
// here, so a tiebreak may still give the careless player the game.
pub fn find(edit rng: random.Rng, level: Level, tries: Int = max_tries) -> Deal {
  claim terminates
  claim if succeeds { result.game.minutes == 0 and is_fresh(result.game.checkout) }
  claim if succeeds { lanes_win(result.game, level, result.winning_lanes) }
  claim if succeeds { stand_in_wins(result.game, level) }

  for _ in 0..tries {
    game = Game(scatter(edit rng))
    if rehearse(game, careless_player(level), level) is not none { continue }
    if rehearse(game, stand_in, level) is some(winning_lanes) {
      return Deal { game, winning_lanes }
    }
  }

  fail NoDeal {}
}

table careless_player(level: Level) -> Planner {
  :distracted => Planner { moves_ahead: 1, measure: :items }
  :attentive  => Planner { moves_ahead: 1, measure: :waits }
  :retired    => Planner { moves_ahead: 2, measure: :waits }
}
