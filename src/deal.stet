// Sets up a game.
import random
import ./checkout { Checkout, Lane, Queues, lane_count }
import ./game { Game, closing_time }
import ./planner { Level, Planner }
import ./relatives { Relative, Shopper }

const queue_length = Relative.all.size / lane_count

// Scatters everyone through queues of equal length, with full carts.
pub fn scatter(edit rng: random.Rng) -> Checkout {
  var shoppers = Relative.all.map(relative => Shopper { relative, items: relative.cart })
  rng.shuffle(edit shoppers)
  var queues: Queues = [[], [], [], [], []]
  for place, shopper in shoppers { queues[place / queue_length].push(shopper) }
  Checkout(queues, outside: [])
}

// Maureen always answers a position in the same way, so these lanes beat her every time.
pub data Deal { game: Game, winning_lanes: List<Lane> }

// About one scattering in seven will do at the hardest level, and more at the others. So all of
// these fail about once in 10^14 searches, unless a change to the rules has made good deals rare.
const max_tries = 200

pub type NoDeal {}

// Many scatterings settle the game before it starts. So this tries them until it finds one that a
// careful player wins and a careless one doesn't, which takes a handful of tries.
pub fn find(edit rng: random.Rng, level: Level, tries: Int = max_tries) -> Deal {
  claim terminates
  claim if succeeds { result.game.minutes == 0 }

  for _ in 0..tries {
    game = Game(scatter(edit rng))
    if rehearse(game, careless_player(level), level) is not none { continue }
    if rehearse(game, careful_player, level) is some(winning_lanes) {
      return Deal { game, winning_lanes }
    }
  }

  fail NoDeal {}
}

const careful_player = Planner { moves_ahead: 8, measure: :waits }

table careless_player(level: Level) -> Planner {
  :distracted => Planner { moves_ahead: 1, measure: :items }
  :attentive  => Planner { moves_ahead: 1, measure: :waits }
  :retired    => Planner { moves_ahead: 2, measure: :waits }
}

// Plays the game out with a stand-in for you. Returns the lanes that it joined, if it won.
fn rehearse(take start: Game, stand_in: Planner, level: Level) -> List<Lane>? {
  var game = start, lanes = List<Lane>()
  while game.outcome() is none {
    decreases closing_time - game.minutes

    is_yours = game.mover() == :you
    lane = if is_yours { stand_in.choose(game) } else { level.planner.choose(game) }
    if is_yours { lanes.push(lane) }
    _ = game.play(lane)
  }

  if game.outcome()?.winner == :you { lanes } else { none }
}
