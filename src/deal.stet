// Sets up a game.
import random
import ./checkout { Checkout, Lane, Queues, lane_count }
import ./game { Game, closing_time }
import ./planner { Level, Planner }
import ./relatives { Relative, Shopper }

const queue_length = Relative.all.size / lane_count

// Nobody has a head start.
pub spec fn is_fresh(checkout: Checkout) -> Bool {
  checkout.outside.is_empty() and every lane: Lane {
    checkout.queues[lane].size == 4
      and every it in checkout.queues[lane] { it.items == it.relative.cart }
  }
}

// Scatters everyone through queues of equal length, with full carts.
pub fn scatter(edit rng: random.Rng) -> Checkout {
  claim is_fresh(result)

  var shoppers = Relative.all.map(relative => Shopper { relative, items: relative.cart })
  rng.shuffle(edit shoppers)
  var queues: Queues = [[], [], [], [], []]
  for place, shopper in shoppers {
    invariant every lane: Lane { queues[lane].size == (place - 4 * lane).clamp(0, 4) }
    invariant every lane: Lane {
      every it in queues[lane] { it.items == it.relative.cart }
    }

    queues[place / queue_length].push(shopper)
  }

  Checkout(queues, outside: [])
}

// Maureen always answers a position in the same way, so these lanes beat her every time.
pub data Deal { game: Game, winning_lanes: List<Lane> }

// About one scattering in seven will do at the hardest level, and more at the others. So all of
// these fail about once in 10^14 searches, unless a change to the rules has made good deals rare.
const max_tries = 200

pub type NoDeal {}

// Many scatterings settle the game before it starts. So this tries them until it finds one that a
// careful player wins and a careless one doesn't, which takes a handful of tries. A tie isn't a win
// here, so a tiebreak may still give the careless one the game.
pub fn find(edit rng: random.Rng, level: Level, tries: Int = max_tries) -> Deal {
  claim terminates
  claim if succeeds { result.game.minutes == 0 and is_fresh(result.game.checkout) }
  claim if succeeds { lanes_win(result.game, level, result.winning_lanes) }
  claim if succeeds { stand_in_wins(result.game, Level.retired.planner, level) }

  for _ in 0..tries {
    game = Game(scatter(edit rng))
    if rehearse(game, careless_player(level), level) is not none { continue }
    if rehearse(game, careful_player, level) is some(winning_lanes) {
      return Deal { game, winning_lanes }
    }
  }

  fail NoDeal {}
}

const careful_player = Planner { moves_ahead: 8, measure: :waits }

table careless_player(level: Level) -> Planner {
  :distracted => Planner { moves_ahead: 1, measure: :items }
  :attentive  => Planner { moves_ahead: 1, measure: :waits }
  :retired    => Planner { moves_ahead: 2, measure: :waits }
}

// Plays the game out with a stand-in for you. Returns the lanes that it joined, if it won.
fn rehearse(take start: Game, stand_in: Planner, level: Level) -> List<Lane>? {
  proved require start.mover() == :you
  claim if result is some(lanes) { lanes_win(old start, level, lanes) }
  claim if result is not none { stand_in_wins(old start, stand_in, level) }

  played = play_out(start, stand_in, level)
  if played.end.outcome()?.leader == :you { played.lanes } else { none }
}

// The lanes that a stand-in joined, and the game when it was over.
pub data Rehearsal { lanes: List<Lane>, end: Game }

// Finishes the game with a stand-in for you.
pub fn play_out(take start: Game, stand_in: Planner, level: Level) -> Rehearsal {
  proved require start.mover() == :you or start.outcome() is not none
  claim after_rounds(old start, level, result.lanes) == result.end
  claim played_out(old start, stand_in, level) == result.end
  claim result.lanes.size == turns_between(old start, result.end)

  var game = start, lanes = List<Lane>()
  while game.outcome() is none {
    invariant after_rounds(old start, level, lanes) == game
    invariant played_out(old start, stand_in, level) == played_out(game, stand_in, level)
    decreases closing_time - game.minutes

    lane = stand_in.choose(game)
    game = after_round(game, level, lane) else panic("a round leaves it your turn")
    lanes.push(lane)
  }

  Rehearsal { lanes, end: game }
}

// The game once you've joined this lane and Maureen has had any reply, or none if you can't move
// there now.
pub fn after_round(game: Game, level: Level, lane: Lane) -> Game? {
  claim (result is not none) == (game.mover() == :you and game.allows(lane))
  claim if result is some(next) {
    next.minutes == game.minutes + 2
      or (next.minutes == game.minutes + 1 and next.outcome() is not none)
  }

  if game.mover() != :you or not game.allows(lane) { return none }
  between = game.after(lane)
  if between.outcome() is none { between.after(level.planner.choose(between)) } else { between }
}

spec fn after_rounds(start: Game, level: Level, lanes: [Lane]) -> Game? {
  last = lanes.last() else return start
  after_round(try after_rounds(start, level, lanes[..lanes.size - 1]), level, last)
}

// You may join each of these lanes in turn, and doing so beats Maureen.
pub spec fn lanes_win(start: Game, level: Level, lanes: [Lane]) -> Bool {
  after_rounds(start, level, lanes) is some(end) and end.outcome()?.leader == :you
}

// The game's end if the stand-in chooses all of your moves from here.
pub spec fn played_out(game: Game, stand_in: Planner, level: Level) -> Game? {
  decreases closing_time - game.minutes
  claim if result is some(end) { end.outcome() is not none and end.minutes >= game.minutes }

  if game.outcome() is not none { return game }
  lane = try choice(game, stand_in)
  played_out(try after_round(game, level, lane), stand_in, level)
}

// Only the claims use this. They need the optional, since a search isn't proved not to panic.
pub fn choice(game: Game, stand_in: Planner) -> Lane? {
  if game.outcome() is none { stand_in.choose(game) } else { none }
}

pub spec fn stand_in_wins(game: Game, stand_in: Planner, level: Level) -> Bool {
  played_out(game, stand_in, level) is some(end) and end.outcome()?.leader == :you
}

// How many turns you've had in between, if it was your turn at the start.
pub spec fn turns_between(start: Game, end: Game) -> Int { (end.minutes - start.minutes + 1) / 2 }
