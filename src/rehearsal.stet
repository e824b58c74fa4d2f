// Plays games out against Maureen, with a planner making your moves. Deals and hints both do this.
import ./checkout { Lane }
import ./game { Game, closing_time }
import ./planner { Level, Planner }

// The player who stands in for you. A deal is kept only if this player wins it, and a hint pictures
// this player finishing the game. Because they're the same, every deal starts with a win in sight.
pub const stand_in = Level.retired.planner

// Plays the game out with this player in your place. Returns the lanes that it joined, if it won
// without a tiebreak.
pub fn rehearse(take start: Game, player: Planner, level: Level) -> List<Lane>? {
  proved require start.mover() == :you
  claim if result is some(lanes) { lanes_win(old start, level, lanes) }
  claim if result is not none {
    played_out(old start, player, level) is some(end) and end.outcome()?.leader == :you
  }

  played = play_out(start, player, level)
  if played.end.outcome()?.leader == :you { played.lanes } else { none }
}

// The lanes that a player joined, and the game when it was over.
pub data Rehearsal { lanes: List<Lane>, end: Game }

// Finishes the game with this player in your place.
pub fn play_out(take start: Game, player: Planner, level: Level) -> Rehearsal {
  proved require start.mover() == :you or start.outcome() is not none
  claim after_rounds(old start, level, result.lanes) == result.end
  claim played_out(old start, player, level) == result.end
  claim result.lanes.size == turns_between(old start, result.end)

  var game = start, lanes = List<Lane>()
  while game.outcome() is none {
    invariant after_rounds(old start, level, lanes) == game
    invariant played_out(old start, player, level) == played_out(game, player, level)
    decreases closing_time - game.minutes

    lane = player.choose(game)
    game = after_round(game, level, lane) else panic("a round leaves it your turn")
    lanes.push(lane)
  }

  Rehearsal { lanes, end: game }
}

// The game once you've joined this lane and Maureen has had any reply, or none if you can't move
// there now.
pub fn after_round(game: Game, level: Level, lane: Lane) -> Game? {
  claim (result is not none) == (game.mover() == :you and game.allows(lane))
  claim if result is some(next) {
    next.minutes == game.minutes + 2
      or (next.minutes == game.minutes + 1 and next.outcome() is not none)
  }

  if game.mover() != :you or not game.allows(lane) { return none }
  between = game.after(lane)
  if between.outcome() is none { between.after(level.planner.choose(between)) } else { between }
}

spec fn after_rounds(start: Game, level: Level, lanes: [Lane]) -> Game? {
  last = lanes.last() else return start
  after_round(try after_rounds(start, level, lanes[..lanes.size - 1]), level, last)
}

// You may join each of these lanes in turn, and doing so beats Maureen.
pub spec fn lanes_win(start: Game, level: Level, lanes: [Lane]) -> Bool {
  after_rounds(start, level, lanes) is some(end) and end.outcome()?.leader == :you
}

// The game's end if this player chooses all of your moves from here.
pub spec fn played_out(game: Game, player: Planner, level: Level) -> Game? {
  decreases closing_time - game.minutes
  claim if result is some(end) { end.outcome() is not none and end.minutes >= game.minutes }

  if game.outcome() is not none { return game }
  lane = try choice(game, player)
  played_out(try after_round(game, level, lane), player, level)
}

// Only the claims use this. They need the optional, since a search isn't proved not to panic.
pub fn choice(game: Game, player: Planner) -> Lane? {
  if game.outcome() is none { player.choose(game) } else { none }
}

// The game's end if you choose as a retired Maureen would. This doesn't use `stand_in`, so that the
// claims notice if that becomes someone else.
pub spec fn stand_ins_end(game: Game, level: Level) -> Game? {
  played_out(game, Level.retired.planner, level)
}

pub spec fn stand_in_wins(game: Game, level: Level) -> Bool {
  stand_ins_end(game, level) is some(end) and end.outcome()?.leader == :you
}

// How many turns you've had in between, if it was your turn at the start.
pub spec fn turns_between(start: Game, end: Game) -> Int { (end.minutes - start.minutes + 1) / 2 }
