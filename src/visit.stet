// A game, along with the story of how it has gone.
import ./checkout { Lane, Transfer }
import ./game { Game, Minutes }
import ./relatives { Relative, Side }

// One move and the scan after it, which take a minute.
pub data Turn {
  started: Minutes,
  mover: Side,
  lane: Lane,
  transfer: Transfer?,
  went_outside: List<Relative>,
}

pub type Visit { pub readonly game: Game, pub readonly turns: List<Turn> }

pub fn Visit.new(take game: Game) -> Visit { Visit { game, turns: [] } }

pub fn Visit.play(edit self, lane: Lane) -> Turn {
  proved require @game.allows(lane)

  started = @game.minutes
  mover = @game.mover()
  already_outside = @game.checkout.outside.size
  transfer = @game.play(lane)
  went_outside = copy @game.checkout.outside[already_outside..]
  turn = Turn { started, mover, lane, transfer, went_outside }
  @turns.push(turn)
  turn
}
