// A game, along with the story of how it has gone.
import ./checkout { Lane, Transfer }
import ./game { Game, Minutes }
import ./relatives { Relative, Side }
import ./stoppages { Schedule, Stoppage }

// One move and the scan after it, which take a minute.
pub data Turn {
  started: Minutes,
  mover: Side,
  lane: Lane,
  stoppage: Stoppage,
  transfer: Transfer?,
  in_your_lane: List<Relative>,  // They were held up during the scan.
  went_outside: List<Relative>,
}

pub type Visit { pub readonly game: Game, pub readonly turns: List<Turn>, schedule: Schedule }

pub fn Visit.new(take game: Game, take schedule: Schedule) -> Visit {
  Visit { game, turns: [], schedule }
}

pub fn Visit.play(edit self, lane: Lane) -> Turn {
  proved require @game.allows(lane)

  started = @game.minutes
  mover = @game.mover()
  already_outside = @game.checkout.outside.size
  transfer = @game.play(lane)
  in_your_lane = @game.checkout.queues[@game.lane_of(:you)].map(it => it.relative)
  went_outside = copy @game.checkout.outside[already_outside..]
  turn = Turn {
    started,
    mover,
    lane,
    stoppage: @schedule[started],
    transfer,
    in_your_lane,
    went_outside,
  }

  @turns.push(turn)
  turn
}
