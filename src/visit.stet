// A game, along with the story of how it has gone.
import ./checkout { Lane, Transfer, back_half, is_shortest_besides }
import ./game { Game, Minutes, is_move }
import ./relatives { Relative, Side }
import ./stoppages { Schedule, Stoppage }

// One move and the scan after it, which take a minute.
pub data Turn {
  started: Minutes,
  mover: Side,
  lane: Lane,
  stoppage: Stoppage,
  transfer: Transfer?,
  in_your_lane: List<Relative>,  // They were held up during the scan.
  went_outside: List<Relative>,
}

pub type Visit { pub readonly game: Game, pub readonly turns: List<Turn>, schedule: Schedule }

pub fn Visit.new(take game: Game, take schedule: Schedule) -> Visit {
  claim result.game == old game and result.turns.is_empty()

  Visit { game, turns: [], schedule }
}

pub fn Visit.play(edit self, lane: Lane) -> Turn {
  proved require @game.allows(lane)
  claim is_move(old @game, lane, @game)
  claim @game == (old @game).after(lane)  // So `try` shows just what the move will do.

  // The story gains this move, and the rest of it stands.
  claim @turns == old @turns + [result]
  claim result.lane == lane
    and result.mover == (old @game).mover()
    and result.started == old @game.minutes
  claim (result.transfer is not none) == (lane == (old @game).lane_of(result.mover.rival))
  claim if result.transfer is some(transfer) {
    is_shortest_besides(old @game.checkout.queues, lane, transfer.to)
      and transfer.relatives
        == back_half(old @game.checkout.queues[lane]).reversed().map(it => it.relative)
  }

  claim result.in_your_lane == @game.checkout.queues[@game.lane_of(:you)].map(it => it.relative)
  claim @game.checkout.outside == old @game.checkout.outside + result.went_outside

  started = @game.minutes
  mover = @game.mover()
  already_outside = @game.checkout.outside.size
  transfer = @game.play(lane)
  in_your_lane = @game.checkout.queues[@game.lane_of(:you)].map(it => it.relative)
  went_outside = copy @game.checkout.outside[already_outside..]
  turn = Turn {
    started,
    mover,
    lane,
    stoppage: @schedule[started],
    transfer,
    in_your_lane,
    went_outside,
  }

  @turns.push(turn)
  turn
}
