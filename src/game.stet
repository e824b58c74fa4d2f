// The rules of a turn, and of the end. Both players move through `Game.play`, and nothing else
// changes a game.
import ./checkout { Checkout, Lane, Transfer, lane_count }
import ./checkout { after_manager, has_advanced, is_shortest_besides, items_queued }
import ./relatives { Side }

// Each move takes a minute, so this is 15 turns each.
pub const closing_time = 30

pub type Minutes = Int where 0 <= it <= closing_time

pub type Game {
  pub readonly checkout: Checkout,
  your_lane: Lane,
  maureens_lane: Lane,
  pub readonly minutes: Minutes,
}

pub type Ending = out | closing

// There's no winner in a draw.
pub data Outcome { ending: Ending, winner: Side? }

pub fn Game.new(take checkout: Checkout) -> Game {
  Game { checkout, your_lane: 0, maureens_lane: lane_count - 1, minutes: 0 }
}

pub fn Game.mover(self) -> Side {
  if @minutes % 2 == 0 { :you } else { :maureen }
}

pub fn Game.lane_of(self, side: Side) -> Lane {
  match side {
    :you => @your_lane
    :maureen => @maureens_lane
  }
}

// Returns none while the game goes on.
pub fn Game.outcome(self) -> Outcome? {
  spec is_anyone_out = @checkout.is_out(:you) or @checkout.is_out(:maureen)
  claim (result is not none) == (is_anyone_out or @minutes == closing_time)
  claim if result is some(outcome) {
    (outcome.ending == :out) == is_anyone_out and every side: Side {
      (outcome.winner == side)
        == if is_anyone_out {
          @checkout.is_out(side) and not @checkout.is_out(side.rival)
        } else {
          @checkout.items_left(side) < @checkout.items_left(side.rival)
        }
    }
  }

  match (@checkout.is_out(:you), @checkout.is_out(:maureen)) {
    (true, true) => Outcome { ending: :out, winner: none }
    (true, false) => Outcome { ending: :out, winner: :you }
    (false, true) => Outcome { ending: :out, winner: :maureen }
    (false, false) if @minutes < closing_time => none
    (false, false) => Outcome { ending: :closing, winner: @leader() }
  }
}

fn Game.leader(self) -> Side? {
  yours = @checkout.items_left(:you)
  hers = @checkout.items_left(:maureen)
  if yours < hers { :you } else if hers < yours { :maureen } else { none }
}

// Whether whoever has the turn may join this lane.
pub fn Game.allows(self, lane: Lane) -> Bool { lane != @lane_of(@mover()) and @outcome() is none }

// Whoever has the turn joins this lane, and then the others scan. Returns what the manager did, if
// one was called.
pub fn Game.play(edit self, lane: Lane) -> Transfer? {
  proved require @allows(lane)
  proved require @outcome() is none  // Whatever `allows` says, nobody moves after the end.
  spec mover = (old self).mover()
  spec before = old @checkout.queues

  // The mover changes lanes, the other player stays put, and the turn passes.
  claim @lane_of(mover) == lane and lane != (old self).lane_of(mover)
  claim @lane_of(mover.rival) == (old self).lane_of(mover.rival)
  claim @mover() == mover.rival and @minutes == old @minutes + 1

  // The manager comes just when the two meet. Then every lane without either of them scans.
  claim (result is not none) == (@your_lane == @maureens_lane)
  claim if result is some(transfer) { is_shortest_besides(before, lane, transfer.to) }
  claim every each_lane: Lane {
    waiting = if result is some(transfer) {
      after_manager(before, lane, transfer.to, each_lane)
    } else {
      before[each_lane][..]
    }

    if each_lane == @your_lane or each_lane == @maureens_lane {
      @checkout.queues[each_lane] == waiting
    } else {
      has_advanced(waiting, @checkout.queues[each_lane])
    }
  }

  // However the rest works out, a cursed lane never advances: the same shopper is at its
  // register, with the same items.
  claim every side: Side {
    @checkout.queues[@lane_of(side)].first() == before[@lane_of(side)].first()
  }

  // No move adds to a household's items.
  claim every side: Side {
    items_queued(@checkout.queues, side) <= items_queued(before, side)
  }

  match @mover() {
    :you => @your_lane = lane
    :maureen => @maureens_lane = lane
  }

  transfer: Transfer? = if @your_lane == @maureens_lane {
    @checkout.call_manager(lane)
  } else {
    none
  }

  @checkout.scan_all_but(@your_lane, @maureens_lane)
  @minutes += 1
  transfer
}

// The game as it would be after this move.
pub fn Game.after(self, lane: Lane) -> Game {
  proved require @allows(lane)

  var next = self
  _ = next.play(lane)
  next
}
