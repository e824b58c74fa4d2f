// The rules of a turn, and of the end. Both players move through `Game.play`, and nothing else
// changes a game.
import ./checkout { Checkout, Lane, Transfer, lane_count }
import ./checkout { after_manager, back_half, has_advanced, is_shortest_besides, items_queued }
import ./relatives { Side }

// Each move takes a minute, so this is 15 turns each.
pub const closing_time = 30

pub type Minutes = Int where 0 <= it <= closing_time

pub type Game {
  pub readonly checkout: Checkout,
  your_lane: Lane,
  maureens_lane: Lane,
  pub readonly minutes: Minutes,
  your_managers: Int = 0,
  maureens_managers: Int = 0,
}
  // A move causes one manager at most.
  claim 0 <= @your_managers <= @minutes and 0 <= @maureens_managers <= @minutes

pub type Ending = out | closing

// How the race ended, which is all that Maureen cares about. The leader was first out, or had fewer
// items left at closing. A tie has none, though `Game.winner` may still give someone the game.
pub data Outcome { ending: Ending, leader: Side? }

// What comes of a tie. It has no say in how the game is played, so a game doesn't hold one.
pub type TieRule = no_tiebreak | fewer_managers

pub fn Game.new(take checkout: Checkout) -> Game {
  claim result.checkout == old checkout and result.minutes == 0
  claim result.mover() == :you and result.lane_of(:you) == 0 and result.lane_of(:maureen) == 4
  claim every side: Side { result.managers_caused(side) == 0 }

  Game { checkout, your_lane: 0, maureens_lane: lane_count - 1, minutes: 0 }
}

pub fn Game.mover(self) -> Side {
  if @minutes % 2 == 0 { :you } else { :maureen }
}

pub fn Game.lane_of(self, side: Side) -> Lane {
  match side {
    :you => @your_lane
    :maureen => @maureens_lane
  }
}

// How many times this player has joined the other's lane.
pub fn Game.managers_caused(self, side: Side) -> Int {
  match side {
    :you => @your_managers
    :maureen => @maureens_managers
  }
}

// Returns none while the game goes on.
pub fn Game.outcome(self) -> Outcome? {
  spec is_anyone_out = @checkout.is_out(:you) or @checkout.is_out(:maureen)
  claim (result is not none) == (is_anyone_out or @minutes == closing_time)
  claim if result is some(outcome) {
    (outcome.ending == :out) == is_anyone_out and every side: Side {
      (outcome.leader == side)
        == if is_anyone_out {
          @checkout.is_out(side) and not @checkout.is_out(side.rival)
        } else {
          @checkout.items_left(side) < @checkout.items_left(side.rival)
        }
    }
  }

  match (@checkout.is_out(:you), @checkout.is_out(:maureen)) {
    (true, true) => Outcome { ending: :out, leader: none }
    (true, false) => Outcome { ending: :out, leader: :you }
    (false, true) => Outcome { ending: :out, leader: :maureen }
    (false, false) if @minutes < closing_time => none
    (false, false) => Outcome { ending: :closing, leader: @leader() }
  }
}

fn Game.leader(self) -> Side? {
  side_with_fewer(@checkout.items_left(:you), @checkout.items_left(:maureen))
}

fn side_with_fewer(yours: Int, hers: Int) -> Side? {
  if yours < hers { :you } else if hers < yours { :maureen } else { none }
}

// Who has won, once any tie is settled. Returns none for a draw, and while the game goes on.
pub fn Game.winner(self, tie_rule: TieRule) -> Side? {
  spec is_tie = @outcome() is some(ended) and ended.leader is none

  // A tiebreak never takes a win away, and never decides a game that isn't over.
  claim if not is_tie or tie_rule == :no_tiebreak { result == @outcome()?.leader }
  claim if is_tie and tie_rule == :fewer_managers {
    every side: Side {
      (result == side) == (@managers_caused(side) < @managers_caused(side.rival))
    }
  }

  outcome = try @outcome()
  if outcome.leader is not none or tie_rule == :no_tiebreak { return outcome.leader }
  side_with_fewer(@your_managers, @maureens_managers)
}

// Whether whoever has the turn may join this lane.
pub fn Game.allows(self, lane: Lane) -> Bool {
  claim result == (@outcome() is none and @lane_of(@mover()) != lane)

  lane != @lane_of(@mover()) and @outcome() is none
}

// The rules of one move, by either player. Every function that makes a move claims this.
pub spec fn is_move(before: Game, lane: Lane, after: Game) -> Bool {
  opaque
  before.outcome() is none
    and changes_lanes(before, lane, after)
    and counts_managers(before, lane, after)
    and if after.your_lane == after.maureens_lane {
      any to: Lane {
        is_shortest_besides(before.checkout.queues, lane, to) and scans(before, lane, to, after)
      }
    } else {
      scans(before, lane, none, after)
    }
}

// The mover changes lanes, the other player stays put, and the turn passes.
spec fn changes_lanes(before: Game, lane: Lane, after: Game) -> Bool {
  mover = before.mover()
  after.lane_of(mover) == lane
    and before.lane_of(mover) != lane
    and after.lane_of(mover.rival) == before.lane_of(mover.rival)
    and after.mover() == mover.rival
    and after.minutes == before.minutes + 1
}

// The mover causes a manager by joining the other's lane, whatever is in it. Nobody else does.
spec fn counts_managers(before: Game, lane: Lane, after: Game) -> Bool {
  every side: Side {
    has_joined = side == before.mover() and lane == before.lane_of(side.rival)
    after.managers_caused(side) == before.managers_caused(side) + if has_joined { 1 } else { 0 }
  }
}

// Every lane without either player scans, once any manager has sent people to `sent_to`.
spec fn scans(before: Game, joined: Lane, sent_to: Lane?, after: Game) -> Bool {
  every lane: Lane {
    waiting = if sent_to is some(to) {
      after_manager(before.checkout.queues, joined, to, lane)
    } else {
      before.checkout.queues[lane][..]
    }

    if lane == after.your_lane or lane == after.maureens_lane {
      after.checkout.queues[lane] == waiting
    } else {
      has_advanced(waiting, after.checkout.queues[lane])
    }
  }
}

// Whoever has the turn joins this lane, and then the others scan. Returns what the manager did, if
// one was called.
pub fn Game.play(edit self, lane: Lane) -> Transfer? {
  proved require @allows(lane)
  proved require @outcome() is none  // Whatever `allows` says, nobody moves after the end.
  spec before = old @checkout.queues

  claim changes_lanes(old self, lane, self)
  claim counts_managers(old self, lane, self)

  // The manager comes just when the two meet. Then every lane without either of them scans.
  claim (result is not none) == (@your_lane == @maureens_lane)
  claim if result is some(transfer) { is_shortest_besides(before, lane, transfer.to) }
  claim if result is some(transfer) {
    transfer.relatives == back_half(before[lane]).reversed().map(it => it.relative)
  }

  claim scans(old self, lane, result?.to, self)
  claim is_move(old self, lane, self)

  // However the rest works out, a cursed lane never advances: the same shopper is at its
  // register, with the same items.
  claim every side: Side {
    @checkout.queues[@lane_of(side)].first() == before[@lane_of(side)].first()
  }

  // No move adds to a household's items.
  claim every side: Side {
    items_queued(@checkout.queues, side) <= items_queued(before, side)
  }

  match @mover() {
    :you => @your_lane = lane
    :maureen => @maureens_lane = lane
  }

  transfer: Transfer? = if @your_lane == @maureens_lane {
    match @mover() {
      :you => @your_managers += 1
      :maureen => @maureens_managers += 1
    }

    @checkout.call_manager(lane)
  } else {
    none
  }

  @checkout.scan_all_but(@your_lane, @maureens_lane)
  @minutes += 1
  transfer
}

// The game as it would be after this move.
pub fn Game.after(self, lane: Lane) -> Game {
  proved require @allows(lane)
  claim is_move(self, lane, result)

  var next = copy self
  _ = next.play(lane)
  next
}

// The rules leave nothing open, so a move that's only imagined comes out as the real one does.
pub proof fn a_move_has_one_result(before: Game, lane: Lane, one: Game, other: Game) {
  require is_move(before, lane, one), is_move(before, lane, other)
  claim one.minutes == other.minutes
  claim every side: Side { one.lane_of(side) == other.lane_of(side) }
  claim every side: Side { one.managers_caused(side) == other.managers_caused(side) }
  claim every each_lane: Lane {
    one.checkout.queues[each_lane] == other.checkout.queues[each_lane]
  }
}
