// What the claims ask of a history. None of this runs.
part of history

// Your move, and then the one that Maureen chooses unless yours ended the game, and nothing else.
// It goes just as it does in a rehearsal, so the spoiler and the hints hold in the real game.
pub spec fn is_round(before: Game, lane: Lane, level: Level, after: Game) -> Bool {
  opaque
  if before.mover() != :you or not before.allows(lane) { return false }
  between = before.after(lane)
  rehearsal.after_round(before, level, lane) == after
    and is_move(before, lane, between)
    and if between.outcome() is none {
      is_move(between, level.planner.choose(between), after)
    } else {
      after == between
    }
}

// The visit as it was dealt.
pub spec fn History.start(self) -> Visit { first_of(@earlier, @visit) }

spec fn first_of(earlier: [Visit], now: Visit) -> Visit { earlier.first() else now }

// The visit if you had typed just these lanes, or none if one of them would have been refused.
spec fn replayed(start: Visit, level: Level, lanes: [Lane]) -> Visit? {
  last = lanes.last() else return start
  after_typing(try replayed(start, level, lanes[..lanes.size - 1]), level, last)
}

// Only the claims use this, since they can't call a function that edits its argument.
fn after_typing(visit: Visit, level: Level, lane: Lane) -> Visit? {
  if visit.game.mover() != :you or not visit.game.allows(lane) { return none }
  var next = copy visit
  _ = play_round(edit next, lane, level)
  next
}

spec fn is_digit_for(digit: u8, lane: Lane) -> Bool { digit == "12345"[lane] }

// Moves such as "212" begin with these lanes.
pub spec fn are_first_moves(lanes: [Lane], moves: Str) -> Bool {
  lanes.size <= moves.size and every at, lane in lanes { is_digit_for(moves[at], lane) }
}

// The first of the moves that hasn't been played has this number, and can't be played.
pub spec fn is_next_move_bad(played: History, moves: Str, number: Int) -> Bool {
  at = played.lanes.size
  number == at + 1 and at < moves.size and not any lane: Lane {
    is_digit_for(moves[at], lane) and played.visit.game.allows(lane)
  }
}
