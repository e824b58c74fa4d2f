// The moves that stand, and the way back through them.
part replay

import ./checkout { Lane }
import ./game { Game, is_move }
import ./planner { Level }
import ./rehearsal
import ./visit { Turn, Visit }

pub type History {
  pub readonly visit: Visit,
  pub readonly level: Level,
  pub readonly lanes: List<Lane> = [],  // These are your moves that stand.
  earlier: List<Visit> = [],            // This is the visit as it was before each of them.
}
  // Whenever the player is asked for a move, it's their turn and not Maureen's.
  claim @visit.game.mover() == :you or @visit.game.outcome() is not none
  claim every it in @earlier { it.game.mover() == :you and it.game.outcome() is none }

  // However you got here, the game and its story are what the moves that stand make of the deal.
  claim replayed(first_of(@earlier, @visit), @level, @lanes) == @visit
  claim @earlier.size == @lanes.size and every turn in 0..@lanes.size {
    replayed(first_of(@earlier, @visit), @level, @lanes[..turn]) == @earlier[turn]
  }

  // The stand-in wins the deal, so there's always a win to go back to.
  claim rehearsal.stand_in_wins(first_of(@earlier, @visit).game, @level)

  claim every method { @start() == (old self).start() and @level == old @level }

pub fn History.new(take dealt: Visit, level: Level) -> History {
  proved require dealt.game.mover() == :you and rehearsal.stand_in_wins(dealt.game, level)
  claim result.visit == old dealt and result.level == level and result.lanes.is_empty()

  History { visit: dealt, level }
}

// Plays a round, and returns its turns.
pub fn History.join(edit self, lane: Lane) -> List<Turn> {
  proved require @visit.game.allows(lane)
  claim is_round(old @visit.game, lane, @level, @visit.game)
  claim @lanes == old @lanes + [lane]

  @lanes.push(lane)
  @earlier.push(@visit)
  play_round(edit @visit, lane, @level)
}

// Plays your move, and then Maureen's unless yours ends the game. Returns the turns taken.
fn play_round(edit visit: Visit, lane: Lane, level: Level) -> List<Turn> {
  proved require visit.game.allows(lane) and visit.game.mover() == :you
  claim is_round(old visit.game, lane, level, visit.game)

  var turns: List<Turn> = [visit.play(lane)]

  // Without this step, the proof of the round needs a long search.
  spec between = visit.game
  prove between == (old visit.game).after(lane) and is_move(old visit.game, lane, between)
  if visit.game.outcome() is none { turns.push(visit.play(level.planner.choose(visit.game))) }

  turns
}

// Takes back this many of your moves, with Maureen's replies.
pub fn History.undo(edit self, count: Int) {
  proved require 1 <= count <= @lanes.size
  claim @lanes == (old @lanes)[..old @lanes.size - count]

  standing = @lanes.size - count
  @visit = @earlier[standing]
  @lanes.truncate(standing)
  @earlier.truncate(standing)
}

// Moves count from 1 here.
pub data BadMove { number: Int, problem: MoveProblem }

pub table MoveProblem | message: LogLine {
  not_a_lane          | "isn't a lane from 1 to 5"
  same_lane           | "is the lane that you're already in"
  after_the_end       | "comes after the end of the game"
}

// Plays moves such as "212", as if each had been typed on a line of its own.
pub fn History.carry_on(edit self, moves: Str) {
  proved require @lanes.is_empty()
  claim are_first_moves(@lanes, moves)

  // It only stops early at a move that can't be made, and that's the one that it names.
  claim succeeds == (@lanes.size == moves.size)
  claim if fails BadMove(bad) { is_next_move_bad(self, moves, bad.number) }

  for at, digit in moves.bytes {
    invariant @lanes.size == at and are_first_moves(@lanes, moves)

    number = at + 1
    if digit is not '1'..='5' { fail BadMove { number, problem: :not_a_lane } }
    lane = Int(digit - '1')
    if @visit.game.outcome() is not none { fail BadMove { number, problem: :after_the_end } }
    if not @visit.game.allows(lane) { fail BadMove { number, problem: :same_lane } }
    _ = @join(lane)
  }
}

// The game as it was before each of the moves that stand.
pub fn History.earlier_games(self) -> List<Game> { @earlier.map(it => it.game) }
