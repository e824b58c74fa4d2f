// The conversation with the player: a line comes in, and lines go out.
import random
import ./board
import ./checkout { Lane, lane_count, lane_number }
import ./command { UndoCount, is_typed_move, parse_command }
import ./deal
import ./game { Game, TieRule, is_move }
import ./hint { LastWin }
import ./narration { Setup }
import ./planner { Level }
import ./receipt
import ./rehearsal
import ./stoppages
import ./visit { Visit }

pub type Session {
  visit: Visit,
  level: Level,
  seed: u32,
  tie_rule: TieRule,
  winning_lanes: List<Lane>,
  lanes: List<Lane> = [],     // These are your moves that stand.
  earlier: List<Visit> = [],  // This is the visit as it was before each of them.
  moves_returned: Int = 0,
  hints_asked: Int = 0,
  has_quit: Bool = false,
}
  // Whenever the player is asked for a move, it's their turn and not Maureen's.
  claim @visit.game.mover() == :you or @visit.game.outcome() is not none
  claim every it in @earlier { it.game.mover() == :you and it.game.outcome() is none }

  // However you got here, the game and its story are what the moves that stand make of the deal.
  claim replayed(first_of(@earlier, @visit), @level, @lanes) == @visit
  claim @earlier.size == @lanes.size and every turn in 0..@lanes.size {
    replayed(first_of(@earlier, @visit), @level, @lanes[..turn]) == @earlier[turn]
  }

  // The hints' stand-in wins the deal, so there's always a win to go back to.
  claim rehearsal.stand_in_wins(first_of(@earlier, @visit).game, @level)

  // The deal stays the same, and so do the level and the rule for ties that you chose.
  claim every method {
    @level == old @level
      and @tie_rule == old @tie_rule
      and first_of(@earlier, @visit) == first_of(old @earlier, old @visit)
  }

spec fn first_of(earlier: [Visit], now: Visit) -> Visit { earlier.first() else now }

// The visit if you had typed just these lanes, or none if one of them would have been refused.
spec fn replayed(start: Visit, level: Level, lanes: [Lane]) -> Visit? {
  last = lanes.last() else return start
  after_typing(try replayed(start, level, lanes[..lanes.size - 1]), level, last)
}

// Only the claims use this, since they can't call a function that edits its argument.
fn after_typing(visit: Visit, level: Level, lane: Lane) -> Visit? {
  if visit.game.mover() != :you or not visit.game.allows(lane) { return none }
  var next = copy visit
  _ = play_round(edit next, lane, level)
  next
}

pub fn Session.new(level: Level, seed: u32, tie_rule: TieRule = :no_tiebreak) -> Session {
  claim terminates
  claim if succeeds {
    result.level == level and result.seed == seed and result.visit.game.minutes == 0
  }

  claim if succeeds { result.tie_rule == tie_rule and result.lanes.is_empty() }
  claim if succeeds {
    deal.is_fresh(result.visit.game.checkout)
      and rehearsal.lanes_win(result.visit.game, level, result.winning_lanes)
  }

  var rng = random.new(seed)
  dealt = deal.find(edit rng, level)
  Session {
    visit: Visit(dealt.game, stoppages.schedule(edit rng)),
    level,
    seed,
    tie_rule,
    winning_lanes: dealt.winning_lanes,
  }
}

// Moves count from 1 here.
pub data BadMove { number: Int, problem: MoveProblem }

pub table MoveProblem | message: LogLine {
  not_a_lane          | "isn't a lane from 1 to 5"
  same_lane           | "is the lane that you're already in"
  after_the_end       | "comes after the end of the game"
}

// Plays moves such as "212", as if each had been typed on a line of its own.
pub fn Session.carry_on(edit self, moves: Str) {
  proved require @lanes.is_empty()
  claim @lanes.size <= moves.size and every at, lane in @lanes { is_digit_for(moves[at], lane) }
  claim @moves_returned == old @moves_returned and @hints_asked == old @hints_asked

  // It only stops early at a move that can't be made, and that's the one that it names.
  claim succeeds == (@lanes.size == moves.size)
  claim if fails BadMove(bad) {
    bad.number == @lanes.size + 1 and not any lane: Lane {
      is_digit_for(moves[@lanes.size], lane) and @visit.game.allows(lane)
    }
  }

  for at, digit in moves.bytes {
    invariant @lanes.size == at and every done, lane in @lanes { is_digit_for(moves[done], lane) }

    number = at + 1
    if digit is not '1'..='5' { fail BadMove { number, problem: :not_a_lane } }
    lane = Int(digit - '1')
    if @visit.game.outcome() is not none { fail BadMove { number, problem: :after_the_end } }
    if not @visit.game.allows(lane) { fail BadMove { number, problem: :same_lane } }
    _ = @join(lane)
  }
}

spec fn is_digit_for(digit: u8, lane: Lane) -> Bool { digit == "12345"[lane] }

pub fn Session.is_over(self) -> Bool { @has_quit or @visit.game.outcome() is not none }

pub fn Session.opening(self) -> List<Text> {
  claim ends_with_board(result, @visit.game, @tie_rule)

  @with_board(narration.welcome(@setup(), has_moved: not @lanes.is_empty()))
}

pub fn Session.prompt(self) -> Text { narration.prompt(@visit.game) }

pub fn Session.respond(edit self, line: Str) -> List<Text> {
  proved require not @is_over()
  claim terminates
  spec before = old @visit.game

  // Any lane but your own is accepted. The game then changes by your move and Maureen's reply, and
  // the answer ends with the board as they left it.
  claim every lane: Lane {
    if is_typed_move(line, lane) and lane != before.lane_of(:you) {
      is_round(before, lane, @level, @visit.game)
        and ends_with_board(result, @visit.game, @tie_rule)
        and @lanes == old @lanes + [lane]
    }
  }

  // An undo takes back just the moves that it asks for, if you've made that many.
  spec undone = if parse_command(line) is some(:undo(count)) and count <= old @lanes.size {
    count
  } else {
    0
  }

  claim if undone > 0 {
    @lanes == (old @lanes)[..old @lanes.size - undone]
      and ends_with_board(result, @visit.game, @tie_rule)
  }

  // Any other line leaves the game and its story as they were.
  claim if not any lane: Lane { is_typed_move(line, lane) and lane != before.lane_of(:you) } {
    undone > 0 or (@visit == old @visit and @lanes == old @lanes)
  }

  claim @moves_returned == old @moves_returned + undone
  claim @hints_asked == old @hints_asked + if parse_command(line) == :hint { 1 } else { 0 }
  claim @seed == old @seed and @winning_lanes == old @winning_lanes
  claim if parse_command(line) == :board { result == board.render(before, @tie_rule) }
  claim if parse_command(line) == :hint { starts_with_hint(result, before, @level, @tie_rule) }
  claim if parse_command(line) == :hint { wins_or_warns(result, before, @level, @tie_rule) }
  claim @has_quit == (parse_command(line) == :quit)

  command = parse_command(line) else return narration.not_a_command()
  match command {
    :join(lane) | :preview(lane) if not @visit.game.allows(lane) => [narration.already_in(lane)]
    :join(lane) => @join(lane)
    :preview(lane) => narration.preview(@visit.game, @tie_rule, lane)
    :undo(count) => @undo(count)
    :hint => {
      @hints_asked += 1
      @advice()
    }
    :board => board.render(@visit.game, @tie_rule)
    :spoiler => [narration.spoiler(@winning_lanes)]
    :help => narration.help(@tie_rule)
    :quit => {
      @has_quit = true
      []
    }
  }
}

fn Session.join(edit self, lane: Lane) -> List<Text> {
  proved require @visit.game.allows(lane)
  claim is_round(old @visit.game, lane, @level, @visit.game)
    and ends_with_board(result, @visit.game, @tie_rule)
  claim @lanes == old @lanes + [lane]

  @lanes.push(lane)
  @earlier.push(@visit)
  announcements = play_round(edit @visit, lane, @level)
  @with_board(announcements)
}

fn Session.undo(edit self, count: UndoCount) -> List<Text> {
  claim if count <= old @lanes.size {
    @lanes == (old @lanes)[..old @lanes.size - count]
      and @moves_returned == old @moves_returned + count
      and ends_with_board(result, @visit.game, @tie_rule)
  } else {
    self == old self
  }

  if count > @lanes.size { return ["You can't take back more moves than you've made."] }

  standing = @lanes.size - count
  @visit = @earlier[standing]
  @lanes.truncate(standing)
  @earlier.truncate(standing)
  @moves_returned += count
  @with_board([narration.describe_undo(@visit.game.minutes)])
}

fn Session.advice(self) -> List<Text> {
  proved require @visit.game.outcome() is none
  claim starts_with_hint(result, @visit.game, @level, @tie_rule)
  claim wins_or_warns(result, @visit.game, @level, @tie_rule)

  found = hint.find(@visit.game, @level, @tie_rule)
  var lines: List<Text> = [narration.describe_hint(found)]
  if found is not :win(_, _) {
    lines += narration.go_back_or_play_on(@last_win(), @lanes.size)
  }

  lines
}

fn Session.last_win(self) -> LastWin {
  proved require @visit.game.winner(@tie_rule) != :you
  proved require not hint.has_win_in_sight(@visit.game, @level, @tie_rule)
  claim hint.is_last_win(result, @earlier.map(it => it.game), @level, @tie_rule)

  games = @earlier.map(it => it.game)
  proof hint.stand_ins_win_is_in_sight(first_of(@earlier, @visit).game, @level, @tie_rule)

  // So the panic can't happen.
  prove games.size > 0 and hint.has_win_in_sight(games[0], @level, @tie_rule)
  hint.last_win(games, @level, @tie_rule) else panic("a deal starts with a win in sight")
}

// Your move, and then the one that Maureen chooses unless yours ended the game, and nothing else.
// It goes just as it does in a rehearsal, so the spoiler and the hints hold in the real game.
spec fn is_round(before: Game, lane: Lane, level: Level, after: Game) -> Bool {
  opaque
  if before.mover() != :you or not before.allows(lane) { return false }
  between = before.after(lane)
  rehearsal.after_round(before, level, lane) == after
    and is_move(before, lane, between)
    and if between.outcome() is none {
      is_move(between, level.planner.choose(between), after)
    } else {
      after == between
    }
}

spec fn starts_with_hint(lines: [Text], game: Game, level: Level, tie_rule: TieRule) -> Bool {
  opaque
  lines.first() == narration.describe_hint(hint.find(game, level, tie_rule))
}

// A hint either shows a win and says no more, or ends by admitting that it may have missed one. So
// whatever else it advises, it never has you give up on its word alone.
spec fn wins_or_warns(lines: [Text], game: Game, level: Level, tie_rule: TieRule) -> Bool {
  opaque
  if hint.has_win_in_sight(game, level, tie_rule) {
    lines.size == 1
  } else {
    lines.last() == "Or play on, since a hint can miss a win."
  }
}

spec fn ends_with_board(lines: [Text], game: Game, tie_rule: TieRule) -> Bool {
  drawn = board.render(game, tie_rule)
  lines.size >= drawn.size and lines[lines.size - drawn.size..] == drawn
}

// Plays your move, and then Maureen's unless yours ends the game. Returns their announcements.
fn play_round(edit visit: Visit, lane: Lane, level: Level) -> List<Text> {
  proved require visit.game.allows(lane) and visit.game.mover() == :you
  claim is_round(old visit.game, lane, level, visit.game)

  var lines = narration.describe_turn(visit.play(lane))

  // Without this step, the proof of the round needs a long search.
  spec between = visit.game
  prove between == (old visit.game).after(lane) and is_move(old visit.game, lane, between)
  if visit.game.outcome() is none {
    lines += narration.describe_turn(visit.play(level.planner.choose(visit.game)))
  }

  lines
}

pub fn Session.farewell(self) -> List<Text> {
  claim result.first() == narration.verdict(@visit.game, @tie_rule)

  var lines: List<Text> = [narration.verdict(@visit.game, @tie_rule), ""]
  lines += receipt.print(@visit, @moves_returned, @hints_asked)
  if @visit.game.winner(@tie_rule) == :you { return lines }

  lines += ["", narration.how_to_try_again(@setup())]
  if @visit.game.outcome() is not none {
    lines += narration.how_to_go_back(@setup(), @lanes, @last_win())
  } else if not @lanes.is_empty() {
    lines.push(narration.how_to_carry_on(@setup(), @lanes))
  }

  lines
}

fn Session.setup(self) -> Setup { Setup { level: @level, seed: @seed, tie_rule: @tie_rule } }

fn Session.with_board(self, take lines: List<Text>) -> List<Text> {
  claim ends_with_board(result, @visit.game, @tie_rule)

  lines.push("")
  lines + board.render(@visit.game, @tie_rule)
}
