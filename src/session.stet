// The conversation with the player: a line comes in, and lines go out. This decides what to do and
// what to say. The words themselves are in narration.stet.
part answers

import random
import ./board
import ./checkout { Lane }
import ./command { UndoCount, is_typed_move, parse_command }
import ./deal
import ./game { Game, TieRule }
import ./hint { LastWin }
import ./history { BadMove, History, are_first_moves, is_next_move_bad, is_round }
import ./narration { Setup }
import ./planner { Level }
import ./receipt
import ./rehearsal
import ./stoppages
import ./visit { Visit }

pub type Session {
  history: History,
  seed: u32,
  tie_rule: TieRule,
  winning_lanes: List<Lane>,
  moves_returned: Int = 0,
  hints_asked: Int = 0,
  has_quit: Bool = false,
}
  // The deal stays the same, and so do the level and the rule for ties that you chose.
  claim every method {
    @history.start() == (old @history).start()
      and @history.level == old @history.level
      and @tie_rule == old @tie_rule
  }

pub fn Session.new(level: Level, seed: u32, tie_rule: TieRule = :no_tiebreak) -> Session {
  claim terminates
  claim if succeeds {
    result.history.level == level and result.seed == seed and result.game().minutes == 0
  }

  claim if succeeds {
    result.tie_rule == tie_rule and result.history.lanes.is_empty()
  }

  claim if succeeds {
    deal.is_fresh(result.game().checkout)
      and rehearsal.lanes_win(result.game(), level, result.winning_lanes)
  }

  var rng = random.new(seed)
  dealt = deal.find(edit rng, level)
  Session {
    history: History(Visit(dealt.game, stoppages.schedule(edit rng)), level),
    seed,
    tie_rule,
    winning_lanes: dealt.winning_lanes,
  }
}

// Starts with the lanes from --moves already joined.
pub fn Session.carry_on(edit self, moves: Str) {
  proved require @history.lanes.is_empty()
  claim are_first_moves(@history.lanes, moves)
  claim succeeds == (@history.lanes.size == moves.size)
  claim if fails BadMove(bad) { is_next_move_bad(@history, moves, bad.number) }
  claim @moves_returned == old @moves_returned and @hints_asked == old @hints_asked

  @history.carry_on(moves)
}

fn Session.game(self) -> read Game { @history.visit.game }

pub fn Session.is_over(self) -> Bool { @has_quit or @game().outcome() is not none }

pub fn Session.opening(self) -> List<Text> {
  claim ends_with_board(result, @game(), @tie_rule)

  @with_board(narration.welcome(@setup(), has_moved: not @history.lanes.is_empty()))
}

pub fn Session.prompt(self) -> Text { narration.prompt(@game()) }

pub fn Session.respond(edit self, line: Str) -> List<Text> {
  proved require not @is_over()
  claim terminates
  spec before = (old self).game()

  // Any lane but your own is accepted. The game then changes by your move and Maureen's reply, and
  // the answer ends with the board as they left it.
  claim every lane: Lane {
    if is_typed_move(line, lane) and lane != before.lane_of(:you) {
      is_round(before, lane, @history.level, @game())
        and ends_with_board(result, @game(), @tie_rule)
        and @history.lanes == old @history.lanes + [lane]
    }
  }

  // An undo takes back just the moves that it asks for, if you've made that many.
  spec undone = if parse_command(line) is some(:undo(count)) and count <= old @history.lanes.size {
    count
  } else {
    0
  }

  claim if undone > 0 {
    @history.lanes == (old @history.lanes)[..old @history.lanes.size - undone]
      and ends_with_board(result, @game(), @tie_rule)
  }

  // Any other line leaves the game and its story as they were.
  claim if not any lane: Lane { is_typed_move(line, lane) and lane != before.lane_of(:you) } {
    undone > 0 or (@history.visit == old @history.visit and @history.lanes == old @history.lanes)
  }

  claim @moves_returned == old @moves_returned + undone
  claim @hints_asked == old @hints_asked + if parse_command(line) == :hint { 1 } else { 0 }
  claim @seed == old @seed and @winning_lanes == old @winning_lanes
  claim if parse_command(line) == :board { result == board.render(before, @tie_rule) }
  claim if parse_command(line) == :hint {
    starts_with_hint(result, before, @history.level, @tie_rule)
  }

  claim if parse_command(line) == :hint { wins_or_warns(result, before, @history.level, @tie_rule) }
  claim @has_quit == (parse_command(line) == :quit)

  command = parse_command(line) else return narration.not_a_command()
  match command {
    :join(lane) | :preview(lane) if not @game().allows(lane) => [narration.already_in(lane)]
    :join(lane) => @join(lane)
    :preview(lane) => narration.preview(@game(), @tie_rule, lane)
    :undo(count) => @undo(count)
    :hint => {
      @hints_asked += 1
      @advice()
    }
    :board => board.render(@game(), @tie_rule)
    :spoiler => [narration.spoiler(@winning_lanes)]
    :help => narration.help(@tie_rule)
    :quit => {
      @has_quit = true
      []
    }
  }
}

fn Session.join(edit self, lane: Lane) -> List<Text> {
  proved require @game().allows(lane)

  turns = @history.join(lane)
  @with_board(turns.flat_map(turn => narration.describe_turn(turn)))
}

fn Session.undo(edit self, count: UndoCount) -> List<Text> {
  claim if count > old @history.lanes.size { self == old self }

  if count > @history.lanes.size { return [narration.too_few_moves] }

  @history.undo(count)
  @moves_returned += count
  @with_board([narration.describe_undo(@game().minutes)])
}

fn Session.advice(self) -> List<Text> {
  proved require @game().outcome() is none
  claim starts_with_hint(result, @game(), @history.level, @tie_rule)
  claim wins_or_warns(result, @game(), @history.level, @tie_rule)

  found = hint.find(@game(), @history.level, @tie_rule)
  var lines: List<Text> = [narration.describe_hint(found)]
  if found is not :win(_, _) {
    lines += narration.go_back_or_play_on(@last_win(), @history.lanes.size)
  }

  lines
}

// The latest earlier turn at which a hint would have promised a win.
fn Session.last_win(self) -> LastWin {
  proved require @game().winner(@tie_rule) != :you
  proved require not hint.has_win_in_sight(@game(), @history.level, @tie_rule)
  claim hint.is_last_win(result, @history.earlier_games(), @history.level, @tie_rule)

  games = @history.earlier_games()
  proof hint.stand_ins_win_is_in_sight(@history.start().game, @history.level, @tie_rule)

  // So the panic can't happen.
  prove games.size > 0 and hint.has_win_in_sight(games[0], @history.level, @tie_rule)
  hint.last_win(games, @history.level, @tie_rule) else panic("a deal starts with a win in sight")
}

pub fn Session.farewell(self) -> List<Text> {
  claim result.first() == narration.verdict(@game(), @tie_rule)

  var lines: List<Text> = [narration.verdict(@game(), @tie_rule), ""]
  lines += receipt.print(@history.visit, @moves_returned, @hints_asked)
  if @game().winner(@tie_rule) == :you { return lines }

  lines += ["", narration.how_to_try_again(@setup())]
  if @game().outcome() is not none {
    lines += narration.how_to_go_back(@setup(), @history.lanes, @last_win())
  } else if not @history.lanes.is_empty() {
    lines.push(narration.how_to_carry_on(@setup(), @history.lanes))
  }

  lines
}

fn Session.setup(self) -> Setup {
  Setup { level: @history.level, seed: @seed, tie_rule: @tie_rule }
}

fn Session.with_board(self, take lines: List<Text>) -> List<Text> {
  claim ends_with_board(result, @game(), @tie_rule)

  lines.push("")
  lines + board.render(@game(), @tie_rule)
}
