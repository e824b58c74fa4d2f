// Advises the player, by picturing the rest of the game after each lane that they may join. The
// stand-in only looks so far ahead, and ignores managers caused, so a hint can miss a win.
part promise

import ./checkout { Lane, lane_count }
import ./game { Game, Minutes, TieRule, closing_time }
import ./planner { Level }
import ./rehearsal { after_round, play_out, stand_in, stand_in_wins, stand_ins_end, turns_between }

// A win's turns count this one.
pub type Hint = win(lane: Lane, turns: Int) | draw(lane: Lane) | nothing

// What comes of joining this lane, if the stand-in then takes over from you.
fn prospect(game: Game, level: Level, tie_rule: TieRule, lane: Lane) -> Hint {
  claim match result {
    :win(named, turns) => named == lane and turns_to_win(game, level, tie_rule, lane) == turns
    :draw(named) => named == lane and draws(game, level, tie_rule, lane)
    :nothing =>
      turns_to_win(game, level, tie_rule, lane) is none and not draws(game, level, tie_rule, lane)
  }

  next = after_round(game, level, lane) else return :nothing
  rest = play_out(next, stand_in, level)
  match rest.end.winner(tie_rule) {
    some(:you) => :win(lane, 1 + rest.lanes.size)
    some(:maureen) => :nothing
    none => :draw(lane)
  }
}

fn Hint.beats(self, other: Hint) -> Bool {
  match (self, other) {
    (:win(_, turns), :win(_, other_turns)) => turns < other_turns
    (:win(_, _), _) | (:draw(_), :nothing) => true
    else => false
  }
}

// Returns the quickest win, or else a draw. A tie goes to the lowest lane.
pub fn find(game: Game, level: Level, tie_rule: TieRule) -> Hint {
  claim is_right(result, game, level, tie_rule)

  var best = Hint.nothing
  for lane in 0..lane_count {
    // The proof finds this by itself, but it's the reason why the result is right.
    invariant is_best_of(best, game, level, tie_rule, lane)

    candidate = prospect(game, level, tie_rule, lane)
    if candidate.beats(best) { best = candidate }
  }

  best
}

// `turn` is a position in the list that was searched, and `minutes` is that game's time.
pub data LastWin { turn: Int, minutes: Minutes, lane: Lane }

// Returns the last of these games in which a hint promises a win, and the lane that it names.
pub fn last_win(games: [Game], level: Level, tie_rule: TieRule) -> LastWin? {
  claim (result is none) == every game in games { not has_win_in_sight(game, level, tie_rule) }
  claim if result is some(last) { is_last_win(last, games, level, tie_rule) }

  for turn, game in reverse games {
    if find(game, level, tie_rule) is :win(lane, _) {
      return LastWin { turn, minutes: game.minutes, lane }
    }
  }

  none
}
