// What a hint has to say, and why it keeps its promise. None of this runs.
part of hint

// The game's end if you join this lane, and then choose as a retired Maureen would.
spec fn end_by(game: Game, level: Level, lane: Lane) -> Game? {
  stand_ins_end(try after_round(game, level, lane), level)
}

spec fn turns_to_win(game: Game, level: Level, tie_rule: TieRule, lane: Lane) -> Int? {
  end = try end_by(game, level, lane)
  if end.winner(tie_rule) == :you { turns_between(game, end) } else { none }
}

spec fn draws(game: Game, level: Level, tie_rule: TieRule, lane: Lane) -> Bool {
  end_by(game, level, lane) is some(end) and end.winner(tie_rule) is none
}

// Whether this is the hint to give, out of the first `lanes` lanes.
spec fn is_best_of(hint: Hint, game: Game, level: Level, tie_rule: TieRule, lanes: Int) -> Bool {
  match hint {
    :win(lane, turns) => lane < lanes
      and turns_to_win(game, level, tie_rule, lane) == turns
      and every other: Lane {
        if other < lanes and turns_to_win(game, level, tie_rule, other) is some(others) {
          (turns, lane) <= (others, other)
        }
      }
    :draw(lane) => lane < lanes and draws(game, level, tie_rule, lane) and every other: Lane {
      if other < lanes {
        turns_to_win(game, level, tie_rule, other) is none
          and (other >= lane or not draws(game, level, tie_rule, other))
      }
    }
    :nothing => every other: Lane {
      if other < lanes {
        turns_to_win(game, level, tie_rule, other) is none
          and not draws(game, level, tie_rule, other)
      }
    }
  }
}

pub spec fn is_right(hint: Hint, game: Game, level: Level, tie_rule: TieRule) -> Bool {
  is_best_of(hint, game, level, tie_rule, lane_count)
}

pub spec fn has_win_in_sight(game: Game, level: Level, tie_rule: TieRule) -> Bool {
  any lane: Lane { turns_to_win(game, level, tie_rule, lane) is not none }
}

pub spec fn is_last_win(last: LastWin, games: [Game], level: Level, tie_rule: TieRule) -> Bool {
  0 <= last.turn < games.size
    and last.minutes == games[last.turn].minutes
    and turns_to_win(games[last.turn], level, tie_rule, last.lane) is some(turns)
    and is_right(:win(last.lane, turns), games[last.turn], level, tie_rule)
    and every later in last.turn + 1..games.size {
      not has_win_in_sight(games[later], level, tie_rule)
    }
}

// From here, every hint names a lane, and following them wins within this many turns.
spec fn hints_win(game: Game, level: Level, tie_rule: TieRule, turns: Int) -> Bool {
  decreases turns

  if game.outcome() is not none { return turns >= 0 and game.winner(tie_rule) == :you }
  turns > 0 and every hint: Hint {
    if is_right(hint, game, level, tie_rule) {
      hint is :win(lane, _)
        and after_round(game, level, lane) is some(next)
        and hints_win(next, level, tie_rule, turns - 1)
    }
  }
}

// From here, every hint names a lane, and following them doesn't lose.
spec fn hints_hold(game: Game, level: Level, tie_rule: TieRule) -> Bool {
  decreases closing_time - game.minutes

  if game.outcome() is not none { return game.winner(tie_rule) != :maureen }
  every hint: Hint {
    if is_right(hint, game, level, tie_rule) {
      lane_named(hint) is some(lane)
        and after_round(game, level, lane) is some(next)
        and hints_hold(next, level, tie_rule)
    }
  }
}

spec fn lane_named(hint: Hint) -> Lane? {
  match hint {
    :win(lane, _) | :draw(lane) => lane
    :nothing => none
  }
}

// The stand-in's own choice is among the lanes that a hint pictures. So each hint is at least as
// good as the rest of the game that the one before it pictured.
proof fn stand_in_is_pictured(game: Game, level: Level) {
  require game.outcome() is none and stand_ins_end(game, level) is not none
  claim rehearsal.choice(game, Level.retired.planner) is some(lane)
    and end_by(game, level, lane) == stand_ins_end(game, level)
}

proof fn hints_match_a_win(game: Game, level: Level, tie_rule: TieRule, turns: Int) {
  require stand_ins_end(game, level) is some(end)
    and end.winner(tie_rule) == :you
    and turns_between(game, end) <= turns
  claim hints_win(game, level, tie_rule, turns)
  decreases closing_time - game.minutes

  if game.outcome() is not none { return }
  stand_in_is_pictured(game, level)
  prove every hint: Hint {
    if is_right(hint, game, level, tie_rule) {
      hint is :win(lane, _)
        and after_round(game, level, lane) is some(next)
        and hints_win(next, level, tie_rule, turns - 1)
    }
  } by {
    if is_right(hint, game, level, tie_rule)
        and hint is :win(lane, _)
        and after_round(game, level, lane) is some(next) {
      hints_match_a_win(next, level, tie_rule, turns - 1)
    }
  }
}

proof fn hints_match_a_draw(game: Game, level: Level, tie_rule: TieRule) {
  require stand_ins_end(game, level) is some(end) and end.winner(tie_rule) != :maureen
  claim hints_hold(game, level, tie_rule)
  decreases closing_time - game.minutes

  if game.outcome() is not none { return }
  prove every hint: Hint {
    if is_right(hint, game, level, tie_rule) {
      lane_named(hint) is some(lane)
        and after_round(game, level, lane) is some(next)
        and hints_hold(next, level, tie_rule)
    }
  } by {
    if is_right(hint, game, level, tie_rule)
        and lane_named(hint) is some(lane)
        and after_round(game, level, lane) is some(next) {
      hints_match_a_draw(next, level, tie_rule)
    }
  }
}

pub proof fn a_hint_keeps_its_promise(hint: Hint, game: Game, level: Level, tie_rule: TieRule) {
  require is_right(hint, game, level, tie_rule)
  claim if hint is :win(lane, turns) {
    after_round(game, level, lane) is some(next) and hints_win(next, level, tie_rule, turns - 1)
  }

  claim if hint is :draw(lane) {
    after_round(game, level, lane) is some(next) and hints_hold(next, level, tie_rule)
  }

  if hint is :win(lane, turns) and after_round(game, level, lane) is some(next) {
    hints_match_a_win(next, level, tie_rule, turns - 1)
  }

  if hint is :draw(lane) and after_round(game, level, lane) is some(next) {
    hints_match_a_draw(next, level, tie_rule)
  }
}

pub proof fn stand_ins_win_is_in_sight(game: Game, level: Level, tie_rule: TieRule) {
  require game.outcome() is none and stand_in_wins(game, level)
  claim has_win_in_sight(game, level, tie_rule)
}
