import ./game { Outcome, closing_time }
import ./positions { game_of, stalled_game }
import ./stoppages { Stoppage }
import ./visit { Visit }

test "a turn says who moved, why the lane stopped, who was sent where, and who got out" {
  var visit =
    Visit(game_of("| | godson 1 | | uncle 5, dad 5, twin 3, mom 1", []), copy Stoppage.all[..])
  expect describe_turn(visit.play(4)).join("\n") == """
    8:30  You join lane 5.
          "Lane 5 is paused for a coupon from a previous government."
          A manager sends your mom and her twin to lane 1.
          Out: your mom and her godson.
    """
  expect describe_turn(visit.play(0)).join("\n") == """
    8:31  Maureen joins lane 1.
          "Lane 1 is paused for an unidentifiable root."
    """
  expect describe_turn(visit.play(0))[2].trim()
    == "A manager comes, finds nothing to halve, and leaves."
}

fn game_with(outcome: Outcome) -> Game {
  (yours, hers) = match outcome.leader {
    some(:you) => (1, 2)
    some(:maureen) => (2, 1)
    none => (1, 1)
  }

  match outcome.ending {
    :out => game_of("| mom {yours} | twin {hers} | |", [3])
    :closing => stalled_game("uncle 5, mother 5, husband 4, mom {yours}, twin {hers}", closing_time)
  }
}

test "the verdict names the winner" (outcome: Outcome, tie_rule: TieRule) {
  game = game_with(outcome)
  expect game.outcome() == outcome

  words = verdict(game, tie_rule)
  expect words.contains("You win") == (outcome.leader == :you)
  expect words.contains("Maureen wins") == (outcome.leader == :maureen)
  expect words.contains("draw") == (outcome.leader is none)
  expect words.contains("closes") == (outcome.ending == :closing)
}

test "every announcement fits on a line" {
  stoppage = each(Stoppage.all)
  turn = Turn {
    started: 0,
    mover: :you,
    lane: 1,
    stoppage,
    transfer: none,
    in_your_lane: [],
    went_outside: [],
  }

  expect describe_turn(turn).all(line => line.size < 80)
}
