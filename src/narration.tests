import ./positions { game_of }
import ./stoppages { Stoppage }
import ./visit { Visit }

test "a turn says who moved, why the lane stopped, who was sent where, and who got out" {
  var visit =
    Visit(game_of("| | godson 1 | | uncle 5, dad 5, twin 3, mom 1", []), copy Stoppage.all[..])
  expect describe_turn(visit.play(4)).join("\n") == """
    8:30  You join lane 5.
          "Lane 5 is paused for a coupon from a previous government."
          A manager sends your mom and her twin to lane 1.
          Out: your mom and her godson.
    """
  expect describe_turn(visit.play(0)).join("\n") == """
    8:31  Maureen joins lane 1.
          "Lane 1 is paused for an unidentifiable root."
    """
  expect describe_turn(visit.play(0))[2].trim()
    == "A manager comes, finds nothing to halve, and leaves."
}

test "the verdict names the winner" (outcome: Outcome) {
  words = describe_outcome(outcome)
  expect words.contains("You win") == (outcome.leader == :you)
  expect words.contains("Maureen wins") == (outcome.leader == :maureen)
  expect words.contains("draw") == (outcome.leader is none)
  expect words.contains("closes") == (outcome.ending == :closing)
}

test "every announcement fits on a line" {
  stoppage = each(Stoppage.all)
  turn = Turn {
    started: 0,
    mover: :you,
    lane: 1,
    stoppage,
    transfer: none,
    in_your_lane: [],
    went_outside: [],
  }

  expect describe_turn(turn).all(line => line.size < 80)
}
