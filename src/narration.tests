import ./positions { game_of }
import ./visit { Visit }

test "a turn says who moved, who was sent where, and who got out" {
  var visit = Visit(game_of("| | godson 1 | | uncle 5, dad 5, twin 3, mom 1", []))
  expect describe_turn(visit.play(4)).join("\n") == """
    8:30  You join lane 5.
          A manager sends your mom and her twin to lane 1.
          Out: your mom and her godson.
    """
  expect describe_turn(visit.play(0)).join("\n") == "8:31  Maureen joins lane 1."
  expect describe_turn(visit.play(0))[1].trim()
    == "A manager comes, finds nothing to halve, and leaves."
}

test "the verdict names the winner" (outcome: Outcome) {
  words = describe_outcome(outcome)
  expect words.contains("You win") == (outcome.winner == :you)
  expect words.contains("Maureen wins") == (outcome.winner == :maureen)
  expect words.contains("draw") == (outcome.winner is none)
  expect words.contains("closes") == (outcome.ending == :closing)
}
