import ./checkout { Lane }
import ./positions { game_of }
import ./stoppages { Stoppage }

fn visit_of(position: Str, moves: [Lane]) -> Visit {
  var visit = Visit(game_of(position, []), copy Stoppage.all[..])
  for lane in moves {
    if not visit.game.allows(lane) { panic("a test makes an illegal move") }
    _ = visit.play(lane)
  }

  visit
}

test "the receipt itemizes your waiting, and whom you held up" {
  visit = visit_of("| uncle 5, mom 4, grandma 5 | | twin 3, dad 5 |", [1, 3, 3, 2, 1])
  expect print(visit).join("\n") == """
      \\/\\/\\/\\/\\/\\/\\/\\/\\/\\/\\/\\/\\/\\/\\/\\/\\/\\/\\/\\/\\/\\/\\/
      |              KWIK-WAIT FOODS               |
      |               CUSTOMER COPY                |
      | ------------------------------------------ |
      | 8:30 LANE 2 COUPON, PREV. GOVT       2 MIN |
      | 8:32 LANE 4 CHECK, LONGHAND          2 MIN |
      | 8:34 LANE 2 MELON, NO ID             1 MIN |
      | TOTAL WAITING                        5 MIN |
      | ------------------------------------------ |
      | YOUR FAMILY, HELD UP BY YOU          6 MIN |
      |   INCL. GRANDMA                      3 MIN |
      | HER FAMILY, HELD UP BY YOU           5 MIN |
      |   INCL. UNCLE                        3 MIN |
      | MANAGERS CAUSED                          1 |
      | ------------------------------------------ |
      | 1 LEMON                        NOT SCANNED |
      | AMOUNT DUE                            0.00 |
      |                                            |
      |       PLEASE TRY OUR OTHER LOCATIONS       |
      \\/\\/\\/\\/\\/\\/\\/\\/\\/\\/\\/\\/\\/\\/\\/\\/\\/\\/\\/\\/\\/\\/\\/
    """
}

test "someone who leaves at once has waited for nothing" {
  lines = print(visit_of("mom 4 | uncle 5 | | |", []))
  expect lines.has("  | TOTAL WAITING                        0 MIN |")
  expect not lines.any(line => line.contains("INCL.") or line.contains("LANE"))
}

test "every entry fits on the paper" {
  expect row("8:30 LANE 1 {each(Stoppage.all).entry}", "2 MIN").size == width
}

test "moves that were taken back, and then hints, go under the managers" {
  lines = print(visit_of("mom 4 | uncle 5 | | |", []), moves_returned: 3, hints_asked: 12)
  expect lines[8..11] == [
    "  | MANAGERS CAUSED                          0 |",
    "  | MOVES RETURNED                           3 |",
    "  | HINTS                                   12 |",
  ]
}
