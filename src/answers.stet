// What the claims ask of a session's answers. None of this runs.
part of session

spec fn starts_with_hint(lines: [Text], game: Game, level: Level, tie_rule: TieRule) -> Bool {
  opaque
  lines.first() == narration.describe_hint(hint.find(game, level, tie_rule))
}

// A hint either shows a win and says no more, or ends by admitting that it may have missed one. So
// whatever else it advises, it never has you give up on its word alone.
spec fn wins_or_warns(lines: [Text], game: Game, level: Level, tie_rule: TieRule) -> Bool {
  opaque
  if hint.has_win_in_sight(game, level, tie_rule) {
    lines.size == 1
  } else {
    lines.last() == "Or play on, since a hint can miss a win."
  }
}

spec fn ends_with_board(lines: [Text], game: Game, tie_rule: TieRule) -> Bool {
  drawn = board.render(game, tie_rule)
  lines.size >= drawn.size and lines[lines.size - drawn.size..] == drawn
}
