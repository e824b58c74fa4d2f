import ./model { Model, model_of }
import ./positions { random_lane_besides }
import ./screen { first_board }

test "a move gets Maureen's reply, and the prompt leaves out your lane" {
  var session = Session(:attentive, 1)
  expect session.prompt() == "Which lane: 2, 3, 4 or 5?"
  lines = session.respond(" 3 ")
  expect lines[0] == "8:30  You join lane 3."
  expect lines.any(line => line.starts_with("8:31  Maureen joins"))
  expect session.prompt() == "Which lane: 1, 2, 4 or 5?"
}

test "staying put, a mistake or a question doesn't cost a turn" {
  var session = Session(:attentive, 1)
  before = copy session.game()
  line = each(
    "1",
    "0",
    "6",
    "-9223372036854775808",
    "",
    "2 3",
    "lemon",
    "try 1",
    "try 2",
    "try",
    "BOARD",
    "spoiler",
    "help",
    "undo",
    "undo 0",
    "hint",
  )
  expect not session.respond(line).is_empty()
  expect session.game() == before and not session.is_over()
}

test "any line plays a whole round or nothing" (line: Text) {
  var session = Session(:distracted, 1)
  before = session.history.visit
  _ = session.respond(line)
  expect session.game().minutes == 2 or session.history.visit == before
}

test "every move is announced, and no announcement is heard twice" (seed: u32) {
  var session = Session(:distracted, seed), reasons = List<Text>(), lane = 2
  while not session.is_over() {
    reasons += session.respond("{lane}")
      .filter_map(line => line.cut_text(" is paused ").1.map(it => copy it))
    lane = 5 - lane
  }

  expect Set.of(reasons).size == session.game().minutes
}

test "the spoiler wins the game" {
  var session = Session(each(Level.all), u32(each(0..8)))
  (_, some(lanes)) = session.respond("spoiler")[0].cut(':') else panic("the spoiler has no lanes")
  for lane in lanes.words() {
    expect not session.is_over()
    _ = session.respond(lane)
  }

  expect session.game().outcome()?.leader == :you
  expect not session.farewell().any(line => line.contains("try again"))
}

test "try shows what a move would do, manager and all" {
  var session = Session(:distracted, 1)
  lines = session.respond("try 5")
  expect lines[2].starts_with("? 8:31 pm")
  expect lines[4]
    == "? [1]===========  [2]===========  [3]===========  [4]===========  [5] STOPPED =="
  sent_first = session.game().checkout.queues[4][3].relative
  expect lines.any(line => line.starts_with("? {sent_first.title}"))
}

test "try shows the board that the move then makes, all through a game" (seed: u32) {
  var rng = random.new(seed), session = Session(:distracted, seed, each(TieRule.all))
  while not session.is_over() {
    lane = random_lane_besides(edit rng, session.game().lane_of(:you))
    var played = copy session.game()
    if not played.allows(lane) { panic("a legal move was refused") }
    _ = played.play(lane)
    pictured = session.respond("try {lane + 1}").filter_map(line => line.strip_prefix("?"))
    expect pictured.map(line => line.trim_prefix(" ")).join("\n")
      == board.render(played, session.tie_rule).join("\n")
    _ = session.respond("{lane + 1}")
  }
}

test "try doesn't promise Maureen a move after the one that wins" {
  var session = Session(:attentive, 0)
  for lane in "2 1 2 5 2 3 4 2 3 2".words() { _ = session.respond(lane) }

  lines = session.respond("try 3")
  expect lines[2] == "? 8:51 pm. Items left: yours 0 (o), Maureen's 6 (#)."
  expect lines[0] == "You picture yourself in lane 3, which would end the game."
}

test "what try says comes next is what does, for every lane all through a game" (seed: u32) {
  var rng = random.new(seed), session = Session(:distracted, seed)
  while not session.is_over() {
    lanes = [1, 2, 3, 4, 5].filter(lane => lane != session.game().lane_of(:you) + 1)
    for lane in lanes {
      var played = copy session
      words = played.respond("try {lane}")[0]
      does_she_reply = played.respond("{lane}").any(line => line.contains("Maureen joins"))
      expect words.contains("before Maureen's move") == does_she_reply
      expect words.contains("end the game") == (played.is_over() and not does_she_reply)
    }

    _ = session.respond("{lanes[rng.below(4)]}")
  }
}

// A session in which just these lanes have been typed, as in "212".
fn typed(level: Level, seed: u32, lanes: Str, tie_rule: TieRule = :no_tiebreak) -> Session {
  var session = Session(level, seed, tie_rule)
  for lane in lanes.chars { _ = session.respond("{lane}") }
  session
}

test "undo goes back a round, and the minute gets the same announcement again" {
  var session = typed(:attentive, 0, "2")
  before = session.respond("board")
  played = session.respond("1")
  expect session.respond("undo") == ["That never happened. It's 8:32 again.", ""] + before
  expect session.respond("1") == played
}

test "taking back too many moves changes nothing" {
  var session = typed(:attentive, 0, "21")
  before = session
  expect session.respond("undo {each(3, 15)}")
    == ["You can't take back more moves than you've made."]
  expect session == before
}

test "after any moves and undos, it's as if only the moves that stand were typed" (seed: u32) {
  var rng = random.new(seed), session = Session(:distracted, seed)
  var standing = List<Int>(), returned = 0
  dealt = session
  for _ in 0..40 {
    if session.is_over() { break }
    number = 1 + rng.below(5)
    if rng.below(7) == 0 {
      _ = session.respond("undo {number}")
      if number > standing.size { continue }
      standing.truncate(standing.size - number)
      returned += number
    } else {
      _ = session.respond("{number}")
      if number != (standing.last() else 1) { standing.push(number) }
    }

    var plain = copy dealt
    for lane in standing { _ = plain.respond("{lane}") }
    expect session == Session { ..plain, moves_returned: returned }

    var resumed = copy dealt
    resumed.carry_on(standing.map(lane => "{lane}").join(""))
    expect resumed == plain
  }
}

test "a hint changes nothing but the count of hints, which undo doesn't lower" {
  var session = typed(:attentive, 1, "313543")
  expect session.respond("hint") == ["Join lane 4. You can win in 3 turns."]
  expect session == Session { ..typed(:attentive, 1, "313543"), hints_asked: 1 }
  _ = session.respond("undo 6")
  expect session == Session { ..Session(:attentive, 1), hints_asked: 1, moves_returned: 6 }
}

const play_on = "Or play on, since a hint can miss a win."

test "a hint that sees no win says where the last one was, and to go back or play on" {
  var session = typed(:attentive, 7, "515")
  last_win = "The last win in sight was at 8:32, by lane 2."
  expect session.respond("hint")
    == ["Join lane 2. You can get a draw.", last_win, `To go back, type "undo 2".`, play_on]
  _ = session.respond("1")
  expect session.respond("hint")
    == ["No win or draw is in sight.", last_win, `To go back, type "undo 3".`, play_on]
  _ = session.respond("undo 3")
  expect session.respond("hint") == ["Join lane 2. You can win in 9 turns."]
}

test "a loss ends with the last win in sight, and the moves that lead up to it" {
  expect typed(:retired, 5, "54234353231").farewell().last_items(2) == [
    "The last win in sight was at 8:38, by lane 5.",
    "To go back, use --level retired --seed 5 --moves 5423",
  ]
}

test "there are no moves to go back to if the last win was at the start" {
  expect typed(:attentive, 4, "2131323232").farewell().last_items(2) == [
    "This deal can be won. To try again, use --level attentive --seed 4",
    "The last win in sight was at 8:30, by lane 5.",
  ]
}

test "a tie at the door or at closing is a draw, unless the tiebreak settles it" {
  (level, seed, lanes, tie): (Level, u32, Str, Str) = each(
    (:attentive, 18, "21215431531", "Both households reach the door together, and wedge."),
    (:distracted, 3, "213123531313231", "The store closes, with as many items left on each side."),
  )
  drawn = typed(level, seed, lanes).farewell()
  expect drawn[0] == "{tie} It's a draw." and drawn.any(line => line.contains("try again"))

  won = typed(level, seed, lanes, :fewer_managers).farewell()
  expect won[0] == "{tie}\nManagers caused: you 2, Maureen 3. You win."
  expect not won.any(line => line.contains("try again"))
}

test "a hint's draw isn't one that the tiebreak would lose" {
  expect typed(:attentive, 10, "54353412541").advice()[0] == "Join lane 2. You can get a draw."
  var session = typed(:attentive, 10, "54353412541", :fewer_managers)
  expect session.respond("hint")[0] == "Join lane 4. You can get a draw."
}

test "a win by the tiebreak can be the last win in sight" {
  expect typed(:attentive, 31, "545415").advice()[1]
    == "The last win in sight was at 8:38, by lane 2."
  var session = typed(:attentive, 31, "545415", :fewer_managers)
  expect session.respond("hint")[1] == "The last win in sight was at 8:40, by lane 3."
  _ = session.respond("undo")
  expect session.respond("hint") == ["Join lane 3. You can win in 8 turns."]
}

// Joins this lane in the session, and has the model follow the round. Returns the session's answer.
fn join_in_both(edit session: Session, edit model: Model, lane: Lane) -> List<Text> {
  answer = session.respond("{lane + 1}")
  model.join(lane)
  if not model.is_over() { model.join(session.game().lane_of(:maureen)) }
  answer
}

// The first line of a hint, worked out from the rule's words by playing each lane in a real
// session. It's the model that says who has won, and not the game.
fn plain_hint(session: Session, model: Model) -> Text {
  var wins = List<(Int, Int)>(), draws = List<Int>()
  for lane in [0, 1, 2, 3, 4].filter(it => it != model.mover_at) {
    var pictured = copy session, end = copy model, turns = 1
    _ = join_in_both(edit pictured, edit end, lane)
    while pictured.game().outcome() is none {
      next = Level.retired.planner.choose(pictured.game())
      _ = join_in_both(edit pictured, edit end, next)
      turns += 1
    }

    if end.winner() == :you { wins.push((turns, lane + 1)) }
    if end.winner() is none { draws.push(lane + 1) }
  }

  match (wins.sorted().first(), draws.first()) {
    (some((1, lane)), _) => "Join lane {lane}. You can win in 1 turn."
    (some((turns, lane)), _) => "Join lane {lane}. You can win in {turns} turns."
    (none, some(lane)) => "Join lane {lane}. You can get a draw."
    (none, none) => "No win or draw is in sight."
  }
}

test "all through a game, hints and the last win in sight agree with a plain version" (seed: u32) {
  set_time_limit(120s)
  tie_rule = each(TieRule.all)
  var rng = random.new(seed), session = Session(:distracted, seed, tie_rule)
  var model = model_of(session.game(), tie_rule)
  var moves = "", last_win = "", moves_to_last_win = ""
  while not session.is_over() {
    expected = plain_hint(session, model)
    if expected.contains("You can win") {
      last_win = "The last win in sight was at 8:{30 + 2 * moves.size}, by lane {expected[10..11]}."
      moves_to_last_win = moves
      expect session.respond("hint") == [expected]
    } else {
      way_back = "To go back, type \"undo {moves.size - moves_to_last_win.size}\"."
      expect session.respond("hint") == [expected, last_win, way_back, play_on]
    }

    lane = random_lane_besides(edit rng, model.mover_at)
    _ = join_in_both(edit session, edit model, lane)
    moves.add("{lane + 1}")
  }

  var ending = List<Text>()
  if model.winner() != :you {
    options = "--level distracted --seed {seed}"
    tiebreak = if tie_rule == :no_tiebreak { "" } else { " --tiebreak" }
    ending += ["", "This deal can be won. To try again, use {options}{tiebreak}", last_win]
    if moves_to_last_win != "" {
      ending.push("To go back, use {options} --moves {moves_to_last_win}{tiebreak}")
    }
  }

  farewell = session.farewell()
  torn_edge = farewell.find_last_where(line => line.contains("\\/")) else panic("no receipt")
  expect farewell[torn_edge + 1..] == ending
}

// Gets a board in every way that a player can, and checks each against the model. Then it joins
// this lane, in both the session and the model.
fn check_boards_and_join(edit session: Session, edit model: Model, lane: Int) {
  before = model
  expect first_board(session.opening()) == before
    and first_board(session.respond("board")) == before
  for tried in [0, 1, 2, 3, 4].filter(it => it != before.mover_at) {
    var pictured = copy before
    pictured.join(tried)
    expect first_board(session.respond("try {tried + 1}")) == pictured
  }

  answer = join_in_both(edit session, edit model, lane)
  expect first_board(answer) == model
  if not session.is_over() {
    var undone = copy session
    expect first_board(undone.respond("undo")) == before
  }
}

test "every board shows all that decides who wins, however you got to it" (seed: u32) {
  tie_rule = each(TieRule.all)
  dealt = Session(:distracted, seed, tie_rule)
  var rng = random.new(seed), session = copy dealt, moves = ""
  var model = model_of(dealt.game(), tie_rule)
  while not session.is_over() {
    lane = random_lane_besides(edit rng, model.mover_at)
    check_boards_and_join(edit session, edit model, lane)

    moves.add("{lane + 1}")
    var resumed = copy dealt
    resumed.carry_on(moves)
    expect first_board(resumed.opening()) == model
  }

  expect model.winner() == session.game().winner(tie_rule)
}

// Random games seldom tie.
test "the last board of a tie is enough to tell who has won" {
  (level, seed, lanes): (Level, u32, Str) = each(
    (:attentive, 18, "21215431531"),
    (:attentive, 16, "41315252121"),
    (:attentive, 12, "525131413131"),
    (:distracted, 3, "213123531313231"),
  )
  tie_rule = each(TieRule.all)
  session = typed(level, seed, lanes, tie_rule)
  seen = first_board(session.opening())
  expect seen.is_over() and seen.items(:you) == seen.items(:maureen)
  expect seen.winner() == session.game().winner(tie_rule)
}
