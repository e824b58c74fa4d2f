// All of the game's wording, apart from the board, the receipt and the reasons for stoppages.
import ./board { clock, manager_counts }
import ./checkout { Lane, Transfer, lane_count, lane_number }
import ./game { Ending, Game, Minutes, TieRule }
import ./hint { Hint, LastWin }
import ./planner { Level }
import ./relatives { Relative, Side }
import ./visit { Turn }

// What it takes to start the same game again.
pub data Setup { level: Level, seed: u32, tie_rule: TieRule }

const usual_rules = """
  Any line you join stops moving. Maureen has the same condition.
  Get your household (o) outside before hers (#). You are holding one lemon.

  - On your turn you must change lanes. Then every lane without either of you
    scans one item, from the top. Then Maureen does the same.
  - If one of you joins the other, a manager first sends the back half of that
    queue (rounded down) to the shortest other one, in reverse order. That's
    the one with the fewest people, and then the lowest number.
  - The store closes at 9:00. Then the household with fewer items left wins.
  """

fn rules(tie_rule: TieRule) -> Text {
  match tie_rule {
    :no_tiebreak => usual_rules
    :fewer_managers => "{usual_rules}\n- A tie goes to whichever of you has caused fewer managers."
  }
}

const commands = """
  Type a lane's number to join it, or "try 3" to see what lane 3 would do.
  You can also type undo, hint, board, spoiler, help or quit.
  """

pub fn help(tie_rule: TieRule) -> List<Text> { [rules(tie_rule), "", commands] }

// The two lanes that you and Maureen start in.
const first_announcement = "\"Lanes 1 and 5 are paused for the usual reasons.\""

pub fn welcome(setup: Setup, has_moved: Bool) -> List<Text> {
  level = setup.level
  maureen = "Maureen is {level.name}, and thinks {level.planner.moves_ahead} moves ahead."
  title: List<Text> = ["WHICHEVER LINE YOU JOIN", ""]
  title + help(setup.tie_rule) + [
    "This is deal {setup.seed}. {maureen}",
    "",
    if has_moved { "You've been here since 8:30." } else { first_announcement },
  ]
}

// Joins words as in "a, b and c".
fn list_of(words: [Text], conjunction: Str) -> Text {
  last = words.last() else return ""
  if words.size == 1 { return last }
  "{words[..words.size - 1].join(", ")} {conjunction} {last}"
}

fn lane_numbers(lanes: [Lane]) -> List<Text> { lanes.map(lane => "{lane_number(lane)}") }

pub fn prompt(game: Game) -> Text {
  lanes: List<Lane> = List.filled_by(lane_count, lane => lane)
  "Which lane: {list_of(lane_numbers(lanes.filter(lane => game.allows(lane))), "or")}?"
}

pub fn not_a_command() -> List<Text> { ["Unexpected item in the typing area.", commands] }

pub fn already_in(lane: Lane) -> Text { "You're in lane {lane_number(lane)}. You have to move." }

pub const too_few_moves = "You can't take back more moves than you've made."

pub fn describe_undo(now: Minutes) -> Text { "That never happened. It's {clock(now)} again." }

pub fn spoiler(winning_lanes: [Lane]) -> Text {
  "From the start, these lanes win: {lane_numbers(winning_lanes).join(" ")}"
}

// Shows the store as this move would leave it.
pub fn preview(game: Game, tie_rule: TieRule, lane: Lane) -> List<Text> {
  proved require game.allows(lane)

  pictured = game.after(lane)
  sequel = if pictured.outcome() is none {
    "before Maureen's move"
  } else {
    "which would end the game"
  }

  var lines: List<Text> = ["You picture yourself in lane {lane_number(lane)}, {sequel}.", ""]
  lines += board.render(pictured, tie_rule).map(line => "? {line}".trim_end())
  lines + ["", "You haven't actually moved."]
}

fn names(relatives: [Relative]) -> Text {
  list_of(relatives.map(it => "{it.side.owner} {it.title.lower_ascii()}"), "and")
}

fn describe_manager(transfer: Transfer) -> Text {
  if transfer.relatives.is_empty() {
    return "A manager comes, finds nothing to halve, and leaves."
  }

  "A manager sends {names(transfer.relatives)} to lane {lane_number(transfer.to)}."
}

pub fn describe_turn(turn: Turn) -> List<Text> {
  joins = match turn.mover {
    :you => "You join"
    :maureen => "Maureen joins"
  }

  var lines: List<Text> = ["{clock(turn.started)}  {joins} lane {lane_number(turn.lane)}."]
  lines.push("      \"Lane {lane_number(turn.lane)} is paused {turn.stoppage.reason}.\"")
  if turn.transfer is some(transfer) { lines.push("      {describe_manager(transfer)}") }
  if not turn.went_outside.is_empty() { lines.push("      Out: {names(turn.went_outside)}.") }
  lines
}

pub fn describe_hint(hint: Hint) -> Text {
  match hint {
    :win(lane, turns) =>
      "Join lane {lane_number(lane)}. You can win in {turns.with_noun("turn", "turns")}."
    :draw(lane) => "Join lane {lane_number(lane)}. You can get a draw."
    :nothing => "No win or draw is in sight."
  }
}

// The rest of a hint that sees no win.
pub fn go_back_or_play_on(last: LastWin, moves_made: Int) -> List<Text> {
  [
    describe_last_win(last),
    "To go back, type \"undo {moves_made - last.turn}\".",
    "Or play on, since a hint can miss a win.",
  ]
}

fn describe_last_win(last: LastWin) -> Text {
  "The last win in sight was at {clock(last.minutes)}, by lane {lane_number(last.lane)}."
}

table describe_win(ending: Ending, winner: Side) -> Str {
  :out     | :you     => "Your household is out. You win. They leave without you."
  :out     | :maureen => "Her household is out. Maureen wins. She says it was nice to see you."
  :closing | :you     => "The store closes. Your household has fewer items left. You win."
  :closing | :maureen => "The store closes. Her household has fewer items left. Maureen wins."
}

table describe_tie(ending: Ending) -> Str {
  :out     => "Both households reach the door together, and wedge."
  :closing => "The store closes, with as many items left on each side."
}

table ruling(winner: Side?) -> Str {
  some(:you)     => "You win."
  some(:maureen) => "Maureen wins."
  none           => "It's a draw."
}

// How the game ended, or that you left before it did.
pub fn verdict(game: Game, tie_rule: TieRule) -> Text {
  // The managers come into it just when they settle a tie.
  claim if game.outcome() is some(outcome) {
    tie = describe_tie(outcome.ending)
    match (outcome.leader, tie_rule) {
      (some(leader), _) => result == describe_win(outcome.ending, leader)
      (none, :no_tiebreak) => result == "{tie} It's a draw."
      (none, :fewer_managers) =>
        result == "{tie}\n{manager_counts(game)} {ruling(game.winner(:fewer_managers))}"
    }
  }

  outcome = game.outcome() else return "You put down the lemon and go. Your lane moves."
  if outcome.leader is some(leader) { return describe_win(outcome.ending, leader) }

  counts = if tie_rule == :fewer_managers { "\n{manager_counts(game)}" } else { "" }
  "{describe_tie(outcome.ending)}{counts} {ruling(game.winner(tie_rule))}"
}

pub fn how_to_try_again(setup: Setup) -> Text {
  "This deal can be won. To try again, use {options(setup, [])}"
}

pub fn how_to_go_back(setup: Setup, lanes: [Lane], last: LastWin) -> List<Text> {
  var lines: List<Text> = [describe_last_win(last)]
  if last.turn > 0 {
    lines.push("To go back, use {options(setup, lanes[..last.turn])}")
  }

  lines
}

pub fn how_to_carry_on(setup: Setup, lanes: [Lane]) -> Text {
  "To carry on, use {options(setup, lanes)}"
}

// The command line that starts this deal with these lanes already joined.
fn options(setup: Setup, lanes: [Lane]) -> Text {
  moves = if lanes.is_empty() { "" } else { " --moves {lane_numbers(lanes).join("")}" }
  tiebreak = if setup.tie_rule == :fewer_managers { " --tiebreak" } else { "" }
  "--level {setup.level.name} --seed {setup.seed}{moves}{tiebreak}"
}
