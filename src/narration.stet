// Puts what happens into words.
import ./board { clock, manager_counts }
import ./checkout { Transfer, lane_number }
import ./game { Ending, Game, TieRule }
import ./hint { Hint }
import ./relatives { Relative, Side }
import ./visit { Turn }

const usual_rules = """
  Any line you join stops moving. Maureen has the same condition.
  Get your household (o) outside before hers (#). You are holding one lemon.

  - On your turn you must change lanes. Then every lane without either of you
    scans one item, from the top. Then Maureen does the same.
  - If one of you joins the other, a manager first sends the back half of that
    queue (rounded down) to the shortest other one, in reverse order. That's
    the one with the fewest people, and then the lowest number.
  - The store closes at 9:00. Then the household with fewer items left wins.
  """

pub fn rules(tie_rule: TieRule) -> Text {
  match tie_rule {
    :no_tiebreak => usual_rules
    :fewer_managers => "{usual_rules}\n- A tie goes to whichever of you has caused fewer managers."
  }
}

// The two lanes that you and Maureen start in.
pub const first_announcement = "\"Lanes 1 and 5 are paused for the usual reasons.\""

// Joins words as in "a, b and c".
pub fn list_of(words: [Text], conjunction: Str) -> Text {
  last = words.last() else return ""
  if words.size == 1 { return last }
  "{words[..words.size - 1].join(", ")} {conjunction} {last}"
}

fn names(relatives: [Relative]) -> Text {
  list_of(relatives.map(it => "{it.side.owner} {it.title.lower_ascii()}"), "and")
}

fn describe_manager(transfer: Transfer) -> Text {
  if transfer.relatives.is_empty() {
    return "A manager comes, finds nothing to halve, and leaves."
  }

  "A manager sends {names(transfer.relatives)} to lane {lane_number(transfer.to)}."
}

pub fn describe_turn(turn: Turn) -> List<Text> {
  joins = match turn.mover {
    :you => "You join"
    :maureen => "Maureen joins"
  }

  var lines: List<Text> = ["{clock(turn.started)}  {joins} lane {lane_number(turn.lane)}."]
  lines.push("      \"Lane {lane_number(turn.lane)} is paused {turn.stoppage.reason}.\"")
  if turn.transfer is some(transfer) { lines.push("      {describe_manager(transfer)}") }
  if not turn.went_outside.is_empty() { lines.push("      Out: {names(turn.went_outside)}.") }
  lines
}

pub fn describe_hint(hint: Hint) -> Text {
  match hint {
    :win(lane, turns) =>
      "Join lane {lane_number(lane)}. You can win in {turns.with_noun("turn", "turns")}."
    :draw(lane) => "Join lane {lane_number(lane)}. You can get a draw."
    :nothing => "No win or draw is in sight."
  }
}

table describe_win(ending: Ending, winner: Side) -> Str {
  :out     | :you     => "Your household is out. You win. They leave without you."
  :out     | :maureen => "Her household is out. Maureen wins. She says it was nice to see you."
  :closing | :you     => "The store closes. Your household has fewer items left. You win."
  :closing | :maureen => "The store closes. Her household has fewer items left. Maureen wins."
}

table describe_tie(ending: Ending) -> Str {
  :out     => "Both households reach the door together, and wedge."
  :closing => "The store closes, with as many items left on each side."
}

table ruling(winner: Side?) -> Str {
  some(:you)     => "You win."
  some(:maureen) => "Maureen wins."
  none           => "It's a draw."
}

// How the game ended, or that you left before it did.
pub fn verdict(game: Game, tie_rule: TieRule) -> Text {
  // The managers come into it just when they settle a tie.
  claim if game.outcome() is some(outcome) {
    tie = describe_tie(outcome.ending)
    match (outcome.leader, tie_rule) {
      (some(leader), _) => result == describe_win(outcome.ending, leader)
      (none, :no_tiebreak) => result == "{tie} It's a draw."
      (none, :fewer_managers) =>
        result == "{tie}\n{manager_counts(game)} {ruling(game.winner(:fewer_managers))}"
    }
  }

  outcome = game.outcome() else return "You put down the lemon and go. Your lane moves."
  if outcome.leader is some(leader) { return describe_win(outcome.ending, leader) }

  counts = if tie_rule == :fewer_managers { "\n{manager_counts(game)}" } else { "" }
  "{describe_tie(outcome.ending)}{counts} {ruling(game.winner(tie_rule))}"
}
