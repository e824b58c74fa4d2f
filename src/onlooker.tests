// Checks whole games, as the real main prints them, against the plain model.
import random
import server/scenarios { run_command }
import ./game { TieRule }
import ./main { with_game }
import ./model { Managers, Model }
import ./positions { random_lane_besides }
import ./relatives { Relative, Side }
import ./screen { first_board, is_heading }

// Follows a printed game on the model, as someone looking over your shoulder would.
type Onlooker {
  model: Model,  // This counts the managers, whether or not the boards do.
  your_lanes: List<Int> = [],
  held_up: List<Relative> = [],  // There's an entry for each minute in your lane.
}

fn Onlooker.managers(self) -> Managers { @model.managers else panic("an onlooker always counts") }

fn Onlooker.see_move(edit self, side: Side, lane: Int) {
  expect not @model.is_over() and lane != @model.mover_at
  expect (side == :you) == (@model.moves % 2 == 0)
  if side == :you { @your_lanes.push(lane) }
  @model.join(lane)
  @held_up += @model.people(@your_lanes[@your_lanes.size - 1])
}

// Follows a game from its start, and checks each board on the way.
fn watch(output: Str, tie_rule: TieRule) -> Onlooker {
  lines = output.lines().map(line => copy line)
  dealt = Model { ..first_board(lines), managers: Managers { yours: 0, hers: 0 } }
  var onlooker = Onlooker { model: dealt }, earlier = List<Onlooker>()
  for at, line in lines {
    if line.contains("You join lane") { earlier.push(onlooker) }
    if line.starts_with("That never happened.") {
      while line != "That never happened. It's 8:{30 + onlooker.model.moves} again." {
        onlooker = earlier.pop() else panic("an undo goes to a time that never was")
      }
    }

    if is_heading(line) {
      expect first_board(lines[at..]) == onlooker.model.under(tie_rule)
    }

    for lane in 0..5 {
      if line.ends_with("You join lane {lane + 1}.") { onlooker.see_move(:you, lane) }
      if line.ends_with("Maureen joins lane {lane + 1}.") { onlooker.see_move(:maureen, lane) }
    }
  }

  onlooker
}

fn has_receipt_row(output: Str, row: Str) -> Bool {
  output.lines().any(line => line.words().list().join(" ") == "| {row} |")
}

test "a printed game follows the rules, from the first board to the receipt" (seed: u32)
    with scenarios {
  var rng = random.new(seed), input = "", legal_lanes: List<Int> = [0], returned = 0
  while legal_lanes.size <= 15 {
    lane = rng.below(5)
    if lane != legal_lanes.last() { legal_lanes.push(lane) }
    aside =
      ["", "try {rng.below(7)}\n", "board\n", "help\n", "spoiler\n", "6\n", "\n"][rng.below(7)]
    input.add("{aside}{lane + 1}\n")

    // These slips come too early to end the game, and are all taken back.
    if legal_lanes.size <= 4 and rng.below(2) == 0 {
      slips = 1 + rng.below(3)
      for slip in 1..=slips { input.add("{(lane + slip) % 5 + 1}\n") }
      input.add("undo {slips}\n")
      returned += slips
    }
  }

  with_game(() => {
    result = run_command("--seed {seed} --level distracted", input: input)
    expect result.exit_code == 0 and result.stdout.contains("Maureen is distracted")
    output = result.stdout
    seen = watch(output, :no_tiebreak)
    expect seen.model.is_over()
    expect seen.your_lanes == legal_lanes[1..1 + seen.your_lanes.size]

    winner = seen.model.under(:no_tiebreak).winner()
    expect output.contains("You win") == (winner == :you)
    expect output.contains("Maureen wins") == (winner == :maureen)
    expect output.contains("It's a draw") == (winner is none)

    yours = seen.held_up.count(it => it.side == :you)
    expect has_receipt_row(output, "TOTAL WAITING {seen.model.moves} MIN")
    expect has_receipt_row(output, "YOUR FAMILY, HELD UP BY YOU {yours} MIN")
    expect has_receipt_row(output, "HER FAMILY, HELD UP BY YOU {seen.held_up.size - yours} MIN")
    expect has_receipt_row(output, "MANAGERS CAUSED {seen.managers().yours}")
    expect has_receipt_row(output, "MOVES RETURNED {returned}") == (returned > 0)
  })
}

// Drops the line under each clock, which has to be the one that counts the managers.
fn without_manager_counts(output: Str) -> Text {
  var kept = "", is_under_clock = false
  for line in output.lines() {
    if is_under_clock {
      expect line.trim_prefix("? ").starts_with("Managers caused: ")
    } else {
      kept.add("{line}\n")
    }

    is_under_clock = line.contains("Items left:")
  }

  kept
}

// Plays a whole game with and without --tiebreak, and checks that they differ only as they should,
// up to the end of the receipt. Returns whether it was a tie.
fn compare_tiebreak(options: Str, input: Str) -> Bool {
  usual = run_command(options, input: input).stdout
  seen = watch(usual, :no_tiebreak)
  expect seen.model.is_over()

  rule = "- A tie goes to whichever of you has caused fewer managers."
  var expected = usual.replace("items left wins.\n", "items left wins.\n{rule}\n")
  is_tie = seen.model.under(:no_tiebreak).winner() is none
  if is_tie {
    Managers { yours, hers } = seen.managers()
    ruling = match seen.model.winner() {
      some(:you) => "You win."
      some(:maureen) => "Maureen wins."
      none => "It's a draw."
    }

    expected =
      expected.replace(" It's a draw.", "\nManagers caused: you {yours}, Maureen {hers}. {ruling}")
  }

  printed = run_command("{options} --tiebreak", input: input).stdout
  expect watch(printed, :fewer_managers) == seen
  expect without_manager_counts(printed).cut_text("\nThis deal can").0
    == expected.cut_text("\nThis deal can").0
  expect printed.contains("To try again") == not printed.contains("You win")
  is_tie
}

test "--tiebreak changes no deal, move, queue, spoiler or receipt" (seed: u32) with scenarios {
  set_time_limit(120s)
  var rng = random.new(seed), input = "spoiler\n", lane = 0
  for _ in 0..15 {
    lane = random_lane_besides(edit rng, lane)
    input.add("try {lane + 1}\n{lane + 1}\n")
  }

  with_game(() => {
    _ = compare_tiebreak("--level distracted --seed {seed}", input)
  })
}

// Random games seldom tie.
test "a printed tie goes to whoever was seen to cause fewer managers" with scenarios {
  (options, lanes) = each(
    ("--level distracted --seed 6", "5 3 2 3 5 3 1 2 3 1 5"),
    ("--level attentive --seed 61", "3 4 3 5 3 1 2 3 4 3 2 3 4"),
    ("--level attentive --seed 133", "3 4 2 4 1 3 5 2 1 2 4"),
    ("--level retired --seed 35", "4 1 5 1 3 1 2 1 2 1 3 4 2"),
  )
  with_game(() => { expect compare_tiebreak(options, lanes.replace(" ", "\n")) })
}
