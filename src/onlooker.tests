// Checks whole games, as the real main prints them, against the plain model.
import random
import server/scenarios { run_command }
import ./main { with_game }
import ./model { Managers, Model }
import ./positions { random_lane_besides }
import ./relatives { Relative, Side }
import ./screen { first_board, is_heading }

// Follows a printed game on the model, as someone looking over your shoulder would.
type Onlooker {
  model: Model,
  your_lanes: List<Int> = [],
  held_up: List<Relative> = [],  // There's an entry for each minute in your lane.
  managers_caused: Int = 0,
  her_managers: Int = 0,
}

fn Onlooker.see_move(edit self, side: Side, lane: Int) {
  expect not @model.is_over() and lane != @model.mover_at
  expect (side == :you) == (@model.moves % 2 == 0)
  if side == :you { @your_lanes.push(lane) }
  if side == :you and lane == @model.other_at { @managers_caused += 1 }
  if side == :maureen and lane == @model.other_at { @her_managers += 1 }
  @model.join(lane)
  @held_up += @model.people(@your_lanes[@your_lanes.size - 1])
}

fn watch(lines: [Text]) -> Onlooker {
  start = lines.find_where(line => is_heading(line)) else panic("no board was drawn")
  var onlooker = Onlooker { model: first_board(lines[start..]) }, earlier = List<Onlooker>()
  for at, line in lines {
    if line.contains("You join lane") { earlier.push(onlooker) }
    if line.starts_with("That never happened.") {
      while line != "That never happened. It's 8:{30 + onlooker.model.moves} again." {
        onlooker = earlier.pop() else panic("an undo goes to a time that never was")
      }
    }

    if is_heading(line) { expect first_board(lines[at..]) == onlooker.model }
    for lane in 0..5 {
      if line.ends_with("You join lane {lane + 1}.") { onlooker.see_move(:you, lane) }
      if line.ends_with("Maureen joins lane {lane + 1}.") { onlooker.see_move(:maureen, lane) }
    }
  }

  onlooker
}

fn has_receipt_row(lines: [Text], row: Str) -> Bool {
  lines.any(line => line.words().list().join(" ") == "| {row} |")
}

test "a printed game follows the rules, from the first board to the receipt" (seed: u32)
    with scenarios {
  var rng = random.new(seed), input = "", legal_lanes: List<Int> = [0], returned = 0
  while legal_lanes.size <= 15 {
    lane = rng.below(5)
    if lane != legal_lanes.last() { legal_lanes.push(lane) }
    aside =
      ["", "try {rng.below(7)}\n", "board\n", "help\n", "spoiler\n", "6\n", "\n"][rng.below(7)]
    input.add("{aside}{lane + 1}\n")

    // These slips come too early to end the game, and are all taken back.
    if legal_lanes.size <= 4 and rng.below(2) == 0 {
      slips = 1 + rng.below(3)
      for slip in 1..=slips { input.add("{(lane + slip) % 5 + 1}\n") }
      input.add("undo {slips}\n")
      returned += slips
    }
  }

  with_game(() => {
    result = run_command("--seed {seed} --level distracted", input: input)
    expect result.exit_code == 0 and result.stdout.contains("Maureen is distracted")
    lines = result.stdout.lines().map(line => copy line)
    seen = watch(lines)
    expect seen.model.is_over()
    expect seen.your_lanes == legal_lanes[1..1 + seen.your_lanes.size]

    lead = seen.model.items(:maureen) - seen.model.items(:you)
    expect result.stdout.contains("You win") == (lead > 0)
    expect result.stdout.contains("Maureen wins") == (lead < 0)
    expect result.stdout.contains("It's a draw") == (lead == 0)

    yours = seen.held_up.count(it => it.side == :you)
    expect has_receipt_row(lines, "TOTAL WAITING {seen.model.moves} MIN")
    expect has_receipt_row(lines, "YOUR FAMILY, HELD UP BY YOU {yours} MIN")
    expect has_receipt_row(lines, "HER FAMILY, HELD UP BY YOU {seen.held_up.size - yours} MIN")
    expect has_receipt_row(lines, "MANAGERS CAUSED {seen.managers_caused}")
    expect has_receipt_row(lines, "MOVES RETURNED {returned}") == (returned > 0)
  })
}

// Drops the line under each clock, which has to be the one that counts the managers.
fn without_manager_counts(output: Str) -> Text {
  var kept = "", is_under_clock = false
  for line in output.lines() {
    if is_under_clock {
      expect line.trim_prefix("? ").starts_with("Managers caused: ")
    } else {
      kept.add("{line}\n")
    }

    is_under_clock = line.contains("Items left:")
  }

  kept
}

// Plays a whole game with and without --tiebreak, and checks that they differ only as they should,
// up to the end of the receipt. Returns whether it was a tie.
fn compare_tiebreak(options: Str, input: Str) -> Bool {
  usual = run_command(options, input: input).stdout
  seen = watch(usual.lines().map(line => copy line))
  expect seen.model.is_over()

  rule = "- A tie goes to whichever of you has caused fewer managers."
  var expected = usual.replace("items left wins.\n", "items left wins.\n{rule}\n")
  is_tie = seen.model.items(:you) == seen.model.items(:maureen)
  if is_tie {
    (yours, hers) = (seen.managers_caused, seen.her_managers)
    ruling = if yours < hers {
      "You win."
    } else if yours > hers {
      "Maureen wins."
    } else {
      "It's a draw."
    }

    expected =
      expected.replace(" It's a draw.", "\nManagers caused: you {yours}, Maureen {hers}. {ruling}")
  }

  printed = run_command("{options} --tiebreak", input: input).stdout
  expect watch(printed.lines().map(line => copy line)).model.managers
    == Managers { yours: seen.managers_caused, hers: seen.her_managers }
  expect without_manager_counts(printed).cut_text("\nThis deal can").0
    == expected.cut_text("\nThis deal can").0
  expect printed.contains("To try again") == not printed.contains("You win")
  is_tie
}

test "--tiebreak changes no deal, move, queue, spoiler or receipt" (seed: u32) with scenarios {
  set_time_limit(120s)
  var rng = random.new(seed), input = "spoiler\n", lane = 0
  for _ in 0..15 {
    lane = random_lane_besides(edit rng, lane)
    input.add("try {lane + 1}\n{lane + 1}\n")
  }

  with_game(() => {
    _ = compare_tiebreak("--level distracted --seed {seed}", input)
  })
}

// Random games seldom tie.
test "a printed tie goes to whoever was seen to cause fewer managers" with scenarios {
  (options, lanes) = each(
    ("--level distracted --seed 6", "5 3 2 3 5 3 1 2 3 1 5"),
    ("--level attentive --seed 61", "3 4 3 5 3 1 2 3 4 3 2 3 4"),
    ("--level attentive --seed 133", "3 4 2 4 1 3 5 2 1 2 4"),
    ("--level retired --seed 35", "4 1 5 1 3 1 2 1 2 1 3 4 2"),
  )
  with_game(() => { expect compare_tiebreak(options, lanes.replace(" ", "\n")) })
}
