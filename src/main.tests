// These tests run the real main on a simulated machine.
import random
import server/scenarios { becomes_true, run_command, start_command }
import ./model { Managers, Model }
import ./relatives { Relative, Side }
import ./screen { read_board }

fn with_game(scene: fn()) { scenarios.run(main, autostart: false, scene) }

// This is enough legal moves to reach closing time.
fn pacing() -> Text { "2\n3\n".repeat(8) }

test "a seed gives the same game each time" with scenarios {
  with_game(() => {
    expect run_command("--seed 1", input: pacing()) == run_command("--seed 1", input: pacing())
    expect run_command("--seed 1").stdout
      != run_command("--seed 2").stdout.replace("deal 2", "deal 1")
  })
}

test "the deal and level that a game prints play it again" with scenarios {
  (level, moves_ahead) = each(("distracted", 3), ("attentive", 4), ("retired", 8))
  with_game(() => {
    first = run_command("--level {level}")
    (_, some(options)) = first.stdout.cut_text("To try again, use ") else panic("there's no offer")
    ["--level", _, "--seed", seed] = options.words().list() else panic("odd options: {options}")
    expect first.stdout.lines()
      .has("This is deal {seed}. Maureen is {level}, and thinks {moves_ahead} moves ahead.")
    expect run_command(options.trim()) == first
  })
}

// A few deals happen to suit this pacing, so she can't win them all.
test "Maureen usually beats someone who just paces about" (level: Level) with scenarios {
  set_time_limit(120s)  // Each loss ends with a search for the last win in sight.
  with_game(() => {
    var wins = 0
    for seed in 0..10 {
      result = run_command("--seed {seed} --level {level.name}", input: pacing())
      expect result.exit_code == 0 and not result.stdout.contains("You put down the lemon")
      expect result.stdout.lines().all(line => line.size < 80)
      if result.stdout.contains("Maureen wins") { wins += 1 }
    }

    expect wins > 5
  })
}

test "quitting, or the end of the input, leaves the game" with scenarios {
  with_game(() => {
    result = run_command("", input: each("2\nquit\n3\n", "2"))
    expect result.exit_code == 0 and result.stdout.contains("You put down the lemon")
    expect result.stdout.count("You join") == 1
    expect result.stdout.contains("TOTAL WAITING                        2 MIN")
  })
}

test "each line is answered as it arrives" with scenarios {
  with_game(() => {
    game = start_command("", has_terminal: true)
    expect becomes_true(1s, () => game.terminal_output().contains("Which lane"))
    game.type_text("2\n")
    expect becomes_true(1s, () => game.terminal_output().contains("Maureen joins"))
    game.type_text("q\n")
    expect game.wait_for_exit(1s) == 0
  })
}

test "a bad option is refused" with scenarios {
  with_game(() => {
    expect run_command(each("--level asleep", "--seed -1", "--seed 4294967296")).exit_code == 2
  })
}

// Follows a printed game on the model, as someone looking over your shoulder would.
type Onlooker {
  model: Model,
  your_lanes: List<Int> = [],
  held_up: List<Relative> = [],  // There's an entry for each minute in your lane.
  managers_caused: Int = 0,
  her_managers: Int = 0,
}

// Returns the board whose heading is the first of these lines.
fn board_at(lines: [Text]) -> Model {
  signs = lines.find_where(line => line.starts_with("[1]")) else panic("a board has no lanes")
  height = lines[signs..].find_where(line => line.is_empty()) else panic("a board never ends")
  read_board(lines[..signs + height])
}

fn is_heading(line: Str) -> Bool { line.contains("Items left:") and not line.starts_with("?") }

fn Onlooker.see_move(edit self, side: Side, lane: Int) {
  expect not @model.is_over() and lane != @model.mover_at
  expect (side == :you) == (@model.moves % 2 == 0)
  if side == :you { @your_lanes.push(lane) }
  if side == :you and lane == @model.other_at { @managers_caused += 1 }
  if side == :maureen and lane == @model.other_at { @her_managers += 1 }
  @model.join(lane)
  @held_up += @model.people(@your_lanes[@your_lanes.size - 1])
}

fn watch(lines: [Text]) -> Onlooker {
  start = lines.find_where(line => is_heading(line)) else panic("no board was drawn")
  var onlooker = Onlooker { model: board_at(lines[start..]) }, earlier = List<Onlooker>()
  for at, line in lines {
    if line.contains("You join lane") { earlier.push(onlooker) }
    if line.starts_with("That never happened.") {
      while line != "That never happened. It's 8:{30 + onlooker.model.moves} again." {
        onlooker = earlier.pop() else panic("an undo goes to a time that never was")
      }
    }

    if is_heading(line) { expect board_at(lines[at..]) == onlooker.model }
    for lane in 0..5 {
      if line.ends_with("You join lane {lane + 1}.") { onlooker.see_move(:you, lane) }
      if line.ends_with("Maureen joins lane {lane + 1}.") { onlooker.see_move(:maureen, lane) }
    }
  }

  onlooker
}

fn has_receipt_row(lines: [Text], row: Str) -> Bool {
  lines.any(line => line.words().list().join(" ") == "| {row} |")
}

test "a printed game follows the rules, from the first board to the receipt" (seed: u32)
    with scenarios {
  var rng = random.new(seed), input = "", legal_lanes: List<Int> = [0], returned = 0
  while legal_lanes.size <= 15 {
    lane = rng.below(5)
    if lane != legal_lanes.last() { legal_lanes.push(lane) }
    aside =
      ["", "try {rng.below(7)}\n", "board\n", "help\n", "spoiler\n", "6\n", "\n"][rng.below(7)]
    input.add("{aside}{lane + 1}\n")

    // These slips come too early to end the game, and are all taken back.
    if legal_lanes.size <= 4 and rng.below(2) == 0 {
      slips = 1 + rng.below(3)
      for slip in 1..=slips { input.add("{(lane + slip) % 5 + 1}\n") }
      input.add("undo {slips}\n")
      returned += slips
    }
  }

  with_game(() => {
    result = run_command("--seed {seed} --level distracted", input: input)
    expect result.exit_code == 0 and result.stdout.contains("Maureen is distracted")
    lines = result.stdout.lines().map(line => copy line)
    seen = watch(lines)
    expect seen.model.is_over()
    expect seen.your_lanes == legal_lanes[1..1 + seen.your_lanes.size]

    lead = seen.model.items(:maureen) - seen.model.items(:you)
    expect result.stdout.contains("You win") == (lead > 0)
    expect result.stdout.contains("Maureen wins") == (lead < 0)
    expect result.stdout.contains("It's a draw") == (lead == 0)

    yours = seen.held_up.count(it => it.side == :you)
    expect has_receipt_row(lines, "TOTAL WAITING {seen.model.moves} MIN")
    expect has_receipt_row(lines, "YOUR FAMILY, HELD UP BY YOU {yours} MIN")
    expect has_receipt_row(lines, "HER FAMILY, HELD UP BY YOU {seen.held_up.size - yours} MIN")
    expect has_receipt_row(lines, "MANAGERS CAUSED {seen.managers_caused}")
    expect has_receipt_row(lines, "MOVES RETURNED {returned}") == (returned > 0)
  })
}

test "--moves names its first bad move, and prints nothing else" with scenarios {
  (options, error) = each(
    ("--seed 0 --moves 22x", "move 2 is the lane that you're already in"),
    ("--seed 0 --moves 1", "move 1 is the lane that you're already in"),
    ("--seed 0 --moves 2x2", "move 2 isn't a lane from 1 to 5"),
    ("--seed 0 --moves 230", "move 3 isn't a lane from 1 to 5"),
    ("--seed 0 --moves 6", "move 1 isn't a lane from 1 to 5"),
    ("--seed 0 --moves '2 3'", "move 2 isn't a lane from 1 to 5"),
    ("--seed 0 --moves 2３", "move 2 isn't a lane from 1 to 5"),
    ("--seed 0 --moves -x", "move 1 isn't a lane from 1 to 5"),
    ("--seed 1 --moves 3135435421", "move 10 comes after the end of the game"),
  )
  with_game(() => {
    result = run_command(options, input: "2\n")
    expect result.exit_code == 2 and result.stdout == ""
    expect result.stderr == "whichever: --moves: {error}\n"
  })
}

test "--moves without --seed is refused, before its moves are looked at" with scenarios {
  with_game(() => {
    result = run_command("--moves {each("212", "1", "x", "' '")}", input: "2\n")
    expect result.exit_code == 2 and result.stdout == ""
    expect result.stderr
      == "whichever: --moves needs --seed, since moves mean nothing on a random deal\n"
  })
}

test "an empty list of moves is the same as none" with scenarios {
  with_game(() => {
    expect run_command("--seed 1 --moves ''") == run_command("--seed 1")
    unseeded = run_command("--moves ''")
    expect unseeded.exit_code == 0 and unseeded.stdout.contains("paused for the usual reasons")
  })
}

// What a run printed from its last board on.
fn ending_of(output: Str) -> List<Text> {
  lines = output.lines().map(line => copy line)
  heading = lines.find_last_where(line => is_heading(line)) else panic("no board was drawn")
  copy lines[heading..]
}

test "the options that an unfinished game prints carry it on" with scenarios {
  with_game(() => {
    first = run_command("--seed 7 --level distracted", input: "5\n1\n2\nundo\n5\n")
    (_, some(options)) = first.stdout.cut_text("To carry on, use ") else panic("there's no offer")
    expect options == "--level distracted --seed 7 --moves 515\n"

    resumed = run_command(options.trim()).stdout
    expect resumed.contains("moves ahead.\n\nYou've been here since 8:30.\n\n8:36 pm")
    expect resumed.count("Items left:") == 1 and not resumed.contains("is paused")
    expect ending_of(resumed)
      == ending_of(first.stdout).filter(line => not line.contains("MOVES RETURNED"))
  })
}

test "moves that end the game get the verdict and the receipt, with no prompt" with scenarios {
  with_game(() => {
    resumed = run_command("--seed 1 --moves 313543423", input: "undo\n").stdout
    typed = run_command("--seed 1", input: "3\n1\n3\n5\n4\n3\n4\n2\n3\n").stdout
    expect resumed.contains("You win") and not resumed.contains("Which lane")
    expect ending_of(resumed) == ending_of(typed)
  })
}

test "--tiebreak adds its rule, and the options that a game prints keep it on" with scenarios {
  rule = "- A tie goes to whichever of you has caused fewer managers."
  with_game(() => {
    result = run_command("--seed 7 --tiebreak", input: "help\n5\n")
    expect result.stdout.count("fewer items left wins.\n{rule}\n\n") == 2
    expect result.stdout.lines().last_items(2) == [
      "This deal can be won. To try again, use --level attentive --seed 7 --tiebreak",
      "To carry on, use --level attentive --seed 7 --moves 5 --tiebreak",
    ]
  })
}

// Drops the line under each clock, which has to be the one that counts the managers.
fn without_manager_counts(output: Str) -> Text {
  var kept = "", is_under_clock = false
  for line in output.lines() {
    if is_under_clock {
      expect line.trim_prefix("? ").starts_with("Managers caused: ")
    } else {
      kept.add("{line}\n")
    }

    is_under_clock = line.contains("Items left:")
  }

  kept
}

// Plays a whole game with and without --tiebreak, and checks that they differ only as they should,
// up to the end of the receipt. Returns whether it was a tie.
fn compare_tiebreak(options: Str, input: Str) -> Bool {
  usual = run_command(options, input: input).stdout
  seen = watch(usual.lines().map(line => copy line))
  expect seen.model.is_over()

  rule = "- A tie goes to whichever of you has caused fewer managers."
  var expected = usual.replace("items left wins.\n", "items left wins.\n{rule}\n")
  is_tie = seen.model.items(:you) == seen.model.items(:maureen)
  if is_tie {
    (yours, hers) = (seen.managers_caused, seen.her_managers)
    ruling = if yours < hers {
      "You win."
    } else if yours > hers {
      "Maureen wins."
    } else {
      "It's a draw."
    }

    expected =
      expected.replace(" It's a draw.", "\nManagers caused: you {yours}, Maureen {hers}. {ruling}")
  }

  printed = run_command("{options} --tiebreak", input: input).stdout
  expect watch(printed.lines().map(line => copy line)).model.managers
    == Managers { yours: seen.managers_caused, hers: seen.her_managers }
  expect without_manager_counts(printed).cut_text("\nThis deal can").0
    == expected.cut_text("\nThis deal can").0
  expect printed.contains("To try again") == not printed.contains("You win")
  is_tie
}

test "--tiebreak changes no deal, move, queue, spoiler or receipt" (seed: u32) with scenarios {
  set_time_limit(120s)
  var rng = random.new(seed), input = "spoiler\n", lane = 0
  for _ in 0..15 {
    lane = (lane + 1 + rng.below(4)) % 5
    input.add("try {lane + 1}\n{lane + 1}\n")
  }

  with_game(() => {
    _ = compare_tiebreak("--level distracted --seed {seed}", input)
  })
}

// Random games seldom tie.
test "a printed tie goes to whoever was seen to cause fewer managers" with scenarios {
  (options, lanes) = each(
    ("--level distracted --seed 6", "5 3 2 3 5 3 1 2 3 1 5"),
    ("--level attentive --seed 61", "3 4 3 5 3 1 2 3 4 3 2 3 4"),
    ("--level attentive --seed 133", "3 4 2 4 1 3 5 2 1 2 4"),
    ("--level retired --seed 35", "4 1 5 1 3 1 2 1 2 1 3 4 2"),
  )
  with_game(() => { expect compare_tiebreak(options, lanes.replace(" ", "\n")) })
}

const transcripts = embed "golden/"

fn check_transcript(name: Str, options: Str, input: Str) {
  (_, expected) = transcripts.first_where(it => it.0 == name) else panic("{name} is missing")
  with_game(() => {
    result = run_command(options, input: input)
    expect result.exit_code == 0 and result.stdout == expected.utf8_lossy()
  })
}

test "games with undos, hints and --moves print just what the owner asked for" with scenarios {
  (name, options, input) = each(
    ("undo.txt", "--level attentive --seed 0", "undo\n2\n1\nundo 3\nu\n1\nundo 0\nUNDO 2\nquit\n"),
    (
      "hints_to_a_win.txt",
      "--level attentive --seed 1 --moves 313543",
      "hint\n4\nhint\n2\nhint\n3\n",
    ),
    (
      "hints_without_a_win.txt",
      "--level attentive --seed 7 --moves 515",
      "hint\n1\nhint\nundo 3\nhint\n",
    ),
    ("moves_that_lose.txt", "--level retired --seed 5 --moves 54234353231", ""),
    ("lost_from_the_start.txt", "--level attentive --seed 4 --moves 213132323", "2\n"),
    ("draw.txt", "--level distracted --seed 6 --moves 53231431512", "hint\n3\n"),
  )
  check_transcript(name, options, input)
}

test "games with --tiebreak print just what the owner asked for" with scenarios {
  (name, options, input) = each(
    ("tie_won.txt", "--level retired --seed 11 --moves 4141414535", "1\n"),
    ("tie_lost.txt", "--level attentive --seed 16 --moves 41315252121", ""),
    ("tie_drawn.txt", "--level attentive --seed 12 --moves 52513141313", "1\n"),
    ("tie_at_closing.txt", "--level distracted --seed 3 --moves 21312353131323", "1\n"),
    ("tie_after_undo.txt", "--level attentive --seed 18 --moves 21215431", "5\nundo\n5\n3\n1\n"),
    ("tiebreak_not_needed.txt", "--level attentive --seed 6 --moves 52542323212", ""),
    ("tiebreak_unfinished.txt", "--level attentive --seed 7", "help\n5\nspoiler\nquit\n"),
  )
  check_transcript(name, "{options} --tiebreak", input)
}

test "with --tiebreak, every board counts the managers" with scenarios {
  (name, options, input) = each(
    ("managers_before_a_tie.txt", "--seed 16 --moves 4131525212", "try 1\ntry 4\nboard\n1\n"),
    (
      "managers_after_undo.txt",
      "--level retired --seed 4 --moves 51323434",
      "5\nundo 3\nboard\nundo 6\nquit\n",
    ),
    ("managers_from_the_start.txt", "--level distracted --seed 3", "try 5\ntry 2\n5\nquit\n"),
    ("managers_on_the_last_board.txt", "--level retired --seed 4 --moves 513234345252", ""),
  )
  check_transcript(name, "{options} --tiebreak", input)
}

test "without --tiebreak, no board counts the managers" with scenarios {
  input = "try 1\ntry 4\nboard\nhelp\nquit\n"
  check_transcript("managers_without_tiebreak.txt", "--seed 16 --moves 4131525212", input)
}

test "a hint that misses a win says that it can" with scenarios {
  (name, input) = each(
    ("missed_win_played_on.txt", "hint\n2\n4\n1\n2\n4\n"),
    ("missed_win_undone.txt", "hint\nundo 1\nhint\nquit\n"),
  )
  check_transcript(name, "--seed 4 --moves 541215", input)
}
