// Tests the options and the input, by running the real main on a simulated machine.
import server/scenarios { becomes_true, run_command, start_command }
import ./screen { is_heading }

pub fn with_game(scene: fn()) { scenarios.run(main, autostart: false, scene) }

// This is enough legal moves to reach closing time.
fn pacing() -> Text { "2\n3\n".repeat(8) }

test "a seed gives the same game each time" with scenarios {
  with_game(() => {
    expect run_command("--seed 1", input: pacing()) == run_command("--seed 1", input: pacing())
    expect run_command("--seed 1").stdout
      != run_command("--seed 2").stdout.replace("deal 2", "deal 1")
  })
}

test "the deal and level that a game prints play it again" with scenarios {
  (level, moves_ahead) = each(("distracted", 3), ("attentive", 4), ("retired", 8))
  with_game(() => {
    first = run_command("--level {level}")
    (_, some(options)) = first.stdout.cut_text("To try again, use ") else panic("there's no offer")
    ["--level", _, "--seed", seed] = options.words().list() else panic("odd options: {options}")
    expect first.stdout.lines()
      .has("This is deal {seed}. Maureen is {level}, and thinks {moves_ahead} moves ahead.")
    expect run_command(options.trim()) == first
  })
}

// A few deals happen to suit this pacing, so she can't win them all.
test "Maureen usually beats someone who just paces about" (level: Level) with scenarios {
  set_time_limit(120s)  // Each loss ends with a search for the last win in sight.
  with_game(() => {
    var wins = 0
    for seed in 0..10 {
      result = run_command("--seed {seed} --level {level.name}", input: pacing())
      expect result.exit_code == 0 and not result.stdout.contains("You put down the lemon")
      expect result.stdout.lines().all(line => line.size < 80)
      if result.stdout.contains("Maureen wins") { wins += 1 }
    }

    expect wins > 5
  })
}

test "quitting, or the end of the input, leaves the game" with scenarios {
  with_game(() => {
    result = run_command("", input: each("2\nquit\n3\n", "2"))
    expect result.exit_code == 0 and result.stdout.contains("You put down the lemon")
    expect result.stdout.count("You join") == 1
    expect result.stdout.contains("TOTAL WAITING                        2 MIN")
  })
}

test "each line is answered as it arrives" with scenarios {
  with_game(() => {
    game = start_command("", has_terminal: true)
    expect becomes_true(1s, () => game.terminal_output().contains("Which lane"))
    game.type_text("2\n")
    expect becomes_true(1s, () => game.terminal_output().contains("Maureen joins"))
    game.type_text("q\n")
    expect game.wait_for_exit(1s) == 0
  })
}

test "a bad option is refused by name" with scenarios {
  (options, name) = each(
    ("--level asleep", "--level"),
    ("--level asleep --seed 1", "--level"),
    ("--seed -1", "--seed"),
    ("--seed 4294967296", "--seed"),
  )
  with_game(() => {
    result = run_command(options)
    expect result.exit_code == 2 and result.stdout == ""
    expect result.stderr.lines()[0].contains(name)
  })
}

test "--moves names its first bad move, and prints nothing else" with scenarios {
  (options, error) = each(
    ("--seed 0 --moves 22x", "move 2 is the lane that you're already in"),
    ("--seed 0 --moves 1", "move 1 is the lane that you're already in"),
    ("--seed 0 --moves 2x2", "move 2 isn't a lane from 1 to 5"),
    ("--seed 0 --moves 230", "move 3 isn't a lane from 1 to 5"),
    ("--seed 0 --moves 6", "move 1 isn't a lane from 1 to 5"),
    ("--seed 0 --moves '2 3'", "move 2 isn't a lane from 1 to 5"),
    ("--seed 0 --moves 2３", "move 2 isn't a lane from 1 to 5"),
    ("--seed 0 --moves -x", "move 1 isn't a lane from 1 to 5"),
    ("--seed 1 --moves 3135435421", "move 10 comes after the end of the game"),
  )
  with_game(() => {
    result = run_command(options, input: "2\n")
    expect result.exit_code == 2 and result.stdout == ""
    expect result.stderr == "whichever: --moves: {error}\n"
  })
}

test "--moves without --seed is refused, before its moves are looked at" with scenarios {
  with_game(() => {
    result = run_command("--moves {each("212", "1", "x", "' '")}", input: "2\n")
    expect result.exit_code == 2 and result.stdout == ""
    expect result.stderr
      == "whichever: --moves needs --seed, since moves mean nothing on a random deal\n"
  })
}

test "an empty list of moves is the same as none" with scenarios {
  with_game(() => {
    expect run_command("--seed 1 --moves ''") == run_command("--seed 1")
    unseeded = run_command("--moves ''")
    expect unseeded.exit_code == 0 and unseeded.stdout.contains("paused for the usual reasons")
  })
}

// What a run printed from its last board on.
fn ending_of(output: Str) -> List<Text> {
  lines = output.lines().map(line => copy line)
  heading = lines.find_last_where(line => is_heading(line)) else panic("no board was drawn")
  copy lines[heading..]
}

test "the options that an unfinished game prints carry it on" with scenarios {
  with_game(() => {
    first = run_command("--seed 7 --level distracted", input: "5\n1\n2\nundo\n5\n")
    (_, some(options)) = first.stdout.cut_text("To carry on, use ") else panic("there's no offer")
    expect options == "--level distracted --seed 7 --moves 515\n"

    resumed = run_command(options.trim()).stdout
    expect resumed.contains("moves ahead.\n\nYou've been here since 8:30.\n\n8:36 pm")
    expect resumed.count("Items left:") == 1 and not resumed.contains("is paused")
    expect ending_of(resumed)
      == ending_of(first.stdout).filter(line => not line.contains("MOVES RETURNED"))
  })
}

test "moves that end the game get the verdict and the receipt, with no prompt" with scenarios {
  with_game(() => {
    resumed = run_command("--seed 1 --moves 313543423", input: "undo\n").stdout
    typed = run_command("--seed 1", input: "3\n1\n3\n5\n4\n3\n4\n2\n3\n").stdout
    expect resumed.contains("You win") and not resumed.contains("Which lane")
    expect ending_of(resumed) == ending_of(typed)
  })
}

test "--tiebreak adds its rule, and the options that a game prints keep it on" with scenarios {
  rule = "- A tie goes to whichever of you has caused fewer managers."
  with_game(() => {
    result = run_command("--seed 7 --tiebreak", input: "help\n5\n")
    expect result.stdout.count("fewer items left wins.\n{rule}\n\n") == 2
    expect result.stdout.lines().last_items(2) == [
      "This deal can be won. To try again, use --level attentive --seed 7 --tiebreak",
      "To carry on, use --level attentive --seed 7 --moves 5 --tiebreak",
    ]
  })
}
