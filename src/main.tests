// These tests run the real main on a simulated machine.
import server/scenarios { becomes_true, run_command, start_command }

fn with_game(scene: fn()) { scenarios.run(main, autostart: false, scene) }

// This is enough legal moves to reach closing time.
fn pacing() -> Text { "2\n3\n".repeat(8) }

test "a seed gives the same game each time" with scenarios {
  with_game(() => {
    expect run_command("--seed 1", input: pacing()) == run_command("--seed 1", input: pacing())
    expect run_command("--seed 1").stdout
      != run_command("--seed 2").stdout.replace("deal 2", "deal 1")
  })
}

// A few deals happen to suit this pacing, so she can't win them all.
test "Maureen usually beats someone who just paces about" (level: Level) with scenarios {
  with_game(() => {
    var wins = 0
    for seed in 0..10 {
      result = run_command("--seed {seed} --level {level.name}", input: pacing())
      expect result.exit_code == 0 and not result.stdout.contains("You put down the lemon")
      expect result.stdout.lines().all(line => line.size < 80)
      if result.stdout.contains("Maureen wins") { wins += 1 }
    }

    expect wins > 5
  })
}

test "quitting, or the end of the input, leaves the game" with scenarios {
  with_game(() => {
    result = run_command("", input: each("2\nquit\n3\n", "2"))
    expect result.exit_code == 0 and result.stdout.contains("You put down the lemon")
    expect result.stdout.count("You join") == 1
    expect result.stdout.contains("TOTAL WAITING                        2 MIN")
  })
}

test "each line is answered as it arrives" with scenarios {
  with_game(() => {
    game = start_command("", has_terminal: true)
    expect becomes_true(1s, () => game.terminal_output().contains("Which lane"))
    game.type_text("2\n")
    expect becomes_true(1s, () => game.terminal_output().contains("Maureen joins"))
    game.type_text("q\n")
    expect game.wait_for_exit(1s) == 0
  })
}

test "a bad option is refused" with scenarios {
  with_game(() => {
    expect run_command(each("--level asleep", "--seed -1", "--seed 4294967296")).exit_code == 2
  })
}
