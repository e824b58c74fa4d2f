// These tests run the real main on a simulated machine.
import server/scenarios { run_command }

test "a seed gives the same deal each time" with scenarios {
  scenarios.run(main, autostart: false, () => {
    expect run_command("--seed 1") == run_command("--seed 1")
    expect run_command("--seed 1") != run_command("--seed 2")
  })
}
