// These tests run the real main on a simulated machine.
import server/scenarios { run_command }

test "a seed repeats its truck, and a bad seed is refused" with scenarios {
  scenarios.run(main, autostart: false, () => {
    expect run_command("--seed 7") == run_command("--seed 7")
    expect run_command("--seed 7").stdout != run_command("--seed 8").stdout
    expect run_command("--seed -1").exit_code == 2
  })
}
