// These tests run the real main on a simulated machine.
import server/scenarios { run_command }

with scenarios

test "a range that's backward or misspelled is refused" {
  scenarios.run(main, autostart: false, () => {
    backward = run_command("2026-Q2 2026-Q1")
    expect backward.exit_code == 2 and backward.stderr.contains("FIRST is after LAST")

    misspelled = run_command("2026-Q1 2026-06")
    expect misspelled.exit_code == 2 and misspelled.stderr.contains("must be a quarter")
  })
}
