// These tests run the real main on a simulated machine.
import server/scenarios { peer_address, read_file, run_command, write_file }

with scenarios

fn with_tool(scene: fn()) {
  config_text = """
    \{
      "currency": "EUR",
      "rates": \{"2026-Q1": \{"USD": 0.9, "JPY": 0.006\}, "2026-Q2": \{"USD": 0.8\}\},
      "distributors": [
        \{"name": "north", "url": "{peer_address("north")}", "limit": \{"requests": 3, "seconds": 60\}\},
        \{"name": "south", "url": "{peer_address("south")}", "limit": \{"requests": 5, "seconds": 10\}\}
      ]
    \}
    """
  scenarios.run(main, autostart: false, files: [("reconcile.json", config_text)], scene)
}

fn edit_config(from: Str, to: Str) {
  text = read_file("reconcile.json") else panic("with_tool writes it")
  expect text.contains(from)
  write_file("reconcile.json", text.replace(from, to))
}

fn expect_failure(arguments: Str, exit_code: Int, message: Str) {
  run = run_command(arguments)
  expect run.stderr.contains(message)
  expect run.exit_code == exit_code and run.stdout == ""
}

test "a range that's backward or misspelled is refused" {
  with_tool(() => {
    expect_failure("2026-Q2 2026-Q1", 2, "FIRST is after LAST")
    expect_failure("2026-Q1 2026-06", 2, "must be a quarter")
  })
}

test "a mistake in the config is refused, and named" {
  with_tool(() => {
    expect_failure("2026-Q1 2026-Q1 --config other.json", 2, "other.json")

    (from, to, message) = each(
      (`"EUR"`, `"eur"`, "three capital letters"),
      (`"EUR"`, `"USD"`, "own currency"),
      ("0.9", "0", ":3: a value must be more than 0"),
      ("0.9", "0.9000000000001", "at most 12 digits"),
      ("2026-Q2", "2026-Q5", "must be a quarter"),
      (`"south"`, `"north"`, "the same name"),
      (`"south"`, `"../south"`, "lower-case letters"),
      (`"requests": 3`, `"requests": 0`, "requests"),
      (`"rates"`, `"rate"`, "rates"),
    )
    edit_config(from, to)
    expect_failure("2026-Q1 2026-Q1", 2, message)
  })
}

test "a distributor can't be listed twice under different names" {
  with_tool(() => {
    edit_config(peer_address("south"), peer_address("north"))
    expect_failure("2026-Q1 2026-Q1", 2, "the same url")
  })
}
