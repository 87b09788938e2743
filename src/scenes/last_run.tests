// Tests what's remembered from one run to the next.
import tasks
import server/scenarios {
  Peers, peer_address, read_file, run_command, set_peer, start_command, write_file,
}
import /src/main {
  Distributors, edit_config, expect_failure, has_row, publish, remember_as_older_version,
  report_for, restated_row, rows_under, take_down, with_one_line, with_restatement, with_tool,
  write_other_config,
}
import /src/money

with scenarios, Peers = Distributors {}

// ## Remembering the last run

test "a restatement is reported once" {
  with_restatement(() => {
    expect has_row(report_for("2026-Q1 2026-Q1"), restated_row)
    expect has_row(report_for("2026-Q1 2026-Q1"), "Matched 1 1 3.00 3.00 0.00")
  })
}

test "a code that an earlier version saved with a no-break space still matches" {
  with_restatement(() => {
    saved = read_file("reconcile-data/last-run.json") else panic("the first run saves it")
    expect saved.contains(`"A"`)
    write_file("reconcile-data/last-run.json", saved.replace(`"A"`, "\"A\u{a0}\""))
    expect has_row(report_for("2026-Q1 2026-Q1"), restated_row)
  })
}

test "a run for other quarters forgets nothing" {
  with_restatement(() => {
    publish("north 2026-Q2", ["A 5 EUR"])
    expect has_row(report_for("2026-Q2 2026-Q2"), "Total 0 1 0.00 5.00 +5.00")
    expect has_row(report_for("2026-Q1 2026-Q2"), restated_row)
  })
}

test "running again and again neither doubles a line nor drops one of two equal lines" {
  with_tool(() => {
    publish("north 2026-Q1", ["A 1 EUR", "A 1 EUR", "B 2 EUR"])
    publish("south 2026-Q1", ["A 1 EUR"])
    _ = report_for("2026-Q1 2026-Q1")
    for _ in 0..2 {
      expect has_row(report_for("2026-Q1 2026-Q1"), "Total 4 4 5.00 5.00 0.00")
    }
  })
}

test "one distributor's lines are kept while only another has a statement" {
  with_restatement(() => {
    publish("south 2026-Q1", ["A 5 EUR"])
    take_down("north 2026-Q1")
    expect has_row(report_for("2026-Q1 2026-Q1"), "Total 0 1 0.00 5.00 +5.00")
    publish("north 2026-Q1", ["A 3 EUR"])
    expect has_row(report_for("2026-Q1 2026-Q1"), restated_row)
  })
}

test "a distributor that's taken out of the config is remembered, and isn't mentioned" {
  with_tool(() => {
    publish("north 2026-Q1", ["GBAAA2600001 10 USD"])
    publish("south 2026-Q1", ["GBAAA2600001 5 USD"])
    _ = report_for("2026-Q1 2026-Q1")

    south = "\{\"name\": \"south\", \"url\": \"{peer_address("south")}\", "
      + `"limit": {"requests": 5, "seconds": 10}}`
    write_other_config([(",\n    {south}", "")])
    north_row = "north 2026-Q1 GBAAA2600001 10 USD 10 USD 9.20 9.20 0.00"
    without = report_for("2026-Q1 2026-Q1 --config try.json")
    expect rows_under(without, "Matched") == [north_row] and not without.contains("south")

    publish("south 2026-Q1", ["GBAAA2600001 4 USD"])
    restored = report_for("2026-Q1 2026-Q1")
    expect rows_under(restored, "Matched") == [north_row]
    expect rows_under(restored, "Restated")
      == ["south 2026-Q1 GBAAA2600001 5 USD 4 USD 4.60 3.68 -0.92"]
  })
}

test "a statement that's taken down is remembered, and one that's emptied is missing" {
  with_restatement(() => {
    take_down("north 2026-Q1")
    expect has_row(report_for("2026-Q1 2026-Q1"), "north 2026-Q1 (last served with 1 line, 1.00)")
    publish("north 2026-Q1", [])
    expect has_row(report_for("2026-Q1 2026-Q1"), "Missing from this run 1 0 1.00 0.00 -1.00")
  })
}

test "a statement that's taken down shows what it last had, at the rate of that time" {
  with_tool(() => {
    for period in ["2026-Q1", "2026-Q2"] { publish("south {period}", []) }
    lines: List<Text> = ["GBAAA2600001 1000 USD", "GBAAA2600002 10.50 USD"]
    publish("north 2026-Q1", lines)
    _ = report_for("2026-Q1 2026-Q2")

    take_down("north 2026-Q1")
    edit_config("0.92", "0.93")
    for _ in 0..2 {
      expect report_for("2026-Q1 2026-Q2") == """
        Royalty reconciliation for 2026-Q1 to 2026-Q2, in EUR

                                Lines before  Lines now  Before   Now  Change
        Restated                           0          0    0.00  0.00    0.00
        Duplicated                         0          0    0.00  0.00    0.00
        New since the last run             0          0    0.00  0.00    0.00
        Missing from this run              0          0    0.00  0.00    0.00
        Matched                            0          0    0.00  0.00    0.00
        Total                              0          0    0.00  0.00    0.00

        No statement, so not compared
        north 2026-Q1 (last served with 2 lines, 929.66)
        north 2026-Q2

        """
    }

    edit_config("0.93", "0.92")
    publish("north 2026-Q1", lines)
    expect has_row(report_for("2026-Q1 2026-Q2"), "Matched 2 2 929.66 929.66 0.00")
  })
}

test "a statement that's taken down shows the sum of its rounded lines, even in a trial" {
  with_tool(() => {
    edit_config(`"EUR"`, `"KWD"`)
    edit_config("0.92", "0.3075")
    publish("south 2026-Q1", [])
    publish("north 2026-Q1", ["GBAAA2600001 1 USD", "GBAAA2600002 -3 USD"])
    real = report_for("2026-Q1 2026-Q1")
    expect rows_under(real, "New since the last run") == [
      "north 2026-Q1 GBAAA2600001 - 1 USD - 0.308 +0.308",
      "north 2026-Q1 GBAAA2600002 - -3 USD - -0.922 -0.922",
    ]
    expect has_row(real, "north 2026-Q1 USD 0 -2 -2 -0.615 -0.001")

    take_down("north 2026-Q1")
    expect report_for("2026-Q1 2026-Q1 --trial").ends_with(
      "\nNo statement, so not compared\nnorth 2026-Q1 (last served with 2 lines, -0.614)\n"
    )
  })
}

type Cents = Int where -300 <= it <= 300

// The amounts that each of four statements is served with in one run, or none if it isn't there.
type Round = [List<Cents>?; 4]

test "whatever is served or taken down, no money drops out of the report unmentioned" (
  rounds: [Round; 3],
) {
  with_tool(() => {
    Peers.page_size = 1000
    names: List<Text> = ["north 2026-Q1", "north 2026-Q2", "south 2026-Q1", "south 2026-Q2"]
    var last_served = Map<Text, List<Cents>>()
    for round in rounds {
      var expected = List<Text>()
      for at, name in names {
        if round[at] is some(amounts) {
          publish(name, amounts.map(cents => "A {money.format(cents, "EUR")} EUR"))
          last_served[name] = amounts
          continue
        }

        take_down(name)
        amounts = last_served.get(name) else []
        count = if amounts.size == 1 { "1 line" } else { "{amounts.size} lines" }
        note = " (last served with {count}, {money.format(amounts.sum(), "EUR")})"
        expected.push(if amounts.is_empty() { name } else { name + note })
      }

      rows = report_for("2026-Q1 2026-Q2").lines().map(row => "{row}")
      expect rows.filter(row => names.any(name => row.starts_with(name))) == expected
    }
  })
}

test "a change of under a cent is a restatement" {
  with_tool(() => {
    publish("north 2026-Q1", ["A 0.004 USD"])
    _ = report_for("2026-Q1 2026-Q1")
    publish("north 2026-Q1", ["A 0.003 USD"])
    expect has_row(report_for("2026-Q1 2026-Q1"), "Restated 1 1 0.00 0.00 0.00")
  })
}

test "a corrected rate restates its lines" {
  with_tool(() => {
    publish("north 2026-Q1", ["A 10 USD"])
    _ = report_for("2026-Q1 2026-Q1")
    edit_config("0.92", "0.95")
    expect has_row(report_for("2026-Q1 2026-Q1"), "north 2026-Q1 A 10 USD 10 USD 9.20 9.50 +0.30")
  })
}

test "a run that another distributor spoils doesn't use up a restatement" {
  with_restatement(() => {
    set_peer("south", :status(401))
    expect_failure("2026-Q1 2026-Q1", 1, "south, 2026-Q1, page 1: it answered 401")
    set_peer("south", :ok)
    expect has_row(report_for("2026-Q1 2026-Q1"), restated_row)
  })
}

test "a run whose report nobody reads doesn't use up a restatement" {
  with_restatement(() => {
    process = start_command("2026-Q1 2026-Q1")
    process.close_output()
    expect process.wait_for_exit(1h) == 3
    expect has_row(report_for("2026-Q1 2026-Q1"), restated_row)
  })
}

test "whatever fails, a restatement is reported" {
  with_restatement(() => {
    troubled = simulate(() => run_command("2026-Q1 2026-Q1"))
    after = report_for("2026-Q1 2026-Q1")
    expect has_row(troubled.stdout, restated_row) or has_row(after, restated_row)
  })
}

test "of two runs at once, exactly one reports a restatement" {
  with_restatement(() => {
    reports = simulate(only: [], () => tasks.map_index(2, _ => report_for("2026-Q1 2026-Q1")))
    expect reports.count(text => has_row(text, restated_row)) == 1
  })
}

test "a last run that can't be compared with is refused, and kept" {
  with_restatement(() => {
    edit_config(`"EUR"`, `"GBP"`)
    expect_failure("2026-Q1 2026-Q1", 2, "the last run was in EUR")

    write_file("reconcile-data/last-run.json", "[")
    expect_failure("2026-Q1 2026-Q1", 3, "last-run.json is damaged")
    expect read_file("reconcile-data/last-run.json") == "["
  })
}

// ## A folder with no earlier run

fn no_earlier_run_in(folder: Str) -> Text {
  "reconcile: no earlier run in {folder}, so there's nothing to compare with\n"
}

test "the first run says that there's no earlier one, and the next two don't" {
  with_one_line(() => {
    first = run_command("2026-Q1 2026-Q1")
    expect first.exit_code == 0 and first.stderr == no_earlier_run_in("reconcile-data")

    take_down("north 2026-Q1")
    for _ in 0..2 { expect run_command("2026-Q1 2026-Q1").stderr == "" }
  })
}

test "a run says that there's no earlier one before it reads a usage file, despite old reports" {
  with_tool(() => {
    write_file("reconcile-data/usage-north.json", "\{")
    if each(false, true) {
      write_file("reconcile-data/reports/0001.txt", "an old report\n")
    }

    expect_failure("2026-Q1 2026-Q1", 3, no_earlier_run_in("reconcile-data"))

    remember_as_older_version([("2026-Q1", "TRACK1001112", 10)])
    run = run_command("2026-Q1 2026-Q1")
    expect run.exit_code == 3 and run.stdout == "" and run.stderr.contains("usage-north.json")
    expect not run.stderr.contains("no earlier run")
  })
}

test "a trial says that there's no earlier run, and names the folder as it was given" {
  with_tool(() => {
    remember_as_older_version([("2026-Q1", "TRACK1001112", 10)])
    write_file("books/usage-north.json", "\{")
    folder = each("books", "books/", "./books")
    expect_failure("2026-Q1 2026-Q1 --trial --data {folder}", 3, no_earlier_run_in(folder))
  })
}

data Attempt { is_trial: Bool, is_spoiled: Bool, has_lines: Bool, is_elsewhere: Bool }

test "a run says that there's no earlier one just if no real run has succeeded in its folder" (
  attempts: [Attempt; 5],
) {
  with_tool(() => {
    var with_a_run = Set<Text>()
    for attempt in attempts {
      folder = if attempt.is_elsewhere { "books" } else { "reconcile-data" }
      publish("north 2026-Q1", if attempt.has_lines { ["A 1 EUR"] } else { [] })
      set_peer("south", if attempt.is_spoiled { :status(403) } else { :ok })
      option = if attempt.is_trial { " --trial" } else { "" }
      run = run_command("2026-Q1 2026-Q1 --data {folder}{option}")
      expect run.exit_code == if attempt.is_spoiled { 1 } else { 0 }
      if with_a_run.has(folder) {
        expect not run.stderr.contains("no earlier run")
      } else {
        expect run.stderr.starts_with(no_earlier_run_in(folder))
      }

      if not attempt.is_trial and not attempt.is_spoiled { with_a_run.add(folder) }
    }
  })
}

test "of two first runs at once, just one says that there's no earlier run" {
  with_tool(() => {
    runs = simulate(only: [], () => tasks.map_index(2, _ => run_command("2026-Q1 2026-Q1")))
    expect runs.count(run => run.stderr.contains("no earlier run")) == 1
  })
}
