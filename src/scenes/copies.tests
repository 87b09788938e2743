// Tests the copies of the reports.
import tasks
import server/scenarios {
  Peers, main_host, power_loss, run_command, set_peer, start_command, wait, write_file,
}
import /src/main {
  Distributors, copy_named, delete, expect_failure, has_row, names_in_reports, next_report, publish,
  report_for, restated_row, with_restatement, with_tool,
}

with scenarios, Peers = Distributors {}

test "a restatement that nobody read is still in its report's copy" {
  with_tool(() => {
    publish("north 2026-Q1", ["GBAAA2600001 120.50 USD"])
    first = report_for("2026-Q1 2026-Q1")
    expect copy_named("0001.txt") == first

    publish("north 2026-Q1", ["GBAAA2600001 110.50 USD"])
    _ = report_for("2026-Q1 2026-Q1")
    second = copy_named("0002.txt") else ""
    expect has_row(second, "Restated 1 1 110.86 101.66 -9.20")

    third = report_for("2026-Q1 2026-Q1")
    expect has_row(third, "Matched 1 1 101.66 101.66 0.00")
    expect copy_named("0003.txt") == third
    expect copy_named("0001.txt") == first and copy_named("0002.txt") == second
  })
}

test "copies are numbered on from the highest, and a run with no report leaves none" {
  with_tool(() => {
    names: List<Text> = ["0002.txt", "9999.txt", "notes.txt"]
    for name in names { write_file("reconcile-data/reports/{name}", name) }
    publish("north 2026-Q1", ["A 1 EUR"])
    for name in ["10000.txt", "10001.txt"] {
      printed = report_for("2026-Q1 2026-Q1")
      expect copy_named(name) == printed
    }

    set_peer("north", :status(403))
    expect_failure("2026-Q1 2026-Q1", 1, "it answered 403")
    expect names_in_reports() == ["0002.txt", "10000.txt", "10001.txt", "9999.txt", "notes.txt"]
    for name in names { expect copy_named(name) == name }
  })
}

test "deleting a copy or all of them changes no report, even during a run" {
  with_restatement(() => {
    whole = next_report()
    Peers.delays_ms["north"] = 2000
    path: Path = each("reconcile-data/reports/0001.txt", "reconcile-data/reports")
    is_during = each(false, true)
    if not is_during { delete(path) }
    process = start_command("2026-Q1 2026-Q1")
    wait(1s)
    if is_during { delete(path) }
    expect process.wait_for_exit(1h) == 0 and process.stdout() == whole
    expect names_in_reports() == ["0001.txt"] and copy_named("0001.txt") == whole
  })
}

test "a run that can't make the reports' folder sends nothing, and names it" {
  with_tool(() => {
    (folder, option) = each(("reconcile-data", ""), ("books", " --data books"))
    write_file("{folder}/reports", "not a folder\n")
    expect_failure("2026-Q1 2026-Q1{option}", 3, "{folder}/reports")
    expect Peers.north_arrivals.is_empty()
  })
}

test "a run whose copy can't be saved isn't remembered" {
  with_restatement(() => {
    Peers.delays_ms["north"] = 2000
    process = start_command("2026-Q1 2026-Q1")
    wait(1s)
    delete("reconcile-data/reports")
    write_file("reconcile-data/reports", "not a folder\n")
    expect process.wait_for_exit(1h) == 3 and process.stderr().contains("saving its copy failed")
    expect has_row(next_report(), restated_row)
  })
}

test "a damaged last run leaves the copies as they were" {
  with_tool(() => {
    write_file("reconcile-data/reports/0001.txt", "an old report\n")
    write_file("reconcile-data/last-run.json", "\{")
    expect_failure("2026-Q1 2026-Q1", 3, "last-run.json")
    expect names_in_reports() == ["0001.txt"] and copy_named("0001.txt") == "an old report\n"
  })
}

test "runs at once each leave their own copy, in the order that they ran" {
  with_restatement(() => {
    reports = simulate(only: [], () => tasks.map_index(2, _ => report_for("2026-Q1 2026-Q1")))
    in_order = reports.sorted_by(text => not has_row(text, restated_row))
    expect copy_named("0002.txt") == in_order[0] and copy_named("0003.txt") == in_order[1]
  })
}

test "whatever fails, a run that's remembered has left a whole copy, and none leaves a part" {
  set_time_limit(120s)
  with_restatement(() => {
    (first, whole) = (copy_named("0001.txt"), next_report())
    troubled = simulate(() => run_command("2026-Q1 2026-Q1"))
    if each(false, true) {
      power_loss()
      main_host().start()
    }

    is_remembered = not has_row(next_report(), restated_row)
    if troubled.exit_code == 0 { expect is_remembered }
    if is_remembered or copy_named("0002.txt") is not none {
      expect copy_named("0002.txt") == whole
    }

    expect copy_named("0001.txt") == first and copy_named("0003.txt") is none
  })
}
