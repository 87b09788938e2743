// Tests --trial. Those of a trial's requests are in limits.tests.
import tasks
import server/scenarios { Peers, read_file, run_command, set_peer, start_command, wait, write_file }
import /src/main {
  Distributors, copy_named, delete, edit_config, expect_failure, has_row, names_in,
  names_in_reports, next_report, publish, report_for, restated_row, rows_under, take_down,
  with_one_line, with_restatement, write_other_config,
}

with scenarios, Peers = Distributors {}

const real_title = "Royalty reconciliation for 2026-Q1 to 2026-Q1, in EUR"

fn expect_trial_of(trial: Str, real: Str) {
  (title, some(rest)) = real.cut('\n') else panic("a report has several lines")
  expect trial == "{title} (trial, not remembered)\n{rest}"
}

test "trials show a restatement without using it up, and leave no copy" {
  with_one_line(() => {
    first = report_for("2026-Q1 2026-Q1")
    publish("north 2026-Q1", ["GBAAA2600001 110.50 USD"])
    trials = List.filled_by(2, _ => report_for("2026-Q1 2026-Q1 --trial"))
    for trial in trials {
      expect trial.lines()[0] == "{real_title} (trial, not remembered)"
      expect has_row(trial, "Restated 1 1 110.86 101.66 -9.20")
    }

    expect names_in_reports() == ["0001.txt"] and copy_named("0001.txt") == first

    real = report_for("2026-Q1 2026-Q1")
    expect real.lines()[0] == real_title and copy_named("0002.txt") == real
    for trial in trials { expect_trial_of(trial, real) }
    expect has_row(report_for("2026-Q1 2026-Q1 --trial"), "Matched 1 1 101.66 101.66 0.00")
  })
}

test "a rate that was only tried restates nothing later" {
  with_one_line(() => {
    _ = report_for("2026-Q1 2026-Q1")
    write_other_config([("0.92", "0.93")])
    trial = report_for("2026-Q1 2026-Q1 --trial --config try.json")
    expect has_row(trial, "Restated 1 1 110.86 112.06 +1.20")
    expect has_row(report_for("2026-Q1 2026-Q1"), "Matched 1 1 110.86 110.86 0.00")
  })
}

test "a trial doesn't use up the one comparison by recording" {
  with_one_line(() => {
    publish("north 2026-Q1", ["GBAAA2600001 10.00 USD|Spotify", "GBAAA2600001 20.00 USD|Apple"])
    _ = report_for("2026-Q1 2026-Q1")
    edit_config(`"name": "north"`, `"name": "north", "details": ["store"]`)
    trial = report_for("2026-Q1 2026-Q1 --trial")
    expect has_row(trial, "Matched 2 2 27.60 27.60 0.00") and rows_under(trial, "Matched").size == 4
    expect_trial_of(trial, report_for("2026-Q1 2026-Q1"))
    expect rows_under(report_for("2026-Q1 2026-Q1"), "Matched").size == 2
  })
}

test "a trial before any real run needs no reports' folder, and doesn't settle the currency" {
  with_one_line(() => {
    write_file("reconcile-data/reports", "not a folder\n")
    write_other_config([(`"EUR"`, `"GBP"`), ("0.92", "0.80")])
    trial = report_for("2026-Q1 2026-Q1 --trial --config try.json")
    expect has_row(trial, "New since the last run 0 1 0.00 96.40 +96.40")

    delete("reconcile-data/reports")
    real = report_for("2026-Q1 2026-Q1")
    expect has_row(real, "New since the last run 0 1 0.00 110.86 +110.86")
    expect names_in_reports() == ["0001.txt"] and copy_named("0001.txt") == real
  })
}

test "a trial leaves only its record of requests, wherever the option goes" {
  with_one_line(() => {
    _ = report_for(
      each(
        "--trial 2026-Q1 2026-Q1 --data books",
        "2026-Q1 --trial 2026-Q1 --data books",
        "2026-Q1 2026-Q1 --trial --data books",
        "--data books 2026-Q1 2026-Q1 --trial",
      )
    )
    expect names_in("books") == ["usage-north.json", "usage-south.json"]
  })
}

test "a trial is refused for the same mistakes as a real run" {
  with_one_line(() => {
    write_file("reconcile-data/last-run.json", "\{")
    expect_failure("2026-Q1 2026-Q1 --trial", 3, "last-run.json")

    write_file("books/last-run.json", `{"currency":"GBP","lines":[]}`)
    expect_failure("--trial 2026-Q1 2026-Q1 --data books", 2, "GBP")

    write_other_config([(`"name": "north"`, `"name": "north", "details": ["store", "currency"]`)])
    expect_failure("2026-Q1 --trial 2026-Q1 --config try.json", 2, "details")

    expect_failure("2026-Q2 2026-Q1 --trial", 2, "after")
  })
}

test "a trial that meets trouble ends just as a real run does" {
  with_one_line(() => {
    exit_code = each(1, 2, 3)
    match exit_code {
      1 => set_peer("south", :status(401))
      2 => publish("south 2026-Q1", ["A 1 GBP"])
      else => write_file("reconcile-data/usage-south.json", "\{")
    }

    trial = run_command("2026-Q1 2026-Q1 --trial")
    wait(10m)  // Otherwise the real run may tell of a wait.
    expect trial.exit_code == exit_code and trial == run_command("2026-Q1 2026-Q1")
  })
}

test "a trial whose report nobody reads exits with 3" {
  with_one_line(() => {
    process = start_command("2026-Q1 2026-Q1 --trial")
    process.close_output()
    expect process.wait_for_exit(1h) == 3 and process.stderr().contains("the report is incomplete")
  })
}

test "the help tells of --trial, and a slip in typing it never makes a real run" {
  with_one_line(() => {
    expect report_for("--help").contains("--trial")
    slip = each("--trial=false", "--trial yes", "--trail", "--data --trial", "--config --trial")
    expect run_command("2026-Q1 2026-Q1 {slip}").exit_code == 2
    expect Peers.north_arrivals.is_empty()
  })
}

test "whatever fails in a trial, the next real report is what it would have been" {
  set_time_limit(120s)
  with_restatement(() => {
    whole = next_report()
    write_other_config([(`"name": "north"`, `"name": "north", "details": ["store"]`)])
    _ = simulate(() => run_command("2026-Q1 2026-Q1 --trial --config try.json"))
    expect report_for("2026-Q1 2026-Q1") == whole
    expect names_in_reports() == ["0001.txt", "0002.txt"] and copy_named("0002.txt") == whole
  })
}

test "a trial at the same time as a real run takes nothing from it" {
  with_restatement(() => {
    whole = next_report()
    commands = ["2026-Q1 2026-Q1 --trial", "2026-Q1 2026-Q1"]
    reports = simulate(only: [], () => tasks.map_index(2, at => report_for(commands[at])))
    expect reports[1] == whole and names_in_reports() == ["0001.txt", "0002.txt"]

    // The trial came wholly before the real run, or wholly after it.
    expect_trial_of(
      reports[0],
      if has_row(reports[0], restated_row) { whole } else { next_report() },
    )
  })
}

type Setup = usual | other_rate | no_rate | other_currency | with_details | other_name
type Served = one_line | restated | two_stores | emptied | taken_down
type RunKind = real | trial | killed_trial
data Step { kind: RunKind, setup: Setup, served: Served, is_two_quarters: Bool }
type Steps = List<Step> where it.size <= 8

// Sets up the config and north's statement, and returns the command line of a real run.
fn Step.prepare(self) -> Text {
  write_other_config(match @setup {
    :usual => []
    :other_rate => [("0.92", "0.93")]
    :no_rate => [(`"USD": 0.92, `, "")]
    :other_currency => [(`"EUR"`, `"GBP"`)]
    :with_details => [(`"name": "north"`, `"name": "north", "details": ["store"]`)]
    :other_name => [(`"name": "north"`, `"name": "arctic"`)]
  })

  match @served {
    :one_line => publish("north 2026-Q1", ["A 30 USD|Apple"])
    :restated => publish("north 2026-Q1", ["A 31 USD|Apple", "B 1 USD|Apple"])
    :two_stores => publish("north 2026-Q1", ["A 10 USD|Spotify", "A 20 USD|Apple"])
    :emptied => publish("north 2026-Q1", [])
    :taken_down => take_down("north 2026-Q1")
  }

  "2026-Q1 {if @is_two_quarters { "2026-Q2" } else { "2026-Q1" }} --config try.json"
}

// The folder `twin` has the same real runs, and no trials.
test "a trial prints what a real run would, and no real run is different for it" (steps: Steps) {
  with_one_line(() => {
    publish("south 2026-Q2", ["C 5 USD"])
    Peers.delays_ms["north"] = 2000
    for step in steps {
      command = step.prepare()
      match step.kind {
        :real => {
          (real, expected) = (run_command(command), run_command("{command} --data twin"))
          expect real.exit_code == expected.exit_code and real.stdout == expected.stdout
          if real.exit_code == 0 { expect names_in_reports() == names_in("twin/reports") }
        }
        :trial => {
          delete("scratch")
          if read_file("twin/last-run.json") is some(saved) {
            write_file("scratch/last-run.json", saved)
          }

          trial = run_command("{command} --trial")
          real = run_command("{command} --data scratch")
          expect trial.exit_code == real.exit_code
          if real.exit_code == 0 {
            expect_trial_of(trial.stdout, real.stdout)
          } else {
            expect trial.stdout == ""
          }
        }
        :killed_trial => {
          process = start_command("{command} --trial")
          wait(1s)
          process.signal(:kill)
        }
      }
    }
  })
}
