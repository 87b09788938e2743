// Tests that limits and back-offs hold across runs.
import tasks
import server/scenarios {
  FakeResponse, Peers, main_host, move_clock, power_loss, run_command, set_peer, set_peer_deadline,
  start_command, wait, write_file,
}
import /src/main {
  Distributors, Seconds, edit_config, expect_failure, expect_north_within_limit, has_row,
  have_north_back_off, north_limit, north_seconds, publish, report_for, with_tool,
  write_other_config,
}

with scenarios, Peers = Distributors {}

test "a run counts the requests of the runs before it, and waits no longer than it must" {
  with_tool(() => {
    for _ in 0..2 {
      _ = report_for("2026-Q1 2026-Q2")
      wait(20s)
    }

    _ = report_for("2026-Q1 2026-Q2")
    expect north_seconds() == [0, 0, 20, 60, 80, 80]
  })
}

test "setting the date between runs doesn't free up the limit" {
  with_tool(() => {
    _ = report_for("2026-Q1 2026-Q3")
    move_clock(each(24h, -24h))
    _ = report_for("2026-Q1 2026-Q1")
    expect north_seconds() == [0, 0, 0, 60]
  })
}

test "runs at once share the limit" {
  with_tool(() => {
    _ = simulate(only: [], () => tasks.map_index(3, _ => report_for("2026-Q1 2026-Q2")))
    expect Peers.north_arrivals.size == 6
    expect_north_within_limit()
  })
}

test "whatever fails, the next run keeps to the limit" {
  with_tool(() => {
    set_peer_deadline("north", 0s)
    _ = simulate(() => run_command("2026-Q1 2026-Q3"))
    _ = report_for("2026-Q1 2026-Q3")
    expect_north_within_limit()
  })
}

test "a request that's still on its way when its run is killed counts from when it arrives" {
  with_tool(() => {
    Peers.delays_ms["north"] = each(2000, 30_000, 59_000)
    process = start_command("2026-Q1 2026-Q1")
    wait(1s)
    process.signal(:kill)
    Peers.delays_ms["north"] = 0
    _ = report_for("2026-Q1 2027-Q4")
    expect Peers.north_arrivals.size == 9
    expect_north_within_limit()
  })
}

test "a request that's still on its way when the power fails counts from when it arrives" {
  with_tool(() => {
    Peers.delays_ms["north"] = 2000
    _ = start_command("2026-Q1 2026-Q3")
    wait(5s)  // Two requests have ended, and the third is half way there.
    power_loss()
    main_host().start()
    Peers.delays_ms["north"] = 0
    _ = report_for("2026-Q1 2026-Q3")
    expect Peers.north_arrivals.size == 6
    expect_north_within_limit()
  })
}

test "a run that failed leaves no request for the next to wait for" {
  with_tool(() => {
    Peers.delays_ms["north"] = 2000
    set_peer("south", :status(401))
    expect_failure("2026-Q1 2026-Q1", 1, "south, 2026-Q1, page 1: it answered 401")
    set_peer("south", :ok)
    _ = report_for("2026-Q1 2026-Q1")
    expect north_seconds() == [0, 2]
  })
}

test "a back-off outlasts the run that was given it" {
  with_tool(() => {
    have_north_back_off("600")
    process = start_command("2026-Q1 2026-Q1")
    wait(100s)
    process.signal(:kill)
    run = run_command("2026-Q1 2026-Q1")
    expect run.exit_code == 0 and run.stderr.contains("the next request is in")
    expect north_seconds() == [0, 600]
  })
}

test "a run says that it couldn't read a Retry-After, and waits 60 seconds" {
  with_tool(() => {
    have_north_back_off("soon")
    run = run_command("2026-Q1 2026-Q1")
    expect run.exit_code == 0 and north_seconds() == [0, 60]
    expect run.stderr.contains(`couldn't read its Retry-After "soon", so that counts as 60 seconds`)
  })
}

test "five 503s with a Retry-After that can't be read are back-offs, so there's a sixth try" {
  with_tool(() => {
    edit_config(north_limit, `"requests": 99, "seconds": 1`)
    publish("north 2026-Q1", ["A 1 EUR"])
    refusal = FakeResponse { status: 503, headers: [("retry-after", "soon")] }
    Peers.north_refusals = List.filled(5, refusal)
    expect has_row(report_for("2026-Q1 2026-Q1"), "Total 0 1 0.00 1.00 +1.00")
    expect north_seconds() == [0, 60, 120, 180, 240, 300]
  })
}

test "five 503s with no Retry-After get longer waits each time, and then end the run" {
  with_tool(() => {
    edit_config(north_limit, `"requests": 99, "seconds": 1`)
    publish("north 2026-Q1", ["A 1 EUR"])
    Peers.north_refusals = List.filled(5, FakeResponse { status: 503 })
    expect_failure("2026-Q1 2026-Q1", 1, "gave up after 5 tries: it answered 503")
    expect north_seconds() == [0, 1, 3, 7, 15]
  })
}

test "trials and real runs count each other's requests" {
  with_tool(() => {
    for option in ["--trial", "", "--trial"] {
      _ = report_for("2026-Q1 2026-Q2 {option}")
      wait(20s)
    }

    expect north_seconds() == [0, 0, 20, 60, 80, 80]
  })
}

test "a trial and a real run at once share the limit" {
  with_tool(() => {
    commands = ["2026-Q1 2026-Q2 --trial", "2026-Q1 2026-Q2"]
    _ = simulate(only: [], () => tasks.map_index(2, at => report_for(commands[at])))
    expect Peers.north_arrivals.size == 4
    expect_north_within_limit()
  })
}

test "a trial with a stricter limit forgets no request that still counts" {
  with_tool(() => {
    _ = report_for("2026-Q1 2026-Q3")
    write_other_config([each((`"requests": 3`, `"requests": 1`), (`: 60`, `: 90`))])
    _ = report_for("2026-Q1 2026-Q1 --trial --config try.json")
    _ = report_for("2026-Q1 2026-Q3")
    expect_north_within_limit()
  })
}

test "a failed run with a lower limit doesn't let the next one break the real limit" {
  with_tool(() => {
    write_other_config([(north_limit, `"requests": 1, "seconds": 10`)])
    edit_config(north_limit, `"requests": 5, "seconds": 10`)
    Peers.page_size = 1
    publish("north 2026-Q1", ["A 1 EUR", "B 1 EUR", "C 1 EUR", "D 1 EUR", "E 1 EUR"])
    _ = report_for("2026-Q1 2026-Q1")

    set_peer("south", :status(403))
    expect_failure("2026-Q1 2026-Q1 --config try.json {each("", "--trial")}", 1, "it answered 403")

    set_peer("south", :ok)
    _ = report_for("2026-Q1 2026-Q1")
    expect north_seconds() == [0, 0, 0, 0, 0, 10, 10, 10, 10, 10]
  })
}

test "a trial with a shorter window sends at once, and the next run keeps to the real limit" {
  with_tool(() => {
    edit_config(north_limit, `"requests": 4, "seconds": 8`)
    write_other_config([(`"requests": 4, "seconds": 8`, `"requests": 1, "seconds": 1`)])
    for _ in 0..3 { _ = report_for("2026-Q1 2026-Q1") }
    wait(1.2s)
    _ = report_for("2026-Q1 2026-Q1 --trial --config try.json")
    for _ in 0..3 { _ = report_for("2026-Q1 2026-Q1") }
    expect north_seconds().first_items(5) == [0, 0, 0, 1, 8]
  })
}

test "a window that's lengthened counts the requests that had left the old one" {
  with_tool(() => {
    _ = report_for("2026-Q1 2026-Q4")
    edit_config(north_limit, `"requests": 4, "seconds": 600`)
    _ = report_for("2026-Q1 2026-Q1")
    expect north_seconds() == [0, 0, 0, 60, 600]
  })
}

test "an earlier run's longer window adds no wait" {
  with_tool(() => {
    have_north_back_off("30")
    _ = report_for("2026-Q1 2026-Q1")
    edit_config(north_limit, `"requests": 2, "seconds": 10`)
    _ = report_for("2026-Q1 2026-Q1")
    expect north_seconds() == [0, 30, 30]
  })
}

type Few = Int where 1 <= it <= 4

table Window  | seconds: Int {
  second      | 1
  ten_seconds | 10
  minute      | 60
  hour        | 3600
}

// A run that sends north one request for each quarter, unless south fails it first.
data Visit {
  idle: Seconds,
  requests: Few,
  window: Window,
  quarters: Few,
  is_trial: Bool,
  is_spoiled: Bool,
}

type Visits = List<Visit> where it.size <= 6

test "whatever limits earlier runs had, a request waits for just its own run's" (visits: Visits) {
  with_tool(() => {
    // South never waits.
    edit_config(`"requests": 5, "seconds": 10`, `"requests": 99, "seconds": 1`)
    for visit in visits {
      wait(1s * visit.idle)
      limit = "\"requests\": {visit.requests}, \"seconds\": {visit.window.seconds}"
      write_other_config([(north_limit, limit)])
      set_peer("south", if visit.is_spoiled { :status(403) } else { :ok })
      option = if visit.is_trial { " --trial" } else { "" }
      (started, earlier) = (Clock.monotonic(), Peers.north_arrivals.size)
      process = start_command("2026-Q1 2026-Q{visit.quarters} --config try.json{option}")
      expect process.wait_for_exit(24h) == if visit.is_spoiled { 1 } else { 0 }

      arrivals = Peers.north_arrivals
      for at in earlier..arrivals.size {
        var turn = if at == earlier { started } else { arrivals[at - 1] }
        if arrivals.get(at - visit.requests) is some(oldest) {
          expect arrivals[at] - oldest > 1s * visit.window.seconds
          turn = max(turn, oldest + 1s * visit.window.seconds)
        }

        expect arrivals[at] - turn < 500ms
      }
    }
  })
}

test "a back-off carries over from a trial to a real run, and the other way" {
  with_tool(() => {
    (earlier, later) = each(("--trial", ""), ("", "--trial"))
    have_north_back_off("600")
    process = start_command("2026-Q1 2026-Q1 {earlier}")
    wait(100s)
    process.signal(:kill)
    _ = report_for("2026-Q1 2026-Q1 {later}")
    expect north_seconds() == [0, 600]
  })
}

test "a damaged record of requests is refused" {
  with_tool(() => {
    write_file("reconcile-data/usage-north.json", "[")
    expect_failure("2026-Q1 2026-Q1", 3, "usage-north.json is damaged")
    expect Peers.north_arrivals.is_empty()
  })
}
