// Tests how much time is counted between runs, when the machine is restarted or its date is set.
import server/scenarios {
  Peers, main_host, move_clock, read_file, run_command, set_peer_deadline, start_command, wait,
  write_file,
}
import /src/main {
  Distributors, Seconds, delete, edit_config, expect_failure, expect_north_within_limit,
  have_north_back_off, north_limit, report_for, with_tool,
}

with scenarios, Peers = Distributors {}

fn set_boot_id(id: Str) { write_file("/proc/sys/kernel/random/boot_id", "{id}\n") }

// Runs once, and returns how long it took to ask north, to the nearest second.
fn seconds_until_north_is_asked() -> Int {
  (started, earlier_requests) = (Clock.monotonic(), Peers.north_arrivals.size)
  expect start_command("2026-Q1 2026-Q1").wait_for_exit(48h) == 0
  (Peers.north_arrivals[earlier_requests] - started + 500ms).seconds()
}

test "after a restart, a window ends by the date, even if the uptime is longer" {
  with_tool(() => {
    edit_config(north_limit, `"requests": 2, "seconds": 86400`)
    set_boot_id("first")
    wait(1h)
    _ = report_for("2026-Q1 2026-Q2")

    // A simulated machine's uptime never starts again, so this makes it 90 minutes.
    (passed, left) = each((7 * 24h, 0s), (6h, 18h))
    set_boot_id("second")
    wait(30m)
    move_clock(passed - 30m)
    expect seconds_until_north_is_asked() == left.seconds()
  })
}

test "without a restart, setting the date forward doesn't shorten a back-off" {
  with_tool(() => {
    set_boot_id("first")
    have_north_back_off("3600")
    process = start_command("2026-Q1 2026-Q1")
    wait(1s)
    process.signal(:kill)
    wait(10m - 1s)
    move_clock(7 * 24h)
    expect seconds_until_north_is_asked() == 3000
  })
}

test "with no boot id to be read, only the uptime counts as having passed" {
  with_tool(() => {
    set_boot_id("first")
    _ = report_for("2026-Q1 2026-Q3")
    match each("missing", "blank", "denied") {
      "missing" => delete("/proc/sys")
      "blank" => set_boot_id("")
      else => {
        set_boot_id("second")
        main_host().edit_disk(disk => { disk.denied = ["/proc/sys/kernel/random/boot_id"] })
      }
    }

    wait(20s)
    move_clock(7 * 24h)
    expect seconds_until_north_is_asked() == 40
  })
}

const older_usage = `{"stamp":{"date":"2026-01-05T12:00:00Z","uptime":3600000},`
  + `"bursts":[{"age":0,"requests":3}],"pause":0}`

test "an older version's usage file shows a restart only by a lower uptime" {
  with_tool(() => {
    set_boot_id("first")
    write_file("reconcile-data/usage-north.json", older_usage)
    (uptime, seconds) = each((1h + 20s, 40), (20s, 0))
    wait(uptime)
    expect seconds_until_north_is_asked() == seconds
  })
}

test "an older version's usage file isn't blamed for another's damage" {
  with_tool(() => {
    write_file("reconcile-data/usage-north.json", older_usage)
    write_file("reconcile-data/usage-south.json", "\{")
    expect_failure("2026-Q1 2026-Q1", 3, "usage-south.json")
  })
}

test "whatever fails, and though the date is then set forward, the next run keeps to the limit" {
  with_tool(() => {
    set_boot_id("first")
    set_peer_deadline("north", 0s)
    _ = simulate(() => run_command("2026-Q1 2026-Q3"))
    move_clock(24h)
    _ = report_for("2026-Q1 2026-Q3")
    expect_north_within_limit()
  })
}

type Hold = full_window | back_off
type Boot = same | new_and_up_longer | new_and_up_less
type SecondsEitherWay = Int where -90 <= it <= 90

// What happens between two runs. The machine is on for part of the time, and off for the rest if
// it's restarted.
data Gap { boot: Boot, on: Seconds, off: Seconds, date_set_by: SecondsEitherWay }

// Leaves north unable to take a request for the next 60 seconds.
fn Hold.start(self) {
  match self {
    :full_window => _ = report_for("2026-Q1 2026-Q3")
    :back_off => {
      have_north_back_off("60")
      process = start_command("2026-Q1 2026-Q1")
      wait(200ms)  // That's long enough to save it.
      process.signal(:kill)
    }
  }
}

// A simulated machine's uptime can't be made lower, so this puts a digit before the saved one.
fn raise_saved_uptime() {
  saved = read_file("reconcile-data/usage-north.json") else panic("a run has saved it")
  write_file("reconcile-data/usage-north.json", saved.replace(`"uptime":`, `"uptime":9`))
}

test "a run waits for just what's left, whatever happened to the machine" (hold: Hold, gap: Gap) {
  with_tool(() => {
    set_boot_id("first")
    wait(100s)
    hold.start()

    is_restarted = gap.boot is not :same
    passed = if is_restarted { gap.on + gap.off } else { gap.on }
    wait(1s * gap.on)
    move_clock(1s * (passed - gap.on + gap.date_set_by))
    if is_restarted { set_boot_id("second") }
    if gap.boot is :new_and_up_less { raise_saved_uptime() }

    // Only a restart lets a date that was set forward count.
    miscounted = if is_restarted { gap.date_set_by } else { min(gap.date_set_by, 0) }
    expect seconds_until_north_is_asked() == (60 - passed - miscounted).clamp(0, 60)
  })
}
