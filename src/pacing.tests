const three_a_minute = WindowLimit { n: 3, per: 60s }
const saved = Stamp { date: Moment.epoch(), uptime: 1000s }

fn later(date_seconds: Int, uptime_seconds: Int) -> Stamp {
  Stamp { date: saved.date + 1s * date_seconds, uptime: saved.uptime + 1s * uptime_seconds }
}

// Returns how many whole seconds a run waits, if it starts 10 seconds after these were saved. Each
// burst is its age in seconds and its size.
fn first_wait(bursts: List<(Int, Size)>, pause_seconds: Int) -> Int {
  now = Clock.monotonic()
  usage = Usage {
    stamp: saved,
    bursts: bursts.map(((age, requests)) => Burst { age: 1s * age, requests }),
    pause: 1s * pause_seconds,
  }

  Pacer.new(three_a_minute, usage, later(10, 10), now).delay(now).seconds()
}

test first_wait {
  [], 0                => 0
  [(0, 2)], 0          => 0
  [(0, 3)], 0          => 50
  [(51, 3)], 0         => 0
  [(40, 1), (0, 2)], 0 => 10
  [(0, 1)], 300        => 290

  // The limit has been lowered since, so only the latest three count.
  [(40, 9), (0, 9)], 0 => 50

  // The run was killed during a request.
  [(-60, 3)], 0        => 60
}

test "no more time is counted than has surely passed" {
  year = 31_536_000
  expect later(10, 10).since(saved) == 10s
  expect later(year, 10).since(saved) == 10s
  expect later(-year, 10).since(saved) == 0s

  // The machine has been restarted.
  expect later(500, -900).since(saved) == 500s
  expect later(-year, -900).since(saved) == 0s
}
