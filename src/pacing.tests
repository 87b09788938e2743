const three_a_minute = WindowLimit { n: 3, per: 60s }
const saved = Stamp { date: Moment.epoch(), uptime: 1000s }

fn later(date_seconds: Int, uptime_seconds: Int) -> Stamp {
  Stamp { date: saved.date + 1s * date_seconds, uptime: saved.uptime + 1s * uptime_seconds }
}

// Returns how many whole seconds a run waits, if it starts 10 seconds after these were saved. Each
// burst is its age in seconds and its size.
fn first_wait(bursts: List<(Int, Size)>, pause_seconds: Int) -> Int {
  now = Clock.monotonic()
  usage = Usage {
    stamp: saved,
    bursts: bursts.map(((age, requests)) => Burst { age: 1s * age, requests }),
    pause: 1s * pause_seconds,
  }

  Pacer.new(three_a_minute, usage, later(10, 10), now).delay(now).seconds()
}

test first_wait {
  [], 0                => 0
  [(0, 2)], 0          => 0
  [(0, 3)], 0          => 50
  [(51, 3)], 0         => 0
  [(40, 1), (0, 2)], 0 => 10
  [(0, 1)], 300        => 290

  // The limit has been lowered since, so only the latest three count.
  [(40, 9), (0, 9)], 0 => 50

  // The latest three count wherever they are in the file.
  [(0, 3), (40, 3)], 0 => 50

  // The run was killed during a request.
  [(-60, 3)], 0        => 60
}

test "no more time is counted than has surely passed" {
  year = 31_536_000
  expect later(10, 10).since(saved) == 10s
  expect later(year, 10).since(saved) == 10s
  expect later(-year, 10).since(saved) == 0s

  // The machine has been restarted.
  expect later(500, -900).since(saved) == 500s
  expect later(-year, -900).since(saved) == 0s
}

// Returns the seconds that are counted if the date has moved on by 500, and the uptime by this.
fn counted(earlier_id: Text?, id: Text?, uptime_seconds: Int) -> Int {
  now = Stamp { ..later(500, uptime_seconds), boot_id: id }
  now.since(Stamp { ..saved, boot_id: earlier_id }).seconds()
}

test counted {
  "a", "b", 10    => 500
  "a", "b", 900   => 500
  "a", "b", -900  => 500
  "a", "a", 10    => 10
  "a", "a", -900  => 0

  // Without both ids, only a lower uptime shows a restart.
  none, "b", 10   => 10
  none, "b", -900 => 500
  "a", none, 10   => 10
  "a", none, -900 => 500
}

type Seconds = Int where 0 <= it <= 90
type SmallLimit = Int where 1 <= it <= 4
data Attempt { idle: Seconds, takes: Seconds, back_off: Seconds? }

test "a request waits exactly as long as it has to" (attempts: List<Attempt>, n: SmallLimit) {
  var now = Clock.monotonic(), ends = List<MonotonicTime>(), resumes = List<MonotonicTime>()
  var pacer = Pacer.new(WindowLimit { n, per: 60s }, Usage { stamp: saved }, saved, now)
  for attempt in attempts {
    now += 1s * attempt.idle
    var earliest = max(now, resumes.max() else now)
    if ends.size >= n { earliest = max(earliest, ends[ends.size - n] + 60s + 20ms) }
    expect now + pacer.delay(now) == earliest
    expect pacer.delay(earliest) == 0s

    now = earliest + 1s * attempt.takes
    pacer.count_request(now)
    ends.push(now)
    if attempt.back_off is some(seconds) {
      pacer.pause(1s * seconds, now)
      resumes.push(now + 1s * seconds)
    }
  }
}

// A Window groups the requests of a limit that's over 64, and may then count them a little longer.
test "a large limit is kept, and nearly all of it is used" {
  var now = Clock.monotonic(), ends = List<MonotonicTime>()
  var pacer = Pacer.new(WindowLimit { n: 100, per: 64s }, Usage { stamp: saved }, saved, now)
  for _ in 0..350 {
    now += pacer.delay(now)
    if ends.size >= 100 { expect 64s < now - ends[ends.size - 100] < 65.1s }
    now += 70ms
    pacer.count_request(now)
    ends.push(now)
  }
}

test "usage reads back exactly as it was saved" (usage: Usage) {
  expect json.decode_saved<Usage>(json.encode(usage)) == usage
}
