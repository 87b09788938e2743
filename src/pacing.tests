const three_a_minute = WindowLimit { n: 3, per: 60s }
const saved = Stamp { date: Moment.epoch(), uptime: 1000s }

fn later(date_seconds: Int, uptime_seconds: Int) -> Stamp {
  Stamp { date: saved.date + 1s * date_seconds, uptime: saved.uptime + 1s * uptime_seconds }
}

// Returns how many whole seconds a run waits, if it starts 10 seconds after these were saved. Each
// burst is its age in seconds and its size.
fn first_wait(bursts: List<(Int, Size)>, pause_seconds: Int) -> Int {
  now = Clock.monotonic()
  usage = Usage {
    stamp: saved,
    bursts: bursts.map(((age, requests)) => Burst { age: 1s * age, requests }),
    pause: 1s * pause_seconds,
  }

  Pacer.new(three_a_minute, usage, later(10, 10), now).delay(now).seconds()
}

test first_wait {
  [], 0                => 0
  [(0, 2)], 0          => 0
  [(0, 3)], 0          => 50
  [(51, 3)], 0         => 0
  [(40, 1), (0, 2)], 0 => 10
  [(0, 1)], 300        => 290

  // The limit has been lowered since, so only the latest three count.
  [(40, 9), (0, 9)], 0 => 50

  // The latest three count wherever they are in the file.
  [(0, 3), (40, 3)], 0 => 50

  // The run was killed during a request.
  [(-60, 3)], 0        => 60
}

test "no more time is counted than has surely passed" {
  year = 31_536_000
  expect later(10, 10).since(saved) == 10s
  expect later(year, 10).since(saved) == 10s
  expect later(-year, 10).since(saved) == 0s

  // The machine has been restarted.
  expect later(500, -900).since(saved) == 500s
  expect later(-year, -900).since(saved) == 0s
}

// Returns the seconds that are counted if the date has moved on by 500, and the uptime by this.
fn counted(earlier_id: Text?, id: Text?, uptime_seconds: Int) -> Int {
  now = Stamp { ..later(500, uptime_seconds), boot_id: id }
  now.since(Stamp { ..saved, boot_id: earlier_id }).seconds()
}

test counted {
  "a", "b", 10    => 500
  "a", "b", 900   => 500
  "a", "b", -900  => 500
  "a", "a", 10    => 10
  "a", "a", -900  => 0

  // Without both ids, only a lower uptime shows a restart.
  none, "b", 10   => 10
  none, "b", -900 => 500
  "a", none, 10   => 10
  "a", none, -900 => 500
}

type Seconds = Int where 0 <= it <= 90
type SmallLimit = Int where 1 <= it <= 4
data Attempt { idle: Seconds, takes: Seconds, back_off: Seconds? }

test "a request waits exactly as long as it has to" (attempts: List<Attempt>, n: SmallLimit) {
  var now = Clock.monotonic(), ends = List<MonotonicTime>(), resumes = List<MonotonicTime>()
  var pacer = Pacer.new(WindowLimit { n, per: 60s }, Usage { stamp: saved }, saved, now)
  for attempt in attempts {
    now += 1s * attempt.idle
    var earliest = max(now, resumes.max() else now)
    if ends.size >= n { earliest = max(earliest, ends[ends.size - n] + 60s + 20ms) }
    expect now + pacer.delay(now) == earliest
    expect pacer.delay(earliest) == 0s

    now = earliest + 1s * attempt.takes
    pacer.count_request(now)
    ends.push(now)
    if attempt.back_off is some(seconds) {
      pacer.pause(1s * seconds, now)
      resumes.push(now + 1s * seconds)
    }
  }
}

// A Window groups the requests of a limit that's over 64, and may then count them a little longer.
test "a large limit is kept, and nearly all of it is used" {
  var now = Clock.monotonic(), ends = List<MonotonicTime>()
  var pacer = Pacer.new(WindowLimit { n: 100, per: 64s }, Usage { stamp: saved }, saved, now)
  for _ in 0..350 {
    now += pacer.delay(now)
    if ends.size >= 100 { expect 64s < now - ends[ends.size - 100] < 65.1s }
    now += 70ms
    pacer.count_request(now)
    ends.push(now)
  }
}

// Sends requests with these gaps before them, under a limit that never binds, and starts a new run
// after every so many. Returns when each ended, and what's saved after the last.
fn send_all(gaps: [Duration], per_run: Int) -> (List<MonotonicTime>, Usage) {
  generous = WindowLimit { n: 1_000_000, per: 1s }
  var now = Clock.monotonic(), ends = List<MonotonicTime>(), usage = Usage { stamp: saved }
  for run in gaps.chunks(per_run) {
    var pacer = Pacer.new(generous, usage, saved, now)
    for gap in run {
      now += gap
      pacer.count_request(now)
      ends.push(now)
    }

    usage = pacer.usage(saved, now, none)
  }

  (ends, usage)
}

type GapBits = Int where 0 <= it <= 24
type Hundreds = Int where 1 <= it <= 400
data Spell { gap_bits: GapBits, requests: Hundreds }
type Spells = List<Spell> where it.size <= 8

test "a request is saved as no older than it is, and hardly any younger" (
  spells: Spells,
  per_run: Hundreds,
) {
  gaps = spells.flat_map(spell => List.filled(spell.requests, 100us * (1 << spell.gap_bits)))
  (ends, usage) = send_all(gaps, per_run)
  ages = usage.bursts.flat_map(burst => List.filled(burst.requests, burst.age))
  expect ages.size == ends.size
  for at, age in ages {
    true_age = ends[ends.size - 1] - ends[at]
    expect age <= true_age <= age + if at < ends.size - 64 { age / 64 } else { 0s }
  }
}

test "what's saved stays small, however many requests there were" {
  (gap, per_run) = each((2ms, 20_000), (20m, 4))
  (_, usage) = send_all(List.filled(20_000, gap), per_run)
  expect usage.bursts.sum(burst => burst.requests) == 20_000 and usage.bursts.size < 800
}

test "a request counts toward a year's window, and is forgotten after that" {
  (_, usage) = send_all([0s, 2 * 24h, 364 * 24h, 1h, 0s], 1)
  expect usage.bursts.map(burst => burst.age) == [364 * 24h + 1h, 1h, 0s, 0s]

  now = Clock.monotonic()
  expect Pacer.new(WindowLimit { n: 4, per: 365 * 24h }, usage, saved, now).delay(now) == 23h + 20ms
}

test "usage reads back exactly as it was saved" (usage: Usage) {
  expect json.decode_saved<Usage>(json.encode(usage)) == usage
}
