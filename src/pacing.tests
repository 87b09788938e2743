const three_a_minute = WindowLimit { n: 3, per: 60s }

// Returns how many whole seconds a new run waits. Each burst is its age in seconds and its size.
fn first_wait(bursts: List<(Int, Size)>, pause_seconds: Int) -> Int {
  (date, now) = (Clock.now(), Clock.monotonic())
  usage = Usage {
    bursts: bursts.map(((age, requests)) => Burst { at: date - 1s * age, requests }),
    pause: 1s * pause_seconds,
  }

  Pacer.new(three_a_minute, usage, date, now).delay(now).seconds()
}

test first_wait {
  [], 0                   => 0
  [(10, 2)], 0            => 0
  [(10, 3)], 0            => 50
  [(61, 3)], 0            => 0
  [(50, 1), (10, 2)], 0   => 10
  [(10, 1)], 300          => 290

  // The limit has been lowered since, so only the latest three count.
  [(50, 9), (10, 9)], 0   => 50

  // The clock has been set back by a year.
  [(-31_536_000, 3)], 0   => 60
  [(-31_536_000, 1)], 300 => 300
}
