// A pacer that never allowed a request, or that panicked, would meet the World's claims too.
type Seconds = Int where 0 <= it <= 90
type SmallCount = Int where 1 <= it <= 4
type ShortWindow = Int where 1 <= it <= 89
data SmallLimit { requests: SmallCount, seconds: ShortWindow }

fn SmallLimit.limit(self) -> Limit { Limit { requests: @requests, seconds: @seconds } }

type Step =
  | wait(Seconds)
  | request(takes: Seconds, back_off: Seconds)
  | save
  | restart(SmallLimit, clock_start: Seconds)
  | die_in_request(takes: Seconds, restarts_after: Seconds, SmallLimit)

const second = 1_000_000

fn World.stamp_in(self, micros: Int) -> Stamp {
  uptime = 1us * (@now + micros)
  Stamp { date: Moment.epoch() + uptime, uptime }
}

fn World.wait_for_turn(edit self) {
  delay = @delay()
  expect delay <= 90s  // No back-off here is longer, and nor is any window.
  @wait(delay.micros())
}

test "however runs end, and whatever their limits, every request gets its turn" (
  steps: List<Step>,
  first: SmallLimit,
) {
  var world = World.new(first.limit(), Stamp { date: Moment.epoch(), uptime: 0s })
  for step in steps {
    match step {
      :wait(seconds) => world.wait(seconds * second)
      :save => world.save(world.stamp_in(0))
      :restart(next, clock_start) => world.restart(Launch {
        allowed: next.limit(),
        clock_start: clock_start * second,
        stamp: world.stamp_in(0),
      })
      :request(takes, back_off) => {
        world.wait_for_turn()
        world.request(takes * second, back_off * second, world.stamp_in(takes * second))
      }
      :die_in_request(takes, restarts_after, next) => {
        world.wait_for_turn()
        timeout = 90 * second
        world.die_in_request(
          LastRequest { stamp: world.stamp_in(0), timeout, takes: takes * second },
          world.stamp_in(restarts_after * second),
          Launch { allowed: next.limit(), clock_start: 0, stamp: world.stamp_in(timeout) },
        )
      }
    }
  }

  received = world.received
  expect received.size == steps.count(step => step is :request(_, _) | :die_in_request(_, _, _))
  for at, request in received {
    if received.get(at - request.allowed.requests) is some(earlier) {
      expect request.start - earlier.end > request.allowed.seconds * second
    }
  }
}
