// A pacer that never allowed a request, or that panicked, would meet the World's claims too.
type Seconds = Int where 0 <= it <= 90
type SmallLimit = Int where 1 <= it <= 4

type Step =
  | wait(Seconds)
  | request(takes: Seconds, back_off: Seconds)
  | restart(clock_start: Seconds)
  | die_in_request(takes: Seconds, restarts_after: Seconds)

const second = 1_000_000

fn World.stamp_in(self, micros: Int) -> Stamp {
  uptime = 1us * (@now + micros)
  Stamp { date: Moment.epoch() + uptime, uptime }
}

fn World.wait_for_turn(edit self) {
  delay = @delay()
  expect delay <= 90s  // No back-off here is longer, and nor is the window.
  @wait(delay.micros())
}

test "however runs end, every request gets its turn" (steps: List<Step>, n: SmallLimit) {
  var world = World.new(WindowLimit { n, per: 60s }, Stamp { date: Moment.epoch(), uptime: 0s })
  for step in steps {
    match step {
      :wait(seconds) => world.wait(seconds * second)
      :restart(clock_start) => world.restart(world.stamp_in(0), clock_start * second)
      :request(takes, back_off) => {
        world.wait_for_turn()
        world.request(takes * second, back_off * second, world.stamp_in(takes * second))
      }
      :die_in_request(takes, restarts_after) => {
        world.wait_for_turn()
        (at_save, at_restart) = (world.stamp_in(0), world.stamp_in(restarts_after * second))
        settled = world.stamp_in(90 * second)
        world.die_in_request(90 * second, takes * second, at_save, at_restart, settled, 0)
      }
    }
  }

  log = world.log
  expect log.size == steps.count(step => step is :request(_, _) | :die_in_request(_, _))
  for i in n..log.size { expect log[i].start - log[i - n].end > 60 * second }
}
