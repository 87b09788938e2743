// Proves the rules on limits and back-offs for any number of runs, whatever limit each is given and
// however they end.
//
// The program doesn't use this module. It drives the real Pacer in the order that the claims in
// fetching.stet require, and keeps the requests as the distributor really received them.
import rate_limit { micros_of }
import ./config { Limit }
import ./pacing { Pacer, Stamp, Usage, requests_within }

// A true time, or a length of time, of up to 2,000 years.
pub type Micros = Int where 0 <= it <= 1 << 56

// It may have arrived at any time from `start` to `end`, and was answered with this back-off.
// `allowed` is the limit in the config of the run that sent it.
pub data Request { start: Micros, end: Micros, back_off: Micros, allowed: Limit }

// What a run starts with. Its monotonic clock read zero at `clock_start`, and it takes `stamp` as
// it makes its pacer.
pub data Launch { allowed: Limit, clock_start: Micros, stamp: Stamp }

// What's lost when a run ends.
data Run { allowed: Limit, clock_start: Micros, pacer: Pacer }

pub type World {
  pub readonly received: List<Request>,
  now: Micros,
  run: Run,
  saved: Usage,
  saved_at: Micros,
}
  // No request takes the distributor over the limit of the run that sends it, whatever limits the
  // earlier ones were sent under.
  claim every at in 0..@received.size { has_room(@received[..at], @received[at]) }

  // No request is sent until every earlier one has ended, and its back-off is over.
  claim every later in 0..@received.size {
    every earlier in 0..later {
      @received[later].start >= @received[earlier].end + @received[earlier].back_off
    }
  }

  // The rest says why: neither the pacer nor its file ever forgets a request or a back-off.
  claim @run.pacer.limit.n == @run.allowed.requests
    and @run.pacer.limit.per == 1s * @run.allowed.seconds + pacing.margin
  claim @saved_at <= @now and @run.pacer.latest() <= @now - @run.clock_start
  claim micros_of(@run.pacer.started) <= @now - @run.clock_start
  claim every request in @received { request.end <= @now }
  claim every span: Int {
    if 0 < span <= pacing.longest_window.micros() {
      ended_after(@received, @now - span) <= @run.pacer.ended_after(@now - @run.clock_start - span)
    }
  }

  claim every span: Int {
    if span <= pacing.longest_window.micros() {
      ended_after(@received, @saved_at - span) <= requests_within(@saved.bursts, span)
    }
  }

  claim every request in @received {
    request.back_off == 0
      or (request.end + request.back_off
          <= max(@now, @run.clock_start + micros_of(@run.pacer.paused_until))
        and request.end + request.back_off <= @saved_at + @saved.pause.micros())
  }

// Whether there's room for `request` in every window that it may arrive in, with both of the
// window's ends included, however late the earlier requests arrived.
spec fn has_room(earlier: [Request], request: Request) -> Bool {
  opens = request.start - request.allowed.seconds * 1_000_000
  earlier.count(each => each.end >= opens) < request.allowed.requests
}

spec fn ended_after(requests: [Request], instant: Int) -> Int {
  requests.count(request => request.end > instant)
}

// What the World assumes of its stamps is so, unless the machine was restarted and its date set
// forward too. `date_set_by` is in microseconds, and is negative if the date was set back.
pub proof fn stamps_tell_the_time(
  earlier: Stamp,
  later: Stamp,
  passed: Micros,
  is_restarted: Bool,
  date_set_by: Int,
) {
  spec are_ids_known = earlier.boot_id is not none and later.boot_id is not none

  require (later.date - earlier.date).micros() == passed + date_set_by
  require is_restarted or (later.uptime - earlier.uptime).micros() == passed
  require if are_ids_known { (later.boot_id != earlier.boot_id) == is_restarted }

  claim if not (is_restarted and date_set_by > 0) { later.since(earlier).micros() <= passed }

  // And if nobody set the date, no time is waited out twice.
  claim if are_ids_known and date_set_by == 0 { later.since(earlier).micros() == passed }
}

// A MonotonicTime can't be made from a number, so `clock_at` counts up from the earliest that there
// is. That's this many microseconds before the clock reads zero.
const micros_before_zero = 1 << 59

fn clock_at(now: Micros, clock_start: Micros) -> MonotonicTime {
  claim micros_of(result) == now - clock_start

  MonotonicTime.distant_past() + 1us * (micros_before_zero + now - clock_start)
}

// Starts a run with only the file to go on, and moves `now` on to when that is.
fn Launch.resume(self, saved: Usage, saved_at: Micros, edit now: Micros) -> Run {
  // This assumes that the stamps don't overstate the time. See `stamps_tell_the_time`.
  now = max(now, saved_at + @stamp.since(saved.stamp).micros())
  pacer = Pacer.new(@allowed.window_limit(), saved, @stamp, clock_at(now, @clock_start))
  Run { allowed: @allowed, clock_start: @clock_start, pacer }
}

pub fn World.new(allowed: Limit, stamp: Stamp) -> World {
  saved = Usage { stamp }
  pacer = Pacer.new(allowed.window_limit(), saved, stamp, clock_at(0, 0))
  World { received: [], now: 0, run: Run { allowed, clock_start: 0, pacer }, saved, saved_at: 0 }
}

pub fn World.delay(self) -> Duration { @run.pacer.delay(clock_at(@now, @run.clock_start)) }

pub fn World.wait(edit self, micros: Micros) {
  prove every span: Int {
    ended_after(@received, @now + micros - span) == ended_after(@received, @now - (span - micros))
  }

  @now += micros
}

// Makes a request if the pacer allows one, and saves what came of it.
pub fn World.request(edit self, takes: Micros, back_off: Micros, stamp: Stamp) {
  if @delay() > 0s { return }

  spec before = @received
  spec start = @now
  prove ended_after(before, start - @run.pacer.limit.per.micros()) < @run.allowed.requests
  @received.push(Request { start: @now, end: @now + takes, back_off, allowed: @run.allowed })
  @now += takes
  clock = clock_at(@now, @run.clock_start)
  @run.pacer.count_request(clock)
  if back_off > 0 { @run.pacer.pause(1us * back_off, clock) }
  @saved = @run.pacer.usage(stamp, clock, none)
  @saved_at = @now
}

// Saves without a request, as a run does if another distributor fails it while it's waiting.
pub fn World.save(edit self, stamp: Stamp) {
  @saved = @run.pacer.usage(stamp, clock_at(@now, @run.clock_start), none)
  @saved_at = @now
}

pub fn World.restart(edit self, next: Launch) { @run = next.resume(@saved, @saved_at, edit @now) }

// The request that a run is killed in. It's saved at `stamp`, and arrives within `takes`.
pub data LastRequest { stamp: Stamp, timeout: Micros, takes: Micros } where takes <= timeout

// Makes a request if the pacer allows one, and is killed before it can save what came of it. The
// next run reads the file at `reopened`, when the request may still be on its way, and waits for
// it.
pub fn World.die_in_request(edit self, request: LastRequest, reopened: Stamp, next: Launch) {
  if @delay() > 0s { return }

  @saved = @run.pacer.usage(request.stamp, clock_at(@now, @run.clock_start), 1us * request.timeout)
  @saved_at = @now
  @received.push(Request {
    start: @now,
    end: @now + request.takes,
    back_off: 0,
    allowed: @run.allowed,
  })

  prove every span: Int {
    if span <= pacing.longest_window.micros() {
      ended_after(@received, @saved_at - span) <= requests_within(@saved.bursts, span)
    }
  }

  // The dead run's pacer never heard of that request, so the World breaks its claims until the next
  // run has started. That's why this can't call `restart`.
  @now = max(@now, @saved_at + reopened.since(@saved.stamp).micros())
  @now += @saved.time_to_settle(reopened).micros()
  @run = next.resume(@saved, @saved_at, edit @now)
  spec elapsed = next.stamp.since(@saved.stamp).micros()
  prove every span: Int {
    ended_after(@received, @now - span) <= ended_after(@received, @saved_at - (span - elapsed))
  }
}
