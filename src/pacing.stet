// Decides when one distributor may be sent its next request.
//
// A distributor counts a request when it arrives, which may be at any time until its response comes
// back. So a request is counted here when it ends, and no delay in the network can bunch up the
// arrivals. That relies on sending one request at a time.
import json { Json }
import rate_limit { Window, WindowLimit, micros_of }
import time

// A request counts for this much longer than the window, in case the distributor's window includes
// both of its ends, or its clock is coarser than ours.
pub const margin = 20ms

// A later run may have any limit, so a request is remembered for as long as a window can be. That's
// the config's 365 days and then `margin`, rounded up to a whole day.
pub const longest_window = 366 * 24h

// The usage is saved for each request, so it has to stay small. This many of the latest requests
// keep their own times, and an older one may be taken for younger by one part in this many.
const precision = 64

// Whether a reading of the clock is within 4,000 years of its start, so that no sum is clamped.
pub spec fn is_real(instant: MonotonicTime) -> Bool { micros_of(instant).abs() <= 1 << 57 }

// The two clocks that can be compared from one run to the next. `boot_id` changes at each restart,
// and is none if the system has none, or an older version saved the stamp.
pub data Stamp { date: Moment, uptime: time.Milliseconds, boot_id: Text? = none }

// Returns a time that has surely passed since `earlier`. The date may have been set forward
// meanwhile, so it's only believed by itself if the machine has been restarted.
pub fn Stamp.since(self, earlier: Stamp) -> Duration {
  spec are_ids_known = @boot_id is not none and earlier.boot_id is not none

  // It's never more than the date says, and after a restart it's just that.
  claim 0s <= result <= max(@date - earlier.date, 0s)
  claim if are_ids_known and @boot_id != earlier.boot_id { result == max(@date - earlier.date, 0s) }

  // Nor is it more than the uptime says, unless there's a sign of a restart.
  claim if are_ids_known and @boot_id == earlier.boot_id {
    result <= max(@uptime - earlier.uptime, 0s)
  }

  claim if not are_ids_known and @uptime >= earlier.uptime { result <= @uptime - earlier.uptime }

  // If the clocks agree, all of the time is counted.
  claim if @date - earlier.date == @uptime - earlier.uptime >= 0s { result == @date - earlier.date }

  by_date = max(@date - earlier.date, 0s)
  if @is_restarted_since(earlier) { return by_date }
  min(by_date, max(@uptime - earlier.uptime, 0s))
}

// Without both ids, a restart only shows if the uptime is lower than it was.
fn Stamp.is_restarted_since(self, earlier: Stamp) -> Bool {
  if @boot_id is none or earlier.boot_id is none { return @uptime < earlier.uptime }
  @boot_id != earlier.boot_id
}

// What a run has to know about the runs before it, as of `stamp`. `bursts` has the oldest first.
pub data Usage { stamp: Stamp, bursts: List<Burst> = [], pause: time.Milliseconds = 0s }
pub Usage is Json { is_saved = true }

// Some requests, the last of which ended `age` before a certain time. The age is negative if it
// ends after that time.
// - In a Usage that time is its stamp, so only a request that was about to be sent has a negative
//   age.
// - In a Pacer it's when the run started, so this run's own requests have negative ages. They then
//   needn't be changed as time passes.
pub data Burst { age: time.Milliseconds, requests: Size }

// Returns how long a request that a killed run left under way may still take to arrive.
pub fn Usage.time_to_settle(self, stamp: Stamp) -> Duration {
  spec elapsed = stamp.since(@stamp)

  // Every request has ended by then, and there's no wait if they all have already.
  claim result >= 0s and every burst in @bursts { elapsed + result >= -burst.age }
  claim result == 0s or any burst in @bursts { result == -burst.age - elapsed }

  var wait = 0s
  for burst in @bursts { wait = max(wait, -burst.age - stamp.since(@stamp)) }
  wait
}

// How many of these requests ended less than `span` microseconds ago.
pub spec fn requests_within(bursts: [Burst], span: Int) -> Int {
  claim result >= 0

  bursts.sum(burst => if burst.age.micros() < span { burst.requests } else { 0 })
}

// `window` has the requests that count toward this run's limit, and `remembered` has all that may
// count toward a later run's. For the proofs, `inherited` has the earlier runs' requests, and
// `ends` has the end of each of this run's. The ages are as of `started`.
pub type Pacer {
  pub readonly limit: WindowLimit,
  window: Window,
  remembered: List<Burst>,
  pub readonly paused_until: MonotonicTime,
  pub readonly started: MonotonicTime,
  inherited: ProofOnly<List<Burst>>,
  ends: ProofOnly<List<MonotonicTime>>,
}
  claim @limit.n >= 1 and @window.is_well_formed(@limit)

  // Unless it's full, the window has every request, of this run or an earlier one, until its time
  // is up.
  claim every instant: Int {
    if instant >= max(@latest(), micros_of(@started)) {
      min(@limit.n, @ended_after(instant - @limit.per.micros())) <= @window.used_at(@limit, instant)
    }
  }

  // Every request is remembered, whatever the limit, and none is made to look older than it is.
  claim every instant: Int {
    @ended_after(instant) <= requests_within(@remembered, micros_of(@started) - instant)
  }

// How many requests ended after this reading of the clock, in microseconds.
pub spec fn Pacer.ended_after(self, instant: Int) -> Int {
  @ends.count(end => micros_of(end) > instant)
    + requests_within(@inherited, micros_of(@started) - instant)
}

// When the latest request ended. The claims need a clock that hasn't gone back to before that.
pub spec fn Pacer.latest(self) -> Int { @window.last_seen_micros() }

// Carries on from `usage`, once that has settled. `stamp` and `now` are both the present.
pub fn Pacer.new(allowed: WindowLimit, usage: Usage, stamp: Stamp, now: MonotonicTime) -> Pacer {
  require allowed.n >= 1
  claim result.limit.n == allowed.n and result.limit.per == allowed.per + margin
  claim result.latest() <= micros_of(now) and result.started == now

  // The earlier requests all still count, and so does the rest of a pause.
  claim every span: Int {
    if 0 < span <= longest_window.micros() {
      result.ended_after(micros_of(now) - span)
        == requests_within(usage.bursts, span - stamp.since(usage.stamp).micros())
    }
  }

  claim result.paused_until == now + (usage.pause - stamp.since(usage.stamp))

  limit = WindowLimit { ..allowed, per: allowed.per + margin }
  elapsed = stamp.since(usage.stamp)
  remembered = aged(usage.bursts, elapsed).filter(burst => burst.age < longest_window)
  Pacer {
    limit,
    window: window_holding(still_counting(remembered, limit), limit, now),
    remembered,
    paused_until: now + (usage.pause - elapsed),
    started: now,
    inherited: proof_only(remembered),
    ends: proof_only([]),
  }
}

fn window_holding(bursts: [Burst], limit: WindowLimit, now: MonotonicTime) -> Window {
  proved require every burst in bursts { burst.age >= 0s }
  claim result.is_well_formed(limit) and result.last_seen_micros() <= micros_of(now)
  claim every instant: Int {
    if instant >= result.last_seen_micros() {
      requests_within(bursts, micros_of(now) - instant + limit.per.micros())
        <= result.used_at(limit, instant)
    }
  }

  var window = Window.new()
  for burst in bursts { count(edit window, limit, now - burst.age, burst.requests) }
  window
}

// Counts requests that ended at `end`. There has to be room for them.
fn count(edit window: Window, limit: WindowLimit, end: MonotonicTime, requests: Size) {
  proved require window.is_well_formed(limit)
  claim window.is_well_formed(limit)
  claim window.last_seen_micros() == max((old window).last_seen_micros(), micros_of(end))
  claim every instant: Int {
    if instant >= window.last_seen_micros() {
      window.used_at(limit, instant)
        >= (old window).used_at(limit, instant)
          + if instant - micros_of(end) < limit.per.micros() { requests } else { 0 }
    }
  } by {
    rate_limit.take_counts_once(old window, window, limit, end, requests, instant)
  }

  is_allowed = (window.try_take_many(limit, end, requests) is :allowed) catch _ { false }
  if not is_allowed { panic("more requests were counted than the limit allows") }
  proof rate_limit.take_keeps_well_formed(old window, window, limit, end, requests)
}

// Returns the bursts with their ages as of `elapsed` later. Every request has ended by then, even
// one that a killed run left under way, so no age in the result is negative.
fn aged(bursts: [Burst], elapsed: Duration) -> List<Burst> {
  claim every burst in result { burst.age >= 0s }
  claim every span: Int {
    if 0 < span <= 1 << 60 {
      requests_within(result, span) == requests_within(bursts, span - elapsed.micros())
    }
  }

  bursts.map(burst => Burst { ..burst, age: max(burst.age + elapsed, 0s) })
}

// Keeps the latest `limit.n` requests that are inside the window.
fn still_counting(bursts: [Burst], limit: WindowLimit) -> List<Burst> {
  claim if every burst in bursts { burst.age >= 0s } {
    every burst in result { burst.age >= 0s }
  }

  claim every span: Int {
    if span <= limit.per.micros() {
      requests_within(result, span) == min(limit.n, requests_within(bursts, span))
    }
  }

  newest_first = bursts.sorted_by(burst => burst.age)
  var kept = List<Burst>(), room = limit.n
  for at, burst in newest_first {
    invariant room == limit.n - kept.sum(each => each.requests) and room >= 0
    invariant every each in kept {
      any other in bursts { other.age == each.age }
    }

    invariant if at < newest_first.size {
      every each in kept { each.age <= newest_first[at].age }
    }

    invariant every span: Int {
      if span <= limit.per.micros() {
        requests_within(kept, span) == min(limit.n, requests_within(newest_first[..at], span))
      }
    }

    requests = min(burst.requests, room)
    if requests > 0 and burst.age < limit.per {
      kept.push(Burst { ..burst, requests })
      room -= requests
    }
  }

  kept.reversed()
}

// Joins old bursts that are close together. Their ages are as of `elapsed` ago.
fn thinned(bursts: [Burst], elapsed: Duration) -> List<Burst> {
  // No request is lost, or made to look older than it is.
  claim every span: Int {
    requests_within(result, span) >= requests_within(bursts, span)
  }

  var kept = List<Burst>()
  for at, burst in bursts {
    invariant every span: Int {
      requests_within(kept, span) >= requests_within(bursts[..at], span)
    }

    // All of `previous` came after `before`, so that gap bounds the error however often it's
    // joined.
    if at < bursts.size - precision
        and kept is [.., before, previous]
        and before.age - burst.age <= (burst.age + elapsed) / precision
        and Size.of(previous.requests + burst.requests) is some(requests) {
      kept[kept.size - 1] = Burst { age: min(previous.age, burst.age), requests }
    } else {
      kept.push(burst)
    }
  }

  kept
}

// Returns what the next run would have to know if this one ended now. If a request is about to be
// sent, `next_timeout` is the longest that it can take.
pub fn Pacer.usage(self, stamp: Stamp, now: MonotonicTime, next_timeout: Duration?) -> Usage {
  require if next_timeout is some(timeout) { timeout >= 0s }

  // No request that's inside the longest window is left out, or made to look older than it is.
  claim every span: Int {
    if 0 < span <= longest_window.micros() {
      requests_within(result.bursts, span)
        >= @ended_after(micros_of(now) - span) + if next_timeout is none { 0 } else { 1 }
    }
  }

  // A request that's about to be sent counts as if it took all of its time.
  claim if next_timeout is some(timeout) {
    any burst in result.bursts { burst.age == -timeout and burst.requests >= 1 }
      and every span: Int {
        if span > -timeout.micros() { requests_within(result.bursts, span) >= 1 }
      }
  }

  claim result.stamp == stamp and result.pause == max(@paused_until - now, 0s)

  var bursts = aged(@remembered, now - @started)
  if next_timeout is some(timeout) { bursts.push(Burst { age: -timeout, requests: 1 }) }
  Usage { stamp, bursts, pause: max(@paused_until - now, 0s) }
}

// Returns how long to wait before asking again, or 0s if a request may be sent now.
pub fn Pacer.delay(self, now: MonotonicTime) -> Duration {
  // A request is only allowed if the last window has room for one more.
  claim if result <= 0s and @latest() <= micros_of(now) and @started <= now and is_real(now) {
    @ended_after(micros_of(now) - @limit.per.micros()) < @limit.n
  }

  // None is allowed during a pause.
  claim if result <= 0s { now >= @paused_until }

  // The wait is never for more than a window after the latest request, or for the pause if that's
  // longer.
  claim if @latest() <= micros_of(now) and is_real(now) {
    micros_of(now) + result.micros()
      <= max(micros_of(now), max(@latest() + @limit.per.micros(), micros_of(@paused_until)))
  }

  proof rate_limit.refill_time_is_earliest(@window, @limit, now, micros_of(now))
  proof rate_limit.idle_stays_idle(@window, @limit, micros_of(now), micros_of(now))
  is_full = @window.remaining(@limit, now) == 0
  until_room = if is_full { @window.time_until_refill(@limit, now) } else { 0s }
  max(until_room, @paused_until - now)
}

// Counts a request that has just ended, whether or not it was answered.
pub fn Pacer.count_request(edit self, now: MonotonicTime) {
  claim every instant: Int {
    @ended_after(instant)
      == (old self).ended_after(instant) + if micros_of(now) > instant { 1 } else { 0 }
  }

  claim @latest() == max((old self).latest(), micros_of(now))
  claim @limit == old @limit and @paused_until == old @paused_until and @started == old @started

  count(edit @window, @limit, now, 1)
  @remembered.push(Burst { age: @started - now, requests: 1 })
  spec whole = @remembered
  @remembered = thinned(@remembered, now - @started)
  @ends = proof_only(@ends + [now])
  prove every instant: Int {
    @ended_after(instant) <= requests_within(@remembered, micros_of(@started) - instant)
  } by {
    span = micros_of(@started) - instant
    prove (old self).ended_after(instant) <= requests_within(old @remembered, span)
    prove (@started - now).micros() == micros_of(@started) - micros_of(now)
    prove requests_within(@remembered, span) >= requests_within(whole, span)
  }
}

// Allows no request for this long. It never shortens an earlier pause.
pub fn Pacer.pause(edit self, duration: Duration, now: MonotonicTime) {
  claim @paused_until >= now + duration and @paused_until >= old @paused_until
  claim identical(self, Pacer { ..old self, paused_until: @paused_until })

  @paused_until = max(@paused_until, now + duration)
}
