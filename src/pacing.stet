// Decides when one distributor may be sent its next request.
//
// A distributor counts a request when it arrives, which may be at any time until its response comes
// back. So a request is counted here when it ends, and no delay in the network can bunch up the
// arrivals. That relies on sending one request at a time.
import json { Json }
import rate_limit { Window, WindowLimit }
import time

// A request counts for this much longer than the window, in case the distributor's window includes
// both of its ends, or its clock is coarser than ours.
const margin = 20ms

// The two clocks that can be compared from one run to the next.
pub data Stamp { date: Moment, uptime: time.Milliseconds }

// Returns a time that has surely passed since `earlier`. The date may have been set forward
// meanwhile, so it's only believed by itself if the machine has been restarted.
fn Stamp.since(self, earlier: Stamp) -> Duration {
  by_date = max(@date - earlier.date, 0s)
  if @uptime < earlier.uptime { by_date } else { min(by_date, @uptime - earlier.uptime) }
}

// What a run has to know about the runs before it, as of `stamp`. `bursts` has the oldest first.
pub data Usage { stamp: Stamp, bursts: List<Burst> = [], pause: time.Milliseconds = 0s }
pub Usage is Json { is_saved = true }

// One run's requests, the last of which ended `age` ago. That's negative if one is yet to end.
pub data Burst { age: time.Milliseconds, requests: Size }

// The ages in `inherited` are as of `started`.
pub type Pacer {
  limit: WindowLimit,
  window: Window,
  paused_until: MonotonicTime,
  started: MonotonicTime,
  inherited: List<Burst>,
  sent: Size,
}

// Carries on from `usage`. `stamp` and `now` are both the present.
pub fn Pacer.new(allowed: WindowLimit, usage: Usage, stamp: Stamp, now: MonotonicTime) -> Pacer {
  limit = WindowLimit { ..allowed, per: allowed.per + margin }
  elapsed = stamp.since(usage.stamp)
  inherited = still_counting(aged(usage.bursts, elapsed), limit)
  var window = Window.new()
  for burst in inherited {
    for _ in 0..burst.requests {
      :allowed =
        window.try_take(limit, now - burst.age) else panic("the bursts are within the limit")
    }
  }

  Pacer {
    limit,
    window,
    paused_until: now + usage.pause - elapsed,
    started: now,
    inherited,
    sent: 0,
  }
}

// A request that was under way when its run was killed has ended by now, so no age is negative.
fn aged(bursts: [Burst], elapsed: Duration) -> List<Burst> {
  bursts.map(burst => Burst { ..burst, age: max(burst.age + elapsed, 0s) })
}

// Keeps the latest `limit.n` requests that are inside the window.
fn still_counting(bursts: [Burst], limit: WindowLimit) -> List<Burst> {
  var kept = List<Burst>(), room = limit.n
  for burst in reverse bursts {
    requests = min(burst.requests, room)
    if requests > 0 and burst.age < limit.per {
      kept.push(Burst { ..burst, requests })
      room -= requests
    }
  }

  kept.reversed()
}

// Returns what the next run would have to know if this one ended now. If a request is about to be
// sent, `next_timeout` is the longest that it can take.
pub fn Pacer.usage(self, stamp: Stamp, now: MonotonicTime, next_timeout: Duration?) -> Usage {
  in_window = min(@sent, @limit.n - @window.remaining(@limit, now))
  own = if next_timeout is some(timeout) {
    Burst { age: -timeout, requests: in_window + 1 }
  } else {
    Burst { age: 0s, requests: in_window }
  }

  Usage {
    stamp,
    bursts: aged(@inherited, now - @started) + [own],
    pause: max(@paused_until - now, 0s),
  }
}

// Returns how long to wait before asking again, or 0s if a request may be sent now.
pub fn Pacer.delay(self, now: MonotonicTime) -> Duration {
  is_full = @window.remaining(@limit, now) == 0
  until_room = if is_full { @window.time_until_refill(@limit, now) } else { 0s }
  max(until_room, @paused_until - now)
}

// Counts a request that has just ended, whether or not it was answered.
pub fn Pacer.count_request(edit self, now: MonotonicTime) {
  :allowed = @window.try_take(@limit, now) else panic("a request was sent out of turn")
  @sent += 1
}

// Allows no request for this long. It never shortens an earlier pause.
pub fn Pacer.pause(edit self, duration: Duration, now: MonotonicTime) {
  @paused_until = max(@paused_until, now + duration)
}
