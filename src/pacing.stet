// Decides when one distributor may be sent its next request.
//
// A distributor counts a request when it arrives, which may be at any time until its response comes
// back. So a request is counted here when it ends, and no delay in the network can bunch up the
// arrivals. That relies on sending one request at a time.
import json { Json }
import rate_limit { Window, WindowLimit }
import time

// A request counts for this much longer than the window, in case the distributor's window includes
// both of its ends, or its clock is coarser than ours.
const margin = 20ms

// What a run has to know about the runs before it. `bursts` has the oldest first, and `pause`
// counts from the last of them.
pub data Usage { bursts: List<Burst> = [], pause: time.Milliseconds = 0s }
pub Usage is Json { is_saved = true }

// One run's requests, all of which had ended by `at`.
pub data Burst { at: Moment, requests: Size }

pub type Pacer {
  limit: WindowLimit,
  window: Window,
  paused_until: MonotonicTime,
  inherited: List<Burst>,
  sent: Size,
}

// Carries on from `usage`. `date` is the wall clock's reading at `now`.
pub fn Pacer.new(allowed: WindowLimit, usage: Usage, date: Moment, now: MonotonicTime) -> Pacer {
  limit = WindowLimit { ..allowed, per: allowed.per + margin }
  inherited = still_counting(usage.bursts, limit, date)
  var window = Window.new()
  for burst in inherited {
    ended = now - (date - burst.at)
    for _ in 0..burst.requests {
      :allowed = window.try_take(limit, ended) else panic("the bursts are within the limit")
    }
  }

  paused_for = if usage.bursts.last() is some(last) {
    min(last.at, date) + usage.pause - date
  } else {
    0s
  }

  Pacer { limit, window, paused_until: now + paused_for, inherited, sent: 0 }
}

// Keeps the latest `limit.n` requests that are inside the window. A burst is dated in the future if
// its run was killed or the clock has been set back, and either way it has ended by now.
fn still_counting(bursts: [Burst], limit: WindowLimit, date: Moment) -> List<Burst> {
  var kept = List<Burst>(), room = limit.n
  for burst in reverse bursts {
    requests = min(burst.requests, room)
    if requests > 0 and date - burst.at < limit.per {
      kept.push(Burst { at: min(burst.at, date), requests })
      room -= requests
    }
  }

  kept.reversed()
}

// Returns what the next run would have to know if this one ended now. If a request is about to be
// sent, `next_ends_by` is the latest that it can end.
pub fn Pacer.usage(self, date: Moment, now: MonotonicTime, next_ends_by: Moment?) -> Usage {
  in_window = min(@sent, @limit.n - @window.remaining(@limit, now))
  own = if next_ends_by is some(at) {
    Burst { at, requests: in_window + 1 }
  } else {
    Burst { at: date, requests: in_window }
  }

  Usage { bursts: @inherited + [own], pause: max(@paused_until - now, 0s) }
}

// Returns how long to wait before asking again, or 0s if a request may be sent now.
pub fn Pacer.delay(self, now: MonotonicTime) -> Duration {
  is_full = @window.remaining(@limit, now) == 0
  until_room = if is_full { @window.time_until_refill(@limit, now) } else { 0s }
  max(until_room, @paused_until - now)
}

// Counts a request that has just ended, whether or not it was answered.
pub fn Pacer.count_request(edit self, now: MonotonicTime) {
  :allowed = @window.try_take(@limit, now) else panic("a request was sent out of turn")
  @sent += 1
}

// Allows no request for this long. It never shortens an earlier pause.
pub fn Pacer.pause(edit self, duration: Duration, now: MonotonicTime) {
  @paused_until = max(@paused_until, now + duration)
}
