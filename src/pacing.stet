// Decides when one distributor may be sent its next request.
//
// A distributor counts a request when it arrives, which may be at any time until its response comes
// back. So a request is counted here when it ends, and no delay in the network can bunch up the
// arrivals. That relies on sending one request at a time.
import rate_limit { Window, WindowLimit }

// A request counts for this much longer than the window, in case the distributor's window includes
// both of its ends, or its clock is coarser than ours.
const margin = 20ms

pub type Pacer { limit: WindowLimit, window: Window, paused_until: MonotonicTime }

pub fn Pacer.new(limit: WindowLimit, now: MonotonicTime) -> Pacer {
  Pacer {
    limit: WindowLimit { ..limit, per: limit.per + margin },
    window: Window.new(),
    paused_until: now,
  }
}

// Returns how long to wait before asking again, or 0s if a request may be sent now.
pub fn Pacer.delay(self, now: MonotonicTime) -> Duration {
  is_full = @window.remaining(@limit, now) == 0
  until_room = if is_full { @window.time_until_refill(@limit, now) } else { 0s }
  max(until_room, @paused_until - now)
}

// Counts a request that has just ended, whether or not it was answered.
pub fn Pacer.count_request(edit self, now: MonotonicTime) {
  :allowed = @window.try_take(@limit, now) else panic("a request was sent out of turn")
}

// Allows no request for this long. It never shortens an earlier pause.
pub fn Pacer.pause(edit self, duration: Duration, now: MonotonicTime) {
  @paused_until = max(@paused_until, now + duration)
}
