// Decides whether what came of a request is a reason to ask again.
import json
import web
import ./retry_after

// A reason to ask again later. `is_back_off` means that the distributor said so itself.
pub data Setback { reason: Text, is_back_off: Bool = false, asked_wait: Duration = 0s }

pub fn setback_in(sent: web.SendResult) -> Setback? {
  // A back-off is never overlooked, and it asks for all of its Retry-After.
  claim if sent is :response(response)
      and (response.status is 408 | 429 or 500 <= response.status <= 599) {
    result is some(setback)
      and any Clock.now returned now {
        setback.asked_wait == (retry_after.read(response.headers, now)?.wait else 0s)
      }
  }

  match sent {
    :response(response) if response.status is 408 | 429 | 500..=599 => {
      asked = retry_after.read(response.headers, Clock.now())
      var reason = "it answered {response.status}"
      if asked?.unread is some(value) {
        reason.add(" (couldn't read its Retry-After {json.quote(value)}, ")
        reason.add("so that counts as {retry_after.unread_wait.seconds()} seconds)")
      }

      Setback {
        reason,
        is_back_off: response.status == 429 or asked is not none,
        asked_wait: asked?.wait else 0s,
      }
    }
    :response(response) if response.status == 200 and may_be_cut_short(response) => {
      Setback { reason: "the page broke off, or isn't JSON" }
    }
    :not_sent(cause) if cause.is_lasting() => none
    :not_sent(_) | :truncated(_, _) | :lost(_) | :timed_out => Setback { reason: sent.describe() }
    :response(_) | :too_large(_, _) | :invalid(_) | :canceled(_) => none
  }
}

// A body with no length ends when the connection does, so only its JSON shows whether it's whole.
fn may_be_cut_short(response: web.Response) -> Bool {
  if not response.maybe_truncated { return false }
  _ = json.parse(response.body) catch e { return e.cause is :not_json }
  false
}
