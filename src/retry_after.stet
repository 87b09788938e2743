// Reads how long a response asks us to wait.
import time
import web
import zone

// What a value counts as if it can't be read.
pub const unread_wait = 60s

// `unread` is the first value that couldn't be read.
pub data Asked { wait: Duration, unread: Text? }

// Returns the longest wait that's asked for, or none if every Retry-After is blank. A date is by
// the distributor's clock, so ours is only used if the response doesn't give the time.
pub fn read(headers: web.Headers, now: Moment) -> Asked? {
  their_time = read_date(headers.get("date") else "", now) else now

  // `Headers.all` would leave out a value that isn't UTF-8.
  values = headers.raw()
    .filter(((name, _)) => name.equals_no_case_ascii("retry-after"))
    .map(((_, value)) => value.utf8_lossy())
    .filter(value => not value.is_blank())

  Asked {
    wait: try values.map(value => read_wait(value, their_time) else unread_wait).max(),
    unread: values.first_where(value => read_wait(value, their_time) is none),
  }
}

fn read_wait(value: Str, their_time: Moment) -> Duration? {
  if read_date(value, their_time) is some(date) { return (date - their_time).clamp(0s, forever) }

  var waits = List<Duration>()
  for item in value.split(',') {
    if item.is_blank() { continue }
    waits.push(try time.parse_retry_after(item.trim(), sent_at: none, limit: forever))
  }

  waits.max()
}

// Reads an HTTP date, or a date and time that ends in Z, UTC or an offset.
fn read_date(text: Str, now: Moment) -> Moment? {
  if time.parse_http(text, now) is some(date) { return date }

  zoned = if text.upper_ascii().strip_suffix("UTC") is some(local) {
    "{local.trim_end()} +0000"
  } else {
    text
  }

  if zone.parse_iso8601(zoned) is some(parsed) { return parsed.moment() }

  // An email's date may also name a zone, such as CST, which can mean more than one offset.
  if not ends_in_offset(zoned) { return none }
  (try zone.parse_email_date(zoned)).moment()
}

const offset_digits = ascii_set("0123456789:")

fn ends_in_offset(text: Str) -> Bool {
  rest = text.trim_chars(offset_digits)
  rest.ends_with("+") or rest.ends_with("-")
}
