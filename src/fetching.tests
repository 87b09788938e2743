// These tests fetch from scripted servers, on a simulated network and clock.
import client
import fake_net
import json
import sim
import system { FakeDisk }
import test_peers { Step, with_peers }
import time
import unix { FakeProcess }

with fake_net,
  Http = client.new_pool(quiet: true),
  Fs, Disk, FileInfo, FileControl = FakeDisk.new(),
  unix.Process = FakeProcess.new()

const north = 81
const south = 82
const generous = rate_limit.WindowLimit { n: 1000, per: 1s }
const quarter = Period { year: 2026, quarter: 1 }

// A request that reached a server. `index` counts that server's requests from 0.
data Arrival { server: Int, index: Int, page: Int, at_ms: Int }

// `outcome` has each statement's recordings, or else the failure.
data Run { outcome: Text, arrivals: List<Arrival> }

fn Run.times(self, server: Int) -> List<Int> {
  @arrivals.filter(arrival => arrival.server == server).map(arrival => arrival.at_ms)
}

// Fetches one quarter from both servers, which respond as `script` says.
fn fetch(limit: rate_limit.WindowLimit = generous, script: fn(Arrival) -> List<Step>) -> Run {
  sources = [
    Source { name: "north", site: web.site("http://north:81"), limit, usage_file: "north.json" },
    Source { name: "south", site: web.site("http://south:82"), limit, usage_file: "south.json" },
  ]
  var arrivals = List<Arrival>()
  run = with_peers(
    1000 * 24h,
    [test_peers.Server { port: north }, test_peers.Server { port: south }],
    [],
    (event, received) => {
      request = test_peers.read_http_message(edit received) else return []
      target = request.strip_prefix("GET /statements/2026-Q1?page=") else panic("{request}")
      page = target.cut(' ').0.to_int() else panic("{request}")
      index = arrivals.count(arrival => arrival.server == event.port)
      arrival = Arrival { server: event.port, index, page, at_ms: event.at_ms }
      arrivals.push(arrival)
      script(arrival)
    },
    () => fetch_statements(sources, [quarter]).map(each => describe(each)).join("; ") catch e {
      "{e}"
    },
  )

  Run { outcome: run.result else "unfinished", arrivals }
}

fn describe(statement: Statement) -> Text {
  items = statement.items else return "{statement.id.distributor} none"
  "{statement.id.distributor} {items.map(item => item.recording).join(",")}"
}

// Each page has one line, whose recording is the page's number.
fn page_body(page: Int, pages: Int) -> Text {
  lines: List<Item> = [Item { recording: "{page}", amount: 1, currency: "EUR" }]
  json.encode(Page { period: quarter, page, pages, revision: "a", lines })
}

fn serve(arrival: Arrival, pages: Int, after_ms: Int = 10) -> List<Step> {
  test_peers.response_steps(after_ms, 200, page_body(arrival.page, pages))
}

fn status(code: Int) -> List<Step> { test_peers.response_steps(10, code, "") }

test "every page is fetched once, whichever server is quicker" {
  delay = each(5, 500)
  run = fetch(arrival => if arrival.server == north {
    serve(arrival, 3, delay)
  } else {
    serve(arrival, 2)
  })

  expect run.outcome == "north 1,2,3; south 1,2"
  expect run.arrivals.size == 5
}

test "a statement that isn't there isn't an empty one" {
  run = fetch(arrival => if arrival.server == north { status(404) } else { serve(arrival, 1) })
  expect run.outcome == "north none; south 1"
}

test "a statement is never taken with a page left out" {
  (code, reason) =
    each((404, "the page is missing"), (403, "it answered 403"), (302, "it answered 302"))
  run = fetch(arrival => {
    if arrival.server == north and arrival.page == 2 { status(code) } else { serve(arrival, 3) }
  })

  expect run.outcome == "north, 2026-Q1, page 2: {reason}"
}

test "a page that doesn't belong, or can't be read exactly, is refused" {
  (from, to, reason) = each(
    (`"page":2`, `"page":1`, "it sent page 1 of 2026-Q1 instead"),
    ("2026-Q1", "2026-Q2", "it sent page 2 of 2026-Q2 instead"),
    (`"pages":3`, `"pages":2`, "the statement changed"),
    (`"revision":"a"`, `"revision":"b"`, "the statement changed"),
    (`"lines"`, `"items"`, "can't be read"),
    ("1.00000000", "1.000000001", "can't be read"),
    ("1.00000000", "1e30", "can't be read"),
    (`"recording":"2"`, `"recording":" "`, "can't be blank"),
    ("]\}", "", "can't be read"),
  )
  run = fetch(arrival => {
    if arrival.server == south or arrival.page != 2 { return serve(arrival, 3) }
    test_peers.response_steps(10, 200, page_body(2, 3).replace(from, to))
  })

  expect run.outcome.starts_with("north, 2026-Q1, page 2: ") and run.outcome.contains(reason)
}

// North's first response is just these bytes, and then it closes the connection.
fn fetch_after(start: [u8]) -> Run {
  fetch(arrival => if arrival.server == north and arrival.index == 0 {
    [Step { after_ms: 10, action: :send(copy start) }, Step { action: :close }]
  } else {
    serve(arrival, 1)
  })
}

test "a page that has no length and breaks off is asked for again" {
  expect fetch_after("HTTP/1.0 200 OK\r\n\r\n{page_body(1, 1)[..30]}").outcome == "north 1; south 1"
}

test "wherever a response breaks off, it's asked for again, and a whole one never is" {
  body = page_body(1, 1).replace(`"a"`, `"é"`)
  whole = each(
    "HTTP/1.1 200 OK\r\ncontent-length: {body.size}\r\n\r\n{body}",
    "HTTP/1.1 200 OK\r\ntransfer-encoding: chunked\r\n\r\n{body.size.hex(2)}\r\n{body}\r\n0\r\n\r\n",
    "HTTP/1.0 200 OK\r\n\r\n{body}",
  )
  size = each(1..=whole.size)
  run = fetch_after(whole.bytes[..size])
  expect run.outcome == "north 1; south 1"
  expect run.times(north).size == if size == whole.size { 1 } else { 2 }
}

// ## Limits and back-offs

// The head of a response that asks for a wait. It has these header lines, and the body's length if
// that's given.
fn back_off_head(headers: Str, length: Int? = 0, code: Int = 429) -> Text {
  length_line = if length is some(size) { "content-length: {size}\r\n" } else { "" }
  "HTTP/1.1 {code} Wait\r\n{headers}\r\n{length_line}\r\n"
}

fn back_off(code: Int, retry_after: Str, length: Int = 0) -> List<Step> {
  head = back_off_head("retry-after: {retry_after}", length, code)
  [test_peers.send(10, head), Step { action: :close }]
}

fn expect_within_limit(times: [Int], limit: rate_limit.WindowLimit) {
  for start in times {
    expect times.count(time => start <= time <= start + limit.per.ms()) <= limit.n
  }
}

test "the whole limit is used, and no more" {
  limit = rate_limit.WindowLimit { n: 3, per: 10s }
  run = fetch(limit, arrival => serve(arrival, 7))
  expect run.outcome == "north 1,2,3,4,5,6,7; south 1,2,3,4,5,6,7"
  for server in [north, south] {
    expect run.times(server).map(time => time / 1000) == [0, 0, 0, 10, 10, 10, 20]
  }
}

test "a back-off delays the distributor that asked for it, and no other" {
  sim.set_max_delay(0ms)  // The fake disk takes no time, so that the times below are exact.

  // The last one's body breaks off.
  (code, length) = each((429, 0), (408, 0), (500, 0), (503, 0), (599, 0), (429, 99))
  run = fetch(arrival => {
    if arrival.server == north and arrival.index == 1 { return back_off(code, "300", length) }
    serve(arrival, 3)
  })

  expect run.outcome == "north 1,2,3; south 1,2,3"
  expect run.times(north).map(time => time / 1000) == [0, 0, 300, 300]
  expect run.times(south).map(time => time / 10) == [0, 1, 2]  // Each page takes 10 ms.
}

test "a back-off may name a date, and may be for over a day" {
  (retry_after, seconds) = each(
    ("Mon, 01 Mar 2027 10:00:00 GMT", 3600),  // A test's clock starts just after 09:00 that day.
    ("86401", 86_401),
  )
  run = fetch(arrival => if arrival.index == 0 {
    back_off(429, retry_after)
  } else {
    serve(arrival, 1)
  })

  expect run.outcome == "north 1; south 1"
  expect run.times(north).map(time => time / 1000) == [0, seconds]
}

test "a back-off with no end in sight is honored, by this run and the next" {
  retry_after = each(
    "Fri, 31 Dec 9999 23:59:59 GMT",
    "99999999999999999999999",
    "9999-12-31T23:59:59Z",
    "1,99999999999999999999999",
  )
  for requests in [1, 0] {
    run = fetch(arrival => if arrival.server == north {
      back_off(429, retry_after)
    } else {
      serve(arrival, 1)
    })

    expect run.outcome == "unfinished" and run.times(north).size == requests
  }
}

// Returns how many whole seconds north is left alone after a 429 with these header lines.
fn seconds_waited(headers: Str) -> Int {
  head = back_off_head(headers)
  run = fetch(arrival => if arrival.server == north and arrival.index == 0 {
    [test_peers.send(10, head)]
  } else {
    serve(arrival, 1)
  })

  [first, second] = run.times(north) else panic("{run.outcome}")
  (second - first) / 1000
}

test "a back-off's date is by the distributor's clock" {
  // Ours is at 09:00.
  headers = "date: Mon, 01 Mar 2027 08:50:00 GMT\r\nretry-after: Mon, 01 Mar 2027 08:55:00 GMT"
  expect seconds_waited(headers) == 300
}

test "a back-off of several days is honored in full" {
  expect seconds_waited("retry-after: 259200") == 259_200
}

test "of two Retry-After headers, the longer is honored" {
  expect seconds_waited("retry-after: 5\r\nretry-after: 300") == 300
}

fn seconds_waited_at_noon(retry_after: Str?) -> Int {
  line = if retry_after is some(value) { "\r\nretry-after: {value}" } else { "" }
  seconds_waited("date: Thu, 07 Jan 2027 12:00:00 GMT{line}")
}

test seconds_waited_at_noon {
  "Thu, 07 Jan 2027 12:00:05 UTC"   => 5
  "Thu, 07 Jan 2027 12:00:05 -0000" => 5
  "Thu, 07 Jan 2027 13:00:05 +0100" => 5
  "2027-01-07T12:00:05Z"            => 5
  "2,5"                             => 5
  "soon"                            => 60
  ""                                => 1
  none                              => 1
}

type Days = Int where 0 <= it <= 900
type SecondOfDay = Int where 1 <= it <= 86_400
type QuarterHours = Int where -48 <= it <= 56
type DateForm = gmt | utc | offset(QuarterHours) | iso_z | iso_utc | iso_offset(QuarterHours)
type Form = seconds | list(is_first: Bool, is_spaced: Bool) | date(DateForm)
data Ask { days: Days, seconds: SecondOfDay, form: Form }

fn offset_text(quarters: Int, separator: Str) -> Text {
  (hours, minutes) = (quarters.abs() / 4, quarters.abs() % 4 * 15)
  "{if quarters > 0 { "+" } else { "-" }}{hours.zero_pad(2)}{separator}{minutes.zero_pad(2)}"
}

fn DateForm.write(self, moment: Moment) -> Text {
  match self {
    :gmt => time.format_http(moment)
    :utc => time.format_http(moment).replace("GMT", "UTC")
    :offset(quarters) => {
      time.format_http(moment + 15m * quarters).replace("GMT", offset_text(quarters, ""))
    }
    :iso_z => "{time.format(moment)[..19]}Z"
    :iso_utc => "{time.format(moment)[..19].replace("T", " ")} UTC"
    :iso_offset(quarters) => {
      "{time.format(moment + 15m * quarters)[..19]}{offset_text(quarters, ":")}"
    }
  }
}

fn Form.write(self, wait: Duration, their_time: Moment) -> Text {
  seconds = wait.seconds()
  match self {
    :seconds => "{seconds}"
    :list(is_first, is_spaced) => {
      items = if is_first { [seconds, seconds / 2, 0] } else { [0, seconds / 2, seconds] }
      items.map(item => "{item}").join(if is_spaced { ", " } else { "," })
    }
    :date(form) => form.write(their_time + wait)
  }
}

test "a back-off lasts just as long as was asked, however that's written" (
  first: Ask,
  others: List<Ask>,
  clock_error_seconds: i32,
  clock_form: DateForm,
) {
  their_time = Clock.now() + 1s * (clock_error_seconds / 4)  // up to 17 years either way
  var headers = "date: {clock_form.write(their_time)}", longest = 0s
  for ask in [first] + others.first_items(2) {
    wait = 24h * ask.days + 1s * ask.seconds
    headers.add("\r\nretry-after: {ask.form.write(wait, their_time)}")
    longest = max(longest, wait)
  }

  expect seconds_waited(headers) == longest.seconds()
}

test "a Retry-After that can't be read counts as 60 seconds, even beside one that can" {
  value = each(
    "soon",
    "-5",
    "5s",
    "5 UTC",
    ",",
    "2,soon",
    "2;4",
    "2027-01-07",
    "2027-01-07T12:00:05",
    "Thu, 07 Jan 2027 12:00:05",
    "Thu, 07 Jan 2027 12:00:05 EST",
    "Thu, 32 Jan 2027 12:00:05 UTC",
    "Thu, 07 Jan 2027 12:00:05 +2500",
    "2,Thu, 07 Jan 2027 12:00:05 GMT",
  )
  expect seconds_waited_at_noon(value) == 60
  expect seconds_waited_at_noon("{value}\r\nretry-after: 5") == 60
  expect seconds_waited_at_noon("{value}\r\nretry-after: 90") == 90
}

test "a Retry-After with no digit counts as 60 seconds, unless it's blank" (bytes: List<u8>) {
  value = bytes.filter(byte => byte >= ' ' and byte != 0x7f and not byte.is_digit())
  run = fetch_after(back_off_head("retry-after: VALUE", length: none).bytes.replace("VALUE", value))
  expect run.times(north)[1] / 1000 == if value.utf8_lossy().is_blank() { 1 } else { 60 }
}

test "a back-off with no usable time gets longer waits each time" {
  retry_after = each("", "0", "Sun, 06 Nov 1960 08:49:37 GMT", "1960-11-06T08:49:37Z")
  run = fetch(arrival => if arrival.index < 3 {
    back_off(429, retry_after)
  } else {
    serve(arrival, 1)
  })

  expect run.times(north).map(time => time / 1000) == [0, 1, 3, 7]
}

test "a 403 fails the run, whatever its Retry-After" {
  retry_after = each("5", "2,5", "soon")
  run = fetch(arrival => if arrival.server == north {
    back_off(403, retry_after)
  } else {
    serve(arrival, 1)
  })

  expect run.outcome == "north, 2026-Q1, page 1: it answered 403" and run.times(north).size == 1
}

test "a distributor that never recovers ends the run" {
  (code, tries) = each((429, 20), (500, 5))
  run = fetch(arrival => if arrival.server == north { status(code) } else { serve(arrival, 1) })
  expect run.outcome == "north, 2026-Q1, page 1: gave up after {tries} tries: it answered {code}"
  expect run.times(north).size == tries
}

type Behavior = prompt | slow | keeps_open | backs_off | errs | hangs_up | hangs | breaks_off
type SmallLimit = Int where 1 <= it <= 3

fn Behavior.steps(self, arrival: Arrival) -> List<Step> {
  body = page_body(arrival.page, 4)
  head = "HTTP/1.1 200 OK\r\ncontent-length: {body.size}\r\n\r\n"
  match self {
    :prompt => serve(arrival, 4)
    :slow => serve(arrival, 4, 7000)
    :keeps_open => [test_peers.send(10, "{head}{body}")]
    :backs_off => back_off(429, "45")
    :errs => status(500)
    :hangs_up => [Step { action: :close }]
    :hangs => []
    :breaks_off => [test_peers.send(10, "{head}{body[..20]}"), Step { action: :close }]
  }
}

fn expect_polite(behaviors: [Behavior], requests: Int) {
  limit = rate_limit.WindowLimit { n: requests, per: 30s }
  run = fetch(limit, arrival => {
    behavior = if arrival.server == north { behaviors.get(arrival.index) } else { none }
    (behavior else :prompt).steps(arrival)
  })

  times = run.times(north)
  expect_within_limit(times, limit)
  expect_within_limit(run.times(south), limit)

  // Whatever north does, south waits only for its own limit.
  for i, time in run.times(south) { expect time / 1000 == i / requests * 30 }

  for i in 1..times.size {
    if behaviors.get(i - 1) == :backs_off { expect times[i] - times[i - 1] >= 45_000 }
  }

  if run.outcome != "north 1,2,3,4; south 1,2,3,4" {
    expect run.outcome.contains("gave up")
    expect behaviors.count(behavior => behavior is not :prompt | :slow | :keeps_open) >= 5
  }
}

test "whatever a server does, its limit and its back-offs hold" (
  behaviors: List<Behavior>,
  requests: SmallLimit,
) {
  expect_polite(behaviors, requests)
}

test "a request that's dropped on a kept connection isn't resent out of turn" {
  expect_polite([:keeps_open, :hangs_up], 2)
}

test "a back-off is saved even if another distributor ends the run just then" {
  // One of these syncs is in the save of north's back-off, which south's answer then interrupts.
  first = simulate(replay: "slow(Disk.sync_yielding, {each(1..=8)}, 500ms)", () => {
    fetch(arrival => if arrival.server == north {
      back_off(429, "300")
    } else {
      test_peers.response_steps(200, 401, "")
    })
  })

  expect first.outcome == "south, 2026-Q1, page 1: it answered 401"
  if first.times(north).is_empty() { return }  // The slow sync held up north's request instead.

  second = fetch(arrival => serve(arrival, 1))
  expect second.times(north)[0] >= 290_000
}

test "a back-off whose body never comes is honored" {
  head = back_off_head("retry-after: 300", length: 99)
  run = fetch(arrival => if arrival.index == 0 {
    [test_peers.send(10, head)]
  } else {
    serve(arrival, 1)
  })

  expect run.outcome == "north 1; south 1"
  expect run.times(north)[1] >= 300_000
}

test "a back-off is kept if another distributor ends the run while its body is on the way" {
  head = back_off_head("retry-after: 300", length: 4)
  first = fetch(arrival => if arrival.server == north {
    [test_peers.send(10, head), test_peers.send(1000, "wait")]
  } else {
    test_peers.response_steps(200, 401, "")
  })

  expect first.outcome == "south, 2026-Q1, page 1: it answered 401"
  expect fetch(arrival => serve(arrival, 1)).times(north)[0] >= 290_000
}

// Each of these is at most 25 seconds, so a response is whole before its request times out.
type Tenths = Int where 0 <= it <= 250
type SyncNumber = Int where 1 <= it <= 8  // Each distributor saves twice, with two syncs each time.
data Timing { head: Tenths, body: Tenths, failure: Tenths, slow_sync: SyncNumber, stall: Tenths }

test "whenever another distributor ends the run, the next run honors a back-off" (timing: Timing) {
  head = back_off_head("retry-after: 300", length: 4)
  var north_arrivals = List<MonotonicTime>()
  stall = "slow(Disk.sync_yielding, {timing.slow_sync}, {100 * timing.stall + 1}ms)"
  first = simulate(replay: stall, () => fetch(arrival => {
    if arrival.server == south {
      return test_peers.response_steps(100 * timing.failure, 401, "")
    }

    north_arrivals.push(Clock.monotonic())
    [test_peers.send(100 * timing.head, head), test_peers.send(100 * timing.body, "wait")]
  }))

  expect first.outcome == "south, 2026-Q1, page 1: it answered 401"

  _ = fetch(arrival => {
    if arrival.server == north { north_arrivals.push(Clock.monotonic()) }
    serve(arrival, 1)
  })

  // If the first run ended before north was asked, there's only the second run's request.
  if first.times(north).is_empty() { return }
  expect north_arrivals.size == 2
  expect north_arrivals[1] - north_arrivals[0] >= 100ms * timing.head + 300s
}

test "once a distributor has failed the run, the others are asked for nothing more" {
  run = fetch(arrival => if arrival.server == north {
    serve(arrival, 9, 1000)
  } else {
    test_peers.response_steps(2500, 401, "")
  })

  expect run.outcome == "south, 2026-Q1, page 1: it answered 401"
  expect run.times(north).size == 3
}
