// These tests fetch from scripted servers, on a simulated network and clock.
import client
import fake_net
import test_peers { Step, with_peers }

with fake_net, Http = client.new_pool(quiet: true)

const north = 81
const south = 82
const quarter = Period { year: 2026, quarter: 1 }

// A request that reached a server. `index` counts that server's requests from 0.
data Arrival { server: Int, index: Int, page: Int, at_ms: Int }

// `outcome` has each statement's recordings, or else the failure.
data Run { outcome: Text, arrivals: List<Arrival> }

fn Run.times(self, server: Int) -> List<Int> {
  @arrivals.filter(arrival => arrival.server == server).map(arrival => arrival.at_ms)
}

// Fetches one quarter from both servers, which respond as `script` says.
fn fetch(script: fn(Arrival) -> List<Step>) -> Run {
  sources = [
    Source { name: "north", site: web.site("http://north:81") },
    Source { name: "south", site: web.site("http://south:82") },
  ]
  var arrivals = List<Arrival>()
  run = with_peers(
    100h,
    [test_peers.Server { port: north }, test_peers.Server { port: south }],
    [],
    (event, received) => {
      request = test_peers.read_http_message(edit received) else return []
      target = request.strip_prefix("GET /statements/2026-Q1?page=") else panic("{request}")
      page = target.cut(' ').0.to_int() else panic("{request}")
      index = arrivals.count(arrival => arrival.server == event.port)
      arrival = Arrival { server: event.port, index, page, at_ms: event.at_ms }
      arrivals.push(arrival)
      script(arrival)
    },
    () => fetch_statements(sources, [quarter]).map(each => describe(each)).join("; ") catch e {
      "{e}"
    },
  )

  Run { outcome: run.result else "unfinished", arrivals }
}

fn describe(statement: Statement) -> Text {
  items = statement.items else return "{statement.distributor} none"
  "{statement.distributor} {items.map(item => item.recording).join(",")}"
}

// Each page has one line, whose recording is the page's number.
fn page_body(page: Int, pages: Int) -> Text {
  lines: List<Item> = [Item { recording: "{page}", amount: 1, currency: "EUR" }]
  json.encode(Page { period: quarter, page, pages, revision: "a", lines })
}

fn serve(arrival: Arrival, pages: Int, after_ms: Int = 10) -> List<Step> {
  test_peers.response_steps(after_ms, 200, page_body(arrival.page, pages))
}

fn status(code: Int) -> List<Step> { test_peers.response_steps(10, code, "") }

test "every page is fetched once, whichever server is quicker" {
  delay = each(5, 500)
  run = fetch(arrival => if arrival.server == north {
    serve(arrival, 3, delay)
  } else {
    serve(arrival, 2)
  })

  expect run.outcome == "north 1,2,3; south 1,2"
  expect run.arrivals.size == 5
}

test "a statement that isn't there isn't an empty one" {
  run = fetch(arrival => if arrival.server == north { status(404) } else { serve(arrival, 1) })
  expect run.outcome == "north none; south 1"
}

test "a statement is never taken with a page left out" {
  (code, reason) =
    each((404, "the page is missing"), (403, "it answered 403"), (302, "it answered 302"))
  run = fetch(arrival => {
    if arrival.server == north and arrival.page == 2 { status(code) } else { serve(arrival, 3) }
  })

  expect run.outcome == "north, 2026-Q1, page 2: {reason}"
}

test "a page that doesn't belong, or can't be read exactly, is refused" {
  (from, to, reason) = each(
    (`"page":2`, `"page":1`, "it sent page 1 of 2026-Q1 instead"),
    ("2026-Q1", "2026-Q2", "it sent page 2 of 2026-Q2 instead"),
    (`"pages":3`, `"pages":2`, "the statement changed"),
    (`"revision":"a"`, `"revision":"b"`, "the statement changed"),
    (`"lines"`, `"items"`, "can't be read"),
    ("1.00000000", "1.000000001", "can't be read"),
    ("1.00000000", "1e30", "can't be read"),
    (`"recording":"2"`, `"recording":" "`, "can't be blank"),
    ("]\}", "", "can't be read"),
  )
  run = fetch(arrival => {
    if arrival.server == south or arrival.page != 2 { return serve(arrival, 3) }
    test_peers.response_steps(10, 200, page_body(2, 3).replace(from, to))
  })

  expect run.outcome.starts_with("north, 2026-Q1, page 2: ") and run.outcome.contains(reason)
}
