// What the tests in scenes/ share. They run the real main on a simulated machine.
import io
import json
import server/scenarios {
  FakeResponse, PeerRequest, Peers, main_host, peer_address, read_file, run_command, write_file,
}
import ./details { Detail }
import ./money { Amount }
import ./statement { Item }

with scenarios

// ## The fake distributors

// `statements` has keys such as "north 2026-Q1". A request spends all of its delay on the way
// there.
pub shared type Distributors {
  pub statements: Map<Text, List<Item>> = Map(),
  pub page_size: Int = 2,
  pub delays_ms: Map<Text, Int> = Map(),
  pub north_arrivals: List<MonotonicTime> = [],  // A simulation may move the wall clock.
  pub north_refusals: List<FakeResponse> = [],   // It sends these first, one for each request.
}

pub Distributors is Peers {
  fn respond(edit self, request: PeerRequest) -> FakeResponse {
    delay_ms = @delays_ms.get(request.peer) else 0
    if request.peer == "north" {
      @north_arrivals.push(Clock.monotonic() + 1ms * delay_ms)
      if not @north_refusals.is_empty() { return @north_refusals.remove(0) }
    }

    ["GET", "statements", period] = request.route else panic("{request.route}")
    page = request.query["page"].to_int() else panic("{request.query}")
    items = @statements.get("{request.peer} {period}")
      else return FakeResponse { status: 404, delay_ms }
    lines = items[@page_size * (page - 1)..].first_items(@page_size).map(item => {
      var line = json.object()
        .put("recording", item.recording)
        .put("amount", item.amount)
        .put("currency", item.currency)
      for detail in item.details {
        line = if detail.value.to_int() is some(number) {
          line.put(detail.name, number)
        } else {
          line.put(detail.name, detail.value)
        }
      }

      line.finish()
    })

    body = json.object()
      .put("period", period)
      .put("page", page)
      .put("pages", max(items.size.ceil_div(@page_size), 1))
      .raw_list("lines", lines)
      .finish()
    FakeResponse { body, delay_ms }
  }
}

with Peers = Distributors {}

// Each line is written as in "A 1.50 USD", or "A 1.50 USD|Spotify|GB" with its store and territory.
// One of those that's all digits is sent as a number.
pub fn publish(statement: Str, lines: [Text]) {
  Peers.statements[statement] = lines.map(line => {
    parts = line.split('|').list()
    [recording, amount, currency] = parts[0].split(' ').list() else panic("{line}")
    names: List<Text> = ["store", "territory"]
    details = List.filled_by(parts.size - 1, at => Detail { name: names[at], value: parts[at + 1] })
    Item { recording, amount: Amount.read(amount) else panic("{line}"), currency, details }
  })
}

pub fn take_down(statement: Str) { _ = Peers.statements.swap_remove(statement) }

// North answers its next request with a 429.
pub fn have_north_back_off(retry_after: Str) {
  Peers.north_refusals = [FakeResponse { status: 429, headers: [("retry-after", retry_after)] }]
}

// ## How a test starts

// Every test starts with this config, so USD is at 0.92 in 2026-Q1 unless the test edits that.
pub fn with_tool(scene: fn()) {
  config_text = """
    \{
      "currency": "EUR",
      "rates": \{"2026-Q1": \{"USD": 0.92, "JPY": 0.006\}, "2026-Q2": \{"USD": 0.8\}\},
      "distributors": [
        \{"name": "north", "url": "{peer_address("north")}", "limit": \{"requests": 3, "seconds": 60\}\},
        \{"name": "south", "url": "{peer_address("south")}", "limit": \{"requests": 5, "seconds": 10\}\}
      ]
    \}
    """
  scenarios.run(main, autostart: false, files: [("reconcile.json", config_text)], scene)
}

// North serves one line.
pub fn with_one_line(scene: fn()) {
  with_tool(() => {
    publish("north 2026-Q1", ["GBAAA2600001 120.50 USD"])
    scene()
  })
}

pub const restated_row = "north 2026-Q1 A 1 EUR 3 EUR 1.00 3.00 +2.00"

// Runs once, and then has north restate its line.
pub fn with_restatement(scene: fn()) {
  with_tool(() => {
    publish("north 2026-Q1", ["A 1 EUR"])
    _ = report_for("2026-Q1 2026-Q1")
    publish("north 2026-Q1", ["A 3 EUR"])
    scene()
  })
}

// ## The config

pub const north_limit = `"requests": 3, "seconds": 60`

// Returns the config with each of these texts replaced.
fn config_with(changes: [(Str, Str)]) -> Text {
  var text = read_file("reconcile.json") else panic("with_tool writes it")
  for (from, to) in changes {
    expect text.contains(from)
    text = text.replace(from, to)
  }

  text
}

pub fn edit_config(from: Str, to: Str) { write_file("reconcile.json", config_with([(from, to)])) }

pub fn write_other_config(changes: [(Str, Str)]) { write_file("try.json", config_with(changes)) }

// ## Running the tool

pub fn expect_failure(arguments: Str, exit_code: Int, message: Str) {
  run = run_command(arguments)
  expect run.stderr.contains(message)
  expect run.exit_code == exit_code and run.stdout == ""
}

pub fn report_for(arguments: Str) -> Text {
  run = run_command(arguments)
  expect run.exit_code == 0
  run.stdout
}

// Returns the report that the next run would print, by running on a copy of what's remembered.
pub fn next_report() -> Text {
  write_file("twin/last-run.json", read_file("reconcile-data/last-run.json") else panic("no run"))
  report_for("2026-Q1 2026-Q1 --data twin")
}

// ## Reading a report

// Whether a line of the report has these words, however they're spaced.
pub fn has_row(text: Str, row: Str) -> Bool {
  text.lines().any(line => line.words().list().join(" ") == row)
}

// Returns the rows under a table's title and headings, with one space between words.
pub fn rows_under(text: Str, title: Str) -> List<Text> {
  table = text.split_text("\n\n").first_where(each => each.starts_with("{title}\n")) else return []
  table.lines()[2..].map(line => line.words().list().join(" "))
}

// ## The data folder

// Writes last-run.json as the version before details did. Each line is north's, and is given by its
// quarter, its recording and its amount in USD, which is converted at 0.92 and rounded toward 0.
pub fn remember_as_older_version(lines: [(Str, Str, Amount)]) {
  written = lines.map(((period, recording, usd)) => {
    subject = json.object()
      .put("distributor", "north")
      .put("period", period)
      .put("recording", recording)
      .finish()
    cents = (usd * 92).units / Amount(1).units
    "\{\"subject\":{subject},\"currency\":\"USD\",\"amount\":{usd},\"minor\":{cents}\}"
  })

  write_file(
    "reconcile-data/last-run.json",
    `{"currency":"EUR","lines":[` + written.join(",") + "]\}",
  )
}

pub fn copy_named(name: Str) -> Text? { read_file("reconcile-data/reports/{name}") }

pub fn names_in(folder: Path) -> List<Text> {
  main_host().run_function(() => io.list_names(folder) catch e { panic("{e}") })
}

pub fn names_in_reports() -> List<Text> { names_in("reconcile-data/reports") }

pub fn delete(path: Path) {
  main_host().run_function(() => io.remove_tree(path) catch e { panic("{e}") })
}

// ## North's requests

// North allows 3 requests a minute.
pub fn expect_north_within_limit() {
  arrivals = Peers.north_arrivals
  for start in arrivals { expect arrivals.count(at => start <= at <= start + 60s) <= 3 }
}

pub fn north_seconds() -> List<Int> {
  Peers.north_arrivals.map(at => (at - Peers.north_arrivals[0]).seconds())
}

// A wait that may end on either side of north's window.
pub type Seconds = Int where 0 <= it <= 90
