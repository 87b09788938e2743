// These tests run the real main on a simulated machine.
import json
import server/scenarios {
  FakeResponse, PeerRequest, Peers, peer_address, read_file, run_command, write_file,
}
import ./fetching { Item }
import ./money { Amount }

with scenarios

// ## The fake distributors

// `statements` has keys such as "north 2026-Q1". They're served two lines to a page.
shared type Distributors {
  statements: Map<Text, List<Item>> = Map(),
  delays_ms: Map<Text, Int> = Map(),
}

Distributors is Peers {
  fn respond(edit self, request: PeerRequest) -> FakeResponse {
    ["GET", "statements", period] = request.route else panic("{request.route}")
    page = request.query["page"].to_int() else panic("{request.query}")
    items = @statements.get("{request.peer} {period}") else return FakeResponse { status: 404 }
    lines = items[2 * (page - 1)..].first_items(2).map(item => {
      json.object()
        .put("recording", item.recording)
        .put("amount", item.amount)
        .put("currency", item.currency)
        .finish()
    })

    body = json.object()
      .put("period", period)
      .put("page", page)
      .put("pages", max(items.size.ceil_div(2), 1))
      .raw_list("lines", lines)
      .finish()
    FakeResponse { body, delay_ms: @delays_ms.get(request.peer) else 0 }
  }
}

with Peers = Distributors {}

// Each line is written as in "A 1.50 USD".
fn publish(statement: Str, lines: [Str]) {
  Peers.statements[statement] = lines.map(line => {
    [recording, amount, currency] = line.split(' ').list() else panic("{line}")
    Item { recording, amount: Amount.read(amount) else panic("{line}"), currency }
  })
}

// ## Running the tool

fn with_tool(scene: fn()) {
  config_text = """
    \{
      "currency": "EUR",
      "rates": \{"2026-Q1": \{"USD": 0.9, "JPY": 0.006\}, "2026-Q2": \{"USD": 0.8\}\},
      "distributors": [
        \{"name": "north", "url": "{peer_address("north")}", "limit": \{"requests": 3, "seconds": 60\}\},
        \{"name": "south", "url": "{peer_address("south")}", "limit": \{"requests": 5, "seconds": 10\}\}
      ]
    \}
    """
  scenarios.run(main, autostart: false, files: [("reconcile.json", config_text)], scene)
}

fn edit_config(from: Str, to: Str) {
  text = read_file("reconcile.json") else panic("with_tool writes it")
  expect text.contains(from)
  write_file("reconcile.json", text.replace(from, to))
}

fn expect_failure(arguments: Str, exit_code: Int, message: Str) {
  run = run_command(arguments)
  expect run.stderr.contains(message)
  expect run.exit_code == exit_code and run.stdout == ""
}

fn report_for(arguments: Str) -> Text {
  run = run_command(arguments)
  expect run.exit_code == 0
  run.stdout
}

// Whether a line of the report has these words, however they're spaced.
fn has_row(text: Str, row: Str) -> Bool {
  text.lines().any(line => line.words().list().join(" ") == row)
}

// ## The report

test "a first run converts every line at its quarter's rate" {
  with_tool(() => {
    publish("north 2026-Q1", ["B 10 USD", "A 0.025 EUR", "C 1000 JPY"])
    publish("north 2026-Q2", ["B 10 USD", "gb-aaa-26-00001 1 EUR", "GBAAA2600001 -3 EUR"])
    publish("south 2026-Q1", ["B 5 EUR"])
    expect report_for("2026-Q1 2026-Q2") == """
      Royalty reconciliation for 2026-Q1 to 2026-Q2, in EUR

                              Lines before  Lines now  Before    Now  Change
      Restated                           0          0    0.00   0.00    0.00
      Duplicated                         0          2    0.00  -2.00   -2.00
      New since the last run             0          5    0.00  28.02  +28.02
      Missing from this run              0          0    0.00   0.00    0.00
      Matched                            0          0    0.00   0.00    0.00
      Total                              0          7    0.00  26.02  +26.02

      No statement, so not compared
      south 2026-Q2

      Duplicated
      Distributor  Period   Recording     Stated before  Stated now  Before    Now  Change
      north        2026-Q2  GBAAA2600001              -      -3 EUR       -  -3.00
      north        2026-Q2  GBAAA2600001              -       1 EUR       -   1.00   -2.00

      New since the last run
      Distributor  Period   Recording  Stated before  Stated now  Before   Now  Change
      north        2026-Q1  A                      -   0.025 EUR       -  0.02   +0.02
      north        2026-Q1  B                      -      10 USD       -  9.00   +9.00
      north        2026-Q1  C                      -    1000 JPY       -  6.00   +6.00
      north        2026-Q2  B                      -      10 USD       -  8.00   +8.00
      south        2026-Q1  B                      -       5 EUR       -  5.00   +5.00

      """
  })
}

test "a label whose currency has no cents gets whole units" {
  with_tool(() => {
    edit_config(`"EUR"`, `"ISK"`)
    publish("north 2026-Q1", ["A 15 USD"])
    expect has_row(report_for("2026-Q1 2026-Q1"), "north 2026-Q1 A - 15 USD - 14 +14")
  })
}

test "a recording's code can't forge a row" {
  with_tool(() => {
    publish("north 2026-Q1", ["A\nMatched\n\u{1b}[2J 1 EUR"])
    text = report_for("2026-Q1 2026-Q1")
    expect not has_row(text, "Matched") and not text.contains("\u{1b}")
  })
}

// ## Mistakes

test "every rate that's lacking is named" {
  with_tool(() => {
    publish("north 2026-Q2", ["A 1 JPY", "B 1 USD", "C 2 JPY"])
    publish("south 2026-Q1", ["A 1 GBP"])
    expect_failure("2026-Q1 2026-Q2", 2, "no rate for GBP in 2026-Q1, JPY in 2026-Q2\n")
  })
}

test "an amount that's too large to convert is refused" {
  with_tool(() => {
    edit_config("0.9", "9000000")
    publish("north 2026-Q1", ["A 92000000000 USD"])
    expect_failure("2026-Q1 2026-Q1", 1, "north, 2026-Q1: the amount for A is too large")
  })
}

test "a range that's backward or misspelled is refused" {
  with_tool(() => {
    expect_failure("2026-Q2 2026-Q1", 2, "FIRST is after LAST")
    expect_failure("2026-Q1 2026-06", 2, "must be a quarter")
  })
}

test "a mistake in the config is refused, and named" {
  with_tool(() => {
    expect_failure("2026-Q1 2026-Q1 --config other.json", 2, "other.json")

    (from, to, message) = each(
      (`"EUR"`, `"eur"`, "three capital letters"),
      (`"EUR"`, `"USD"`, "own currency"),
      ("0.9", "0", ":3: a value must be more than 0"),
      ("0.9", "0.9000000000001", "at most 12 digits"),
      ("2026-Q2", "2026-Q5", "must be a quarter"),
      (`"south"`, `"north"`, "the same name"),
      (`"south"`, `"../south"`, "lower-case letters"),
      (`"requests": 3`, `"requests": 0`, "requests"),
      ("http://", "ftp://", "north's url"),
      (`"rates"`, `"rate"`, "rates"),
    )
    edit_config(from, to)
    expect_failure("2026-Q1 2026-Q1", 2, message)
  })
}

test "a distributor can't be listed twice under different names" {
  with_tool(() => {
    edit_config(peer_address("south"), peer_address("north"))
    expect_failure("2026-Q1 2026-Q1", 2, "the same url")
  })
}
