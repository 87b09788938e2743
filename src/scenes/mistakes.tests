// Tests the help, and the mistakes in the arguments, the config and the amounts that are refused.
import server/scenarios { Peers, peer_address, write_file }
import /src/main {
  Distributors, edit_config, expect_failure, north_limit, publish, report_for, with_tool,
}

with scenarios, Peers = Distributors {}

test "every rate that's lacking is named" {
  with_tool(() => {
    publish("north 2026-Q2", ["A 1 JPY", "B 1 USD", "C 2 JPY"])
    publish("south 2026-Q1", ["A 1 GBP"])
    expect_failure("2026-Q1 2026-Q2", 2, "no rate for GBP in 2026-Q1, JPY in 2026-Q2\n")
  })
}

test "an amount that's too large to convert is refused" {
  with_tool(() => {
    edit_config("0.92", "9000000")
    publish("north 2026-Q1", ["A 92000000000 USD"])
    expect_failure("2026-Q1 2026-Q1", 1, "north, 2026-Q1: the amount for A is too large")
  })
}

test "a range that's backward or misspelled is refused" {
  with_tool(() => {
    expect_failure("2026-Q2 2026-Q1", 2, "FIRST is after LAST")
    expect_failure("2026-Q1 2026-06", 2, "must be a quarter")
  })
}

test "the help gives the usage and every option" {
  with_tool(() => {
    expect report_for("--help") == """
      usage: reconcile [options] FIRST LAST
      Reconciles royalty statements for the quarters from FIRST to LAST, such as 2026-Q1 2026-Q4.
        --config PATH  the currency, rates and distributors (default: reconcile.json)
        --data FOLDER  the folder for the last run and the reports (default: reconcile-data)
        --trial        print the report, but keep no copy and don't remember this run
        -h, --help

      """
  })
}

test "a mistake in the config is refused, and named" {
  with_tool(() => {
    expect_failure("2026-Q1 2026-Q1 --config other.json", 2, "other.json")

    (from, to, message) = each(
      (`"EUR"`, `"eur"`, "three capital letters"),
      (`"EUR"`, `"USD"`, "own currency"),
      ("0.92", "0", ":3: a value must be more than 0"),
      ("0.92", "0.9200000000001", "at most 12 digits"),
      ("2026-Q2", "2026-Q5", "must be a quarter"),
      (`"south"`, `"north"`, "the same name"),
      (`"south"`, `"../south"`, "lower-case letters"),
      (`"requests": 3`, `"requests": 0`, "requests"),
      ("http://", "ftp://", "north's url"),
      (`"rates"`, `"rate"`, "rates"),
    )
    edit_config(from, to)
    expect_failure("2026-Q1 2026-Q1", 2, message)
  })
}

test "a config with no distributors is refused" {
  with_tool(() => {
    write_file(
      "reconcile.json",
      `{"currency": "EUR", "rates": {"2026-Q1": {"USD": 0.92}}, "distributors": []}`,
    )
    expect_failure("2026-Q1 2026-Q1", 2, "there are no distributors")
  })
}

test "a window may be 365 days, and no longer" {
  with_tool(() => {
    // If the config is accepted, the run stops at this file, and calls nobody.
    write_file("reconcile-data/usage-north.json", "\{")
    (seconds, exit_code, message) =
      each((31_536_000, 3, "usage-north.json is damaged"), (31_536_001, 2, "seconds"))
    edit_config(north_limit, "\"requests\": 5, \"seconds\": {seconds}")
    expect_failure("2026-Q1 2026-Q1", exit_code, message)
  })
}

test "details that aren't distinct names of other fields are refused" {
  with_tool(() => {
    names = each(
      `["store", "territory", "store"]`,
      `["store", "amount"]`,
      `["recording"]`,
      `["currency"]`,
      `["store", " "]`,
      `[""]`,
      `["\u00a0\u00ad"]`,
      `["store", 7]`,
      `[null]`,
      `"store"`,
      `{"store": "a"}`,
      `null`,
    )
    edit_config(`"name": "north"`, `"name": "north", "details": ` + names)
    expect_failure("2026-Q1 2026-Q1", 2, "details")
  })
}

test "a distributor can't be listed twice under different names" {
  with_tool(() => {
    edit_config(peer_address("south"), peer_address("north"))
    expect_failure("2026-Q1 2026-Q1", 2, "the same url")
  })
}

test "a distributor can't be listed twice by putting a slash after its url" {
  with_tool(() => {
    edit_config(peer_address("south"), "{peer_address("north")}/")
    expect_failure("2026-Q1 2026-Q1", 2, "the same url")
  })
}

type Address = usual | other_host | other_port | other_path | other_case_of_path | other_query
data Spelling { https: Bool, capitals: Bool, dot: Bool, port: Bool, escape: Bool, end: UrlEnd }
type UrlEnd = plain | slash | two_slashes | question_mark

fn Spelling.of(self, address: Address) -> Text {
  scheme = if @https { "https" } else { "http" }
  host = if address is :other_host { "b.example" } else { "a.example" }
  origin = "{scheme}://{host}{if @dot { "." } else { "" }}"
  usual_port = if not @port { "" } else if @https { ":443" } else { ":80" }
  port = if address is :other_port { ":8080" } else { usual_port }
  path = match address {
    :other_path => "/api/2"
    :other_case_of_path => "/apI"
    else => "/api"
  }

  slashes = match @end {
    :slash => "/"
    :two_slashes => "//"
    :plain | :question_mark => ""
  }

  query = if address is :other_query { "?id=2" } else if @end is :question_mark { "?" } else { "" }
  start = "{if @capitals { origin.upper_ascii() } else { origin }}{port}"
  "{start}{if @escape { path.replace("a", "%61") } else { path }}{slashes}{query}"
}

test "two urls are refused exactly when they're one address, however they're spelled" (
  one: Spelling,
  another: Spelling,
  address: Address,
) {
  with_tool(() => {
    edit_config(peer_address("north"), one.of(:usual))
    edit_config(peer_address("south"), another.of(address))

    // If the config is accepted, the run stops at this file, and calls nobody.
    write_file("reconcile-data/last-run.json", "[")
    if address is :usual {
      expect_failure("2026-Q1 2026-Q1", 2, "the same url")
    } else {
      expect_failure("2026-Q1 2026-Q1", 3, "last-run.json is damaged")
    }
  })
}
