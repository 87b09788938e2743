// Tests matching by details, and what happens when their names change.
import server/scenarios { Peers, read_file, write_file }
import /src/main {
  Distributors, edit_config, expect_failure, has_row, publish, remember_as_older_version,
  report_for, rows_under, take_down, with_tool,
}

with scenarios, Peers = Distributors {}

// ## Details

// North's details are these names.
fn with_details(names: Str = `["store", "territory"]`, scene: fn()) {
  with_tool(() => {
    edit_config(`"name": "north"`, `"name": "north", "details": ` + names)
    scene()
  })
}

test "lines are matched by their details, in whichever order the config names them" {
  with_details(each(`["store", "territory"]`, `["territory", "store"]`), () => {
    publish("south 2026-Q1", [])
    publish("north 2026-Q1", [
      "GBAAA2600001 10.00 USD|Spotify|GB",
      "GBAAA2600001 20.00 USD|Spotify|US",
      "GBAAA2600001 5.00 USD|Apple|GB",
    ])
    expect rows_under(report_for("2026-Q1 2026-Q1"), "New since the last run") == [
      "north 2026-Q1 GBAAA2600001 - 5 USD - 4.60 +4.60 store=Apple, territory=GB",
      "north 2026-Q1 GBAAA2600001 - 10 USD - 9.20 +9.20 store=Spotify, territory=GB",
      "north 2026-Q1 GBAAA2600001 - 20 USD - 18.40 +18.40 store=Spotify, territory=US",
    ]

    publish("north 2026-Q1", [
      "GBAAA2600001 1.00 USD|Deezer|FR",
      "GBAAA2600001 10.00 USD|Spotify|GB",
      "GBAAA2600001 25.00 USD|Spotify|US",
      "GBAAA2600001 1.00 USD| Deezer |FR",
    ])
    expect report_for("2026-Q1 2026-Q1") == """
      Royalty reconciliation for 2026-Q1 to 2026-Q1, in EUR

                              Lines before  Lines now  Before    Now  Change
      Restated                           1          1   18.40  23.00   +4.60
      Duplicated                         0          2    0.00   1.84   +1.84
      New since the last run             0          0    0.00   0.00    0.00
      Missing from this run              1          0    4.60   0.00   -4.60
      Matched                            1          1    9.20   9.20    0.00
      Total                              3          4   32.20  34.04   +1.84

      Statement totals
      Distributor  Period   Currency  Stated before  Stated now  Stated change  Converted  Rounding
      north        2026-Q1  USD                  35          37             +2      34.04      0.00
      Total                                                                         34.04      0.00

      Restated
      Distributor  Period   Recording     Stated before  Stated now  Before    Now  Change
      north        2026-Q1  GBAAA2600001         20 USD      25 USD   18.40  23.00   +4.60  store=Spotify, territory=US

      Duplicated
      Distributor  Period   Recording     Stated before  Stated now  Before   Now  Change
      north        2026-Q1  GBAAA2600001              -       1 USD       -  0.92          store=Deezer, territory=FR
      north        2026-Q1  GBAAA2600001              -       1 USD       -  0.92   +1.84  store=Deezer, territory=FR

      Missing from this run
      Distributor  Period   Recording     Stated before  Stated now  Before  Now  Change
      north        2026-Q1  GBAAA2600001          5 USD           -    4.60    -   -4.60  store=Apple, territory=GB

      Matched
      Distributor  Period   Recording     Stated before  Stated now  Before   Now  Change
      north        2026-Q1  GBAAA2600001         10 USD      10 USD    9.20  9.20    0.00  store=Spotify, territory=GB

      """
  })
}

test "a thousand lines of under a cent are totaled and restated, and one bad store spoils the run" {
  with_details(scene: () => {
    Peers.page_size = 1000
    stores = List.filled_by(1000, at => "s{(at + 1).zero_pad(4)}")
    publish("north 2026-Q1", stores.map(store => "A 0.004 USD|{store}"))
    first = report_for("2026-Q1 2026-Q1")
    expect rows_under(first, "New since the last run")
      == stores.map(store => "north 2026-Q1 A - 0.004 USD - 0.00 0.00 store={store}, territory=")
    expect has_row(first, "north 2026-Q1 USD 0 4 +4 3.68 +3.68")

    publish("north 2026-Q1", stores.map(store => "A 0.003 USD|{store}"))
    second = report_for("2026-Q1 2026-Q1")
    expect rows_under(second, "Restated") == stores.map(store => {
      "north 2026-Q1 A 0.004 USD 0.003 USD 0.00 0.00 0.00 store={store}, territory="
    })

    expect has_row(second, "north 2026-Q1 USD 4 3 -1 2.76 +2.76")

    saved = read_file("reconcile-data/last-run.json")
    publish("north 2026-Q1", ["A 0.003 USD|s0001", "A 0.003 USD|7"])
    expect_failure("2026-Q1 2026-Q1", 1, "page 1: the page can't be read: lines[1]: \"store\"")
    expect read_file("reconcile-data/last-run.json") == saved
  })
}

test "values only agree if they're the same but for what can't be seen around them" {
  with_details(scene: () => {
    (one, another, duplicates) = each(
      ("Spotify|GB", "\u{feff}Spotify\u{a0}|\tGB\u{200e}", 2),
      ("Spotify", "Spotify| ", 2),
      ("Spotify|GB", "spotify|GB", 0),
      ("Apple Music|GB", "Apple  Music|GB", 0),
      ("gb-aaa-26-00001", "GBAAA2600001", 0),
      ("GB|", "|GB", 0),
      ("a, territory=b|c", "a|b, territory=c", 0),
    )
    publish("north 2026-Q1", ["A 1 EUR|{one}", "A 1 EUR|{another}"])
    expect rows_under(report_for("2026-Q1 2026-Q1"), "Duplicated").size == duplicates
  })
}

test "a field that's not among a distributor's own details is ignored" {
  with_details(`["store"]`, () => {
    for name in ["north", "south"] {
      publish("{name} 2026-Q1", ["A 1 EUR|Apple|GB", "A 2 EUR|Apple|7"])
    }

    expect rows_under(report_for("2026-Q1 2026-Q1"), "Duplicated") == [
      "north 2026-Q1 A - 1 EUR - 1.00 store=Apple",
      "north 2026-Q1 A - 2 EUR - 2.00 +3.00 store=Apple",
      "south 2026-Q1 A - 1 EUR - 1.00",
      "south 2026-Q1 A - 2 EUR - 2.00 +3.00",
    ]
  })
}

test "a code of over 60 bytes goes at the end of its row, before the details" {
  with_details(`["store"]`, () => {
    (short, long) = ("a".repeat(60), "b".repeat(61))
    publish("north 2026-Q1", ["{short} 10 USD|Apple", "{long} 5 USD|Apple"])
    text = report_for("2026-Q1 2026-Q1")
    expect rows_under(text, "New since the last run") == [
      "north 2026-Q1 {short} - 10 USD - 9.20 +9.20 store=Apple",
      "north 2026-Q1 (see right) - 5 USD - 4.60 +4.60 {long} store=Apple",
    ]
    expect text.contains(" +9.20  store=Apple\n")
    expect text.ends_with(" +4.60  {long}  store=Apple\n")
  })
}

test "a detail can't forge a row" {
  with_details(scene: () => {
    publish("north 2026-Q1", ["A 1 EUR|x\nMatched\n\u{1b}[2J"])
    text = report_for("2026-Q1 2026-Q1")
    expect not has_row(text, "Matched") and not text.contains("\u{1b}")
  })
}

// ## When the details' names change

fn expect_compared_by_recording(text: Str, period: Str) {
  expect rows_under(text, "Restated") == [
    "north {period} GBAAA2600002 5 USD - 4.60 -",
    "north {period} GBAAA2600002 5 USD - 4.60 -",
    "north {period} GBAAA2600002 - 6 USD - 5.52 store=Apple, territory=GB",
    "north {period} GBAAA2600002 - 5 USD - 4.60 +0.92 store=Spotify, territory=GB",
  ]
  expect rows_under(text, "Matched").last_items(4) == [
    "north {period} GBAAA2600001 10 USD - 9.20 -",
    "north {period} GBAAA2600001 20 USD - 18.40 -",
    "north {period} GBAAA2600001 - 20 USD - 18.40 store=Apple, territory=GB",
    "north {period} GBAAA2600001 - 10 USD - 9.20 0.00 store=Spotify, territory=GB",
  ]
}

test "a statement that was remembered without details is compared by recording, once" {
  with_details(scene: () => {
    edit_config(`"USD": 0.8`, `"USD": 0.92`)  // Both quarters then have the same rows.
    periods: List<Str> = ["2026-Q1", "2026-Q2"]
    remember_as_older_version(periods.flat_map(period => [
      (period, "GBAAA2600001", 10),
      (period, "GBAAA2600001", 20),
      (period, "GBAAA2600002", 5),
      (period, "GBAAA2600002", 5),
    ]))
    for period in periods {
      publish("north {period}", [
        "GBAAA2600001 10.00 USD|Spotify|GB",
        "GBAAA2600001 20.00 USD|Apple|GB",
        "GBAAA2600002 5.00 USD|Spotify|GB",
        "GBAAA2600002 6.00 USD|Apple|GB",
      ])
    }

    first = report_for("2026-Q1 2026-Q1")
    expect has_row(first, "Matched 2 2 27.60 27.60 0.00")
    expect has_row(first, "Restated 2 2 9.20 10.12 +0.92")
    expect_compared_by_recording(first, "2026-Q1")

    edit_config(`["store", "territory"]`, `["territory", "store"]`)
    second = report_for("2026-Q1 2026-Q2")
    expect rows_under(second, "Matched").filter(row => row.contains("2026-Q1")) == [
      "north 2026-Q1 GBAAA2600001 20 USD 20 USD 18.40 18.40 0.00 store=Apple, territory=GB",
      "north 2026-Q1 GBAAA2600001 10 USD 10 USD 9.20 9.20 0.00 store=Spotify, territory=GB",
      "north 2026-Q1 GBAAA2600002 6 USD 6 USD 5.52 5.52 0.00 store=Apple, territory=GB",
      "north 2026-Q1 GBAAA2600002 5 USD 5 USD 4.60 4.60 0.00 store=Spotify, territory=GB",
    ]
    expect_compared_by_recording(second, "2026-Q2")
  })
}

test "an older version's last run opens once there are details" {
  with_details(`["territory", "store"]`, () => {
    remember_as_older_version([("2026-Q1", "GBAAA2600001", 0.004)])
    write_file("reconcile-data/reports", "not a folder\n")
    expect_failure("2026-Q1 2026-Q1", 3, "reports")
  })
}

test "when a statement is compared by recording, all of a recording's lines go in one category" {
  with_details(`["store"]`, () => {
    publish("north 2026-Q1", ["A 1 EUR|x", "B 1 EUR|y", "B 2 EUR|x", "D 0.004 EUR|x"])
    _ = report_for("2026-Q1 2026-Q1")

    // A statement that isn't served keeps its old names.
    edit_config(`["store"]`, `["territory"]`)
    take_down("north 2026-Q1")
    _ = report_for("2026-Q1 2026-Q1")

    publish("north 2026-Q1", [
      "A 1 EUR|x|GB", "A 1 EUR|y|GB", "A -1 EUR|x|US",
      "C 1 EUR|x|US", "C 2 EUR|x|GB",
      "D 0.003 EUR|x|x",
    ])
    text = report_for("2026-Q1 2026-Q1")
    expect rows_under(text, "Duplicated") == [
      "north 2026-Q1 A 1 EUR - 1.00 - store=x",
      "north 2026-Q1 A - 1 EUR - 1.00 territory=GB",
      "north 2026-Q1 A - 1 EUR - 1.00 territory=GB",
      "north 2026-Q1 A - -1 EUR - -1.00 0.00 territory=US",
    ]
    expect rows_under(text, "Missing from this run")
      == ["north 2026-Q1 B 2 EUR - 2.00 - store=x", "north 2026-Q1 B 1 EUR - 1.00 - -3.00 store=y"]
    expect rows_under(text, "New since the last run") == [
      "north 2026-Q1 C - 2 EUR - 2.00 territory=GB",
      "north 2026-Q1 C - 1 EUR - 1.00 +3.00 territory=US",
    ]
    expect rows_under(text, "Restated") == [
      "north 2026-Q1 D 0.004 EUR - 0.00 - store=x",
      "north 2026-Q1 D - 0.003 EUR - 0.00 0.00 territory=x",
    ]
  })
}

test "taking the details away is a change of names, and an empty list is the same as none" {
  with_details(scene: () => {
    publish("north 2026-Q1", ["A 1 EUR|x|GB"])
    _ = report_for("2026-Q1 2026-Q1")
    edit_config(`["store", "territory"]`, `[]`)
    expect rows_under(report_for("2026-Q1 2026-Q1"), "Matched") == [
      "north 2026-Q1 A 1 EUR - 1.00 - store=x, territory=GB",
      "north 2026-Q1 A - 1 EUR - 1.00 0.00",
    ]

    edit_config(`, "details": []`, "")
    expect rows_under(report_for("2026-Q1 2026-Q1"), "Matched")
      == ["north 2026-Q1 A 1 EUR 1 EUR 1.00 1.00 0.00"]
  })
}
