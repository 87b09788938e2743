// Tests the report's lines, categories and statement totals.
import server/scenarios { Peers }
import /src/main {
  Distributors, edit_config, has_row, publish, remember_as_older_version, report_for, rows_under,
  take_down, with_restatement, with_tool,
}

with scenarios, Peers = Distributors {}

// ## The report

test "a first run converts every line at its quarter's rate" {
  with_tool(() => {
    publish("north 2026-Q1", ["B 10 USD", "A 0.025 EUR", "C 1000 JPY"])
    publish("north 2026-Q2", ["B 10 USD", "gb-aaa-26-00001 1 EUR", "GBAAA2600001 -3 EUR"])
    publish("south 2026-Q1", ["B 5 EUR"])
    expect report_for("2026-Q1 2026-Q2") == """
      Royalty reconciliation for 2026-Q1 to 2026-Q2, in EUR

                              Lines before  Lines now  Before    Now  Change
      Restated                           0          0    0.00   0.00    0.00
      Duplicated                         0          2    0.00  -2.00   -2.00
      New since the last run             0          5    0.00  28.22  +28.22
      Missing from this run              0          0    0.00   0.00    0.00
      Matched                            0          0    0.00   0.00    0.00
      Total                              0          7    0.00  26.22  +26.22

      Statement totals
      Distributor  Period   Currency  Stated before  Stated now  Stated change  Converted  Rounding
      north        2026-Q1  EUR                   0       0.025         +0.025       0.02      0.00
      north        2026-Q1  JPY                   0        1000          +1000       6.00      0.00
      north        2026-Q1  USD                   0          10            +10       9.20      0.00
      north        2026-Q2  EUR                   0          -2             -2      -2.00      0.00
      north        2026-Q2  USD                   0          10            +10       8.00      0.00
      south        2026-Q1  EUR                   0           5             +5       5.00      0.00
      Total                                                                         26.22      0.00

      No statement, so not compared
      south 2026-Q2

      Duplicated
      Distributor  Period   Recording     Stated before  Stated now  Before    Now  Change
      north        2026-Q2  GBAAA2600001              -      -3 EUR       -  -3.00
      north        2026-Q2  GBAAA2600001              -       1 EUR       -   1.00   -2.00

      New since the last run
      Distributor  Period   Recording  Stated before  Stated now  Before   Now  Change
      north        2026-Q1  A                      -   0.025 EUR       -  0.02   +0.02
      north        2026-Q1  B                      -      10 USD       -  9.20   +9.20
      north        2026-Q1  C                      -    1000 JPY       -  6.00   +6.00
      north        2026-Q2  B                      -      10 USD       -  8.00   +8.00
      south        2026-Q1  B                      -       5 EUR       -  5.00   +5.00

      """
  })
}

test "a label whose currency has no cents gets whole units" {
  with_tool(() => {
    edit_config(`"EUR"`, `"ISK"`)
    publish("north 2026-Q1", ["A 12.5 USD"])
    expect has_row(report_for("2026-Q1 2026-Q1"), "north 2026-Q1 A - 12.5 USD - 12 +12")
  })
}

test "a recording's code can't forge a row" {
  with_tool(() => {
    publish("north 2026-Q1", ["A\nMatched\n\u{1b}[2J 1 EUR"])
    text = report_for("2026-Q1 2026-Q1")
    expect not has_row(text, "Matched") and not text.contains("\u{1b}")
  })
}

test "one very long code doesn't widen the other rows" {
  with_tool(() => {
    publish("north 2026-Q1", ["A 1 EUR", "{"x".repeat(5000)} 2 EUR", "z 3 EUR"])
    expect report_for("2026-Q1 2026-Q1").lines().count(line => line.size > 200) == 1
  })
}

test "a no-break space after a code doesn't hide a duplicate" {
  with_tool(() => {
    publish("north 2026-Q1", ["GBAAA2600001 1 EUR", "GBAAA2600001\u{a0} 1 EUR"])
    expect has_row(report_for("2026-Q1 2026-Q1"), "Duplicated 0 2 0.00 2.00 +2.00")
  })
}

test "two of a distributor's own codes aren't taken for one ISRC" {
  with_tool(() => {
    publish("north 2026-Q1", [
      "TRACK-1001-1-12 10 USD",
      "TRACK-1001-11-2 20 USD",
      "gb-aaa-26-00001 5 USD",
    ])
    expect rows_under(report_for("2026-Q1 2026-Q1"), "New since the last run") == [
      "north 2026-Q1 GBAAA2600001 - 5 USD - 4.60 +4.60",
      "north 2026-Q1 TRACK-1001-1-12 - 10 USD - 9.20 +9.20",
      "north 2026-Q1 TRACK-1001-11-2 - 20 USD - 18.40 +18.40",
    ]

    publish("north 2026-Q1", ["TRACK-1001-11-2 20 USD", "GBAAA-2600001 5 USD"])
    second = report_for("2026-Q1 2026-Q1")
    expect rows_under(second, "Matched") == [
      "north 2026-Q1 GBAAA2600001 5 USD 5 USD 4.60 4.60 0.00",
      "north 2026-Q1 TRACK-1001-11-2 20 USD 20 USD 18.40 18.40 0.00",
    ]
    expect rows_under(second, "Missing from this run")
      == ["north 2026-Q1 TRACK-1001-1-12 10 USD - 9.20 - -9.20"]
  })
}

test "an own code that's remembered without its hyphens is Missing and New, once" {
  with_tool(() => {
    remember_as_older_version([("2026-Q1", "TRACK1001112", 10)])
    publish("north 2026-Q1", ["TRACK-1001-1-12 10 USD"])
    first = report_for("2026-Q1 2026-Q1")
    expect has_row(first, "north 2026-Q1 TRACK1001112 10 USD - 9.20 - -9.20")
    expect has_row(first, "north 2026-Q1 TRACK-1001-1-12 - 10 USD - 9.20 +9.20")
    expect has_row(report_for("2026-Q1 2026-Q1"), "Matched 1 1 9.20 9.20 0.00")
  })
}

test "a second run puts each line in its category" {
  with_tool(() => {
    publish("north 2026-Q1", ["A 10 USD", "B 10 USD", "C 1 EUR", "D 2 EUR", "E 9.2 EUR"])
    _ = report_for("2026-Q1 2026-Q1")
    publish("north 2026-Q1", ["F 3 EUR", "C 1 EUR", "B 7.5 USD", "A 10 USD", "C 1 EUR", "E 10 USD"])
    publish("south 2026-Q1", [])
    expect report_for("2026-Q1 2026-Q1") == """
      Royalty reconciliation for 2026-Q1 to 2026-Q1, in EUR

                              Lines before  Lines now  Before    Now  Change
      Restated                           2          2   18.40  16.10   -2.30
      Duplicated                         1          2    1.00   2.00   +1.00
      New since the last run             0          1    0.00   3.00   +3.00
      Missing from this run              1          0    2.00   0.00   -2.00
      Matched                            1          1    9.20   9.20    0.00
      Total                              5          6   30.60  30.30   -0.30

      Statement totals
      Distributor  Period   Currency  Stated before  Stated now  Stated change  Converted  Rounding
      north        2026-Q1  EUR                12.2           5           -7.2       5.00      0.00
      north        2026-Q1  USD                  20        27.5           +7.5      25.30      0.00
      Total                                                                         30.30      0.00

      Restated
      Distributor  Period   Recording  Stated before  Stated now  Before   Now  Change
      north        2026-Q1  B                 10 USD     7.5 USD    9.20  6.90   -2.30
      north        2026-Q1  E                9.2 EUR      10 USD    9.20  9.20    0.00

      Duplicated
      Distributor  Period   Recording  Stated before  Stated now  Before   Now  Change
      north        2026-Q1  C                  1 EUR       1 EUR    1.00  1.00
      north        2026-Q1  C                      -       1 EUR       -  1.00   +1.00

      New since the last run
      Distributor  Period   Recording  Stated before  Stated now  Before   Now  Change
      north        2026-Q1  F                      -       3 EUR       -  3.00   +3.00

      Missing from this run
      Distributor  Period   Recording  Stated before  Stated now  Before  Now  Change
      north        2026-Q1  D                  2 EUR           -    2.00    -   -2.00

      Matched
      Distributor  Period   Recording  Stated before  Stated now  Before   Now  Change
      north        2026-Q1  A                 10 USD      10 USD    9.20  9.20    0.00

      """
  })
}

test "the report is the same whichever page a line is on, and whoever answers first" {
  with_tool(() => {
    lines: List<Text> = ["A 1 EUR", "B 2 USD", "A 1.001 EUR", "A 0.9 EUR", "A 1 USD"]
    for name in ["north", "south"] { publish("{name} 2026-Q1", lines) }
    Peers.delays_ms["north"] = 900
    expected = report_for("2026-Q1 2026-Q2 --data one")

    turn = each(1..5)
    for name in ["north", "south"] {
      publish("{name} 2026-Q1", lines[turn..].reversed() + lines[..turn])
    }

    Peers.delays_ms["south"] = 5000
    expect report_for("2026-Q1 2026-Q2 --data another") == expected
  })
}

// ## Statement totals

test "totals are exact and rounded once, and a currency that's gone needs no rate" {
  with_tool(() => {
    publish("north 2026-Q1", ["A 90000000000 USD", "B 90000000000 USD"])
    expect rows_under(report_for("2026-Q1 2026-Q1"), "Statement totals") == [
      "north 2026-Q1 USD 0 180000000000 +180000000000 165600000000.00 0.00",
      "Total 165600000000.00 0.00",
    ]

    edit_config(`"USD": 0.92, `, "")
    publish("north 2026-Q1", [
      "C 0.005 EUR", "D 0.005 EUR", "E 0.005 EUR", "F 0.005 EUR", "G 0.005 EUR",
    ])
    expect rows_under(report_for("2026-Q1 2026-Q1"), "Statement totals") == [
      "north 2026-Q1 EUR 0 0.025 +0.025 0.02 +0.02",
      "north 2026-Q1 USD 180000000000 0 -180000000000 0.00 0.00",
      "Total 0.02 +0.02",
    ]
  })
}

test "lines that cancel out still have a total, with their rounding" {
  with_tool(() => {
    publish("north 2026-Q1", ["A 0.008 EUR", "B -0.004 EUR", "C -0.004 EUR"])
    expect rows_under(report_for("2026-Q1 2026-Q1"), "Statement totals")
      == ["north 2026-Q1 EUR 0 0 0 0.00 -0.01", "Total 0.00 -0.01"]
  })
}

test "a statement that isn't served has no total, and with no totals there's no table" {
  with_restatement(() => {
    take_down("north 2026-Q1")
    publish("south 2026-Q1", [])
    expect not report_for("2026-Q1 2026-Q1").contains("Statement totals")
  })
}
