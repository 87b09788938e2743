const first_quarter = Period { year: 2026, quarter: 1 }
const second_quarter = Period { year: 2026, quarter: 2 }

fn label_in(currency: money.Currency) -> Config {
  var rates = Map<Period, Map<money.Currency, money.Rate>>()
  rates.get_or_insert(first_quarter, Map())["USD"] = 0.9
  rates.get_or_insert(second_quarter, Map())["USD"] = 0.8
  limit = config.Limit { requests: 1, seconds: 1 }
  Config { currency, rates, distributors: [config.Distributor { name: "north", url: "", limit }] }
}

fn statement_from(distributor: Str, period: Period, items: List<Item>?) -> Statement {
  Statement { id: StatementId { distributor, period }, items }
}

test "equal items stay apart, and each takes its own statement's name and rate" {
  item = Item { recording: "A", amount: 1.25, currency: "USD" }
  statements = [
    statement_from("south", second_quarter, [item, item]),
    statement_from("south", first_quarter, none),
    statement_from("north", second_quarter, []),
    statement_from("north", first_quarter, [item]),
  ]

  (currency, first, second) = each(("EUR", 112, 100), ("JPY", 1, 1), ("KWD", 1125, 1000))
  lines = value_statements(statements, label_in(currency))
  expect lines.map(line => "{line.subject.distributor} {line.subject.period} {line.minor}")
    == ["south 2026-Q2 {second}", "south 2026-Q2 {second}", "north 2026-Q1 {first}"]
}
