// These tests compare two runs of generated lines, each under any names.
import ./details { Detail }
import ./money { Amount }
import ./period { Period }
import ./report { Report }
import ./statement { Item }
import ./totals

// There are few choices for each field, so that generated lines often agree.
type Few = Int where 1 <= it <= 2
type Mills = Int where -6 <= it <= 6
data Draft { quarter: Few, recording: Few, store: Few, territory: Few, is_usd: Bool, mills: Mills }
data Run { has_store: Bool, has_territory: Bool, drafts: List<Draft> }

const periods = [Period { year: 2026, quarter: 1 }, Period { year: 2026, quarter: 2 }]

fn Run.details_of(self, store: Int, territory: Int) -> List<Detail> {
  var found = List<Detail>()
  if @has_store { found.push(Detail { name: "store", value: "{store}" }) }
  if @has_territory {
    found.push(Detail { name: "territory", value: "{territory}" })
  }

  found
}

fn Run.label(self) -> Config {
  var rates = Map<Period, Map<money.Currency, money.Rate>>()
  for period in periods { rates.get_or_insert(period, Map())["USD"] = 0.92 }
  north = config.Distributor {
    name: "north",
    url: "",
    limit: config.Limit { requests: 1, seconds: 1 },
    details: @details_of(1, 1).map(detail => detail.name).reversed(),
  }

  Config { currency: "EUR", rates, distributors: [north] }
}

fn Run.statements(self) -> List<Statement> {
  periods.map(period => Statement {
    id: StatementId { distributor: "north", period },
    items: @drafts.filter(draft => draft.quarter == period.quarter).map(draft => Item {
      recording: "{draft.recording}",
      amount: Amount.units(draft.mills * 100_000),
      currency: if draft.is_usd { "USD" } else { "EUR" },
      details: @details_of(draft.store, draft.territory),
    }),
  })
}

fn Run.stated(self, quarter: Int, recording: Int, is_usd: Bool) -> Int {
  @drafts
    .filter(draft => (draft.quarter, draft.recording, draft.is_usd) == (quarter, recording, is_usd))
    .sum(draft => draft.mills)
}

fn report_after(last: Run, next: Run) -> Report {
  var remembered = History { currency: "EUR", lines: [] }
  _ = compare(last.statements(), last.label(), edit remembered)
  entries = compare(next.statements(), next.label(), edit remembered)
  Report {
    first: periods[0],
    last: periods[1],
    currency: "EUR",
    totals: totals.add_up(entries, next.label()),
    entries,
    absent: [],
  }
}

// Returns the words of the summary's Total, and then of the statement totals' Total.
fn total_rows(outcome: Report) -> List<Text> {
  text = outcome.render()
  text.lines().filter(line => line.starts_with("Total")).map(line => line.words().list().join(" "))
}

test "details never make or hide money" (last: Run, next: Run) {
  outcome = report_after(last, next)
  plain = report_after(
    Run { ..last, has_store: false, has_territory: false },
    Run { ..next, has_store: false, has_territory: false },
  )
  expect outcome.totals == plain.totals and total_rows(outcome) == total_rows(plain)

  for quarter in 1..=2 {
    for recording in 1..=2 {
      has_changed = [false, true].any(is_usd => {
        last.stated(quarter, recording, is_usd) != next.stated(quarter, recording, is_usd)
      })

      is_flagged = outcome.entries.any(entry => {
        entry.subject.period.quarter == quarter
          and entry.subject.recording == "{recording}"
          and entry.category() is not :matched
      })

      if has_changed { expect is_flagged }
    }
  }
}

test "under any names, every line is in the report once, whatever their order" (
  last: Run,
  next: Run,
) {
  outcome = report_after(last, next)
  text = outcome.render()

  // A currency is printed once for each line, and once for each total.
  expect text.count(" USD ") + text.count(" EUR ")
    == last.drafts.size + next.drafts.size + outcome.totals.size

  backward = report_after(
    Run { ..last, drafts: last.drafts.reversed() },
    Run { ..next, drafts: next.drafts.reversed() },
  )
  expect backward.render() == text
}
