import ./statement { Scope }

type Repeats = Int where 1 <= it <= 400

data Draft {
  repeats: Repeats,
  store_repeats: Repeats?,
  amount: money.Amount,
  minor: Int,
  is_earlier: Bool,
}

fn Draft.line(self) -> Line {
  subject = matching.Subject {
    distributor: "north",
    period: Period { year: 2026, quarter: 1 },
    recording: "<{"é".repeat(@repeats)}>",
    details: if @store_repeats is some(count) {
      [Detail { name: "store", value: "<{"s".repeat(count)}>" }]
    } else {
      []
    },
  }

  Line { subject, currency: "USD", amount: @amount, minor: @minor }
}

test "every line has a row with its whole code and details, and no other line makes that long" (
  drafts: List<Draft>,
) {
  entries = matching.match_lines(
    drafts.filter(draft => not draft.is_earlier).map(draft => draft.line()),
    drafts.filter(draft => draft.is_earlier).map(draft => draft.line()),
    Scope(),
  )
  period = Period { year: 2026, quarter: 1 }
  text = Report {
    first: period,
    last: period,
    currency: "EUR",
    entries,
    totals: [],
    absent: [],
  }.render()

  for entry in entries {
    code = entry.subject.recording
    ending = listed(entry.subject.details)
    rows = text.lines().filter(row => {
      row.contains(code) and row.ends_with(ending) and row.contains("=") != ending.is_empty()
    })

    expect rows.size == max(entry.fetched.size, entry.earlier.size)

    // That leaves room for the widest amounts.
    for row in rows { expect row.size <= code.size + ending.size + 250 }
  }
}
