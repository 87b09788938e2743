import ./matching
import ./period { Period }
import ./statement { StatementId }

// Each line is written as its distributor, its quarter and its cents, as in "north 1 50".
fn lines_of(drafts: [Str]) -> List<Line> {
  drafts.map(draft => {
    [distributor, quarter, cents] = draft.split(' ').list() else panic("{draft}")
    period = Period.read("2026-Q{quarter}") else panic("{draft}")
    Line {
      subject: matching.Subject { distributor, period, recording: "A" },
      currency: "EUR",
      amount: 1,
      minor: cents.to_int() else panic("{draft}"),
    }
  })
}

test "replacing a statement hands back all of its lines, and touches no other's" {
  var remembered = History {
    currency: "EUR",
    lines: lines_of(["north 1 5", "south 1 5", "north 2 5", "north 1 5", "south 1 5"]),
  }

  scope =
    Scope.of([StatementId { distributor: "north", period: Period { year: 2026, quarter: 1 } }])
  fetched = lines_of(["north 1 7", "north 1 7"])
  expect remembered.replace(scope, fetched) == lines_of(["north 1 5", "north 1 5"])
  expect remembered.lines == lines_of(["south 1 5", "north 2 5", "south 1 5"]) + fetched
}

test "a history reads back exactly as it was saved" (saved: History) {
  expect json.decode_saved<History>(json.encode(saved)) == saved
}
