// There are few choices for each field, so that generated lines often share a subject.
type Few = Int where 1 <= it <= 2
type Cents = Int where -1 <= it <= 2
data Draft { distributor: Few, quarter: Few, recording: Few, store: Few? = none, cents: Cents }

fn Draft.line(self) -> Line {
  period = Period { year: 2026, quarter: @quarter }
  details: List<Detail> = if @store is some(n) {
    [Detail { name: "store", value: "s{n}" }]
  } else {
    []
  }

  subject = Subject { distributor: "d{@distributor}", period, recording: "r{@recording}", details }
  Line { subject, currency: "EUR", amount: Amount.units(@cents * 1_000_000), minor: @cents }
}

fn lines_of(amounts: [Cents]) -> List<Line> {
  amounts.map(cents => Draft { distributor: 1, quarter: 1, recording: 1, cents }.line())
}

fn outcome(fetched: List<Cents>, earlier: List<Cents>) -> Text {
  [entry] =
    match_lines(lines_of(fetched), lines_of(earlier), Scope()) else panic("there's one subject")
  "{entry.category()} {entry.change()}"
}

test outcome {
  [2], [2]       => "matched 0"
  [2], [-1]      => "restated 3"
  [2], []        => "new 2"
  [0], []        => "new 0"
  [], [2]        => "missing -2"
  [], [0]        => "missing 0"
  [], [1, 1]     => "missing -2"
  [0], [2]       => "restated -2"
  [2], [0]       => "restated 2"
  [2, 2], []     => "duplicated 4"
  [1, 2], [2, 1] => "duplicated 0"

  // A duplicate that the distributor has withdrawn changes what's owed.
  [2], [2, 2]    => "restated -2"
  [2], [1, 1]    => "matched 0"
}

// Each line is written as in "0.004 USD", and converts to nothing.
fn category_of_stated(fetched: List<Text>, earlier: List<Text>) -> Category {
  [entry] = match_lines(stated_lines(fetched), stated_lines(earlier), Scope())
    else panic("there's one subject")
  entry.category()
}

fn stated_lines(drafts: [Text]) -> List<Line> {
  drafts.map(draft => {
    (amount, some(currency)) = draft.cut(' ') else panic("{draft}")
    Line { ..lines_of([0])[0], currency, amount: Amount.read(amount) else panic("{draft}") }
  })
}

test category_of_stated {
  ["0.003 USD"], ["0.004 USD"]                            => :restated
  ["0.004 USD"], ["0.004 EUR"]                            => :restated
  ["0.004 USD"], ["0.001 USD", "0.003 USD"]               => :matched
  ["0.004 USD"], ["0.001 USD", "0.003 EUR"]               => :restated
  ["0.004 USD"], ["0.004 USD", "0.001 EUR"]               => :restated

  // A currency with no line counts as 0.
  ["0 USD"], ["0 EUR"]                                    => :matched
  ["0.004 USD"], ["0.004 USD", "0.001 EUR", "-0.001 EUR"] => :matched
}

test "matches a slow model" (
  fetched_drafts: List<Draft>,
  earlier_drafts: List<Draft>,
  by_recording_drafts: List<Draft>,
) {
  fetched = fetched_drafts.map(draft => draft.line())
  earlier = earlier_drafts.map(draft => draft.line())
  by_recording =
    Scope.of(by_recording_drafts.first_items(2).map(draft => id_of(draft.line().subject)))
  subjects = Set.of((fetched + earlier).map(line => group_of(line, by_recording))).keys().sorted()
  expected = subjects.map(subject => Entry {
    subject,
    fetched: fetched.filter(line => group_of(line, by_recording) == subject).sorted(),
    earlier: earlier.filter(line => group_of(line, by_recording) == subject).sorted(),
    is_by_recording: by_recording.has(id_of(subject)),
  })

  expect match_lines(fetched, earlier, by_recording) == expected
  expect match_lines(fetched.reversed(), earlier.reversed(), by_recording) == expected
}

// The model doesn't call `Subject.statement`, so that a slip there can't change it too.
fn id_of(subject: Subject) -> StatementId {
  StatementId { distributor: subject.distributor, period: subject.period }
}

fn group_of(line: Line, by_recording: Scope) -> Subject {
  if by_recording.has(id_of(line.subject)) {
    Subject { ..line.subject, details: [] }
  } else {
    line.subject
  }
}
