// Turns the statements' items into lines in the label's currency.
import messages
import ./config { Config }
import ./fetching { Item, Statement }
import ./matching { Line, Subject }
import ./money
import ./period { Period }

pub type ValuingFailure = no_rates(List<(Period, Text)>) | too_large(Subject)

pub ValuingFailure is Shown {
  fn text(self) -> Text {
    match self {
      :no_rates(needed) => {
        names = needed.map(((period, currency)) => "{currency} in {period}")
        "the config has no rate for {names.join(", ")}"
      }
      :too_large(subject) => {
        "{subject.distributor}, {subject.period}: the amount for {subject.recording} is too large"
      }
    }
  }
}

// Returns a line for each item of each statement.
pub fn value_statements(statements: [Statement], label: Config) -> List<Line> {
  claim if succeeds {
    result.size == statements.sum(statement => item_count(statement))
  }

  // Fetching again can be slow, so every rate that's lacking is named at once.
  var lines = List<Line>(), needed = Set<(Period, Text)>()
  for at, statement in statements {
    invariant if needed.is_empty() { lines.size == statements[..at].sum(each => item_count(each)) }

    for done, item in statement.items else continue {
      invariant if needed.is_empty() {
        lines.size == statements[..at].sum(each => item_count(each)) + done
      }

      if label.rate(statement.period, item.currency) is some(rate) {
        lines.push(value_item(statement, item, rate, label.currency))
      } else {
        needed.add((statement.period, item.currency))
      }
    }
  }

  if not needed.is_empty() { fail ValuingFailure.no_rates(needed.keys().sorted()) }
  lines
}

spec fn item_count(statement: Statement) -> Int {
  if statement.items is some(items) { items.size } else { 0 }
}

fn value_item(statement: Statement, item: Item, rate: money.Rate, into: money.Currency) -> Line {
  recording = canonical_recording(item.recording)
  subject = Subject { distributor: statement.distributor, period: statement.period, recording }
  minor = money.convert(item.amount, rate, messages.decimal_places(into))
    else fail ValuingFailure.too_large(subject)
  Line { subject, currency: item.currency, amount: item.amount, minor }
}

// An ISRC is the same with or without its hyphens, and in either case. Any other code is the
// distributor's own, so it's only trimmed.
fn canonical_recording(code: Str) -> Text {
  compact = code.trim().replace("-", "").upper_ascii()
  if is_isrc(compact.bytes) { compact } else { code.trim() }
}

fn is_isrc(code: [u8]) -> Bool {
  code.size == 12
    and code[..2].all(byte => byte.is_letter())
    and code[2..5].all(byte => byte.is_letter() or byte.is_digit())
    and code[5..].all(byte => byte.is_digit())
}
