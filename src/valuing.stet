// Turns the statements' items into lines in the label's currency.
import messages
import ./config { Config }
import ./details
import ./matching { Line, Subject, statement_of }
import ./money
import ./period { Period }
import ./spelling { canonical_recording }
import ./statement { Item, Statement, StatementId }

pub type ValuingFailure = no_rates(List<(Period, Text)>) | too_large(Subject)

pub ValuingFailure is Shown {
  fn text(self) -> Text {
    match self {
      :no_rates(needed) => {
        names = needed.map(((period, currency)) => "{currency} in {period}")
        "the config has no rate for {names.join(", ")}"
      }
      :too_large(subject) => {
        "{subject.distributor}, {subject.period}: the amount for {subject.recording} is too large"
      }
    }
  }
}

// Returns a line for each item of each statement.
pub fn value_statements(statements: [Statement], label: Config) -> List<Line> {
  // Each item becomes its own line, in order.
  claim if succeeds { are_lines_for(result, all_items(statements), label) }

  // The statements are only refused for an item that has no rate, or is too large to convert.
  claim if fails {
    any stated in all_items(statements) { value_of(stated, label) is none }
  }

  // Fetching again can be slow, so every rate that's lacking is named at once.
  var lines = List<Line>(), needed = Set<(Period, Text)>()
  for at, statement in statements {
    invariant if needed.is_empty() {
      are_lines_for(lines, all_items(statements[..at]), label)
    } else {
      any stated in all_items(statements) { value_of(stated, label) is none }
    }

    for done, item in statement.items else continue {
      invariant if needed.is_empty() {
        are_lines_for(lines, all_items(statements[..at]) + items_of(statement)[..done], label)
      } else {
        any stated in all_items(statements) { value_of(stated, label) is none }
      }

      prove all_items(statements).has(items_of(statement)[done])
      if label.rate(statement.id.period, item.currency) is some(rate) {
        lines.push(value_item(statement.id, item, rate, label.currency))
      } else {
        needed.add((statement.id.period, item.currency))
      }
    }
  }

  if not needed.is_empty() { fail ValuingFailure.no_rates(needed.keys().sorted()) }
  lines
}

// An item, and the statement that it was in.
pub spec data StatedItem { statement: StatementId, item: Item }

pub spec fn all_items(statements: [Statement]) -> [StatedItem] {
  statements.flat_map(statement => items_of(statement))
}

spec fn items_of(statement: Statement) -> [StatedItem] {
  items = statement.items else return []
  items.map(item => StatedItem { statement: statement.id, item })
}

pub spec fn are_lines_for(lines: [Line], items: [StatedItem], label: Config) -> Bool {
  lines.size == items.size and every i in 0..lines.size { is_line_for(lines[i], items[i], label) }
}

spec fn is_line_for(line: Line, stated: StatedItem, label: Config) -> Bool {
  statement_of(line.subject) == stated.statement
    and canonical_recording(stated.item.recording) returns _
    and line.subject.recording == canonical_recording(stated.item.recording)
    and details.trimmed(stated.item.details) returns _
    and line.subject.details == details.trimmed(stated.item.details)
    and line.amount == stated.item.amount
    and line.currency == stated.item.currency
    and value_of(stated, label) == line.minor
}

// This reads the config for itself, so that a slip in `Config.rate` can't change the claims too.
spec fn value_of(stated: StatedItem, label: Config) -> Int? {
  rate: money.Rate = if stated.item.currency == label.currency {
    1
  } else {
    try (try label.rates.get(stated.statement.period)).get(stated.item.currency)
  }

  money.convert(stated.item.amount, rate, messages.decimal_places(label.currency))
}

fn value_item(statement: StatementId, item: Item, rate: money.Rate, into: money.Currency) -> Line {
  subject = Subject {
    distributor: statement.distributor,
    period: statement.period,
    recording: canonical_recording(item.recording),
    details: details.trimmed(item.details),
  }

  minor = money.convert(item.amount, rate, messages.decimal_places(into))
    else fail ValuingFailure.too_large(subject)
  Line { subject, currency: item.currency, amount: item.amount, minor }
}

// However the statements and their items are ordered, they give the same lines.
pub proof fn order_of_items_is_ignored(one: [Statement], another: [Statement], label: Config) {
  require is_permutation(all_items(one), all_items(another))

  claim if value_statements(one, label) returns lines {
    if value_statements(another, label) returns others { is_permutation(lines, others) }
  } by {
    if value_statements(one, label) returns lines {
      if value_statements(another, label) returns others {
        same_items_give_same_lines(lines, all_items(one), others, all_items(another), label)
      }
    }
  }
}

proof fn same_items_give_same_lines(
  lines: [Line],
  items: [StatedItem],
  others: [Line],
  other_items: [StatedItem],
  label: Config,
) {
  require are_lines_for(lines, items, label), are_lines_for(others, other_items, label)
  require is_permutation(items, other_items)

  claim is_permutation(lines, others)

  // Each line appears as often as there are items that give it.
  prove every line: Line {
    lines.count_of(line) == items.count(item => is_line_for(line, item, label))
  } by {
    count_lines(lines, items, line, label)
  }

  // So does each of the others.
  prove every line: Line {
    others.count_of(line) == other_items.count(item => is_line_for(line, item, label))
  } by {
    count_lines(others, other_items, line, label)
  }

  // The order of the items makes no difference to that number.
  prove every line: Line { lines.count_of(line) == others.count_of(line) } by {
    permutation_filter(items, other_items, item => is_line_for(line, item, label))
  }
}

proof fn count_lines(lines: [Line], items: [StatedItem], line: Line, label: Config) {
  require are_lines_for(lines, items, label)

  claim lines.count_of(line) == items.count(item => is_line_for(line, item, label))

  if lines.size > 0 {
    count_lines(lines[..lines.size - 1], items[..items.size - 1], line, label)
  }
}
