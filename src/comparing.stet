// Compares the statements that were fetched with what's remembered of them.
import ./config { Config }
import ./fetching { Statement }
import ./history { History, Scope }
import ./matching { Entry, Line }
import ./period { Period }
import ./valuing

// Returns the report's entries, and remembers the statements that were served as they are now.
pub fn compare(statements: [Statement], label: Config, edit remembered: History) -> List<Entry> {
  spec before = (old remembered).lines

  claim if valuing.value_statements(statements, label) returns fetched {
    // Every fetched line is compared, and only with what's remembered of the served statements.
    succeeds
      and result
        == matching.match_lines(fetched, before.filter(line => is_served(line, statements)))
      and remembered.lines == before.filter(line => not is_served(line, statements)) + fetched
  }

  // The next run will find exactly this run's lines for those statements, so nothing piles up.
  claim if valuing.value_statements(statements, label) returns fetched {
    remembered.lines.filter(line => is_served(line, statements)) == fetched
  }

  claim if succeeds { valuing.value_statements(statements, label) succeeds }
  claim if fails { remembered == old remembered }

  fetched = valuing.value_statements(statements, label)
  prove every line in fetched { is_served(line, statements) }
  earlier = remembered.replace(served(statements), fetched)
  prove earlier == before.filter(line => is_served(line, statements))
  prove remembered.lines == before.filter(line => not is_served(line, statements)) + fetched
  prove fetched.filter(line => is_served(line, statements)) == fetched
  prove before
      .filter(line => not is_served(line, statements))
      .filter(line => is_served(line, statements)).size
    == 0
  matching.match_lines(fetched, earlier)
}

// Whether the line's distributor served a statement for its quarter, even an empty one.
spec fn is_served(line: Line, statements: [Statement]) -> Bool {
  any statement in statements {
    statement.items is not none
      and statement.distributor == line.subject.distributor
      and statement.period == line.subject.period
  }
}

fn served(statements: [Statement]) -> Scope {
  claim every line: Line {
    result.has((line.subject.distributor, line.subject.period)) == is_served(line, statements)
  }

  var scope = Scope()
  for statement in statements {
    if statement.items is not none { scope.add((statement.distributor, statement.period)) }
  }

  scope
}

// Names the statements that weren't served, in order.
pub fn absent(statements: [Statement]) -> List<(Text, Period)> {
  statements
    .filter_map(statement => if statement.items is none {
      (statement.distributor, statement.period)
    } else {
      none
    })
    .sorted()
}
