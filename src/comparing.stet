// Compares the statements that were fetched with what's remembered of them.
import ./config { Config }
import ./history { History }
import ./matching { Entry, Line, statement_of }
import ./statement { Scope, Statement, StatementId }
import ./valuing

// Returns the report's entries, and remembers the statements that were served as they are now.
pub fn compare(statements: [Statement], label: Config, edit remembered: History) -> List<Entry> {
  spec before = (old remembered).lines
  spec compared = before.filter(line => is_served(line, statements))

  claim if valuing.value_statements(statements, label) returns fetched {
    // Every fetched line is compared, and only with what's remembered of the served statements.
    succeeds
      and result == matching.match_lines(fetched, compared, compared_by_recording(compared, label))
      and remembered.lines == before.filter(line => not is_served(line, statements)) + fetched
  }

  // The next run will find exactly this run's lines for those statements, so nothing piles up.
  claim if valuing.value_statements(statements, label) returns fetched {
    remembered.lines.filter(line => is_served(line, statements)) == fetched
  }

  claim if succeeds { valuing.value_statements(statements, label) succeeds }
  claim if fails { remembered == old remembered }

  fetched = valuing.value_statements(statements, label)
  prove every line in fetched { is_served(line, statements) }
  earlier = remembered.replace(served(statements), fetched)
  prove earlier == before.filter(line => is_served(line, statements))
  prove remembered.lines == before.filter(line => not is_served(line, statements)) + fetched
  prove fetched.filter(line => is_served(line, statements)) == fetched
  prove before
      .filter(line => not is_served(line, statements))
      .filter(line => is_served(line, statements)).size
    == 0
  matching.match_lines(fetched, earlier, compared_by_recording(earlier, label))
}

// Returns the statements whose lines were remembered with other details than the config now names.
// Those lines can't be matched one by one.
fn compared_by_recording(earlier: [Line], label: Config) -> Scope {
  claim every id: StatementId {
    result.has(id) == any line in earlier {
      statement_of(line.subject) == id and has_other_names(line, label)
    }
  }

  var scope = Scope()
  for line in earlier {
    if has_other_names(line, label) { scope.add(line.subject.statement()) }
  }

  scope
}

fn has_other_names(line: Line, label: Config) -> Bool {
  label.distributors.any(distributor => {
    distributor.name == line.subject.distributor
      and line.subject.details.map(detail => detail.name) != distributor.detail_names()
  })
}

// Whether the line's distributor served a statement for its quarter, even an empty one.
spec fn is_served(line: Line, statements: [Statement]) -> Bool {
  any statement in statements {
    statement.items is not none and statement.id == statement_of(line.subject)
  }
}

fn served(statements: [Statement]) -> Scope {
  claim every line: Line {
    result.has(statement_of(line.subject)) == is_served(line, statements)
  }

  var scope = Scope()
  for statement in statements {
    if statement.items is not none { scope.add(statement.id) }
  }

  scope
}

// A statement that wasn't served, with the number of its remembered lines and their converted sum.
pub data Absent { id: StatementId, lines: Size = 0, minor: i128 = 0 }

// Returns the statements that weren't served, in order.
pub fn absent(statements: [Statement], remembered: History) -> List<Absent> {
  var found = Map<StatementId, Absent>()
  for Statement { id, items } in statements {
    if items is none { found[id] = Absent { id } }
  }

  for line in remembered.lines {
    edit statement = found.get(line.subject.statement()) else continue
    statement.lines += 1
    statement.minor += line.minor
  }

  found.values().sorted_by(statement => statement.id)
}
