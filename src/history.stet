// Remembers each statement's lines as they were when it was last reported.
import io
import json { Json }
import ./matching { Line, statement_of }
import ./money { Currency }
import ./spelling
import ./statement { Scope }

pub data History { currency: Currency, lines: List<Line> }
pub History is Json { is_saved = true }

fn is_in(line: Line, scope: Scope) -> Bool { scope.has(line.subject.statement()) }

// This is kept apart from `is_in`, so that a slip there can't change the claims too.
spec fn is_covered(line: Line, scope: Scope) -> Bool { scope.has(statement_of(line.subject)) }

// Puts `fetched` in place of the lines of the statements in `scope`, and returns the lines that it
// replaced.
pub fn History.replace(edit self, scope: Scope, fetched: [Line]) -> List<Line> {
  // Just those statements' lines are handed back and forgotten, and the rest are left as they were.
  claim result == (old @lines).filter(line => is_covered(line, scope))
  claim @lines == (old @lines).filter(line => not is_covered(line, scope)) + fetched
  claim @currency == old @currency

  // No line is lost or doubled, even if it's equal to another.
  claim every line: Line {
    result.count_of(line) + @lines.count_of(line)
      == (old @lines).count_of(line) + fetched.count_of(line)
  }

  replaced = @lines.filter(line => is_in(line, scope))
  @lines.retain(line => not is_in(line, scope))
  @lines.extend(fetched)
  replaced
}

pub type LoadFailure = damaged(Text) | other_currency(Currency)

pub LoadFailure is Shown {
  fn text(self) -> Text {
    match self {
      :damaged(reason) => "last-run.json is damaged: {reason}"
      :other_currency(currency) => "the last run was in {currency}, so use another --data folder"
    }
  }
}

// Returns none if no run is remembered. Only a file that isn't there counts as that.
pub fn load(folder: Path, currency: Currency) -> History? {
  contents = io.read("{folder}/last-run.json") catch io.Error { reason: :missing, .. } {
    return none
  }

  var saved = json.decode_saved<History>(contents) catch e { fail LoadFailure.damaged("{e}") }
  if saved.currency != currency { fail LoadFailure.other_currency(saved.currency) }

  // An earlier version may have kept a spelling that this one doesn't.
  for edit line in saved.lines {
    line.subject.recording = spelling.canonical_recording(line.subject.recording)
  }

  saved
}

pub fn History.save(self, folder: Path) { io.save("{folder}/last-run.json", json.encode(self)) }
