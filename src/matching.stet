// Matches the lines that this run fetched with the ones that the last run saw.
import json { Json }
import ./details { Detail }
import ./money { Amount, Currency }
import ./period { Period }
import ./statement { Scope, StatementId }

// What a line is matched by. Its details are in order of name. It's saved with these fields, so it
// doesn't hold a StatementId.
pub data Subject { distributor: Text, period: Period, recording: Text, details: List<Detail> = [] }

// A line item. `amount` and `currency` are as the distributor stated them, and `minor` is their
// value in minor units of the label's currency.
pub data Line { subject: Subject, currency: Currency, amount: Amount, minor: Int }

Subject is Ordered
pub Subject is Json { omits_defaults = true }
Line is Ordered
pub Line is Json

pub fn Subject.statement(self) -> StatementId {
  StatementId { distributor: @distributor, period: @period }
}

// This is kept apart from `Subject.statement`, so that a slip there can't change the claims too.
pub spec fn statement_of(subject: Subject) -> StatementId {
  StatementId { distributor: subject.distributor, period: subject.period }
}

// All the lines about one subject, from this run and from the last. If its statement is compared by
// recording, an entry has all of a recording's lines, whatever their details, and its subject has
// none.
pub data Entry { subject: Subject, fetched: List<Line>, earlier: List<Line>, is_by_recording: Bool }

pub type Category = restated | duplicated | new | missing | matched

pub fn total(lines: [Line]) -> i128 {
  claim result == lines.sum(line => line.minor)

  lines.sum(line => i128(line.minor))
}

// Returns how much more this run was told than the last, in minor units.
pub fn Entry.change(self) -> i128 {
  claim result == @fetched.sum(line => line.minor) - @earlier.sum(line => line.minor)

  total(@fetched) - total(@earlier)
}

// Returns the sum of the amounts that are stated in `currency`, in an Amount's smallest steps.
spec fn stated_sum(lines: [Line], currency: Currency) -> Int {
  claim lines.size * Int.min_value() <= result <= lines.size * Int.max_value() by {
    sum_bounds(
      lines,
      line => if line.currency == currency { line.amount.units } else { 0 },
      Int.min_value(),
      Int.max_value(),
    )
  }

  lines.sum(line => if line.currency == currency { line.amount.units } else { 0 })
}

spec fn has_same_sums(entry: Entry) -> Bool {
  entry.fetched.sum(line => line.minor) == entry.earlier.sum(line => line.minor)
    and every currency: Currency {
      stated_sum(entry.fetched, currency) == stated_sum(entry.earlier, currency)
    }
}

// A change of under a cent may be lost in rounding, so it only shows in what was stated.
fn Entry.is_stated_alike(self) -> Bool {
  claim result == every currency: Currency {
    stated_sum(@fetched, currency) == stated_sum(@earlier, currency)
  }

  if @fetched == @earlier { return true }

  var changes = Map<Currency, i128>()
  for at, line in @fetched {
    invariant every currency: Currency {
      (changes.get(currency) else 0) == stated_sum(@fetched[..at], currency)
    }

    changes.get_or_insert(line.currency, 0) += line.amount.units
  }

  for at, line in @earlier {
    invariant every currency: Currency {
      (changes.get(currency) else 0)
        == stated_sum(@fetched, currency) - stated_sum(@earlier[..at], currency)
    }

    changes.get_or_insert(line.currency, 0) -= line.amount.units
  }

  changes.all((_, change) => change == 0)
}

spec fn has_a_repeat(lines: [Line]) -> Bool {
  any j in 0..lines.size {
    any i in 0..j { lines[i].subject == lines[j].subject }
  }
}

fn Entry.has_duplicates(self) -> Bool {
  claim result == has_a_repeat(@fetched)

  // These two settle any entry that isn't by recording, with no need for a set.
  if @fetched.size <= 1 { return false }
  if @fetched[0].subject == @fetched[1].subject { return true }

  var seen = Set<Subject>()
  for at, line in @fetched {
    invariant every subject: Subject {
      seen.has(subject) == any i in 0..at { @fetched[i].subject == subject }
    }

    if seen.has(line.subject) { return true }
    seen.add(line.subject)
  }

  false
}

pub fn Entry.category(self) -> Category {
  // Every entry has a category.
  claim never panics
  claim terminates

  spec is_in_both_runs = @fetched.size > 0 and @earlier.size > 0

  // Nothing that needs the accountant's attention is passed as a match.
  claim if result is :matched {
    is_in_both_runs and not has_a_repeat(@fetched) and has_same_sums(self)
  }

  // A repeated line is always called a duplicate, and there are no false alarms.
  claim (result is :duplicated) == has_a_repeat(@fetched)
  claim if result is :restated { not has_same_sums(self) }

  // Only what the last run didn't have is new, and only what's gone is missing.
  claim (result is :new)
    == (@fetched.size > 0 and not has_a_repeat(@fetched) and @earlier.size == 0)
  claim (result is :missing) == (@fetched.size == 0)

  // What the last run had too is restated if its sums have changed, or else matched.
  claim if is_in_both_runs and not has_a_repeat(@fetched) {
    result == if has_same_sums(self) { :matched } else { :restated }
  }

  if @has_duplicates() { return :duplicated }
  if @fetched.is_empty() { return :missing }
  if @earlier.is_empty() { return :new }
  if @change() == 0 and @is_stated_alike() { :matched } else { :restated }
}

// Returns an entry for each subject that either run has, in order of subject. The statements in
// `by_recording` get one for each recording instead.
pub fn match_lines(fetched: [Line], earlier: [Line], by_recording: Scope) -> List<Entry> {
  // No line is lost, repeated or made up.
  claim is_permutation(result.flat_map(entry => entry.fetched), fetched)
  claim is_permutation(result.flat_map(entry => entry.earlier), earlier)

  // Two lines are in the same entry exactly when they're matched by the same subject.
  claim every entry in result { is_on_subject(entry, by_recording) }
  claim every i in 1..result.size { result[i - 1].subject < result[i].subject }

  // No entry is made up, so one that's called missing really had a line in the last run.
  claim every entry in result { has_a_line(entry) }

  // If no line has changed, no entry has.
  claim if identical(fetched, earlier) {
    every entry in result { entry.fetched == entry.earlier }
  }

  prove if identical(fetched, earlier) { identical(fetched.sorted(), earlier.sorted()) }
  prove if identical(fetched, earlier) { fetched.sorted() == earlier.sorted() }
  merge(fetched.sorted(), earlier.sorted(), by_recording)
}

spec fn has_a_line(entry: Entry) -> Bool { entry.fetched.size + entry.earlier.size > 0 }

spec fn matched_by(line: Line, by_recording: Scope) -> Subject {
  if by_recording.has(statement_of(line.subject)) {
    Subject { ..line.subject, details: [] }
  } else {
    line.subject
  }
}

spec fn is_on_subject(entry: Entry, by_recording: Scope) -> Bool {
  entry.is_by_recording == by_recording.has(statement_of(entry.subject))
    and entry.fetched.all(line => matched_by(line, by_recording) == entry.subject)
    and entry.earlier.all(line => matched_by(line, by_recording) == entry.subject)
}

spec fn is_by_subject(lines: [Line]) -> Bool {
  every i in 1..lines.size { lines[i - 1].subject <= lines[i].subject }
}

fn merge(fetched: [Line], earlier: [Line], by_recording: Scope) -> List<Entry> {
  proved require is_by_subject(fetched), is_by_subject(earlier)
  claim result.flat_map(entry => entry.fetched) == fetched
  claim result.flat_map(entry => entry.earlier) == earlier
  claim every entry in result { is_on_subject(entry, by_recording) }
  claim every i in 1..result.size { result[i - 1].subject < result[i].subject }
  claim every entry in result { has_a_line(entry) }
  claim if fetched == earlier {
    every entry in result { entry.fetched == entry.earlier }
  }

  var entries = List<Entry>(), next_fetched = 0, next_earlier = 0
  while first_subject(fetched[next_fetched..], earlier[next_earlier..]) is some(first) {
    // The entries hold the lines that have been passed, and those that remain have later subjects.
    invariant entries.flat_map(entry => entry.fetched) == fetched[..next_fetched]
    invariant entries.flat_map(entry => entry.earlier) == earlier[..next_earlier]  // likewise
    invariant if entries.last() is some(last) and next_fetched < fetched.size {
      last.subject < matched_by(fetched[next_fetched], by_recording)
    }

    invariant if entries.last() is some(last) and next_earlier < earlier.size {
      last.subject < matched_by(earlier[next_earlier], by_recording)
    }

    // Equal lists are passed in step.
    invariant if fetched == earlier {
      next_fetched == next_earlier and every entry in entries { entry.fetched == entry.earlier }
    }

    is_by_recording = by_recording.has(first.statement())
    subject = if is_by_recording { Subject { ..first, details: [] } } else { first }
    fetched_end = run_end(fetched, next_fetched, subject, is_by_recording)
    earlier_end = run_end(earlier, next_earlier, subject, is_by_recording)

    // Neither list's next line belongs in this entry or an earlier one.
    prove if fetched_end < fetched.size { subject < matched_by(fetched[fetched_end], by_recording) }
    prove if earlier_end < earlier.size { subject < matched_by(earlier[earlier_end], by_recording) }
    entries.push(Entry {
      subject,
      fetched: copy fetched[next_fetched..fetched_end],
      earlier: copy earlier[next_earlier..earlier_end],
      is_by_recording,
    })

    next_fetched = fetched_end
    next_earlier = earlier_end
  }

  entries
}

// Returns the lowest subject in two sorted lists.
fn first_subject(fetched: [Line], earlier: [Line]) -> Subject? {
  if fetched.is_empty() { return earlier.first()?.subject }
  if earlier.is_empty() or fetched[0].subject < earlier[0].subject { return fetched[0].subject }
  earlier[0].subject
}

// Returns where the lines about `subject` that begin at `start` end.
fn run_end(lines: [Line], start: Int, subject: Subject, is_by_recording: Bool) -> Int {
  var end = start
  while end < lines.size and is_about(lines[end], subject, is_by_recording) { end += 1 }
  end
}

fn is_about(line: Line, subject: Subject, is_by_recording: Bool) -> Bool {
  line.subject.distributor == subject.distributor
    and line.subject.period == subject.period
    and line.subject.recording == subject.recording
    and (is_by_recording or line.subject.details == subject.details)
}

pub proof fn arrival_order_is_ignored(
  one_order: [Line],
  another: [Line],
  earlier: [Line],
  by_recording: Scope,
) {
  require is_permutation(one_order, another)

  claim match_lines(one_order, earlier, by_recording) == match_lines(another, earlier, by_recording)

  sort_alike(one_order, another)
}

// The last run's lines are remembered in the order that they arrived in then.
pub proof fn earlier_order_is_ignored(
  fetched: [Line],
  one_order: [Line],
  another: [Line],
  by_recording: Scope,
) {
  require is_permutation(one_order, another)

  claim match_lines(fetched, one_order, by_recording) == match_lines(fetched, another, by_recording)

  sort_alike(one_order, another)
}

proof fn sort_alike(one_order: [Line], another: [Line]) {
  require is_permutation(one_order, another)

  claim identical(one_order.sorted(), another.sorted())

  sorting_orders_neighbors(one_order)
  sorting_orders_neighbors(another)
  neighbors_order_all(one_order.sorted())

  // Different lines never tie, so there's only one sorted order.
  permutation_sorted(one_order.sorted(), another.sorted(), (a, b) => precedes(a, b))
}

// This is opaque, since looking inside every comparison of two lines slows the proofs down.
spec fn precedes(one: Line, another: Line) -> Bool {
  opaque
  one < another
}

spec fn is_ascending(lines: [Line]) -> Bool {
  every i in 1..lines.size {
    precedes(lines[i - 1], lines[i]) or identical(lines[i - 1], lines[i])
  }
}

proof fn sorting_orders_neighbors(lines: [Line]) { claim is_ascending(lines.sorted()) }

proof fn precedence_is_an_order(a: Line, b: Line, c: Line) {
  claim if precedes(a, b) and precedes(b, c) { precedes(a, c) }
  claim not precedes(a, a)
}

proof fn ascending_pair(lines: [Line], j: Int, i: Int) {
  require is_ascending(lines), 0 <= j <= i < lines.size

  claim precedes(lines[j], lines[i]) or identical(lines[j], lines[i])

  if j < i {
    ascending_pair(lines, j, i - 1)
    precedence_is_an_order(lines[j], lines[i - 1], lines[i])
  }
}

proof fn neighbors_order_all(lines: [Line]) {
  require is_ascending(lines)

  claim lines.sorted((a, b) => precedes(a, b))

  prove every i in 0..lines.size {
    every j in 0..i { not precedes(lines[i], lines[j]) }
  } by {
    ascending_pair(lines, j, i)
    precedence_is_an_order(lines[j], lines[i], lines[j])
  }
}

// Statements that haven't changed never send the accountant looking for a change.
pub proof fn unchanged_lines_raise_no_alarm(lines: [Line], by_recording: Scope) {
  claim every entry in match_lines(lines, lines, by_recording) {
    if entry.category() returns category {
      category is :matched | :duplicated and entry.change() == 0
    }
  }
}

// Details never hide money: under any names, if all of a recording's entries are matched, then its
// stated sum in each currency is as it was.
pub proof fn a_changed_sum_is_never_wholly_matched(
  fetched: [Line],
  earlier: [Line],
  by_recording: Scope,
  recording: Subject,
  currency: Currency,
) {
  claim if match_lines(fetched, earlier, by_recording) returns entries {
    if is_wholly_matched(recording, entries) {
      fetched.sum(line => share_of(line, recording, currency))
        == earlier.sum(line => share_of(line, recording, currency))
    }
  } by {
    if match_lines(fetched, earlier, by_recording) returns entries {
      if is_wholly_matched(recording, entries) {
        entries_keep_the_sum(entries, by_recording, recording, currency)
      }
    }
  }
}

spec fn is_wholly_matched(recording: Subject, entries: [Entry]) -> Bool {
  every entry in entries {
    if is_same_recording(entry.subject, recording) {
      entry.category() returns _ and entry.category() is :matched
    }
  }
}

spec fn is_same_recording(one: Subject, another: Subject) -> Bool {
  one.distributor == another.distributor
    and one.period == another.period
    and one.recording == another.recording
}

// Returns what a line adds to a recording's stated sum in one currency.
spec fn share_of(line: Line, recording: Subject, currency: Currency) -> Int {
  if is_same_recording(line.subject, recording) and line.currency == currency {
    line.amount.units
  } else {
    0
  }
}

proof fn entries_keep_the_sum(
  entries: [Entry],
  by_recording: Scope,
  recording: Subject,
  currency: Currency,
) {
  require every entry in entries { is_on_subject(entry, by_recording) }
  require every entry in entries {
    if is_same_recording(entry.subject, recording) { has_same_sums(entry) }
  }

  claim entries.flat_map(entry => entry.fetched).sum(line => share_of(line, recording, currency))
    == entries.flat_map(entry => entry.earlier).sum(line => share_of(line, recording, currency))

  if entries.last() is some(last) {
    entries_keep_the_sum(entries[..entries.size - 1], by_recording, recording, currency)
    shares_of_one_recording(last.fetched, last.subject, recording, currency)
    shares_of_one_recording(last.earlier, last.subject, recording, currency)
  }
}

proof fn shares_of_one_recording(
  lines: [Line],
  subject: Subject,
  recording: Subject,
  currency: Currency,
) {
  require every line in lines { is_same_recording(line.subject, subject) }

  claim lines.sum(line => share_of(line, recording, currency))
    == if is_same_recording(subject, recording) { stated_sum(lines, currency) } else { 0 }
}
