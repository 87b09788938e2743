// Matches the lines that this run fetched with the ones that the last run saw.
import json { Json }
import ./details { Detail }
import ./money { Amount, Currency }
import ./period { Period }

// What a line is matched by. Its details are in order of name.
pub data Subject { distributor: Text, period: Period, recording: Text, details: List<Detail> = [] }

// A line item. `amount` and `currency` are as the distributor stated them, and `minor` is their
// value in minor units of the label's currency.
pub data Line { subject: Subject, currency: Currency, amount: Amount, minor: Int }

Subject is Ordered
pub Subject is Json { omits_defaults = true }
Line is Ordered
pub Line is Json

// All the lines about one subject, from this run and from the last.
pub data Entry { subject: Subject, fetched: List<Line>, earlier: List<Line> }

pub type Category = restated | duplicated | new | missing | matched

pub fn total(lines: [Line]) -> i128 {
  claim result == lines.sum(line => line.minor)

  lines.sum(line => i128(line.minor))
}

// Returns how much more this run was told than the last, in minor units.
pub fn Entry.change(self) -> i128 {
  claim result == @fetched.sum(line => line.minor) - @earlier.sum(line => line.minor)

  total(@fetched) - total(@earlier)
}

// Returns the sum of the amounts that are stated in `currency`, in an Amount's smallest steps.
pub spec fn stated_sum(lines: [Line], currency: Currency) -> Int {
  lines.sum(line => if line.currency == currency { line.amount.units } else { 0 })
}

spec fn has_same_sums(entry: Entry) -> Bool {
  entry.fetched.sum(line => line.minor) == entry.earlier.sum(line => line.minor)
    and every currency: Currency {
      stated_sum(entry.fetched, currency) == stated_sum(entry.earlier, currency)
    }
}

// A change of under a cent may be lost in rounding, so it only shows in what was stated.
fn Entry.is_stated_alike(self) -> Bool {
  claim result == every currency: Currency {
    stated_sum(@fetched, currency) == stated_sum(@earlier, currency)
  }

  if @fetched == @earlier { return true }

  var changes = Map<Currency, i128>()
  for line in @fetched { changes.get_or_insert(line.currency, 0) += line.amount.units }
  for line in @earlier { changes.get_or_insert(line.currency, 0) -= line.amount.units }
  changes.all((_, change) => change == 0)
}

pub fn Entry.category(self) -> Category {
  // Nothing that needs the accountant's attention is passed as a match.
  claim if result is :matched {
    @fetched.size == 1 and @earlier.size > 0 and has_same_sums(self)
  }

  // A repeated line is always called a duplicate, and there are no false alarms.
  claim (result is :duplicated) == (@fetched.size > 1)
  claim if result is :restated { not has_same_sums(self) }

  // Only a line that the last run didn't have is new, and only one that's gone is missing.
  claim (result is :new) == (@fetched.size == 1 and @earlier.size == 0)
  claim (result is :missing) == (@fetched.size == 0)

  // A single line that the last run had too is restated if its amount has changed, or else matched.
  claim if @fetched.size == 1 and @earlier.size > 0 {
    result == if has_same_sums(self) { :matched } else { :restated }
  }

  if @fetched.size > 1 { return :duplicated }
  if @fetched.is_empty() { return :missing }
  if @earlier.is_empty() { return :new }
  if @change() == 0 and @is_stated_alike() { :matched } else { :restated }
}

// Returns an entry for each subject that either run has, in order of subject.
pub fn match_lines(fetched: [Line], earlier: [Line]) -> List<Entry> {
  // No line is lost, repeated or made up.
  claim is_permutation(result.flat_map(entry => entry.fetched), fetched)
  claim is_permutation(result.flat_map(entry => entry.earlier), earlier)

  // Two lines are in the same entry exactly when they have the same subject.
  claim every entry in result { is_on_subject(entry) }
  claim every i in 1..result.size { result[i - 1].subject < result[i].subject }

  // No entry is made up, so one that's called missing really had a line in the last run.
  claim every entry in result { has_a_line(entry) }

  merge(fetched.sorted(), earlier.sorted())
}

spec fn has_a_line(entry: Entry) -> Bool { entry.fetched.size + entry.earlier.size > 0 }

spec fn is_on_subject(entry: Entry) -> Bool {
  entry.fetched.all(line => line.subject == entry.subject)
    and entry.earlier.all(line => line.subject == entry.subject)
}

spec fn is_by_subject(lines: [Line]) -> Bool {
  every i in 1..lines.size { lines[i - 1].subject <= lines[i].subject }
}

fn merge(fetched: [Line], earlier: [Line]) -> List<Entry> {
  proved require is_by_subject(fetched), is_by_subject(earlier)
  claim result.flat_map(entry => entry.fetched) == fetched
  claim result.flat_map(entry => entry.earlier) == earlier
  claim every entry in result { is_on_subject(entry) }
  claim every i in 1..result.size { result[i - 1].subject < result[i].subject }
  claim every entry in result { has_a_line(entry) }
  claim if fetched == earlier {
    every entry in result { entry.fetched == entry.earlier }
  }

  var entries = List<Entry>(), next_fetched = 0, next_earlier = 0
  while first_subject(fetched[next_fetched..], earlier[next_earlier..]) is some(subject) {
    // The entries hold the lines that have been passed, and those that remain have later subjects.
    invariant entries.flat_map(entry => entry.fetched) == fetched[..next_fetched]
    invariant entries.flat_map(entry => entry.earlier) == earlier[..next_earlier]  // likewise
    invariant if entries.last() is some(last) and next_fetched < fetched.size {
      last.subject < fetched[next_fetched].subject
    }

    invariant if entries.last() is some(last) and next_earlier < earlier.size {
      last.subject < earlier[next_earlier].subject
    }

    // Equal lists are passed in step.
    invariant if fetched == earlier {
      next_fetched == next_earlier and every entry in entries { entry.fetched == entry.earlier }
    }

    fetched_end = run_end(fetched, next_fetched, subject)
    earlier_end = run_end(earlier, next_earlier, subject)
    entries.push(Entry {
      subject,
      fetched: copy fetched[next_fetched..fetched_end],
      earlier: copy earlier[next_earlier..earlier_end],
    })

    next_fetched = fetched_end
    next_earlier = earlier_end
  }

  entries
}

// Returns the lowest subject in two sorted lists.
fn first_subject(fetched: [Line], earlier: [Line]) -> Subject? {
  if fetched.is_empty() { return earlier.first()?.subject }
  if earlier.is_empty() or fetched[0].subject < earlier[0].subject { return fetched[0].subject }
  earlier[0].subject
}

// Returns where the lines about `subject` that begin at `start` end.
fn run_end(lines: [Line], start: Int, subject: Subject) -> Int {
  var end = start
  while end < lines.size and lines[end].subject == subject { end += 1 }
  end
}

pub proof fn arrival_order_is_ignored(one_order: [Line], another: [Line], earlier: [Line]) {
  require is_permutation(one_order, another)

  claim match_lines(one_order, earlier) == match_lines(another, earlier)

  permutation_transitive(one_order.sorted(), one_order, another)
  permutation_transitive(one_order.sorted(), another, another.sorted())
  permutation_sorted(one_order.sorted(), another.sorted(), (a, b) => a < b)
}

// The last run's lines are remembered in the order that they arrived in then.
pub proof fn earlier_order_is_ignored(fetched: [Line], one_order: [Line], another: [Line]) {
  require is_permutation(one_order, another)

  claim match_lines(fetched, one_order) == match_lines(fetched, another)

  permutation_transitive(one_order.sorted(), one_order, another)
  permutation_transitive(one_order.sorted(), another, another.sorted())
  permutation_sorted(one_order.sorted(), another.sorted(), (a, b) => a < b)
}

// Statements that haven't changed never send the accountant looking for a change.
pub proof fn unchanged_lines_raise_no_alarm(lines: [Line]) {
  claim every entry in match_lines(lines, lines) {
    entry.category() is :matched | :duplicated and entry.change() == 0
  }
}
