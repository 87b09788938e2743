// Adds up each statement exactly, so that the report can be tied to the payment.
import messages
import ./config { Config }
import ./matching { Entry, Line, statement_of }
import ./money { Currency }
import ./statement { StatementId }

// The lines of one statement that are stated in one currency.
pub data Account { statement: StatementId, currency: Currency }

Account is Ordered

// `before` and `now` are as stated, in an Amount's smallest steps. `converted` and `rounding` are
// in minor units of the label's currency.
pub data Total { account: Account, before: i128, now: i128, converted: i128, rounding: i128 }

// `minor` adds up this run's lines, each rounded by itself.
data Sums { before: i128 = 0, now: i128 = 0, minor: i128 = 0 }

// Returns a total for each account that has a line in either run, in order. This run's lines must
// have been converted at `label`'s rates.
pub fn add_up(entries: [Entry], label: Config) -> List<Total> {
  spec fetched = entries.flat_map(entry => entry.fetched)
  spec earlier = entries.flat_map(entry => entry.earlier)

  // No account is left out, repeated or made up.
  claim every account: Account {
    result.any(total => total.account == account)
      == (has_a_line(earlier, account) or has_a_line(fetched, account))
  }

  claim every i in 1..result.size { result[i - 1].account < result[i].account }

  // The sums are exact, and owe nothing to the lines' details or to how they were matched.
  claim every total in result {
    total.before == stated_sum(earlier, total.account)
      and total.now == stated_sum(fetched, total.account)
      and total.rounding == total.converted - minor_sum(fetched, total.account)
  }

  claim every total in result { is_converted_once(total, label) }

  // The totals tie to the lines: all that's converted, less the rounding, is what the lines add up
  // to.
  claim result.sum(total => total.converted - total.rounding) == fetched.sum(line => line.minor)

  sums = sum_accounts(entries)
  in_order = sums.entry_list().sorted_by(each => each.key)
  proof permutation_sum(in_order, sums.entry_list(), each => each.value.minor)
  added = in_order.map(each => total_of(each.key, each.value, label))
  prove every i in 0..added.size {
    added[i].converted - added[i].rounding == in_order[i].value.minor
  }

  added
}

// This is kept apart from `account_of`, so that a slip there can't change the claims too.
spec fn is_in(line: Line, account: Account) -> Bool {
  statement_of(line.subject) == account.statement and line.currency == account.currency
}

spec fn has_a_line(lines: [Line], account: Account) -> Bool {
  lines.count(line => is_in(line, account)) > 0
}

spec fn stated_sum(lines: [Line], account: Account) -> Int {
  lines.sum(line => if is_in(line, account) { line.amount.units } else { 0 })
}

spec fn minor_sum(lines: [Line], account: Account) -> Int {
  lines.sum(line => if is_in(line, account) { line.minor } else { 0 })
}

spec fn is_converted_once(total: Total, label: Config) -> Bool {
  if total.now == 0 { return total.converted == 0 }
  rate = label.rate(total.account.statement.period, total.account.currency) else return false
  money.is_nearest(total.converted, total.now, rate, messages.decimal_places(label.currency))
}

spec fn are_sums_of(sums: Map<Account, Sums>, fetched: [Line], earlier: [Line]) -> Bool {
  sums.entry_list().sum(each => each.value.minor) == fetched.sum(line => line.minor)
    and every account: Account {
      found = sums.get(account) else Sums {}
      sums.has(account) == (has_a_line(earlier, account) or has_a_line(fetched, account))
        and found.before == stated_sum(earlier, account)
        and found.now == stated_sum(fetched, account)
        and found.minor == minor_sum(fetched, account)
    }
}

fn sum_accounts(entries: [Entry]) -> Map<Account, Sums> {
  claim are_sums_of(
    result,
    entries.flat_map(entry => entry.fetched),
    entries.flat_map(entry => entry.earlier),
  )

  var sums = Map<Account, Sums>()
  for at, entry in entries {
    spec fetched = entries[..at].flat_map(each => each.fetched)
    spec earlier = entries[..at].flat_map(each => each.earlier)

    invariant are_sums_of(sums, fetched, earlier)

    for done, line in entry.earlier {
      invariant are_sums_of(sums, fetched, earlier + entry.earlier[..done])

      sums.get_or_insert(account_of(line), Sums {}).before += line.amount.units
    }

    for done, line in entry.fetched {
      invariant are_sums_of(sums, fetched + entry.fetched[..done], earlier + entry.earlier)

      spec passed = fetched + entry.fetched[..done]
      edit found = sums.get_or_insert(account_of(line), Sums {})
      found.now += line.amount.units
      found.minor += line.minor
      prove fetched + entry.fetched[..done + 1] == passed + [line]
      prove sums.entry_list().sum(each => each.value.minor)
        == passed.sum(each => each.minor) + line.minor
      prove are_sums_of(sums, passed + [line], earlier + entry.earlier)
    }
  }

  sums
}

fn account_of(line: Line) -> Account {
  Account { statement: line.subject.statement(), currency: line.currency }
}

fn total_of(account: Account, sums: Sums, label: Config) -> Total {
  claim is_converted_once(result, label)

  // A currency that only the last run had may no longer have a rate.
  converted: i128 = if sums.now == 0 {
    0
  } else {
    rate = label.rate(account.statement.period, account.currency)
      else panic("this run's lines were converted at that rate")
    money.convert_sum(sums.now, rate, messages.decimal_places(label.currency))
      else panic("each line's converted amount fits in an Int")
  }

  Total { account, before: sums.before, now: sums.now, converted, rounding: converted - sums.minor }
}
