// Adds up each statement exactly, so that the report can be tied to the payment.
import messages
import ./config { Config }
import ./matching { Entry, Line }
import ./money { Currency }
import ./period { Period }

// The lines of one statement that are stated in one currency.
pub data Account { distributor: Text, period: Period, currency: Currency }

Account is Ordered

// `before` and `now` are as stated, in an Amount's smallest steps. `converted` and `rounding` are
// in minor units of the label's currency.
pub data Total { account: Account, before: i128, now: i128, converted: i128, rounding: i128 }

// `minor` adds up this run's lines, each rounded by itself.
data Sums { before: i128 = 0, now: i128 = 0, minor: i128 = 0 }

// Returns a total for each account that has a line in either run, in order. This run's lines must
// have been converted at `label`'s rates.
pub fn add_up(entries: [Entry], label: Config) -> List<Total> {
  sums = sum_accounts(entries)
  sums.keys().sorted().map(account => total_of(account, sums[account], label))
}

fn sum_accounts(entries: [Entry]) -> Map<Account, Sums> {
  var sums = Map<Account, Sums>()
  for entry in entries {
    for line in entry.earlier {
      sums.get_or_insert(account_of(line), Sums {}).before += line.amount.units
    }

    for line in entry.fetched {
      edit found = sums.get_or_insert(account_of(line), Sums {})
      found.now += line.amount.units
      found.minor += line.minor
    }
  }

  sums
}

fn account_of(line: Line) -> Account {
  Account {
    distributor: line.subject.distributor,
    period: line.subject.period,
    currency: line.currency,
  }
}

fn total_of(account: Account, sums: Sums, label: Config) -> Total {
  // A currency that only the last run had may no longer have a rate.
  converted: i128 = if sums.now == 0 {
    0
  } else {
    rate = label.rate(account.period, account.currency)
      else panic("this run's lines were converted at that rate")
    money.convert_sum(sums.now, rate, messages.decimal_places(label.currency))
      else panic("each line's converted amount fits in an Int")
  }

  Total { account, before: sums.before, now: sums.now, converted, rounding: converted - sums.minor }
}
