// reconcile FIRST LAST
import cli
import ./period { Period }

// Reconciles royalty statements for the quarters from FIRST to LAST, such as 2026-Q1 2026-Q4.
data Options { first: Period, last: Period } where first <= last, "FIRST is after LAST"

Options is cli.Cli { first as "FIRST", last as "LAST" }

fn main() -> u8 {
  options = cli.read<Options>("reconcile") catch e { return cli.report(e) }
  for period in options.first.through(options.last) { Console.print("{period}") }

  0
}
