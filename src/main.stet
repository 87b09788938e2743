// reconcile FIRST LAST [--config FILE]
import cli
import io
import settings
import ./config { Config }
import ./period { Period }

// Reconciles royalty statements for the quarters from FIRST to LAST, such as 2026-Q1 2026-Q4.
data Options {
  first: Period,
  last: Period,
  config: cli.File?,  // the currency, rates and distributors (default: reconcile.json)
} where first <= last, "FIRST is after LAST"

Options is cli.Cli { first as "FIRST", last as "LAST" }

fn load_config() -> Config {
  settings.load(() => {
    settings.read_json<Config>(cli.given<Options>().config?.path() else "reconcile.json")
  })
}

fn main() -> u8 {
  options = cli.read<Options>("reconcile") catch e { return cli.report(e) }
  label = load_config() catch e { return io.report(2, "reconcile: {e}") }
  for distributor in label.distributors {
    for period in options.first.through(options.last) {
      Console.print("{distributor.name} {period}")
    }
  }

  0
}
