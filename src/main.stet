// reconcile FIRST LAST [--config FILE]
import cli
import client
import error
import io
import settings
import system
import web
import ./config { Config }
import ./fetching { Source }
import ./matching
import ./period { Period }
import ./report { Report }
import ./valuing

// Reconciles royalty statements for the quarters from FIRST to LAST, such as 2026-Q1 2026-Q4.
data Options {
  first: Period,
  last: Period,
  config: cli.File?,  // the currency, rates and distributors (default: reconcile.json)
} where first <= last, "FIRST is after LAST"

Options is cli.Cli { first as "FIRST", last as "LAST" }

table Cause   | exit_code: u8 {
  distributor | 1
  setup       | 2
  local_io    | 3
}

data Failure { cause: Cause, message: Text }

fn load_config() -> Config {
  settings.load(() => {
    settings.read_json<Config>(cli.given<Options>().config?.path() else "reconcile.json")
  })
}

fn source_for(distributor: config.Distributor) -> Source {
  invalid = Failure {
    cause: :setup,
    message: "{distributor.name}'s url isn't an http or https address",
  }

  site = web.site(settings.parse_url(distributor.url) else fail invalid) catch error.Error(_) {
    fail invalid
  }

  Source { name: distributor.name, site, limit: distributor.limit.window_limit() }
}

fn run(options: Options) {
  label = load_config() catch e { fail Failure { cause: :setup, message: "{e}" } }
  sources = label.distributors.map(distributor => source_for(distributor))

  statements = fetching.fetch_statements(sources, options.first.through(options.last)) catch e {
    fail Failure { cause: :distributor, message: "{e}" }
  }

  fetched = valuing.value_statements(statements, label) catch e {
    fail Failure { cause: if e is :no_rates(_) { :setup } else { :distributor }, message: "{e}" }
  }

  absent = statements.filter_map(each => if each.items is none {
    (each.distributor, each.period)
  } else {
    none
  })

  outcome = Report {
    first: options.first,
    last: options.last,
    currency: label.currency,
    entries: matching.match_lines(fetched, []),
    absent: absent.sorted(),
  }

  io.write_stdout(outcome.render()) catch e {
    fail Failure { cause: :local_io, message: "the report is incomplete: {e.text()}" }
  }
}

fn main() -> u8 {
  options = cli.read<Options>("reconcile") catch e { return cli.report(e) }

  // Fetching reports its own setbacks, by the distributor's name.
  with Http = client.new_pool(quiet: true) {
    run(options) catch failure {
      return io.report(
        failure.cause.exit_code,
        "reconcile: {system.unquoted_line(failure.message)}",
      )
    }
  }

  0
}
