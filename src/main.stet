// reconcile FIRST LAST [--config FILE] [--data FOLDER] [--trial]
import cli
import client
import error
import io
import settings
import system
import web
import ./comparing
import ./config { Config }
import ./copies
import ./fetching { Source }
import ./history { History }
import ./money { Currency }
import ./pacing
import ./period { Period }
import ./report { Report }
import ./statement { Statement }
import ./totals
import ./usage_file

// Reconciles royalty statements for the quarters from FIRST to LAST, such as 2026-Q1 2026-Q4.
data Options {
  first: Period,
  last: Period,
  config: cli.File?,  // the currency, rates and distributors (default: reconcile.json)
  data: cli.File?,    // the folder for the last run and the reports (default: reconcile-data)
  trial: Bool,        // print the report, but keep no copy and don't remember this run
} where first <= last, "FIRST is after LAST"

Options is cli.Cli { first as "FIRST", last as "LAST", data as "--data FOLDER" }

table Cause   | exit_code: u8 {
  distributor | 1
  setup       | 2
  local_io    | 3
}

data Failure { cause: Cause, message: Text }

// No request goes around the pacer.
claim never uses web.Http.send except [fetching.Fetcher.send_in_turn]

// No back-off is ignored by sending from elsewhere, and no pacer is started without its file.
claim never uses fetching.Fetcher.send_in_turn except [fetching.Fetcher.get]
claim never uses pacing.Pacer.new except [fetching.Fetcher.new]

// No run is remembered except by `run`, which keeps its report first.
claim never uses History.save except [run]

// Nor is a copy kept anywhere else, so what `run` claims of trials covers the whole program.
claim never uses copies.keep except [run]

// Nothing else writes or deletes a file, so nothing else can touch a copy.
claim never uses files except [
  files.read,
  io.make_folders,
  io.lock,
  copies.keep,
  History.save,
  fetching.Fetcher.save_usage,
]

fn load_config() -> Config {
  settings.load(() => {
    settings.read_json<Config>(cli.given<Options>().config?.path() else "reconcile.json")
  }) catch e {
    fail Failure { cause: :setup, message: "{e}" }
  }
}

fn source_for(distributor: config.Distributor, folder: Path) -> Source {
  claim if succeeds {
    result.name == distributor.name and result.limit == distributor.limit.window_limit()
  }

  invalid = Failure {
    cause: :setup,
    message: "{distributor.name}'s url isn't an http or https address",
  }

  site = web.site(settings.parse_url(distributor.url) else fail invalid) catch error.Error(_) {
    fail invalid
  }

  Source {
    name: distributor.name,
    site,
    limit: distributor.limit.window_limit(),
    usage_file: "{folder}/usage-{distributor.name}.json",
    detail_names: distributor.detail_names(),
  }
}

// Runs take turns, so that each knows of the lines and the requests of the one before it. A trial
// takes its turn too, since its requests count toward the same limits.
fn lock_folder(folder: Path) -> io.Lock {
  io.make_folders(folder)
  io.lock("{folder}/")
}

// Returns a history with no lines if no run is remembered.
fn load_last_run(folder: Path, currency: Currency) -> History {
  last_run = history.load(folder, currency) catch history.LoadFailure(e) {
    fail Failure { cause: if e is :damaged(_) { :local_io } else { :setup }, message: "{e}" }
  }

  if take last_run is some(saved) { return saved }

  // This may be the wrong folder, which would hide restatements and earlier requests.
  name = system.unquoted_line("{folder}")
  Log.line("reconcile: no earlier run in {name}, so there's nothing to compare with")
  History { currency, lines: [] }
}

fn make_reports_folder(folder: Path) -> Path {
  reports: Path = "{folder}/reports"
  io.make_folders(reports) catch e {
    fail Failure { cause: :local_io, message: "{reports} can't be made: {e.reason}" }
  }

  reports
}

fn fetch(sources: [Source], periods: [Period]) -> List<Statement> {
  fetching.fetch_statements(sources, periods) catch e {
    fail match e {
      fetching.FetchFailure(failure) => Failure { cause: :distributor, message: "{failure}" }
      usage_file.Damaged(damage) => Failure { cause: :local_io, message: damage.message }
      io.Error(reason) => Failure { cause: :local_io, message: reason.text() }
    }
  }
}

// Fetches and compares the statements, and returns the report. `remembered` then has this run's
// lines, but isn't saved.
fn reconcile(options: Options, label: Config, sources: [Source], edit remembered: History) -> Text {
  statements = fetch(sources, options.first.through(options.last))
  entries = comparing.compare(statements, label, edit remembered) catch e {
    fail Failure { cause: if e is :no_rates(_) { :setup } else { :distributor }, message: "{e}" }
  }

  outcome = Report {
    first: options.first,
    last: options.last,
    currency: label.currency,
    totals: totals.add_up(entries, label),
    entries,
    absent: comparing.absent(statements, remembered),
  }

  outcome.render()
}

fn print_report(rendered: Str) {
  io.write_stdout(rendered) catch e {
    fail Failure { cause: :local_io, message: "the report is incomplete: {e.text()}" }
  }
}

fn keep_copy(reports: Path, rendered: Str) {
  copies.keep(reports, rendered) catch e { fail not_saved("its copy", e) }
}

fn remember(folder: Path, remembered: History) {
  remembered.save(folder) catch e { fail not_saved("this run", e) }
}

fn not_saved(what: Str, reason: io.Error) -> Failure {
  Failure {
    cause: :local_io,
    message: "the report is whole, but saving {what} failed: {reason.text()}",
  }
}

fn run(options: Options) {
  // A run is only remembered once its whole report has been printed.
  claim before History.save(_, _) {
    any Report.render(_) returned text {
      any io.write_stdout(printed) returned _ { printed == text.bytes }
    }
  }

  // It may be that nobody read that, so all of the report has to be in a new file too.
  claim before History.save(_, _) {
    any Report.render(_) returned text {
      any io.save_new(_, kept, _) returned _ { kept == text.bytes }
    }
  }

  // A copy is only ever of a whole report.
  claim before io.save_new(_, kept, _) {
    any Report.render(_) returned text { kept == text.bytes }
  }

  // A real run that succeeds has been remembered.
  claim if succeeds and not options.trial { History.save returned _ }

  // A trial isn't remembered and leaves no copy, however it ends.
  claim if options.trial { History.save never called and copies.keep never called }

  // A run prints one report, which is marked just if it's a trial's.
  claim Report.render.calls.size <= 1 and io.write_stdout.calls.size <= 1
  claim if succeeds { io.write_stdout returned _ }
  claim before io.write_stdout(printed) {
    any Report.render(_) returned text {
      if options.trial { report.is_trial_of(printed, text.bytes) } else { printed == text.bytes }
    }
  }

  // What's printed and what's saved both come from one comparison, of all that was fetched.
  claim comparing.compare.calls.size <= 1
  claim before comparing.compare(compared, _, earlier) {
    last fetching.fetch_statements returned statements
      and statements == compared
      and last history.load returned loaded
      and if loaded is some(saved) { saved == earlier } else { earlier.lines.is_empty() }
  }

  claim before Report.render(outcome) {
    any comparing.compare(_, _, _) returned entries { entries == outcome.entries }
  }

  claim before Report.render(outcome) {
    any totals.add_up(entries, _) returned added {
      entries == outcome.entries and added == outcome.totals
    }
  }

  claim before History.save(saved, _) {
    any comparing.compare(_, _, updated) returned _ { updated == saved }
  }

  label = load_config()
  folder: Path = options.data?.path() else "reconcile-data"
  sources = label.distributors.map(distributor => source_for(distributor, folder))
  _lock = lock_folder(folder)
  var remembered = load_last_run(folder, label.currency)

  if options.trial {
    var rendered = reconcile(options, label, sources, edit remembered)
    report.mark_as_trial(edit rendered)
    print_report(rendered)
    return
  }

  // This comes first, so that no request is spent on a report that has nowhere to be kept.
  reports = make_reports_folder(folder)
  rendered = reconcile(options, label, sources, edit remembered)
  print_report(rendered)
  keep_copy(reports, rendered)

  // This comes last, since no later report shows this run's restatements once it's remembered.
  remember(folder, remembered)
}

fn main() -> u8 {
  options = cli.read<Options>("reconcile") catch e { return cli.report(e) }

  // Fetching reports its own setbacks, by the distributor's name.
  with Http = client.new_pool(quiet: true) {
    run(options) catch e {
      failure = match e {
        Failure(failure) => failure
        io.Error(reason) => Failure { cause: :local_io, message: reason.text() }
      }

      return io.report(
        failure.cause.exit_code,
        "reconcile: {system.unquoted_line(failure.message)}",
      )
    }
  }

  0
}
