// Fetches the distributors' statements, a page at a time.
import backoff
import io
import rate_limit
import system
import tasks
import web
import ./pacing { Pacer, Usage }
import ./page { Page }
import ./period { Period }
import ./setback { setback_in }
import ./statement { Item, Statement, StatementId }
import ./usage_file { stamp }

const request_timeout = 60s
const long_wait = 5s  // The user is told of any wait that's this long.

// How many of each one page may meet before the run gives up.
const max_back_offs = 20
const max_faults = 5

// The wait after a setback doubles each time, from the first of these up to the second. A
// Retry-After can make it longer.
const first_retry_wait = 1s
const longest_retry_wait = 60s

// `usage_file` carries the distributor's recent requests and back-off from one run to the next.
pub data Source {
  name: Text,
  site: web.Site,
  limit: rate_limit.WindowLimit,
  usage_file: Path,
  detail_names: List<Text> = [],
}

fn Source.statement(self, period: Period) -> StatementId {
  StatementId { distributor: @name, period }
}

pub data FetchFailure { statement: StatementId, page: Int, reason: Text }

pub FetchFailure is Shown {
  fn text(self) -> Text {
    "{@statement.distributor}, {@statement.period}, page {@page}: {@reason}"
  }
}

// Returns every source's statement for every period. Each source has a task of its own, so that
// one's waits don't hold up another.
pub fn fetch_statements(sources: [Source], periods: [Period]) -> List<Statement> {
  boot_id = usage_file.read_boot_id()
  by_source = tasks.map(sources, source => {
    var fetcher = Fetcher.new(source, boot_id)
    periods.map(period => Statement { id: source.statement(period), items: fetcher.items(period) })
  })

  var statements = List<Statement>()
  for batch in take by_source { statements.append(batch) }
  statements
}

// Makes the requests to one distributor, one at a time.
type Fetcher { source: Source, boot_id: Text?, api: web.Client, pacer: Pacer }
  claim @api.retry is none  // The pacer wouldn't count the client's own retries.

fn Fetcher.new(source: Source, boot_id: Text?) -> Fetcher {
  // The pacer has this distributor's limit, and carries on from the file that it will be saved to.
  claim if succeeds {
    last Pacer.new returned pacer
      and identical(result.pacer, pacer)
      and identical(result.source, source)
      and result.boot_id == boot_id
  }

  claim every stamp(_) returned stamped { stamped.boot_id == boot_id }

  claim before Pacer.new(limit, usage, stamped, now) {
    limit == source.limit
      and stamp returned stamped
      and Clock.monotonic returned now
      and any usage_file.load(file, _) returned loaded {
        identical(file, source.usage_file) and loaded == usage
      }
  }

  // The stamp is read first, so that a stall in between can only make this run wait longer.
  claim before Pacer.new(_, _, _, now) {
    after stamp(_) returned _ { Clock.monotonic returned now }
  }

  // It doesn't start until every request of an earlier run has had its time to arrive.
  claim before Pacer.new(_, usage, _, _) {
    any Usage.time_to_settle(settling, stamped) returned wait {
      settling == usage
        and stamp returned stamped
        and sleep_before_request(delay: wait) returned true
    }
  }

  // If a reused connection turns out to be closed, the client sends the request again by itself,
  // and the pacer wouldn't count that one.
  network = web.Network { reuse: :never }
  api = web.Client { site: source.site, timeout: request_timeout, network }
  usage = usage_file.load(source.usage_file, boot_id)
  if not sleep_before_request(source.name, usage.time_to_settle(stamp(boot_id))) {
    fail io.error(source.usage_file, :canceled)
  }

  pacer = Pacer.new(source.limit, usage, stamp(boot_id), Clock.monotonic())
  Fetcher { source, boot_id, api, pacer }
}

fn Fetcher.save_usage(self, next_timeout: Duration? = none) {
  // It's this distributor's pacer that's saved, in its own file, and nothing else is.
  claim if succeeds { usage_file.save returned _ }
  claim before usage_file.save(file, boot_id, pacer, timeout) {
    identical(file, @source.usage_file)
      and boot_id == @boot_id
      and identical(pacer, @pacer)
      and timeout == next_timeout
  }

  usage_file.save(@source.usage_file, @boot_id, @pacer, next_timeout)
}

fn Fetcher.items(edit self, period: Period) -> List<Item>? {
  // The pages are asked for in order, each once, and the items are all of their lines.
  claim before Fetcher.page(_, asked, number) {
    asked == period and number == Fetcher.page.calls.size + 1
  }

  claim if succeeds and result is some(items) {
    items == Fetcher.page.calls.flat_map(call => lines_in(call.result))
  }

  // No page is left out, and there's only no statement if there's no first page.
  claim if succeeds and result is not none {
    every Fetcher.page(_, _, _) returned answer {
      answer is some(page) and page.pages == Fetcher.page.calls.size
    }
  }

  claim if succeeds and result is none { Fetcher.page(number: 1) returned none }

  Page { pages, revision, lines, .. } = take try @page(period, 1)
  var items = lines
  for number in 2..=pages {
    invariant Fetcher.page.calls.size == number - 1
    invariant items == Fetcher.page.calls.flat_map(call => lines_in(call.result))
    invariant every Fetcher.page(_, _, _) returned answer {
      answer is some(seen) and seen.pages == pages
    }

    // Pages of two versions of a statement could skip some lines and repeat others.
    page = @page(period, number) else fail @failure(period, number, "the page is missing")
    if page.pages != pages or page.revision != revision {
      fail @failure(period, number, "the statement changed while it was being read, so run again")
    }

    items.append(page.lines)
  }

  items
}

// A call's result is none if it failed, and the page is none if it wasn't there.
spec fn lines_in(answer: Page??) -> [Item] {
  if answer is some(some(page)) { page.lines } else { [] }
}

// Returns none if the distributor has no such page.
fn Fetcher.page(edit self, period: Period, number: Int) -> Page? {
  claim if succeeds and result is some(page) { page.period == period and page.page == number }
  claim if succeeds and result is none {
    last Fetcher.get returned response and response.status == 404
  }

  response = @get("/statements/{period}?page={number}") catch NoAnswer { reason } {
    fail @failure(period, number, reason)
  }

  if response.status == 404 { return none }
  if response.status != 200 {
    fail @failure(period, number, "it answered {response.status}")
  }

  page = Page.read(response.body, @source.detail_names) catch e {
    fail @failure(period, number, "the page can't be read: {e}")
  }

  if page.period != period or page.page != number {
    fail @failure(period, number, "it sent page {page.page} of {page.period} instead")
  }

  page
}

data NoAnswer { reason: Text }

// Asks until there's an answer that asking again wouldn't improve.
fn Fetcher.get(edit self, path: Url) -> web.Response {
  // Each setback pauses the pacer for at least as long as was asked, and that's saved, before
  // another request is made.
  claim before Fetcher.send_in_turn(_, _) { are_setbacks_heeded() }
  claim if succeeds or fails NoAnswer(_) { are_setbacks_heeded() }

  // A pause counts from after the response, and is never taken back.
  claim before Pacer.pause(_, _, now) {
    after Fetcher.send_in_turn(_, _) returned _ { Clock.monotonic returned now }
  }

  claim @pacer.paused_until >= old @pacer.paused_until

  var back_offs = 0, faults = 0
  loop {
    sent = @send_in_turn(path)
    setback = setback_in(sent) else {
      // Without this save, the next run would wait for the request as if it were still under way.
      tasks.uncanceled(forever, () => @save_usage())
      :response(response) = sent else fail NoAnswer { reason: sent.describe() }
      return response
    }

    if setback.is_back_off { back_offs += 1 } else { faults += 1 }
    retry_wait = backoff.delay_after(back_offs + faults, first_retry_wait, longest_retry_wait)
    @pacer.pause(max(setback.asked_wait, retry_wait), Clock.monotonic())

    // The next run has to know of this, even if another distributor's failure is ending this one.
    tasks.uncanceled(forever, () => @save_usage())
    if back_offs == max_back_offs or faults == max_faults {
      fail NoAnswer { reason: "gave up after {back_offs + faults} tries: {setback.reason}" }
    }

    Log.line("{@source.name}: {system.unquoted_line(setback.reason)}, and will be asked again")
  }
}

spec fn are_setbacks_heeded() -> Bool { are_results_examined() and are_pauses_saved() }

spec fn are_results_examined() -> Bool {
  after Fetcher.send_in_turn(_, _) returned sent {
    any setback_in(seen) returned _ { identical(seen, sent) }
  }
}

spec fn are_pauses_saved() -> Bool {
  after setback_in(_) returned some(setback) {
    any Pacer.pause(paused, wait, _) returned _ {
      wait >= setback.asked_wait
        and any Fetcher.save_usage(saved, _) returned _ { identical(saved.pacer, paused) }
    }
  }
}

// Every request goes through here.
fn Fetcher.send_in_turn(edit self, path: Url) -> web.SendResult {
  // A request is only sent once the pacer has allowed it, and it's always counted.
  claim before web.Client.send(_, _, _) { last pacing.Pacer.delay returned wait and wait <= 0s }
  claim web.Client.send.calls.size <= 1
  claim if succeeds {
    pacing.Pacer.count_request.calls.size == web.Client.send.calls.size
  }

  // It's this distributor's pacer that allows it, and the client tries it only once.
  claim web.Http.send.calls.size <= 1
  claim before web.Client.send(_, _, _) {
    any Fetcher.wait_for_turn(waited) returned true { identical(waited.pacer, old @pacer) }
  }

  // It's saved as under way before it's sent, and counted as of a time after it has ended.
  claim before web.Client.send(_, _, _) {
    Fetcher.save_usage(next_timeout: request_timeout) returned _
  }

  claim before Pacer.count_request(_, now) {
    web.Client.send returned _
      and after web.Client.send(_, _, _) returned _ { Clock.monotonic returned now }
  }

  claim every Pacer.count_request(counted, _) returned _ { identical(counted, @pacer) }
  claim @pacer.paused_until == old @pacer.paused_until

  // Whatever comes of it is handed back, so that no back-off goes unseen.
  claim if succeeds {
    every web.Client.send(_, _, _) returned sent { identical(sent, result) }
  }

  if not @wait_for_turn() { return :canceled(none) }

  // The request is saved before it's sent, so that it counts even if this run is killed.
  @save_usage(next_timeout: request_timeout)

  // With `truncate_body`, a back-off's headers are seen even if its body breaks off.
  request = web.Request { max_body: system.no_limit, truncate_body: true }

  // The answer may be a back-off, so it's awaited even if another distributor has failed the run.
  sent = tasks.uncanceled(forever, () => @api.send(path, request))
  @pacer.count_request(Clock.monotonic())
  sent
}

// Returns false if the task is canceled first.
fn Fetcher.wait_for_turn(self) -> Bool {
  claim before Pacer.delay(pacer, now) {
    identical(pacer, @pacer) and last Clock.monotonic returned now
  }

  claim if result { last Pacer.delay returned wait and wait <= 0s }

  loop {
    delay = @pacer.delay(Clock.monotonic())
    if delay <= 0s { return true }
    if not sleep_before_request(@source.name, delay) { return false }
  }
}

// Returns false if the task is canceled first.
fn sleep_before_request(name: Str, delay: Duration) -> Bool {
  if delay >= long_wait {
    Log.line("{name}: the next request is in {delay.ms().ceil_div(1000)}s")
  }

  delay <= 0s or tasks.sleep(delay) is :woke
}

fn Fetcher.failure(self, period: Period, page: Int, reason: Str) -> FetchFailure {
  FetchFailure { statement: @source.statement(period), page, reason }
}
