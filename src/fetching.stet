// Fetches the distributors' statements, a page at a time.
import json { Json }
import system
import tasks
import web
import ./money { Amount, Currency }
import ./period { Period }

const request_timeout = 60s

pub data Source { name: Text, site: web.Site }

// `items` is none if the distributor has no statement for the period.
pub data Statement { distributor: Text, period: Period, items: List<Item>? }

// A line item as the distributor sent it.
pub data Item { recording: Recording, amount: Amount, currency: Currency }

pub type Recording = Text where not it.is_blank(), "can't be blank"

data Page { period: Period, page: Int, pages: PageCount, revision: Text = "", lines: List<Item> }
Page is Json

type PageCount = Int where it >= 1

pub data FetchFailure { distributor: Text, period: Period, page: Int, reason: Text }

pub FetchFailure is Shown {
  fn text(self) -> Text { "{@distributor}, {@period}, page {@page}: {@reason}" }
}

// Returns every source's statement for every period. Each source has a task of its own, so that
// one's waits don't hold up another.
pub fn fetch_statements(sources: [Source], periods: [Period]) -> List<Statement> {
  by_source = tasks.map(sources, source => {
    var fetcher = Fetcher.new(source)
    periods.map(period => Statement {
      distributor: source.name,
      period,
      items: fetcher.items(period),
    })
  })

  var statements = List<Statement>()
  for batch in take by_source { statements.append(batch) }
  statements
}

// Makes the requests to one distributor, one at a time.
type Fetcher { name: Text, api: web.Client }

fn Fetcher.new(source: Source) -> Fetcher {
  Fetcher { name: source.name, api: web.Client { site: source.site, timeout: request_timeout } }
}

fn Fetcher.items(edit self, period: Period) -> List<Item>? {
  Page { pages, revision, lines, .. } = take try @page(period, 1)
  var items = lines
  for number in 2..=pages {
    // Pages of two versions of a statement could skip some lines and repeat others.
    page = @page(period, number) else fail @failure(period, number, "the page is missing")
    if page.pages != pages or page.revision != revision {
      fail @failure(period, number, "the statement changed while it was being read, so run again")
    }

    items.append(page.lines)
  }

  items
}

// Returns none if the distributor has no such page.
fn Fetcher.page(edit self, period: Period, number: Int) -> Page? {
  response = @get("/statements/{period}?page={number}") catch NoAnswer { reason } {
    fail @failure(period, number, reason)
  }

  if response.status == 404 { return none }
  if response.status != 200 {
    fail @failure(period, number, "it answered {response.status}")
  }

  page = json.decode<Page>(response.body) catch e {
    fail @failure(period, number, "the page can't be read: {e}")
  }

  if page.period != period or page.page != number {
    fail @failure(period, number, "it sent page {page.page} of {page.period} instead")
  }

  page
}

data NoAnswer { reason: Text }

fn Fetcher.get(edit self, path: Url) -> web.Response {
  match take @api.send(path, web.Request { max_body: system.no_limit }) {
    :response(response) => response
    other => fail NoAnswer { reason: other.describe() }
  }
}

fn Fetcher.failure(self, period: Period, page: Int, reason: Str) -> FetchFailure {
  FetchFailure { distributor: @name, period, page, reason }
}
