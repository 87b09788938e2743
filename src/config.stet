// The accountant's config file: the label's currency, the exchange rates and the distributors.
import json { Json }
import rate_limit
import system { Setting }
import url
import ./details
import ./money { Currency, Rate }
import ./period { Period }

pub data Config {
  currency: Currency,
  rates: Map<Period, Map<Currency, Rate>> = Map(),
  distributors: List<Distributor>,
}
  where not distributors.is_empty(), "there are no distributors",
    Set.of(distributors.map(each => each.name)).size == distributors.size,
    "two distributors have the same name",
    Set.of(distributors.map(each => address_key("{each.url}"))).size == distributors.size,
    "two distributors have the same url",
    rates.all((_, by_currency) => not by_currency.has(currency)),
    "the label's own currency can't have a rate"

pub Config is Json

pub data Distributor { name: Name, url: Setting, limit: Limit, details: details.Names = [] }

// The order that they're written in doesn't matter.
pub fn Distributor.detail_names(self) -> List<Text> { @details.sorted() }

// Returns the same text for each spelling of an address, by http or https. A url that's invalid is
// left as it is, and is refused later.
fn address_key(text: Str) -> Text {
  parts = url.parse(text) else return text
  host = parts.normalized_host() else return text
  usual_port: u16 = if parts.normalized_scheme() == "https" { 443 } else { 80 }
  port = if parts.port is some(number) and number != usual_port { ":{number}" } else { "" }
  segments = parts.path.split('/').filter(segment => not segment.is_empty())
  path = segments.map(segment => segment.percent_decode() else segment).join("/")
  "{host}{port}/{path}?{parts.query else ""}"
}

// A name is also part of a file's name, on a disk that may ignore case.
pub type Name = Text
  where 1 <= it.size <= 100 and it.bytes.all(byte => byte is 'a'..='z' | '0'..='9' | '-' | '_'),
    "must be 1 to 100 lower-case letters, digits, hyphens or underscores"

// At most `requests` in any window of `seconds`.
pub data Limit { requests: RequestCount, seconds: WindowSeconds }

// rate_limit supports this many requests, and a window of up to 366 days. The pacer adds a margin
// to each window, so a config's is a day shorter. See `pacing.longest_window`.
pub type RequestCount = Int where 1 <= it <= 0x7fff_ffff
pub type WindowSeconds = Int where 1 <= it <= 365 * 24 * 60 * 60

pub fn Limit.window_limit(self) -> rate_limit.WindowLimit {
  claim result.n == @requests and result.per.micros() == @seconds * 1_000_000

  rate_limit.WindowLimit { n: @requests, per: 1s * @seconds }
}

// Returns what one unit of `currency` was worth in the label's currency during `period`.
pub fn Config.rate(self, period: Period, currency: Currency) -> Rate? {
  if currency == @currency { return 1 }
  try (try @rates.get(period)).get(currency)
}
