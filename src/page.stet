// Reads the JSON of one page of a statement.
import json { Json }
import ./details
import ./period { Period }
import ./statement { Item }

pub data Page {
  period: Period,
  page: Int,
  pages: PageCount,
  revision: Text = "",
  lines: List<Item>,
}

pub Page is Json

data RawPage { lines: List<json.RawJson> }
RawPage is Json

type PageCount = Int where it >= 1

pub fn Page.read(body: [u8], detail_names: [Text]) -> Page {
  var page = json.decode<Page>(body)
  if detail_names.is_empty() { return page }

  for at, line in json.decode<RawPage>(body).lines {
    page.lines[at].details = details.read(line, detail_names) catch e {
      fail details.Unreadable { reason: "lines[{at}]: {e.reason}" }
    }
  }

  page
}
