// Lays out the report: a summary, the statements' totals, and then a table for each category.
import unicode
import ./comparing { Absent }
import ./details { Detail }
import ./matching { Category, Entry, Line }
import ./money { Currency }
import ./period { Period }
import ./totals { Total }

// A longer code goes at the end of its row, since every row would be padded to match it.
const max_aligned_code_bytes = 60

pub data Report {
  first: Period,
  last: Period,
  currency: Currency,
  entries: List<Entry>,
  totals: List<Total>,
  absent: List<Absent>,
}

table title(category: Category) -> Str {
  :restated   => "Restated"
  :duplicated => "Duplicated"
  :new        => "New since the last run"
  :missing    => "Missing from this run"
  :matched    => "Matched"
}

pub fn Report.render(self) -> Text {
  sections = Category.all.map(category => (category, @section(category)))
  var text =
    "Royalty reconciliation for {@first} to {@last}, in {@currency}\n\n{@summary(sections)}"
  if not @totals.is_empty() { text.add("\nStatement totals\n{@statement_totals()}") }
  if not @absent.is_empty() { text.add("\nNo statement, so not compared\n") }
  for statement in @absent { text.add("{@absent_row(statement)}\n") }

  for (category, entries) in sections {
    if not entries.is_empty() { text.add("\n{title(category)}\n{@line_table(entries)}") }
  }

  text
}

// Whether the only difference is the mark at the end of the first line.
pub spec fn is_trial_of(trial: [u8], real: [u8]) -> Bool {
  end = real.find('\n') else real.size
  trial == real[..end] + " (trial, not remembered)".bytes + real[end..]
}

pub fn mark_as_trial(edit rendered: Text) {
  claim is_trial_of(rendered.bytes, (old rendered).bytes)

  rendered.insert(rendered.bytes.find_or_end('\n'), " (trial, not remembered)")
}

fn Report.section(self, category: Category) -> List<Entry> {
  @entries.filter(entry => entry.category() == category)
}

fn Report.summary(self, sections: [(Category, List<Entry>)]) -> Text {
  var rows: List<List<Text>> = [["", "Lines before", "Lines now", "Before", "Now", "Change"]]
  for (category, entries) in sections { rows.push(@summary_row(title(category), entries)) }
  rows.push(@summary_row("Total", @entries))
  unicode.format_table(rows, [:left, :right, :right, :right, :right, :right])
}

fn Report.summary_row(self, name: Str, entries: [Entry]) -> List<Text> {
  before = entries.sum(entry => matching.total(entry.earlier))
  now = entries.sum(entry => matching.total(entry.fetched))
  [
    name,
    "{entries.sum(entry => entry.earlier.size)}",
    "{entries.sum(entry => entry.fetched.size)}",
    money.format(before, @currency),
    money.format(now, @currency),
    @signed(now - before),
  ]
}

fn Report.statement_totals(self) -> Text {
  var rows: List<List<Text>> = [
    [
      "Distributor", "Period", "Currency", "Stated before", "Stated now", "Stated change",
      "Converted", "Rounding",
    ],
  ]
  for total in @totals {
    change = total.now - total.before
    rows.push([
      total.account.statement.distributor,
      "{total.account.statement.period}",
      total.account.currency,
      money.format_sum(total.before),
      money.format_sum(total.now),
      "{plus_sign(change)}{money.format_sum(change)}",
      money.format(total.converted, @currency),
      @signed(total.rounding),
    ])
  }

  converted = money.format(@totals.sum(total => total.converted), @currency)
  rounding = @signed(@totals.sum(total => total.rounding))
  rows.push(["Total", "", "", "", "", "", converted, rounding])
  unicode.format_table(rows, [:left, :left, :left, :right, :right, :right, :right, :right])
}

fn Report.absent_row(self, statement: Absent) -> Text {
  name = "{statement.id.distributor} {statement.id.period}"
  if statement.lines == 0 { return name }

  count = if statement.lines == 1 { "1 line" } else { "{statement.lines} lines" }
  "{name} (last served with {count}, {money.format(statement.minor, @currency)})"
}

// Each line of either run has a cell of its own. An entry's change is on its last row.
fn Report.line_table(self, entries: [Entry]) -> Text {
  var rows: List<List<Text>> = [
    [
      "Distributor", "Period", "Recording", "Stated before", "Stated now", "Before", "Now",
      "Change",
    ],
  ]
  for entry in entries {
    // Lines that are compared by recording have different details, so no two share a row.
    first_fetched_row = if entry.is_by_recording { entry.earlier.size } else { 0 }
    height = max(entry.earlier.size, first_fetched_row + entry.fetched.size)
    code = entry.subject.recording
    is_aligned = code.size <= max_aligned_code_bytes
    for row in 0..height {
      earlier = entry.earlier.get(row)
      fetched = entry.fetched.get(row - first_fetched_row)
      var cells: List<Text> = [
        entry.subject.distributor,
        "{entry.subject.period}",
        if is_aligned { code } else { "(see right)" },
        stated(earlier),
        stated(fetched),
        @converted(earlier),
        @converted(fetched),
        if row == height - 1 { @signed(entry.change()) } else { "" },
      ]

      // These share the last cell, which is the only one that no other row is padded to match.
      var ending = List<Text>()
      if not is_aligned { ending.push(code) }
      line = earlier else fetched else panic("every row has a line")
      if not line.subject.details.is_empty() { ending.push(listed(line.subject.details)) }
      if not ending.is_empty() { cells.push(ending.join("  ")) }
      rows.push(cells)
    }
  }

  unicode.format_table(rows, [:left, :left, :left, :right, :right, :right, :right, :right])
}

fn listed(details: [Detail]) -> Text {
  details.map(detail => "{detail.name}={detail.value}").join(", ")
}

fn stated(cell: read Line?) -> Text {
  line = cell else return "-"
  "{line.amount.text().without_trailing_zeros()} {line.currency}"
}

fn Report.converted(self, cell: read Line?) -> Text {
  line = cell else return "-"
  money.format(line.minor, @currency)
}

fn Report.signed(self, change: i128) -> Text {
  "{plus_sign(change)}{money.format(change, @currency)}"
}

fn plus_sign(change: i128) -> Str {
  if change > 0 { "+" } else { "" }
}

// Every entry is in exactly one of the report's sections.
pub proof fn sections_share_out_the_entries(report: Report, entry: Entry, category: Category) {
  claim report.section(category).count_of(entry)
    == if category == entry.category() { report.entries.count_of(entry) } else { 0 }
}
