// The quarters that statements cover.

pub type Year = Int where 0 <= it <= 9999
pub type Quarter = Int where 1 <= it <= 4

// A calendar quarter, which is written as in 2026-Q3.
pub data Period { year: Year, quarter: Quarter }

Period is Ordered

pub Period is Shown, FromText {
  misfit = "must be a quarter, such as 2026-Q3"

  fn text(self) -> Text { "{@year.zero_pad(4)}-Q{@quarter}" }

  fn read(text: Str) -> Period? {
    (year, some(quarter)) = text.cut_text("-Q") else return none
    if year.size != 4 or quarter.size != 1 { return none }

    Period {
      year: try Year.of(try year.parse_digits(10)),
      quarter: try Quarter.of(try quarter.parse_digits(10)),
    }
  }
}

// Lists the periods from this one to `last` in order, with both included.
pub fn Period.through(self, last: Period) -> List<Period> {
  // No quarter is skipped or fetched twice.
  claim every period: Period {
    result.count_of(period) == if self <= period <= last { 1 } else { 0 }
  }

  var periods = List<Period>()
  for year in @year..=last.year {
    for quarter in 1..=4 {
      invariant every each: Period {
        periods.count_of(each)
          == if self <= each <= last
              and (each.year < year or (each.year == year and each.quarter < quarter)) {
                1
              } else {
                0
              }
      }

      period = Period { year, quarter }
      if self <= period <= last { periods.push(period) }
    }
  }

  periods
}
