test "a period reads back from its text" (period: Period) {
  expect Period.read("{period}") == period
}

test "only a year and a quarter make a period" {
  text = each("", "2026", "2026-Q", "2026-Q0", "2026-Q5", "26-Q1", "+026-Q1", "2026-Q01", "2026-q1")
  expect Period.read(text) is none
}

test "a range includes both ends, and crosses years" {
  first = Period { year: 2025, quarter: 3 }
  last = Period { year: 2026, quarter: 2 }
  expect "{first.through(last)}" == "[2025-Q3, 2025-Q4, 2026-Q1, 2026-Q2]"
  expect first.through(first) == [first]
  expect last.through(first).is_empty()
}
