import ./samples { date }

fn labels(day: Str) -> List<Text> {
  Grain.all.map(grain => Period.around(date(day), grain).label())
}

expect labels("2027-01-01") == ["2027-01-01", "2027-01", "2027-Q1"]
expect labels("2027-03-31") == ["2027-03-31", "2027-03", "2027-Q1"]
expect labels("2027-04-01") == ["2027-04-01", "2027-04", "2027-Q2"]
expect labels("2026-12-31") == ["2026-12-31", "2026-12", "2026-Q4"]

test "a period's first day gives nothing away about the day that it was made from" {
  expect Period.around(date("2028-02-29"), :month).first_day == date("2028-02-01")
  expect Period.around(date("2027-09-30"), :quarter).first_day == date("2027-07-01")
}

test "a period doesn't cover the same days of another year" {
  expect not Period.around(date("2027-02-03"), each(Grain.all)).covers(date("2026-02-03"))
}

test "a quarter's label reads back" (day: Date) {
  quarter = Period.around(day, :quarter)
  expect parse_quarter(quarter.label()) == if day.year == 0 { none } else { some(quarter) }
}

test "nothing else is read as a quarter" {
  for label in [
    "", "2026", "2026-Q", "2026-Q0", "2026-Q5", "2026-Q01", "2026-q1", "2026-Q1 ", " 2026-Q1",
    "26-Q1", "+026-Q1", "-026-Q1", "+2026-Q1", "02026-Q1", "12026-Q1", "0000-Q4", "2026-01",
    "2026-Q1-Q1",
  ] {
    expect parse_quarter(label) is none
  }
}
