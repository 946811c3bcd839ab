fn ends_of(date: Str) -> Text {
  range = parse(date) else return "not a date"
  "{format(range.first)} {format(range.last)}"
}

expect ends_of("2241") == "2241-01-01 2241-12-31"
expect ends_of("2240-02") == "2240-02-01 2240-02-28"
expect ends_of("7-3-5") == "0007-03-05 0007-03-05"
expect ends_of("999999-12") == "999999-12-01 999999-12-31"

expect parse(each("", "-5", "+5", "2241-", "2241-13", "2241-00", "2241-04-31")) is none
expect parse(each("2240-02-29", "2241-01-01-01", "1000000", "99999999999999999999")) is none

expect format(-1) == "-0001-12-31"

test "every day of a year reads back as itself" {
  year = each(0, 2240, max_year)
  for day in year * 365..(year + 1) * 365 {
    expect parse(format(day)) == DayRange { first: day, last: day }
  }
}
