// The invented world's calendar. It has our months but no leap days, so that a number of years is
// always the same number of days. A date is a count of days from the epoch, which is 0000-01-01.

pub const days_in_year = 365
pub const max_year = 999_999  // The latest year that can be written. Later ones can be worked out.

// The day of the year on which each month starts, and then the next year.
const month_starts = [0, 31, 59, 90, 120, 151, 181, 212, 243, 273, 304, 334, 365]

// The days that a written date may stand for, including both ends.
pub data DayRange { first: Int, last: Int }

// Reads a year, a month or a day, as in 2241, 2241-03 or 2241-03-15.
pub fn parse(text: Str) -> DayRange? {
  parts = text.split('-').list()
  new_year = (try number_between(try parts.first(), 0, max_year)) * days_in_year
  if parts.size == 1 {
    return DayRange { first: new_year, last: new_year + days_in_year - 1 }
  }

  month = try number_between(parts[1], 1, 12)
  first = new_year + month_starts[month - 1]
  days_in_month = month_starts[month] - month_starts[month - 1]
  if parts.size == 2 { return DayRange { first, last: first + days_in_month - 1 } }

  if parts.size > 3 { return none }
  day = first + (try number_between(parts[2], 1, days_in_month)) - 1
  DayRange { first: day, last: day }
}

// Reads a number that's written with digits alone.
pub fn number_between(digits: Str, low: Int, high: Int) -> Int? {
  claim if result is some(number) { low <= number <= high }

  number = try digits.parse_digits(10)
  if low <= number <= high { number } else { none }
}

// A year before the epoch gets a minus sign.
pub fn format(day: Int) -> Text {
  year = day.floor_div(days_in_year)
  day_of_year = day.floor_mod(days_in_year)
  month = month_starts.count(start => start <= day_of_year)
  day_of_month = day_of_year - month_starts[month - 1] + 1
  sign = if year < 0 { "-" } else { "" }
  "{sign}{year.abs().zero_pad(4)}-{month.zero_pad(2)}-{day_of_month.zero_pad(2)}"
}
