import ./fixtures { day_of, season }

// The holidays from 2023 to 2025, which have a leap year between them.
fn holidays(of: Season?) -> List<Text> {
  three_years = days.Span { first: day_of("2023-01-01"), last: day_of("2025-12-31") }
  three_years.days().filter(day => is_holiday(of, day)).map(day => days.format(day, "%y-%m-%d"))
}

test "a season includes both of its ends, every year" {
  expect holidays(season("04-30", "05-01"))
    == ["23-04-30", "23-05-01", "24-04-30", "24-05-01", "25-04-30", "25-05-01"]
  expect holidays(season("12-25", "12-25")) == ["23-12-25", "24-12-25", "25-12-25"]
  expect holidays(none).is_empty()
}

test "a season may cross New Year, and even take the whole year" {
  expect holidays(season("12-31", "01-01"))
    == ["23-01-01", "23-12-31", "24-01-01", "24-12-31", "25-01-01", "25-12-31"]
  expect holidays(season("06-15", "06-14")).size == 1096
}

test "29 February is only a holiday in the years that have it" {
  expect holidays(season("02-29", "02-29")) == ["24-02-29"]
  expect holidays(season("02-28", "02-29")) == ["23-02-28", "24-02-28", "24-02-29", "25-02-28"]
  expect holidays(season("02-29", "03-01")) == ["23-03-01", "24-02-29", "24-03-01", "25-03-01"]
}

test "a date that no year has is refused" {
  (month, day) = each((4, 31), (2, 30), (1, 32), (1, 0), (1, -1))
  expect MonthDay.of(month, day) is none
}
