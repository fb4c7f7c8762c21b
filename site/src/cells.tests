fn iso(cell: Str, order: DateOrder? = none) -> Text? {
  days.format(try read_day(cell, order), "%F")
}

test "dates are read in any order that's known, and never guessed" {
  expect iso("2026-03-04") == "2026-03-04" and iso("2026/3/4 00:00:00") == "2026-03-04"
  expect iso("3.4.2026", :day_first) == "2026-04-03"
    and iso("3/4/2026", :month_first) == "2026-03-04"
  expect iso("3/4/2026") is none
  expect order_shown_by("13/4/2026") == :day_first and order_shown_by("4/13/2026") == :month_first
  expect order_shown_by("2026-04-13") is none
}

expect iso(each("2026-02-30", "3/4/26", "9999-01-01", "soon", ""), :day_first) is none
expect read_units(each("1234", "1,234", "1234.0", "1,234.00")) == 1234
expect read_units(each("1,5", "1.000", "0,500", "2.5", "-3", "", "12 kg", "9999999999")) is none
