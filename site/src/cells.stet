// Reads dates, counts and names as spreadsheets write them.
import time
import unicode
import ./days { Day }
import ./products { Units }

pub type DateOrder = day_first | month_first

fn date_parts(cell: Str) -> (Int, Int, Int)? {
  // A time of day may follow the date.
  date = cell.cut(' ').0.cut('T').0.replace("/", "-").replace(".", "-")
  [a, b, c] = date.split('-').list() else return none
  (try a.to_int(), try b.to_int(), try c.to_int())
}

// The order that a date such as 25/03/2026 gives away. 03/04/2026 gives away none.
pub fn order_shown_by(cell: Str) -> DateOrder? {
  (a, b, _) = try date_parts(cell)
  if a > 31 { none } else if a > 12 { :day_first } else if b > 12 { :month_first } else { none }
}

// A date that starts with its year needs no `order`. Any other is never guessed at.
pub fn read_day(cell: Str, order: DateOrder?) -> Day? {
  (a, b, c) = try date_parts(cell)
  (year, month, day) = if a > 31 {
    (a, b, c)
  } else if a == b or (try order) == :day_first {
    (c, b, a)
  } else {
    (c, a, b)
  }

  days.from_date(try time.Date.of(year, month, day))
}

// Takes 1234, 1,234 and 1234.00. It refuses 1,5 and 1.000, which mean other things in Europe.
pub fn read_units(cell: Str) -> Units? {
  whole = cell.strip_suffix(".00") else cell.strip_suffix(".0") else cell
  groups = whole.split(',').list()
  if groups.size > 1 {
    if not (1 <= groups[0].size <= 3) or whole.starts_with("0") { return none }
    if groups[1..].any(group => group.size != 3) { return none }
  }

  Units.of(try whole.replace(",", "").to_int())
}

// Two names have the same key if they differ only in capitals or spacing.
pub fn name_key(cell: Str) -> Text { unicode.name_key(unicode.words(cell).join(" ")) }
