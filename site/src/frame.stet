// The frame is the span of days that the panes show. Each day is a column of the same width.
import ./days { Span }

const fewest_days = 21

// Slides a frame back inside the records, and only shrinks it if it still doesn't fit.
pub fn fit(wanted: Span, records: Span) -> Span {
  claim if records.size() > 0 { records.first <= result.first <= result.last <= records.last }

  size = min(max(wanted.size(), fewest_days), records.size())
  first = max(min(wanted.first, records.last - size + 1), records.first)
  Span { first, last: first + size - 1 }
}

// Shows a bracket with the four weeks on each side that it's usually compared with.
pub fn around(bracket: Span) -> Span { Span { first: bracket.first - 28, last: bracket.last + 28 } }

pub fn centered(frame: Span, day: Int) -> Span {
  first = day - frame.size() / 2
  Span { first, last: first + frame.size() - 1 }
}

// The day that's a fraction of the way across a frame, or the nearest one if that's outside it.
pub fn day_at(frame: Span, fraction: F64) -> Int {
  frame.first + (fraction * F64(frame.size())).floor().to_int_clamped(0, frame.size() - 1)
}

// The fraction of the way across a frame at which a day's middle is.
pub fn fraction_at(frame: Span, day: Int) -> F64 {
  (F64(day - frame.first) + 0.5) / F64(frame.size())
}

// How far across the frame a day's left edge is, in percent.
pub fn left(frame: Span, day: Int) -> F64 { F64(day - frame.first) * 100.0 / F64(frame.size()) }

pub fn width(frame: Span, span: Span) -> F64 { F64(span.size()) * 100.0 / F64(frame.size()) }

pub data Tick { key day: Int, label: Text }

// About `most` dates to label a frame with: Mondays if they fit, or else months or years.
pub fn ticks(frame: Span, most: Int) -> List<Tick> {
  weeks = frame.size().ceil_div(7 * most)
  months = [1, 2, 3, 6, 12, 24].first_where(it => it * 30 * most >= frame.size()) else 60
  var found = List<Tick>()
  for day in frame.first..=frame.last {
    date = days.to_date(day)
    if weeks <= 3 {
      if date.weekday() == 1 and day.floor_div(7) % weeks == 0 {
        found.push(Tick { day, label: days.format(day, "%-d %b") })
      }
    } else if date.day == 1 and (date.year * 12 + date.month - 1) % months == 0 {
      found.push(Tick { day, label: days.format(day, if date.month == 1 { "%Y" } else { "%b" }) })
    }
  }

  found
}

// Gives each of these days a row, counting from 0, so that their dots don't overlap if `across`
// dots fit side by side in the frame.
pub fn dot_rows(frame: Span, dotted: [Int], across: Int) -> List<Int> {
  var rows = List.filled(dotted.size, 0), latest_in_row = List<Int>()
  for i in dotted.sorted_indexes((a, b) => a < b) {
    if latest_in_row.find_where(it => (dotted[i] - it) * across >= frame.size()) is some(row) {
      (rows[i], latest_in_row[row]) = (row, dotted[i])
    } else {
      rows[i] = latest_in_row.size
      latest_in_row.push(dotted[i])
    }
  }

  rows
}
