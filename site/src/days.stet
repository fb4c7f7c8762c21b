// Days are counted from 1 January 1970, so two days fall on the same weekday when they differ by a
// multiple of seven.
import time
import zone

// A day that a sale or an offer can be dated, from 1 January 1900 to 31 December 2199.
pub type Day = Int where -25_567 <= it <= 84_005

// A run of days that includes both of its ends. It's empty if `last` is before `first`.
pub data Span { first: Int, last: Int }

pub fn Span.size(self) -> Int { max(@last - @first + 1, 0) }

pub fn Span.has(self, day: Int) -> Bool { @first <= day <= @last }

pub fn Span.days(self) -> List<Int> {
  claim result == range_list(@first, @last + 1)

  List.filled_by(@size(), i => @first + i)
}

pub fn Span.within(self, other: Span) -> Span {
  Span { first: max(@first, other.first), last: min(@last, other.last) }
}

// The shortest span that has both in it.
pub fn Span.joined(self, other: Span) -> Span {
  Span { first: min(@first, other.first), last: max(@last, other.last) }
}

pub fn Span.overlaps(self, other: Span) -> Bool {
  max(@first, other.first) <= min(@last, other.last)
}

// Whether they overlap, or one starts on the day after the other ends.
pub fn Span.meets(self, other: Span) -> Bool {
  @first <= other.last + 1 and other.first <= @last + 1
}

// Gathers days that are in order into unbroken runs.
pub fn runs(days: [Int]) -> List<Span> {
  var found = List<Span>()
  for day in days {
    if edit found.last() is some(run) and run.last == day - 1 {
      run.last = day
    } else {
      found.push(Span { first: day, last: day })
    }
  }

  found
}

pub fn from_date(date: time.Date) -> Day? { Day.of(date.day_number()) }

pub fn to_date(day: Int) -> time.Date { time.Date.from_day_number(day) }

// Writes a day with a strftime pattern.
pub fn format(day: Int, pattern: Str = "%-d %b %Y") -> Text {
  zone.format(pattern, to_date(day).start_of_day())
}

// Writes a span without repeating the month or the year that its ends share.
pub fn Span.label(self) -> Text {
  if @first == @last { return format(@last) }
  (from, to) = (to_date(@first), to_date(@last))
  pattern = if from.year != to.year {
    "%-d %b %Y"
  } else if from.month != to.month {
    "%-d %b"
  } else {
    "%-d"
  }

  "{format(@first, pattern)} – {format(@last)}"
}
