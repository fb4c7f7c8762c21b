// The holiday season, which comes round on the same dates every year.
import json { Json }
import time
import ./days { Span }

// A leap year has every date that any year has.
const leap_year = 2000

pub fn most_days_in(month: time.Month) -> Int { time.days_in_month(leap_year, month) }

// A day and a month, in no particular year.
pub data MonthDay { month: time.Month, day: time.Day } where day <= most_days_in(month)
pub MonthDay is Json

// It's none for a date that no year has.
pub fn MonthDay.of(month: time.Month, day: Int) -> MonthDay? {
  claim (result is none) == every year in 0..=9999 { time.Date.of(year, month, day) is none }
  claim if result is some(it) { it.month == month and it.day == day }

  if 1 <= day <= most_days_in(month) { MonthDay { month, day } } else { none }
}

fn MonthDay.label(self) -> Text { "{@day} {time.month_names[@month - 1][..3]}" }

// Both of its ends are in it. It crosses New Year if `last` is earlier in the year than `first`.
pub data Season { first: MonthDay, last: MonthDay }
pub Season is Json

pub fn Season.label(self) -> Text { "{@first.label()} – {@last.label()}" }

// It's between the first and last days of a season that started this year or last year.
spec fn Season.has(self, date: time.Date) -> Bool {
  has_started = date.month > @first.month or (date.month == @first.month and date.day >= @first.day)
  has_ended = date.month > @last.month or (date.month == @last.month and date.day > @last.day)
  crosses_new_year =
    @last.month < @first.month or (@last.month == @first.month and @last.day < @first.day)
  if crosses_new_year { has_started or not has_ended } else { has_started and not has_ended }
}

pub fn is_holiday(season: Season?, day: Int) -> Bool {
  claim result == (season is some(it) and it.has(days.to_date(day)))

  Season { first, last } = season else return false
  date = days.to_date(day)
  (from, at, to) = (
    place_in_year(first.month, first.day),
    place_in_year(date.month, date.day),
    place_in_year(last.month, last.day),
  )
  if from <= to { from <= at <= to } else { at >= from or at <= to }
}

fn place_in_year(month: time.Month, day: time.Day) -> Int { month * 100 + day }

pub fn holidays_in(season: Season?, span: Span) -> List<Int> {
  span.days().filter(day => is_holiday(season, day))
}

// The days of a span that have the same day and month as `day`, in other years, earliest first.
pub fn in_other_years(day: Int, span: Span) -> List<Int> {
  claim every other in result { span.has(other) and is_in_another_year(other, day) }
  claim every other in span.first..=span.last {
    if is_in_another_year(other, day) { result.has(other) }
  }

  claim every i in 1..result.size { result[i - 1] < result[i] }

  date = days.to_date(day)
  var found = List<Int>()
  for year in days.to_date(span.first).year..=days.to_date(span.last).year {
    invariant every it in found { days.to_date(it).year < year }
    invariant every it in span.first..=span.last {
      if is_in_another_year(it, day) and days.to_date(it).year < year { found.has(it) }
    }

    other = time.Date.of(year, date.month, date.day)?.day_number() else continue
    if year != date.year and span.has(other) { found.push(other) }
  }

  found
}

pub spec fn is_in_another_year(other: Int, day: Int) -> Bool {
  (one, two) = (days.to_date(other), days.to_date(day))
  one.month == two.month and one.day == two.day and one.year != two.year
}
