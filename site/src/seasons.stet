// The holiday season, which comes round on the same dates every year.
import json { Json }
import time
import ./days

// A leap year has every date that any year has.
const leap_year = 2000

pub fn most_days_in(month: time.Month) -> Int { time.days_in_month(leap_year, month) }

// A day and a month, in no particular year.
pub data MonthDay { month: time.Month, day: time.Day } where day <= most_days_in(month)
pub MonthDay is Json

// It's none for a date that no year has.
pub fn MonthDay.of(month: time.Month, day: Int) -> MonthDay? {
  claim (result is none) == every year in 0..=9999 { time.Date.of(year, month, day) is none }
  claim if result is some(it) { it.month == month and it.day == day }

  if 1 <= day <= most_days_in(month) { MonthDay { month, day } } else { none }
}

// Both of its ends are in it. It crosses New Year if `last` is earlier in the year than `first`.
pub data Season { first: MonthDay, last: MonthDay }
pub Season is Json

pub fn is_holiday(season: Season?, day: Int) -> Bool {
  Season { first, last } = season else return false
  date = days.to_date(day)
  (from, at, to) = (
    place_in_year(first.month, first.day),
    place_in_year(date.month, date.day),
    place_in_year(last.month, last.day),
  )
  if from <= to { from <= at <= to } else { at >= from or at <= to }
}

fn place_in_year(month: time.Month, day: time.Day) -> Int { month * 100 + day }
