// Puts a promotion's figures into words.
import ./days
import ./doubts { Doubt }
import ./impact { Impact }
import ./seasons
import ./tracks { Track }

pub fn signed(units: Int) -> Text {
  sign = if units > 0 { "+" } else if units < 0 { "−" } else { "" }
  "{sign}{units.abs().with_commas()}"
}

pub fn day_count(count: Int) -> Text { count.with_noun("day", "days") }

// A long list is cut short.
pub fn listed(names: [Text]) -> Text {
  if names.size <= 4 {
    names.join(", ")
  } else {
    "{names[..3].join(", ")} and {names.size - 3} more"
  }
}

pub fn summary(impact: Impact) -> Text {
  if impact.bump <= 0 {
    return "Sales during the offer were no higher than expected."
  }

  percent = (impact.net * 100 + impact.bump / 2) / impact.bump
  left: Text = if impact.net <= 0 {
    "none"
  } else if impact.net >= impact.bump {
    "all"
  } else {
    "{percent}%"
  }

  if impact.verdict() is not :unconfirmed | :loss_unconfirmed {
    return "Once the aftermath and the neighbors are counted, {left} of the bump is left."
  }

  "So far, {left} of the bump is left, but {risk_of(impact.doubts()[0])}."
}

fn risk_of(doubt: Doubt) -> Str {
  match doubt {
    :short_aftermath | :rival_offer | :blind_spot =>
      "a later dip or a neighbor's loss may have been missed"
    :one_sided_line => "sales may have been rising or falling anyway"
  }
}

// What an offer that can't be measured is missing.
pub fn why_unmeasured(impact: Impact) -> Text {
  omissions = impact.shares.flat_map(it => it.during.omissions)
  days_needed = "It needs days when a product on offer was in stock, and ordinary days within "
    + "thirteen weeks, when nothing on the shelf was on offer or in an aftermath."
  years_needed = "Its holidays have no other year to be compared with. They need one when the "
    + "product was in stock on those dates, and nothing on the shelf was on offer or in an aftermath."

  if not omissions.has(:no_other_year) { return days_needed }
  if omissions.has(:no_line) { "{days_needed} {years_needed}" } else { years_needed }
}

// What a product sold on a day, and what was expected.
pub fn readout(track: Track, day: Int) -> Text {
  sales = match track.product.reading(day) {
    :sold(units) => "{units.with_commas()} sold"
    :out_of_stock(units) => "out of stock, {units.with_commas()} sold"
    :missing => "no record"
  }

  expected = track.baseline.expected(day) else return "{sales} · nothing to compare with"
  tenths = (expected + 5) / 10
  "{sales} · {(tenths / 10).with_commas()}.{tenths % 10} expected"
}

// Goes on from a readout, to say where the expected line came from.
pub fn sources(track: Track, day: Int) -> Text {
  if seasons.is_holiday(track.baseline.season, day) { return years_compared(track, day) }
  weekday = "ordinary {days.format(day, "%A")}"
  count = track.baseline.comparable_days(day).size
  if count == 0 { "" } else { " from {count.with_noun(weekday, "{weekday}s")}" }
}

fn years_compared(track: Track, day: Int) -> Text {
  var years = track.baseline.comparable_days(day).map(other => days.format(other, "%Y"))
  latest = years.pop() else return " in other years"
  if years.is_empty() { " from {latest}" } else { " from {years.join(", ")} and {latest}" }
}
