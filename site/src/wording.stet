// Puts a promotion's figures into words.
import ./days
import ./impact { Impact }
import ./promotions { Bracket }
import ./seasons
import ./shelves { Shelf }
import ./tracks { Omission, Track }

pub fn signed(units: Int) -> Text {
  sign = if units > 0 { "+" } else if units < 0 { "−" } else { "" }
  "{sign}{units.abs().with_commas()}"
}

pub fn day_count(count: Int) -> Text { count.with_noun("day", "days") }

// A long list is cut short.
pub fn listed(names: [Text]) -> Text {
  if names.size <= 4 {
    names.join(", ")
  } else {
    "{names[..3].join(", ")} and {names.size - 3} more"
  }
}

pub fn summary(impact: Impact) -> Text {
  if impact.bump <= 0 {
    return "Sales during the offer were no higher than expected."
  }

  percent = (impact.net * 100 + impact.bump / 2) / impact.bump
  left: Text = if impact.net <= 0 {
    "none"
  } else if impact.net >= impact.bump {
    "all"
  } else {
    "{percent}%"
  }

  if impact.verdict() is not :unconfirmed | :loss_unconfirmed {
    return "Once the aftermath and the neighbors are counted, {left} of the bump is left."
  }

  doubt = if impact.verdict() == :unconfirmed and impact.may_miss_a_loss() {
    "a later dip or a neighbor's loss may have been missed"
  } else {
    "sales may have been rising or falling anyway"
  }

  "So far, {left} of the bump is left, but {doubt}."
}

// What an offer that can't be measured is missing.
pub fn why_unmeasured(impact: Impact) -> Text {
  omissions = impact.shares.flat_map(it => it.during.omissions)
  days_needed = "It needs days when a product on offer was in stock, and ordinary days within "
    + "thirteen weeks, when nothing on the shelf was on offer or in an aftermath."
  years_needed = "Its holidays have no other year to be compared with. They need one when the "
    + "product was in stock on those dates, and nothing on the shelf was on offer or in an aftermath."

  if not omissions.has(:no_other_year) { return days_needed }
  if omissions.has(:no_line) { "{days_needed} {years_needed}" } else { years_needed }
}

// What the analyst should know before she trusts the figures.
pub fn caveats(shelf: Shelf, bracket: Bracket, impact: Impact) -> List<Text> {
  is_on_several = bracket.products.size > 1
  var notes = why_unconfirmed(impact)
  if impact.is_one_sided() {
    names = listed(impact.shares.filter(it => it.is_one_sided()).map(it => it.name))
    notes.push(
      "The expected line is one-sided on most of the offer days counted for {names}. It has only "
        + "earlier days to go by, or only later ones, so rising or falling sales could pass for a "
        + "gain or a loss."
    )
  }

  for share in impact.shares {
    if share.is_promoted() { notes += left_out(share.name, share.omissions()) }
  }

  if impact.shares.any(it => it.beside.omissions.has(:promoted_left_out)) {
    promoted: Str = if is_on_several { "a promoted product" } else { bracket.products[0] }
    notes.push("The neighbors are only counted on the days that {promoted} is.")
  }

  for share in impact.shares {
    if not share.is_promoted() { notes += left_out(share.name, share.omissions()) }
  }

  if impact.displaced > 0 {
    units = impact.displaced.with_noun("unit", "units")
    short = if is_on_several { "a product" } else { "a neighbor" }
    notes.push("Shoppers who found {short} out of stock may have added up to {units} to the net.")
  }

  if bracket.is_cut_short() {
    is_at_end = bracket.span().last >= bracket.last_record
    cause = if is_at_end { "The end of the records" } else { "The next offer" }
    notes.push("{cause} cuts the aftermath short, so some of the dip may be missed.")
  }

  if is_crowded(shelf, bracket) {
    notes.push("Another offer on this shelf reaches into these days, so their effects are mixed.")
  }

  holidays = seasons.holidays_in(shelf.season, bracket.span()).size
  if holidays > 0 {
    count = holidays.with_noun("day is a holiday", "days are holidays")
    notes.push("{count}, compared with other years.")
  }

  if has_thin_line(shelf, bracket) {
    notes.push("In places, the expected line rests on fewer than four ordinary days.")
  }

  notes
}

fn why_unconfirmed(impact: Impact) -> List<Text> {
  if impact.verdict() != :unconfirmed { return [] }
  var causes = List<Text>()
  wanted = day_count(impact.wanted_aftermath)
  for it in impact.shares.filter(share => impact.misses_most_of_aftermath(share)) {
    causes.push(
      "{it.name} is counted on {it.aftermath_days} of the {wanted} of aftermath asked for"
    )
  }

  for rival in impact.shares.filter(share => share.is_rival) {
    causes.push("{rival.name} had its own offer or aftermath during this offer")
  }

  for share in impact.shares {
    for (why, count) in counted_reasons(share.blind_spots) {
      causes.push("{share.name} {why} on {count} of the offer days")
    }
  }

  causes.map(cause => "The gain is unconfirmed, since {cause}.")
}

fn left_out(product: Str, omissions: [Omission]) -> List<Text> {
  counted_reasons(omissions)
    .map(((why, count)) => "Not counted: {day_count(count)} when {product} {why}.")
}

fn counted_reasons(omissions: [Omission]) -> List<(Text, Int)> {
  var found = List<(Text, Int)>()
  for omission in Omission.all {
    count = omissions.count(it => it == omission)
    if count > 0 and reason(omission) is some(why) { found.push((why, count)) }
  }

  found
}

table reason(omission: Omission) -> Str? {
  :out_of_stock      => "was out of stock"
  :missing           => "has no record"
  :own_offer         => "had its own offer or aftermath"
  :no_line           => "has no ordinary day to be compared with"
  :no_other_year     => "has no other year to be compared with"
  // That's said once, for all of the neighbors.
  :promoted_left_out => none
}

fn is_crowded(shelf: Shelf, bracket: Bracket) -> Bool {
  span = bracket.span()
  shelf.tracks.any(track => {
    track.offers.any(it => it.reach().overlaps(span) and not bracket.promotion.has_offer(it.id))
  })
}

fn has_thin_line(shelf: Shelf, bracket: Bracket) -> Bool {
  for track in shelf.tracks {
    for day in bracket.span().first..=bracket.span().last {
      if track.baseline.is_thin(day) { return true }
    }
  }

  false
}

// What a product sold on a day, and what was expected.
pub fn readout(track: Track, day: Int) -> Text {
  sales = match track.product.reading(day) {
    :sold(units) => "{units.with_commas()} sold"
    :out_of_stock(units) => "out of stock, {units.with_commas()} sold"
    :missing => "no record"
  }

  expected = track.baseline.expected(day) else return "{sales} · nothing to compare with"
  tenths = (expected + 5) / 10
  "{sales} · {(tenths / 10).with_commas()}.{tenths % 10} expected"
}

// Goes on from a readout, to say where the expected line came from.
pub fn sources(track: Track, day: Int) -> Text {
  if seasons.is_holiday(track.baseline.season, day) { return years_compared(track, day) }
  weekday = "ordinary {days.format(day, "%A")}"
  count = track.baseline.comparable_days(day).size
  if count == 0 { "" } else { " from {count.with_noun(weekday, "{weekday}s")}" }
}

fn years_compared(track: Track, day: Int) -> Text {
  var years = track.baseline.comparable_days(day).map(other => days.format(other, "%Y"))
  latest = years.pop() else return " in other years"
  if years.is_empty() { " from {latest}" } else { " from {years.join(", ")} and {latest}" }
}
