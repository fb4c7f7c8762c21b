// What the analyst should know before she trusts a promotion's figures.
import ./doubts { Doubt }
import ./impact { Impact }
import ./promotions { Bracket }
import ./seasons
import ./shares { Share }
import ./shelves { Shelf }
import ./tracks { Omission }
import ./wording { day_count, listed }

// The result, the table and the download all give them in this order.
pub fn warnings_about(shelf: Shelf, bracket: Bracket, impact: Impact) -> List<Text> {
  others = [
    shortage(bracket, impact),
    cut_short(bracket),
    crowding(shelf, bracket),
    holidays(shelf, bracket),
    thin_line(shelf, bracket),
  ]
  impact.doubts().flat_map(doubt => explain(doubt, impact))
    + days_left_out(bracket, impact)
    + others.filter_map(it => it)
}

// Names the products that raise a doubt, and says what each is missing.
fn explain(doubt: Doubt, impact: Impact) -> List<Text> {
  at_fault = impact.shares_that_raise(doubt)
  match doubt {
    :short_aftermath => at_fault.map(it => short_aftermath(it, impact.wanted_aftermath))
    :rival_offer => at_fault.map(rival_offer)
    :blind_spot => at_fault.flat_map(blind_spots)
    :one_sided_line => [one_sided_line(at_fault)]
  }
}

fn unconfirmed_since(cause: Str) -> Text { "The gain is unconfirmed, since {cause}." }

fn short_aftermath(share: Share, wanted: Int) -> Text {
  counted = "{share.aftermath_days} of the {day_count(wanted)}"
  unconfirmed_since("{share.name} is counted on {counted} of aftermath asked for")
}

fn rival_offer(share: Share) -> Text {
  unconfirmed_since("{share.name} had its own offer or aftermath during this offer")
}

fn blind_spots(share: Share) -> List<Text> {
  counted_reasons(share.blind_spots)
    .map(((why, count)) => unconfirmed_since("{share.name} {why} on {count} of the offer days"))
}

fn one_sided_line(shares: [Share]) -> Text {
  names = listed(shares.map(it => it.name))
  "The expected line is one-sided on most of the offer days counted for {names}. It has only "
    + "earlier days to go by, or only later ones, so rising or falling sales could pass for a "
    + "gain or a loss."
}

// The promoted products come first, and then the neighbors.
fn days_left_out(bracket: Bracket, impact: Impact) -> List<Text> {
  var warnings = List<Text>()
  for share in impact.shares {
    if share.is_promoted() { warnings += not_counted(share) }
  }

  if impact.shares.any(it => it.beside.omissions.has(:promoted_left_out)) {
    promoted: Str = if is_on_several(bracket) { "a promoted product" } else { bracket.products[0] }
    warnings.push("The neighbors are only counted on the days that {promoted} is.")
  }

  for share in impact.shares {
    if not share.is_promoted() { warnings += not_counted(share) }
  }

  warnings
}

fn not_counted(share: Share) -> List<Text> {
  counted_reasons(share.omissions())
    .map(((why, count)) => "Not counted: {day_count(count)} when {share.name} {why}.")
}

fn counted_reasons(omissions: [Omission]) -> List<(Text, Int)> {
  var found = List<(Text, Int)>()
  for omission in Omission.all {
    count = omissions.count(it => it == omission)
    if count > 0 and reason(omission) is some(why) { found.push((why, count)) }
  }

  found
}

table reason(omission: Omission) -> Str? {
  :out_of_stock      => "was out of stock"
  :missing           => "has no record"
  :own_offer         => "had its own offer or aftermath"
  :no_line           => "has no ordinary day to be compared with"
  :no_other_year     => "has no other year to be compared with"
  // That's said once, for all of the neighbors.
  :promoted_left_out => none
}

fn is_on_several(bracket: Bracket) -> Bool { bracket.products.size > 1 }

fn shortage(bracket: Bracket, impact: Impact) -> Text? {
  if impact.displaced == 0 { return none }
  units = impact.displaced.with_noun("unit", "units")
  short = if is_on_several(bracket) { "a product" } else { "a neighbor" }
  "Shoppers who found {short} out of stock may have added up to {units} to the net."
}

fn cut_short(bracket: Bracket) -> Text? {
  if not bracket.is_cut_short() { return none }
  is_at_end = bracket.span().last >= bracket.last_record
  cause = if is_at_end { "The end of the records" } else { "The next offer" }
  "{cause} cuts the aftermath short, so some of the dip may be missed."
}

fn crowding(shelf: Shelf, bracket: Bracket) -> Text? {
  if not shelf.is_crowded(bracket) { return none }
  "Another offer on this shelf reaches into these days, so their effects are mixed."
}

fn holidays(shelf: Shelf, bracket: Bracket) -> Text? {
  count = seasons.holidays_in(shelf.season, bracket.span()).size
  if count == 0 { return none }
  "{count.with_noun("day is a holiday", "days are holidays")}, compared with other years."
}

fn thin_line(shelf: Shelf, bracket: Bracket) -> Text? {
  if not shelf.has_thin_line(bracket) { return none }
  "In places, the expected line rests on fewer than four ordinary days."
}
