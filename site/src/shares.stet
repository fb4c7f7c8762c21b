// A share is one product's part in a promotion's figures.
import ./baseline { Hundredths, is_quiet }
import ./promotions { Bracket }
import ./schedules { Schedule }
import ./tracks { Omission, Tally, Track }

pub data Share {
  key name: Text,
  during: Tally,
  after: Tally,
  // Its days as a neighbor. That's the whole bracket unless it's promoted, since a shopper who
  // switches brands and stocks up stays away from the old brand afterward too.
  beside: Tally,
  // How many days it's counted on after the promotion's last offer day.
  aftermath_days: Int,
  // How many of its counted offer days have a one-sided line.
  one_sided_days: Int,
  // What it failed to sell for want of stock, while a promoted product was counted.
  unmet: Hundredths,
  // Whether it was a neighbor in its own offer or aftermath, on any of the promotion's offer days.
  is_rival: Bool,
  // What it lacks on each offer day when a promoted product is counted, and it has no record or
  // line.
  blind_spots: List<Omission>,
}

// The bracket's days on which at least one promoted product is counted.
pub fn promoted_days(bracket: Bracket, shelf: [Track]) -> List<Int> {
  claim every day in result {
    bracket.span().has(day) and any track in shelf {
      has_started(bracket, track, day) and track.is_measurable(day)
    }
  }

  claim every day in bracket.span().days() {
    every track in shelf {
      if has_started(bracket, track, day) and track.is_measurable(day) { result.has(day) }
    }
  }

  own = shelf.map(track => bracket.promotion.schedule(track.product.name))
  prove every i, track in shelf {
    every day: Int {
      has_started(bracket, track, day) == any span in own[i].spans { span.first <= day }
    }
  }

  bracket.span().days().filter(day => counts_a_promoted_product(shelf, own, day))
}

pub spec fn has_started(bracket: Bracket, track: Track, day: Int) -> Bool {
  any offer in bracket.promotion.offers {
    offer.products.has(track.product.name) and offer.first <= day
  }
}

fn counts_a_promoted_product(shelf: [Track], own: [Schedule], day: Int) -> Bool {
  require own.size == shelf.size
  claim result
    == any i, track in shelf { own[i].role(day) != :neighbor and track.is_measurable(day) }

  for i, track in shelf {
    if own[i].role(day) != :neighbor and track.is_measurable(day) { return true }
  }

  false
}

// `counted` are the bracket's promoted days.
pub fn Share.new(bracket: Bracket, track: Track, counted: [Int]) -> Share {
  spec own = bracket.promotion.schedule(track.product.name)
  claim result.name == track.product.name and result.unmet >= 0
  claim result.during == track.tally(own.days_as(:bump, bracket.span()), :bump, counted)
  claim result.after == track.tally(own.days_as(:dip, bracket.span()), :dip, counted)
  claim result.beside == track.tally(own.days_as(:neighbor, bracket.span()), :neighbor, counted)

  // Each day of the bracket is counted or left out just once.
  claim result.during.size() + result.after.size() + result.beside.size() == bracket.span().size()
  claim result.aftermath_days
    == own.days_as(:dip, bracket.aftermath()).count(day => track.is_measurable(day))
  claim result.one_sided_days == track.one_sided_days(own.days_as(:bump, bracket.span()), counted)
  claim result.is_rival == is_a_rival(track, bracket)
  claim result.blind_spots.is_empty() == every day in counted {
    not (bracket.promotion.span.has(day) and track.is_unseen(day))
  }

  schedule = bracket.promotion.schedule(track.product.name)
  span = bracket.span()
  proof schedules.each_day_has_one_role(schedule, span.first, span.last + 1)
  Share {
    name: track.product.name,
    during: track.tally(schedule.days_as(:bump, span), :bump, counted),
    after: track.tally(schedule.days_as(:dip, span), :dip, counted),
    beside: track.tally(schedule.days_as(:neighbor, span), :neighbor, counted),
    aftermath_days: schedule.days_as(:dip, bracket.aftermath())
      .count(day => track.is_measurable(day)),
    one_sided_days: track.one_sided_days(schedule.days_as(:bump, span), counted),
    unmet: track.unmet_demand(counted),
    is_rival: schedule.days_as(:neighbor, bracket.promotion.span)
      .any(day => track.is_disturbed(day)),
    blind_spots: counted
      .filter(day => bracket.promotion.span.has(day))
      .filter_map(day => track.blind_spot(day)),
  }
}

pub spec fn is_a_rival(track: Track, bracket: Bracket) -> Bool {
  any day in bracket.promotion.span.first..=bracket.promotion.span.last {
    not is_quiet(track.offers, day) and not has_started(bracket, track, day)
  }
}

// One of its offer days has a line from both earlier and later days.
pub spec fn has_a_two_sided_offer_day(track: Track, bracket: Bracket) -> Bool {
  any offer in bracket.promotion.offers {
    offer.products.has(track.product.name)
      and any day in offer.first..=offer.last { track.baseline.is_two_sided(day) }
  }
}

pub proof fn some_offer_day_is_two_sided(bracket: Bracket, track: Track, counted: [Int]) {
  claim if Share(bracket, track, counted) returns share
      and share.during.days > share.one_sided_days {
    has_a_two_sided_offer_day(track, bracket)
  }

  if Share(bracket, track, counted) returns share and share.during.days > share.one_sided_days {
    own = bracket.promotion.schedule(track.product.name).days_as(:bump, bracket.span())
    prove share.during.days
      == own.count(day => track.standing(day, :bump, counted) is :counted(_, _))
    prove any day in own { track.baseline.is_two_sided(day) }
  }
}

pub fn Share.is_promoted(self) -> Bool {
  claim result == (@during.days != 0 or @during.omissions.size > 0)

  not @during.is_empty()
}

// Its counted days in the whole bracket, as a promoted product and as a neighbor.
pub fn Share.counted_days(self) -> Int { @during.days + @after.days + @beside.days }

// What it sold beyond its line on those days.
pub fn Share.unrounded_surplus(self) -> Hundredths {
  @during.unrounded_surplus() + @after.unrounded_surplus() + @beside.unrounded_surplus()
}

pub fn Share.omissions(self) -> List<Omission> {
  @beside.omissions + @during.omissions + @after.omissions
}

// Whether its line is one-sided on more than half of its counted offer days. Sales that were rising
// or falling anyway could then pass for its offer's effect.
pub fn Share.is_mostly_one_sided(self) -> Bool { 2 * @one_sided_days > @during.days }
