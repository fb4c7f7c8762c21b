// A shelf is a set of neighbors, each with its expected line and its brackets.
import ./baseline { Baseline }
import ./days { Day }
import ./impact { Impact }
import ./offers { Offer }
import ./products { Product }
import ./promotions { Bracket }
import ./seasons { Season, is_holiday }
import ./shares
import ./tracks { Track }

pub type Shelf {
  pub readonly tracks: List<Track>,
  pub readonly brackets: List<Bracket>,
  pub readonly season: Season?,
}

pub fn Shelf.new(name: Str, products: [Product], offers: [Offer], season: Season?) -> Shelf {
  // Each of the shelf's products has a track, which has all of that product's offers.
  claim result.tracks.map(track => track.product) == products.filter(it => it.shelf == name)
  claim every track in result.tracks {
    track.offers
      == offers.filter(it => it.shelf == name).filter(it => it.products.has(track.product.name))
  }

  claim result.season == season and every track in result.tracks { track.baseline.season == season }

  // A holiday only feeds other holidays' lines, and no other day does.
  claim every track in result.tracks {
    every day in track.product.first..track.product.first + track.product.readings.size {
      if is_holiday(season, day) {
        track.baseline.ordinary_sales(day) is none
      } else {
        track.baseline.holiday_sales(day) is none
      }
    }
  }

  // A day can only feed a product's line if the product was in stock, and nothing on its shelf was
  // on offer or in an aftermath.
  claim every track in result.tracks {
    every day in track.product.first..track.product.first + track.product.readings.size {
      if track.baseline.usable_sales(day) is some(units) {
        track.product.reading(day) == :sold(units) and every offer in offers {
          if offer.first <= day <= offer.last + offer.aftermath { offer.shelf != name }
        }
      }
    }
  }

  // Nor can a day from outside its records.
  claim every track in result.tracks {
    every day: Day {
      0 <= day - track.product.first < track.product.readings.size
        or track.baseline.usable_sales(day) is none
    }
  }

  // Every other day that it was in stock can.
  claim every track in result.tracks {
    every i, reading in track.product.readings {
      day = track.product.first + i
      if reading is :sold(units) {
        track.baseline.usable_sales(day) == units or any offer in offers {
          offer.first <= day <= offer.last + offer.aftermath and offer.shelf == name
        }
      }
    }
  }

  // Each offer on the shelf is in a bracket, and each bracket is the right one for its offers.
  claim every offer in offers {
    if offer.shelf == name {
      any bracket in result.brackets { bracket.promotion.offers.has(offer) }
    }
  }

  claim every bracket in result.brackets {
    (every offer in bracket.promotion.offers { offers.has(offer) and offer.shelf == name })
      and bracket.has_its_products(products)
      and bracket.has_its_aftermath()
      and bracket.has_its_room(result.brackets.map(it => it.promotion))
  }

  // No product's day is in two brackets that promote it, and so no offer is in two.
  claim are_apart(result.brackets)

  shelf_offers = offers.filter(offer => offer.shelf == name)
  var tracks = List<Track>()
  for product in products {
    if product.shelf == name { tracks.push(Track(product, shelf_offers, season)) }
  }

  Shelf { tracks, brackets: promotions.brackets(shelf_offers, products), season }
}

spec fn are_apart(brackets: [Bracket]) -> Bool {
  every i, one in brackets {
    every j, other in brackets { i == j or one.is_apart_from(other) }
  }
}

pub fn Shelf.bracket_of(self, offer_id: Int) -> Bracket? {
  claim if result is some(found) {
    @brackets.has(found) and found.promotion.has_offer(offer_id)
  } else {
    every bracket in @brackets { not bracket.promotion.has_offer(offer_id) }
  }

  @brackets.first_where(bracket => bracket.promotion.has_offer(offer_id))
}

pub fn Shelf.measure(self, bracket: Bracket) -> Impact {
  claim result == Impact(bracket, @tracks)

  Impact(bracket, @tracks)
}

// Whether another promotion's offer or aftermath reaches into a bracket.
pub fn Shelf.is_crowded(self, bracket: Bracket) -> Bool {
  span = bracket.span()
  @tracks.any(track => {
    track.offers.any(it => it.reach().overlaps(span) and not bracket.promotion.has_offer(it.id))
  })
}

// Whether any product's line is thin on any of a bracket's days.
pub fn Shelf.has_thin_line(self, bracket: Bracket) -> Bool {
  span = bracket.span()
  for track in @tracks {
    for day in span.first..=span.last {
      if track.baseline.is_thin(day) { return true }
    }
  }

  false
}

// The days that a promotion is judged on never feed a line that it's judged against.
pub proof fn no_bracketed_day_feeds_a_line(
  name: Str,
  products: [Product],
  offers: [Offer],
  season: Season?,
  day: Day,
) {
  claim if Shelf(name, products, offers, season) returns shelf {
    every bracket in shelf.brackets {
      every track in shelf.tracks {
        if bracket.span().has(day) { track.baseline.usable_sales(day) is none }
      }
    }
  }

  if Shelf(name, products, offers, season) returns shelf {
    prove every bracket in shelf.brackets {
      if bracket.span().has(day) {
        any offer in bracket.promotion.offers { offer.first <= day <= offer.last + offer.aftermath }
      }
    }
  }
}

pub proof fn offers_that_meet_share_a_bracket(
  name: Str,
  products: [Product],
  offers: [Offer],
  season: Season?,
  a: Offer,
  b: Offer,
) {
  require offers.has(a) and offers.has(b) and a.shelf == name and b.shelf == name
  require any product in a.products { b.products.has(product) }
  require a.first <= b.last + 1 and b.first <= a.last + 1
  claim if Shelf(name, products, offers, season) returns shelf {
    (any it in shelf.brackets { it.promotion.offers.has(a) })
      and every it in shelf.brackets { it.promotion.offers.has(a) == it.promotion.offers.has(b) }
  }

  if Shelf(name, products, offers, season) returns shelf {
    prove every i, one in shelf.brackets {
      every j, other in shelf.brackets {
        if one.promotion.offers.has(a) and other.promotion.offers.has(b) {
          one.promotion.shares_a_product(other.promotion) and i == j
        }
      }
    }
  }
}

// An offer isn't recommended on a dip or on neighbors' losses that were never counted.
pub proof fn a_real_gain_was_checked(
  name: Str,
  products: [Product],
  offers: [Offer],
  season: Season?,
  bracket: Bracket,
) {
  spec span = bracket.promotion.span
  claim if Shelf(name, products, offers, season).measure(bracket) returns impact
      and impact.verdict() == :real_gain {
    every offer in bracket.promotion.offers {
      every share in impact.shares {
        share.during.days == 0
          or offer.last + offer.aftermath - span.last <= 2 * share.aftermath_days
      }
    }
  }

  claim if Shelf(name, products, offers, season) returns shelf
      and shelf.measure(bracket) returns impact
      and impact.verdict() returns :real_gain {
    every offer in offers {
      every product in products {
        every day in span.first..=span.last {
          if offer.shelf == name
              and product.shelf == name
              and offer.products.has(product.name)
              and offer.first <= day <= offer.last + offer.aftermath {
            any own in bracket.promotion.offers {
              own.products.has(product.name) and own.first <= day
            }
          }
        }
      }
    }
  }

  if Shelf(name, products, offers, season) returns shelf
      and shelf.measure(bracket) returns impact
      and impact.verdict() returns :real_gain {
    prove every i, track in shelf.tracks {
      not impact.shares[i].is_rival and not shares.is_a_rival(track, bracket)
    }

    prove every track in shelf.tracks {
      every offer in offers {
        if offer.shelf == name and offer.products.has(track.product.name) {
          track.offers.has(offer)
        }
      }
    }

    prove every track in shelf.tracks {
      every day in span.first..=span.last {
        baseline.is_quiet(track.offers, day) or shares.has_started(bracket, track, day)
      }
    }

    prove every product in products {
      if product.shelf == name {
        any track in shelf.tracks { track.product == product }
      }
    }
  }
}

// Sales that were rising or falling anyway can put a line from one side out by any amount. So an
// offer isn't repeated or dropped on such lines alone.
pub proof fn a_firm_verdict_has_a_two_sided_offer_day(shelf: Shelf, bracket: Bracket) {
  claim if shelf.measure(bracket) returns impact
      and impact.verdict() returns verdict
      and verdict is :real_gain | :net_loss {
    any track in shelf.tracks { shares.has_a_two_sided_offer_day(track, bracket) }
  }

  if shelf.measure(bracket) returns impact
      and impact.verdict() returns verdict
      and verdict is :real_gain | :net_loss
      and impact.shares.find_where(it => it.during.days != 0) is some(i) {
    shares.some_offer_day_is_two_sided(
      bracket,
      shelf.tracks[i],
      shares.promoted_days(bracket, shelf.tracks),
    )
  }
}

// A shopper who switched to an offer left some other product. So on each offer day that's counted,
// every product that the shop had then has to have a record and a line.
pub proof fn a_real_gain_saw_the_whole_shelf(shelf: Shelf, bracket: Bracket) {
  claim if shelf.measure(bracket) returns impact and impact.verdict() returns :real_gain {
    every day in shares.promoted_days(bracket, shelf.tracks) {
      every track in shelf.tracks {
        if bracket.promotion.span.has(day) and track.product.has_records_around(day) {
          track.product.reading(day) != :missing and track.baseline.has_line(day)
        }
      }
    }
  }
}
