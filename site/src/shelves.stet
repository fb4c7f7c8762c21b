// A shelf is a set of neighbors, each with its expected line and its brackets.
import ./baseline { Baseline }
import ./days { Day }
import ./impact { Impact }
import ./offers { Offer }
import ./products { Product }
import ./promotions { Bracket }
import ./tracks { Track }

pub type Shelf { pub readonly tracks: List<Track>, pub readonly brackets: List<Bracket> }

pub fn Shelf.new(name: Str, products: [Product], offers: [Offer]) -> Shelf {
  // Each of the shelf's products has a track, which has all of that product's offers.
  claim result.tracks.map(track => track.product) == products.filter(it => it.shelf == name)
  claim every track in result.tracks {
    track.offers == offers.filter(offer => offer.product == track.product.name)
  }

  // A day can only feed a product's line if the product was in stock, and nothing on its shelf was
  // on offer or in an aftermath.
  claim every track in result.tracks {
    every day in track.product.first..track.product.first + track.product.readings.size {
      if track.baseline.ordinary_sales(day) is some(units) {
        track.product.reading(day) == :sold(units) and every offer in offers {
          if offer.first <= day <= offer.last + offer.aftermath {
            not is_on_shelf(offer, name, products)
          }
        }
      }
    }
  }

  // Nor can a day from outside its records.
  claim every track in result.tracks {
    every day: Day {
      0 <= day - track.product.first < track.product.readings.size
        or track.baseline.ordinary_sales(day) is none
    }
  }

  // Every other day that it was in stock can.
  claim every track in result.tracks {
    every i, reading in track.product.readings {
      day = track.product.first + i
      if reading is :sold(units) {
        track.baseline.ordinary_sales(day) == units or any offer in offers {
          offer.first <= day <= offer.last + offer.aftermath and is_on_shelf(offer, name, products)
        }
      }
    }
  }

  // Each offer on the shelf is in a bracket, and each bracket is the right one for its offers.
  claim every offer in offers {
    if is_on_shelf(offer, name, products) {
      any bracket in result.brackets { bracket.promotion.offers.has(offer) }
    }
  }

  claim every bracket in result.brackets {
    any track in result.tracks { is_bracket_on(bracket, track) }
  }

  // No day of a product's sales is in two brackets, and so no offer is.
  claim if products.all_distinct(it => it.name) { are_apart(result.brackets) }

  shelf_offers = offers.filter(offer => is_on_shelf(offer, name, products))
  var tracks = List<Track>()
  for product in products {
    proof keeps_own_offers(offers, name, products, product)
    if product.shelf == name { tracks.push(Track(product, shelf_offers)) }
  }

  brackets = brackets_on(tracks)
  Shelf { tracks, brackets }
}

// All of the tracks' brackets, earliest first.
fn brackets_on(tracks: [Track]) -> List<Bracket> {
  claim every track in tracks {
    every offer in track.offers {
      any bracket in result { bracket.promotion.offers.has(offer) }
    }
  }

  claim every bracket in result {
    any track in tracks { is_bracket_on(bracket, track) }
  }

  claim if tracks.all_distinct(it => it.product.name) { are_apart(result) }

  var brackets = List<Bracket>()
  for at, track in tracks {
    invariant every bracket in brackets {
      any done in tracks[..at] { is_bracket_on(bracket, done) }
    }

    invariant if tracks.all_distinct(it => it.product.name) { are_apart(brackets) }

    brackets += promotions.brackets(track.offers, track.product.span().last)
  }

  brackets.sort_by(bracket => bracket.span().first)
  brackets
}

// A bracket holds only this product's offers, with each that meets one of them, and is as long
// as they ask for and there's room for.
spec fn is_bracket_on(bracket: Bracket, track: Track) -> Bool {
  bracket.promotion.is_whole_among(track.offers)
    and bracket.has_its_aftermath()
    and bracket.has_its_room(track.offers, track.product.first + track.product.readings.size - 1)
}

spec fn are_apart(brackets: [Bracket]) -> Bool {
  every i, one in brackets {
    every j, other in brackets { i == j or one.is_apart_from(other) }
  }
}

fn is_on_shelf(offer: Offer, shelf: Str, products: [Product]) -> Bool {
  claim result
    == any product in products { product.name == offer.product and product.shelf == shelf }

  products.any(product => product.shelf == shelf and product.name == offer.product)
}

// Picking out a shelf's offers drops none of those on one of its products.
proof fn keeps_own_offers(offers: [Offer], shelf: Str, products: [Product], product: Product) {
  claim if products.has(product) and product.shelf == shelf {
    offers.filter(it => is_on_shelf(it, shelf, products)).filter(it => it.product == product.name)
      == offers.filter(it => it.product == product.name)
  }

  if offers.size > 0 {
    keeps_own_offers(offers[..offers.size - 1], shelf, products, product)
  }
}

pub fn Shelf.bracket_of(self, offer_id: Int) -> Bracket? {
  claim if result is some(found) {
    @brackets.has(found) and found.promotion.has_offer(offer_id)
  } else {
    every bracket in @brackets { not bracket.promotion.has_offer(offer_id) }
  }

  @brackets.first_where(bracket => bracket.promotion.has_offer(offer_id))
}

pub fn Shelf.promoted(self, bracket: Bracket) -> read Track {
  @tracks.first_where(track => track.product.name == bracket.promotion.product())
    else panic("the bracket is from another shelf")
}

pub fn Shelf.measure(self, bracket: Bracket) -> Impact {
  claim result == Impact(bracket, @tracks)

  Impact(bracket, @tracks)
}

// The days that a promotion is judged on never feed a line that it's judged against.
pub proof fn no_bracketed_day_feeds_a_line(
  name: Str,
  products: [Product],
  offers: [Offer],
  day: Day,
) {
  claim if Shelf(name, products, offers) returns shelf {
    every bracket in shelf.brackets {
      every track in shelf.tracks {
        if bracket.span().has(day) { track.baseline.ordinary_sales(day) is none }
      }
    }
  }

  if Shelf(name, products, offers) returns shelf {
    prove every bracket in shelf.brackets {
      if bracket.span().has(day) {
        any offer in bracket.promotion.offers { offer.first <= day <= offer.last + offer.aftermath }
      }
    }

    prove every bracket in shelf.brackets {
      every offer in bracket.promotion.offers {
        offers.has(offer) and is_on_shelf(offer, name, products)
      }
    }
  }
}

pub proof fn offers_that_meet_share_a_bracket(
  name: Str,
  products: [Product],
  offers: [Offer],
  a: Offer,
  b: Offer,
) {
  require offers.has(a) and offers.has(b) and is_on_shelf(a, name, products)
  require a.product == b.product and a.meets(b)
  claim if Shelf(name, products, offers) returns shelf {
    (any it in shelf.brackets { it.promotion.offers.has(a) })
      and every it in shelf.brackets { it.promotion.offers.has(a) == it.promotion.offers.has(b) }
  }
}

// An offer isn't recommended on a dip or on neighbors' losses that were never counted.
pub proof fn a_real_gain_was_checked(
  name: Str,
  products: [Product],
  offers: [Offer],
  bracket: Bracket,
) {
  spec span = bracket.promotion.span
  claim if Shelf(name, products, offers).measure(bracket) returns impact
      and impact.verdict() == :real_gain {
    every offer in bracket.promotion.offers {
      every share in impact.shares {
        share.during.days == 0
          or offer.last + offer.aftermath - span.last <= 2 * share.aftermath_days
      }
    }
  }

  claim if Shelf(name, products, offers).measure(bracket).verdict() returns :real_gain {
    every offer in offers {
      if is_on_shelf(offer, name, products)
          and offer.product != bracket.promotion.offers[0].product {
        offer.last + offer.aftermath < span.first or span.last < offer.first
      }
    }
  }
}
