// A study is all that the analyst has given the page. Everything else is worked out from it.
import json { Json }
import ./days { Day, Span }
import ./offers { Aftermath, Offer, usual_aftermath }
import ./products { Product }
import ./promotions { Promotion }
import ./seasons { Season }

pub type Study {
  pub readonly title: Text,
  pub readonly products: List<Product>,
  pub readonly offers: List<Offer>,
  pub readonly season: Season? = none,
} where products.size > 0
  // The panes need a day to show.
  // allow(slow-guard): it runs once as a study is loaded.
  claim every product in @products { product.readings.size > 0 }
  // The page finds a product by its name, and an offer by its id.
  // allow(slow-guard): it runs once as a study is loaded, and a browser only stores a few megabytes.
  claim have_distinct_names(@products) and have_distinct_ids(@offers)
  // An offer on any other product would never be reported.
  // allow(slow-guard): building one shelf makes as many comparisons.
  claim every offer in @offers { is_stocked(offer, @products) }

pub Study is Json {
  is_saved = true
  version = 2

  fn upgrade(take old: StudyV1) -> Study {
    offers = old.offers.map(offer => offer.upgraded(old.products))
    Study(old.title, old.products, offers)
  }
}

// Each of its products is on its shelf.
pub spec fn is_stocked(offer: Offer, products: [Product]) -> Bool {
  every name in offer.products {
    any product in products { product.name == name and product.shelf == offer.shelf }
  }
}

spec fn have_distinct_names(products: [Product]) -> Bool {
  every later in 0..products.size {
    every earlier in 0..later { products[earlier].name != products[later].name }
  }
}

spec fn have_distinct_ids(offers: [Offer]) -> Bool {
  every later in 0..offers.size {
    every earlier in 0..later { offers[earlier].id != offers[later].id }
  }
}

spec fn are_all_different(offers: [Offer]) -> Bool {
  every later in 0..offers.size {
    every earlier in 0..later { not offers[earlier].matches(offers[later]) }
  }
}

// Offers that are the same are joined into the first of them.
pub fn Study.new(title: Str, take products: List<Product>, offers: [Offer]) -> Study {
  require products.size > 0
  proved require every product in products { product.readings.size > 0 }
  proved require have_distinct_names(products) and have_distinct_ids(offers)
  proved require every offer in offers { is_stocked(offer, products) }

  claim result.products == old products and are_all_different(result.offers)
  claim result.season is none
  claim every given in offers {
    any offer in result.offers { offer.includes(given) }
  }

  // No offer, product or day of aftermath is made up.
  claim every offer in result.offers { comes_from(offer, offers) }

  var joined = List<Offer>()
  for done, offer in offers {
    invariant every given in offers[..done] {
      any it in joined { it.includes(given) }
    }

    invariant every it in joined { comes_from(it, offers) }
    invariant every it in joined { is_stocked(it, products) }
    invariant every it in joined {
      any given in offers[..done] { given.id == it.id }
    }

    invariant have_distinct_ids(joined) and are_all_different(joined)

    if joined.find_where(it => it.is_same_as(offer)) is some(at) {
      joined[at].absorb(offer)
    } else {
      joined.push(offer)
    }
  }

  Study { title, products, offers: joined }
}

spec fn comes_from(offer: Offer, given: [Offer]) -> Bool {
  (any it in given { it.matches(offer) and it.aftermath == offer.aftermath })
    and every name in offer.products {
      any it in given { it.matches(offer) and it.products.has(name) }
    }
}

// From the first day that's recorded to the last.
pub fn Study.span(self) -> Span {
  var span = @products[0].span()
  for product in @products { span = span.joined(product.span()) }
  span
}

pub fn Study.shelf_names(self) -> List<Text> {
  claim every product in @products { result.has(product.shelf) }
  claim result.all_distinct(name => name)

  Map.of(@products, product => (product.shelf, true)).keys()
}

pub fn Study.shelf_of(self, product: Str) -> Text? {
  (try @products.first_where(it => it.name == product)).shelf
}

pub fn Study.unused_id(self) -> Int {
  claim every offer in @offers { offer.id != result }

  (@offers.map(offer => offer.id).max() else 0) + 1
}

pub fn Study.with_season(self, season: Season?) -> Study {
  claim result.season == season
  claim result.title == @title and result.products == @products and result.offers == @offers

  Study { ..self, season }
}

// Adds an offer, or replaces the one that has its id. If it's the same as another, it joins that.
pub fn Study.put_offer(edit self, offer: Offer) {
  require offer.products.all(name => @shelf_of(name) == offer.shelf)
  claim @season == old @season
  claim @products == old @products and any it in @offers { it.includes(offer) }
  claim @offers.has(offer) or any it in old @offers { it.id != offer.id and it.matches(offer) }
  claim every it in old @offers { it.id == offer.id or it.matches(offer) or @offers.has(it) }
  claim every other in old @offers {
    other.id == offer.id or any it in @offers { it.includes(other) }
  }

  claim every it in @offers { it.matches(offer) or (old @offers).has(it) }
  claim if are_all_different(old @offers) { are_all_different(@offers) }

  if @offers.find_where(it => it.id != offer.id and it.is_same_as(offer)) is some(twin) {
    @offers[twin].absorb(offer)
    @offers.retain(it => it.id != offer.id)
  } else if @offers.find_where(it => it.id == offer.id) is some(at) {
    @offers[at] = offer
  } else {
    @offers.push(offer)
  }
}

pub fn Study.remove_offer(edit self, id: Int) {
  claim @season == old @season
  claim @products == old @products and @offers == (old @offers).filter(offer => offer.id != id)
  claim if are_all_different(old @offers) { are_all_different(@offers) }

  @offers.retain(offer => offer.id != id)
}

pub fn Study.stretch(edit self, promotion: Promotion, aftermath: Aftermath) {
  claim @season == old @season

  // What's saved is what a drag previews.
  claim @products == old @products and @offers == stretched(old @offers, promotion, aftermath)
  claim if are_all_different(old @offers) { are_all_different(@offers) }

  // Stretching one of the study's promotions never changes an offer that's in another.
  claim if every own in promotion.offers { (old @offers).has(own) } {
    every i, offer in old @offers { promotion.offers.has(offer) or @offers[i] == offer }
  }

  @offers = stretched(@offers, promotion, aftermath)
}

// Gives each of a promotion's offers an aftermath of this length.
pub fn stretched(offers: [Offer], promotion: Promotion, aftermath: Aftermath) -> List<Offer> {
  // No stretch of a bracket can turn an offer day into an ordinary one.
  claim result.map(it => (it.products, it.span())) == offers.map(it => (it.products, it.span()))
  claim every i, offer in offers {
    is_stretched = any own in promotion.offers { own.id == offer.id }
    result[i]
      == Offer { ..offer, aftermath: if is_stretched { aftermath } else { offer.aftermath } }
  }

  offers.map(offer => if promotion.has_offer(offer.id) {
    Offer { ..offer, aftermath }
  } else {
    offer
  })
}

// A study as it was saved while each offer had one product.
type StudyV1 { title: Text, products: List<Product>, offers: List<OfferV1> } where products.size > 0
  // allow(slow-guard): it runs once as a study is loaded.
  claim every product in @products { product.readings.size > 0 }
  // allow(slow-guard): it runs once as a study is loaded, and a browser only stores a few megabytes.
  claim have_distinct_names(@products) and every later in 0..@offers.size {
    every earlier in 0..later { @offers[earlier].id != @offers[later].id }
  }
  // allow(slow-guard): building one shelf makes as many comparisons.
  claim every offer in @offers {
    any product in @products { product.name == offer.product }
  }

pub StudyV1 is Json

data OfferV1 {
  key id: Int,
  name: Text,
  product: Text,
  first: Day,
  last: Day,
  aftermath: Aftermath = usual_aftermath,
} where first <= last

pub OfferV1 is Json

fn OfferV1.upgraded(self, products: [Product]) -> Offer {
  proved require any it in products { it.name == @product }
  claim result.id == @id and is_stocked(result, products)

  product = products.first_where(it => it.name == @product) else panic("it's in the study")
  Offer {
    id: @id,
    name: @name,
    shelf: product.shelf,
    products: [@product],
    first: @first,
    last: @last,
    aftermath: @aftermath,
  }
}
