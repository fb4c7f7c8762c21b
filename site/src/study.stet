// A study is all that the analyst has given the page. Everything else is worked out from it.
import json { Json }
import ./days { Span }
import ./offers { Aftermath, Offer }
import ./products { Product }
import ./promotions { Promotion }

pub data Study { title: Text, products: List<Product>, offers: List<Offer> } where products.size > 0
pub Study is Json

// From the first day that's recorded to the last.
pub fn Study.span(self) -> Span {
  var span = @products[0].span()
  for product in @products { span = span.joined(product.span()) }
  span
}

pub fn Study.shelf_names(self) -> List<Text> {
  Map.of(@products, product => (product.shelf, true)).keys()
}

pub fn Study.shelf_of(self, product: Str) -> Text? {
  (try @products.first_where(it => it.name == product)).shelf
}

pub fn Study.unused_id(self) -> Int { (@offers.map(offer => offer.id).max() else 0) + 1 }

// Adds an offer, or replaces the one that has its id.
pub fn Study.put_offer(edit self, offer: Offer) {
  if @offers.find_where(it => it.id == offer.id) is some(at) {
    @offers[at] = offer
  } else {
    @offers.push(offer)
  }
}

// Gives each of a promotion's offers an aftermath of this length.
pub fn stretched(offers: [Offer], promotion: Promotion, aftermath: Aftermath) -> List<Offer> {
  // No stretch of a bracket can turn an offer day into an ordinary one.
  claim result.map(it => (it.product, it.span())) == offers.map(it => (it.product, it.span()))

  offers.map(offer => if promotion.has_offer(offer.id) {
    Offer { ..offer, aftermath }
  } else {
    offer
  })
}
