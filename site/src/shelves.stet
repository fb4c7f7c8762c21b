// A shelf is a set of neighbors, each with its expected line and its brackets.
import ./baseline { Baseline }
import ./impact { Impact }
import ./offers { Offer }
import ./products { Product }
import ./promotions { Bracket }
import ./tracks { Track }

pub type Shelf { pub readonly tracks: List<Track>, pub readonly brackets: List<Bracket> }

pub fn Shelf.new(name: Str, products: [Product], offers: [Offer]) -> Shelf {
  // A day can only feed a product's line if the product was in stock, and nothing on its shelf was
  // on offer or in an aftermath.
  claim every track in result.tracks {
    every day in track.product.first..track.product.first + track.product.readings.size {
      if track.baseline.ordinary_sales(day) is some(units) {
        track.product.reading(day) == :sold(units) and every offer in offers {
          if offer.first <= day <= offer.last + offer.aftermath {
            not is_on_shelf(offer, name, products)
          }
        }
      }
    }
  }

  shelf_offers = offers.filter(offer => is_on_shelf(offer, name, products))
  var tracks = List<Track>()
  for product in products {
    if product.shelf == name { tracks.push(Track(product, shelf_offers)) }
  }

  var brackets = tracks.flat_map(it => promotions.brackets(it.offers, it.product.span().last))
  brackets.sort_by(bracket => bracket.span().first)
  Shelf { tracks, brackets }
}

fn is_on_shelf(offer: Offer, shelf: Str, products: [Product]) -> Bool {
  products.any(product => product.shelf == shelf and product.name == offer.product)
}

pub fn Shelf.bracket_of(self, offer_id: Int) -> Bracket? {
  @brackets.first_where(bracket => bracket.promotion.has_offer(offer_id))
}

pub fn Shelf.promoted(self, bracket: Bracket) -> read Track {
  @tracks.first_where(track => track.product.name == bracket.promotion.product())
    else panic("the bracket is from another shelf")
}

pub fn Shelf.measure(self, bracket: Bracket) -> Impact {
  Impact(bracket, @promoted(bracket), @tracks)
}
