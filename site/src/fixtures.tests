// Small products and offers for the tests of the rules. Their sales start on day 0.
import ./days { Day }
import ./offers { Aftermath, Offer }
import ./products { Product, Reading, Units }

pub fn steady(name: Str, units: Units, days: Size = 140, shelf: Str = "Coffee") -> Product {
  Product { name, shelf, first: 0, readings: List.filled(days, Reading.sold(units)) }
}

pub fn set_sales(edit product: Product, first: Int, last: Int, units: Units) {
  for day in first..=last { product.readings[day] = :sold(units) }
}

// Several products are written as "Beans, Pods".
pub fn offer_on(
  products: Str,
  first: Day,
  last: Day,
  aftermath: Aftermath = 7,
  id: Int = 1,
  shelf: Str = "Coffee",
) -> Offer {
  names: List<Text> = products.split_text(", ").map(it => "{it}")
  Offer { id, name: "Offer {id}", shelf, products: names, first, last, aftermath }
}
