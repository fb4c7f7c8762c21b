// Puts back the zeros that a till left out.
import ./ledger { Ledger }
import ./products { Product }

// A day when no product has a row may be a closed shop, and one outside a product's own rows may be
// before it was listed or after it was dropped. So those stay unknown. Returns how many were filled
// in.
pub fn fill(edit products: List<Product>, ledger: Ledger) -> Int {
  var filled = 0
  trading_days = Set.of(products.flat_map(it => ledger.days_with_rows(it.name)))
  for edit product in products {
    listed = ledger.days_with_rows(product.name).sorted()
    for i in 1..listed.size {
      for day in listed[i - 1] + 1..listed[i] {
        if not trading_days.has(day) { continue }
        product.readings[day - product.first] = :sold(0)
        filled += 1
      }
    }
  }

  filled
}
