import ./days { Span }
import ./shelves { Shelf }

// What was planted in a product on the days of a span when both it and one of `promoted` were in
// stock.
fn planted(demand: [List<F64>], product: Product, promoted: [Product], span: Span) -> F64 {
  item = Item.all.first_where(it => it.title == product.name) else panic("it's from the sample")
  var surplus = 0.0
  for day in span.first..=span.last {
    if product.reading(day) is not :sold(_) or promoted.all(it => it.reading(day) is not :sold(_)) {
      continue
    }

    surplus += demand[Int(item)][day - first_day] - usual_demand(item, day - first_day)
  }

  surplus
}

// The give or take is two standard deviations, so about one promotion in twenty should fall outside
// it.
test "what was planted in each promotion is found again, as closely as its give or take says" {
  (study, demand) = (years(), demand_with_offers())
  var errors = List<F64>()
  for name in study.shelf_names() {
    shelf = Shelf(name, study.products, study.offers, study.season)
    for bracket in shelf.brackets {
      own = study.products.filter(it => bracket.products.has(it.name))
      bump = own.sum(it => planted(demand, it, [it], bracket.promotion.span))
      dip = -own.sum(it => planted(demand, it, [it], bracket.aftermath()))
      net = shelf.tracks.sum(track => planted(demand, track.product, own, bracket.span()))
      found = shelf.measure(bracket)
      worst = max(
        (F64(found.net) - net).abs(),
        max((F64(found.bump) - bump).abs(), (F64(found.dip) - dip).abs()),
      )
      errors.push(worst / F64(found.give_or_take else panic("years are enough to tell")))
    }
  }

  expect errors.size == 22 and errors.count(error => error > 1.0) <= 2
  expect errors.all(error => error < 1.5)
}
