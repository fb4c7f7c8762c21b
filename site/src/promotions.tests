import ./fixtures { offer_on, steady }

expect group([]).is_empty()

test "a chain of offers that overlap or touch is one promotion, in whatever order they're listed" {
  promotions = group([
    offer_on("Beans", 20, 25, id: 3),
    offer_on("Beans", 33, 40, id: 6),
    offer_on("Beans", 31, 31, id: 5),
    offer_on("Beans", 26, 30, id: 4),
    offer_on("Beans", 10, 20, id: 1),
    offer_on("Beans", 12, 13, id: 2),
  ]).sorted_by(it => it.span.first)
  expect promotions.map(it => it.title())
    == ["Offer 1 + Offer 2 + Offer 3 + Offer 4 + Offer 5", "Offer 6"]
  expect promotions[0].span == Span { first: 10, last: 31 }
}

test "a promotion's aftermath ends with the last of its offers' aftermaths" {
  found = brackets(
    [offer_on("Beans", 10, 12, 20), offer_on("Beans", 12, 20, 3)],
    [steady("Beans", 1, days: 100)],
  )
  expect found.map(it => it.aftermath()) == [Span { first: 21, last: 32 }]
  expect not found[0].is_cut_short()
}

test "an aftermath stops at the next offer, and at the end of the records" {
  found =
    brackets([offer_on("Beans", 10, 16), offer_on("Beans", 20, 26)], [steady("Beans", 1, days: 29)])
  expect found.map(it => (it.aftermath_days, it.is_cut_short())) == [(3, true), (2, true)]
}

test "an offer that outlasts the records has no aftermath" {
  expect brackets([offer_on("Beans", 10, 16)], [steady("Beans", 1, days: 13)])[0].aftermath().size()
    == 0
}

fn coffee() -> List<Product> { ["Beans", "Pods", "Decaf"].map(name => steady(name, 1)) }

test "offers with no product in common stay apart, until one that has both links them" {
  apart: List<Offer> = [offer_on("Pods", 10, 16, id: 1), offer_on("Beans", 10, 16, id: 2)]
  expect brackets(apart, coffee()).map(it => it.products.join(", ")) == ["Beans", "Pods"]
  [linked] = brackets(apart + [offer_on("Pods, Beans", 17, 18, id: 3)], coffee()) else panic("one")
  expect linked.promotion.title() == "Offer 1 + Offer 2 + Offer 3"
  expect linked.products == ["Beans", "Pods"]
}

test "an offer joins a promotion whose dates it meets, though it meets none of its product's offers" {
  var offers: List<Offer> = [
    offer_on("Beans, Pods", 10, 12, id: 1),
    offer_on("Beans", 12, 30, id: 2),
    offer_on("Pods, Decaf", 20, 21, id: 3),
    offer_on("Decaf", 8, 9, id: 4),
  ]
  offers.rotate_left(each(0..4))
  expect group(offers).map(it => it.title()) == ["Offer 4 + Offer 1 + Offer 2 + Offer 3"]
}

test "a bracket stops where the next promotion starts, even if their shared product joins that later" {
  offers = [
    offer_on("Beans", 10, 16, 30, id: 1),
    offer_on("Pods", 20, 29, id: 2),
    offer_on("Beans, Pods", 30, 31, id: 3),
  ]
  expect brackets(offers, coffee()).map(it => it.span().last) == [19, 38]
}

test "a bracket has room for as long as any of its products has records" {
  products = [steady("Beans", 1, days: 19), steady("Pods", 1, days: 22), steady("Decaf", 1)]
  expect brackets([offer_on("Beans, Pods", 10, 16)], products)[0].room == 5
}
