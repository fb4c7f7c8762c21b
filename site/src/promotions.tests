import ./fixtures { offer_on }

expect group([]).is_empty()

test "a chain of offers that overlap or touch is one promotion, in whatever order they're listed" {
  promotions = group([
    offer_on("Beans", 20, 25, id: 3),
    offer_on("Beans", 33, 40, id: 6),
    offer_on("Beans", 31, 31, id: 5),
    offer_on("Beans", 26, 30, id: 4),
    offer_on("Beans", 10, 20, id: 1),
    offer_on("Beans", 12, 13, id: 2),
  ])
  expect promotions.map(it => it.title())
    == ["Offer 1 + Offer 2 + Offer 3 + Offer 4 + Offer 5", "Offer 6"]
  expect promotions[0].span == Span { first: 10, last: 31 }
}

test "a promotion's aftermath ends with the last of its offers' aftermaths" {
  found = brackets([offer_on("Beans", 10, 12, 20), offer_on("Beans", 12, 20, 3)], 99)
  expect found.map(it => it.aftermath()) == [Span { first: 21, last: 32 }]
  expect not found[0].is_cut_short()
}

test "an aftermath stops at the next offer, and at the end of the records" {
  found = brackets([offer_on("Beans", 10, 16), offer_on("Beans", 20, 26)], 28)
  expect found.map(it => (it.aftermath_days, it.is_cut_short())) == [(3, true), (2, true)]
}

test "an offer that outlasts the records has no aftermath" {
  expect brackets([offer_on("Beans", 10, 16)], 12)[0].aftermath().size() == 0
}
