import ./fixtures { offer_on, season, steady }

fn coffee() -> Study {
  products = [steady("Beans", 100), steady("Pods", 50)]
  Study("Shop", products, [offer_on("Beans", 10, 12, id: 7), offer_on("Pods", 10, 12, id: 2)])
}

test "a new offer replaces none, even after a removal, and a changed one replaces only itself" {
  var study = coffee()
  study.put_offer(offer_on("Beans", 40, 41, id: study.unused_id()))
  study.remove_offer(2)
  study.put_offer(offer_on("Pods", 50, 51, id: study.unused_id()))
  study.put_offer(offer_on("Pods", 60, 61, id: 8))
  expect study.offers.map(it => (it.id, it.first)) == [(7, 10), (8, 60), (9, 50)]
}

test "a stretch sets the aftermath of each overlapping offer, and of no other" {
  var study = coffee()
  study.put_offer(offer_on("Beans", 12, 15, 30, id: 3))
  study.put_offer(offer_on("Beans", 60, 61, 9, id: 4))
  study.stretch(promotions.group(study.offers.filter(it => it.products.has("Beans")))[0], 2)
  expect study.offers.map(it => (it.id, it.aftermath)) == [(7, 2), (2, 7), (3, 2), (4, 9)]
}

test "a saved study is only read if its offers and products can be told apart and matched up" {
  saved = json.encode(coffee())
  expect json.try_decode<Study>(saved) == coffee()
  (sound, damaged) = each(
    (`"id":2`, `"id":7`),
    ("Pods", "Beans"),
    (`["Pods"]`, `["Tea"]`),
    (`["Pods"]`, `[]`),
    (`"Coffee","products"`, `"Tea","products"`),
  )
  expect json.try_decode<Study>(saved.replace(sound, damaged)) is none
}

// A study as the page saved it while each offer had one product. Assam is on another shelf.
fn saved_earlier(offers: [Text]) -> Text {
  products = [("Beans", "Coffee"), ("Pods", "Coffee"), ("Assam", "Tea")].map(((name, shelf)) => {
    json.encode(steady(name, 1, days: 1, shelf: shelf))
  })

  `{"title":"Shop","products":[` + products.join(",") + `],"offers":[` + offers.join(",") + `]}`
}

test "an offer that was saved with one product is put on that product's shelf" {
  offer = `{"id":4,"name":"Offer 4","product":"Assam","first":10,"last":12,"aftermath":3}`
  expect json.try_decode<Study>(saved_earlier([offer]))?.offers
    == [offer_on("Assam", 10, 12, 3, id: 4, shelf: "Tea")]
  expect json.try_decode<Study>(saved_earlier([offer.replace("Assam", "Soap")])) is none
}

fn named(name: Str, offer: Offer) -> Offer { Offer { ..offer, name } }

test "offers with one shelf, name and dates are one, with the first spelling and longest aftermath" {
  others: List<Offer> = [
    named("Double points", offer_on("Assam", 10, 12, id: 5, shelf: "Tea")),
    named("Double points", offer_on("Pods", 10, 13, id: 6)),
    named("Double points", offer_on("Pods", 9, 12, id: 7)),
    named("Doublepoints", offer_on("Pods", 10, 12, id: 8)),
  ]
  same: List<Offer> = [
    named("Double Points", offer_on("Pods", 10, 12, 3, id: 1)),
    named("DOUBLE   points", offer_on("Beans, Pods", 10, 12, 9, id: 2)),
    named("double points", offer_on("Beans", 10, 12, 5, id: 3)),
  ]
  study = Study("Shop", coffee().products + [steady("Assam", 60, shelf: "Tea")], same + others)
  expect study.offers[0] == named("Double Points", offer_on("Pods, Beans", 10, 12, 9, id: 1))
  expect study.offers[1..] == others
}

test "an offer that's added or changed to be the same as another joins it" {
  var study = coffee()
  id = each(7, study.unused_id())
  study.put_offer(named("OFFER 2", offer_on("Beans", 10, 12, 3, id)))
  expect study.offers.last() == offer_on("Pods, Beans", 10, 12, 7, id: 2)
  expect study.offers.size == if id == 7 { 1 } else { 2 }
}

test "a change can take a product off an offer, and shorten its aftermath" {
  var study = Study("Shop", coffee().products, [offer_on("Beans, Pods", 10, 12, 7)])
  study.put_offer(offer_on("Beans", 10, 12, 3))
  expect study.offers == [offer_on("Beans", 10, 12, 3)]
}

test "offers that were saved a product at a time are joined" {
  saved = saved_earlier([
    `{"id":1,"name":"Offer 1","product":"Beans","first":10,"last":12,"aftermath":3}`,
    `{"id":2,"name":"OFFER 1","product":"Pods","first":10,"last":12,"aftermath":7}`,
  ])
  expect json.try_decode<Study>(saved)?.offers == [offer_on("Beans, Pods", 10, 12, 7)]
}

test "the season is saved, and outlasts changes to the offers" {
  var study = coffee().with_season(season("12-22", "02-29"))
  study.put_offer(offer_on("Beans", 40, 41, id: 9))
  study.remove_offer(2)
  study.stretch(promotions.group(study.offers)[0], 2)
  saved = json.encode(study)
  expect json.try_decode<Study>(saved)?.season == season("12-22", "02-29")
  expect json.try_decode<Study>(saved.replace(`"day":29`, `"day":30`)) is none
}

test "a study that was saved before there were seasons has none" {
  product = json.encode(steady("Beans", 1, days: 1))
  saved = each(
    saved_earlier([]),
    `{"stet_version":2,"title":"Shop","products":[` + product + `],"offers":[]}`,
  )
  study = json.try_decode<Study>(saved) else panic("it still opens")
  expect study.season is none
}
