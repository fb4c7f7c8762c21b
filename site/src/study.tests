import ./fixtures { offer_on, steady }

fn coffee() -> Study {
  products = [steady("Beans", 100), steady("Pods", 50)]
  Study("Shop", products, [offer_on("Beans", 10, 12, id: 7), offer_on("Pods", 10, 12, id: 2)])
}

test "a new offer replaces none, even after a removal, and a changed one replaces only itself" {
  var study = coffee()
  study.put_offer(offer_on("Beans", 40, 41, id: study.unused_id()))
  study.remove_offer(2)
  study.put_offer(offer_on("Pods", 50, 51, id: study.unused_id()))
  study.put_offer(offer_on("Pods", 60, 61, id: 8))
  expect study.offers.map(it => (it.id, it.first)) == [(7, 10), (8, 60), (9, 50)]
}

test "a stretch sets the aftermath of each overlapping offer, and of no other" {
  var study = coffee()
  study.put_offer(offer_on("Beans", 12, 15, 30, id: 3))
  study.put_offer(offer_on("Beans", 60, 61, 9, id: 4))
  study.stretch(promotions.group(study.offers.filter(it => it.products.has("Beans")))[0], 2)
  expect study.offers.map(it => (it.id, it.aftermath)) == [(7, 2), (2, 7), (3, 2), (4, 9)]
}

test "a saved study is only read if its offers and products can be told apart and matched up" {
  saved = json.encode(coffee())
  expect json.try_decode<Study>(saved) == coffee()
  (sound, damaged) = each(
    (`"id":2`, `"id":7`),
    ("Pods", "Beans"),
    (`["Pods"]`, `["Tea"]`),
    (`["Pods"]`, `[]`),
    (`"Coffee","products"`, `"Tea","products"`),
  )
  expect json.try_decode<Study>(saved.replace(sound, damaged)) is none
}

// A study as the page saved it while each offer had one product. Assam is on another shelf.
fn saved_earlier(offers: [Text]) -> Text {
  products = [("Beans", "Coffee"), ("Pods", "Coffee"), ("Assam", "Tea")].map(((name, shelf)) => {
    json.encode(steady(name, 1, days: 1, shelf: shelf))
  })

  `{"title":"Shop","products":[` + products.join(",") + `],"offers":[` + offers.join(",") + `]}`
}

test "an offer that was saved with one product is put on that product's shelf" {
  offer = `{"id":4,"name":"Offer 4","product":"Assam","first":10,"last":12,"aftermath":3}`
  expect json.try_decode<Study>(saved_earlier([offer]))?.offers
    == [offer_on("Assam", 10, 12, 3, id: 4, shelf: "Tea")]
  expect json.try_decode<Study>(saved_earlier([offer.replace("Assam", "Soap")])) is none
}
