import ./fixtures { offer_on, set_sales, steady }

test "a readout owns up to a shortage, a gap and a day with no line" {
  var beans = steady("Beans", 100, days: 9)
  beans.readings[0] = :out_of_stock(12)
  beans.readings[1] = :missing
  track = Track(beans, [], none)
  expect [0, 1, 7].map(day => readout(track, day) + sources(track, day)) == [
    "out of stock, 12 sold · 100.0 expected from 1 ordinary Thursday",
    "no record · 100.0 expected from 1 ordinary Friday",
    "100 sold · nothing to compare with",
  ]
}

test "an unconfirmed gain gives each of its reasons, and names only the neighbors at fault" {
  var products = ["Beans", "Pods", "Decaf", "Instant"].map(name => steady(name, 100, days: 80))
  set_sales(edit products[0], 70, 76, 160)
  offers = [
    offer_on("Beans", 70, 76),
    offer_on("Pods", 60, 65, id: 2),
    offer_on("Decaf", 77, 78, id: 3),
    offer_on("Instant", 75, 78, id: 4),
  ]
  shelf = Shelf("Coffee", products, offers, none)
  bracket = shelf.bracket_of(1) else panic("it's on the shelf")
  expect caveats(shelf, bracket, shelf.measure(bracket)).filter(it => it.contains("unconfirmed"))
    == [
      "The gain is unconfirmed, since Beans is counted on 3 of the 7 days of aftermath asked for.",
      "The gain is unconfirmed, since Pods had its own offer or aftermath during this offer.",
      "The gain is unconfirmed, since Instant had its own offer or aftermath during this offer.",
    ]
}
