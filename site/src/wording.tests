import ./fixtures { offer_on, season, steady }
import ./shelves { Shelf }

test "a readout owns up to a shortage, a gap and a day with no line" {
  var beans = steady("Beans", 100, days: 9)
  beans.readings[0] = :out_of_stock(12)
  beans.readings[1] = :missing
  track = Track(beans, [], none)
  expect [0, 1, 7].map(day => readout(track, day) + sources(track, day)) == [
    "out of stock, 12 sold · 100.0 expected from 1 ordinary Thursday",
    "no record · 100.0 expected from 1 ordinary Friday",
    "100 sold · nothing to compare with",
  ]
}

test "an offer that can't be measured says whether it lacks ordinary days, other years or both" {
  (first, last, lacks) = each((0, 3, (true, false)), (4, 6, (false, true)), (0, 6, (true, true)))
  products = [steady("Beans", 100, days: 7)]
  shelf = Shelf("Coffee", products, [offer_on("Beans", first, last, 0)], season("01-05", "01-07"))
  why = why_unmeasured(shelf.measure(shelf.brackets[0]))
  expect (why.contains("ordinary days"), why.contains("no other year")) == lacks
}
