import ./fixtures { offer_on, set_sales, steady }
import ./study

test "a neighbor's offer is kept out of the line, and one on another shelf isn't" {
  products = [steady("Beans", 100), steady("Pods", 50), steady("Soap", 9, shelf: "Laundry")]
  shelf = Shelf(
    "Coffee",
    products,
    [offer_on("Pods", 10, 12), offer_on("Soap", 50, 52, id: 2, shelf: "Laundry")],
    none,
  )
  expect shelf.tracks.map(it => it.product.name) == ["Beans", "Pods"] and shelf.brackets.size == 1
  expect shelf.tracks[0].baseline.ordinary_sales(19) is none
  expect shelf.tracks[0].baseline.ordinary_sales(50) == 100
}

test "stretching a bracket over a slump counts it, and takes it out of the line" {
  var beans = steady("Beans", 100)
  set_sales(edit beans, 70, 76, 200)
  set_sales(edit beans, 77, 83, 20)
  offers = [offer_on("Beans", 70, 76, 0)]
  short = Shelf("Coffee", [beans], offers, none)
  expect short.measure(short.brackets[0]).net == 7 * (200 - 90)

  long = Shelf("Coffee", [beans], study.stretched(offers, short.brackets[0].promotion, 7), none)
  expect long.measure(long.brackets[0]).net == 700 - 560
}
