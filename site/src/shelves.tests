import ./fixtures { offer_on, set_sales, steady }
import ./products { Reading }
import ./study

test "a neighbor's offer is kept out of the line, and one on another shelf isn't" {
  products = [steady("Beans", 100), steady("Pods", 50), steady("Soap", 9, shelf: "Laundry")]
  shelf = Shelf("Coffee", products, [offer_on("Pods", 10, 12), offer_on("Soap", 50, 52, id: 2)])
  expect shelf.tracks.map(it => it.product.name) == ["Beans", "Pods"] and shelf.brackets.size == 1
  expect shelf.tracks[0].baseline.ordinary_sales(19) is none
  expect shelf.tracks[0].baseline.ordinary_sales(50) == 100
}

test "stretching a bracket over a slump counts it, and takes it out of the line" {
  var beans = steady("Beans", 100)
  set_sales(edit beans, 70, 76, 200)
  set_sales(edit beans, 77, 83, 20)
  offers = [offer_on("Beans", 70, 76, 0)]
  short = Shelf("Coffee", [beans], offers)
  expect short.measure(short.brackets[0]).net == 7 * (200 - 90)

  long = Shelf("Coffee", [beans], study.stretched(offers, short.brackets[0].promotion, 7))
  expect long.measure(long.brackets[0]).net == 700 - 560
}

// The rest of this file checks the net gain against a slow model that goes a day at a time.
type Sketch { product: Bool, first: u8, length: u8, aftermath: u8 }

fn reaches(offer: Offer, day: Int) -> Bool { offer.first <= day <= offer.last + offer.aftermath }

fn model_expected(product: Product, offers: [Offer], day: Int) -> Int? {
  var before = List<Int>(), after = List<Int>()
  for other, reading in product.readings {
    :sold(units) = reading else continue
    if other % 7 != day % 7 or offers.any(offer => reaches(offer, other)) { continue }
    if other < day { before.insert(0, units) }
    if other > day { after.push(units) }
  }

  used = before[..min(4, before.size)] + after[..min(4, after.size)]
  (F64(used.sum()) * 100.0 / F64(used.size)).round().to_int()
}

fn model_surplus(product: Product, offers: [Offer], counts: fn(Int) -> Bool) -> Int {
  var sold = 0, expected = 0
  for day, reading in product.readings {
    if reading is :sold(units)
        and counts(day)
        and model_expected(product, offers, day) is some(line) {
      sold += units
      expected += line
    }
  }

  sold - (expected + 50) / 100
}

// Thirteen weeks of sales, so that every day is near enough to be compared with every other.
fn repeating(name: Str, pattern: [Reading]) -> Product {
  readings = List.filled_by(91, day => pattern.get(day % (pattern.size + 3)) else :sold(day))
  Product { name, shelf: "Coffee", first: 0, readings }
}

test "matches a slow model" (beans: List<Reading>, pods: List<Reading>, sketches: List<Sketch>) {
  products = [repeating("Beans", beans), repeating("Pods", pods)]
  var offers = List<Offer>()
  for id, sketch in sketches {
    first = Int(sketch.first) % 91
    name = if sketch.product { "Beans" } else { "Pods" }
    offers.push(offer_on(name, first, first + sketch.length % 8, sketch.aftermath % 8, id))
  }

  shelf = Shelf("Coffee", products, offers)
  expect shelf.brackets.sum(it => it.promotion.offers.size) == offers.size
  for bracket in shelf.brackets {
    at = if bracket.promotion.product() == "Beans" { 0 } else { 1 }
    (own, other) = (products[at], products[1 - at])
    others = offers.filter(offer => offer.product == other.name)
    net = model_surplus(own, offers, day => bracket.promotion.span.has(day))
      + model_surplus(own, offers, day => bracket.aftermath().has(day))
      + model_surplus(
        other,
        offers,
        day => bracket.span().has(day) and not others.any(it => reaches(it, day)),
      )
    expect shelf.measure(bracket).net == net
  }
}
