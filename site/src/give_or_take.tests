// Most of these draw a shelf's sales many times, and hold the "give or take" to how much the net
// really varies.
import random
import test_tabs
import ./days
import ./fixtures { offer_on }
import ./impact { Impact }
import ./products { Product, Reading }
import ./shelves { Shelf }
import ./test_page { downloaded, open_with, rows }
import ./test_shop { TestShop, offer, offer_a, offer_headings, offer_week, opening_day }

const draws = 200

// Its products sell 100 a day for twenty weeks. The ups and downs are standard deviations of a day.
data Habits {
  products: Int,
  // The whole shelf is this much busier or quieter.
  shared: F64 = 0.0,
  own: F64 = 0.0,
  // This many shoppers go from one product of each pair to the other.
  swapped: F64 = 0.0,
  // The chance that a day outside the bracket has no record.
  gaps: F64 = 0.0,
  // Every other product has no record in the aftermath.
  is_half_counted: Bool = false,
  promoted: Int = 1,
  // The offer multiplies the promoted products' sales by `lift`, and then adds `added`.
  lift: F64 = 1.0,
  added: F64 = 0.0,
}

fn Habits.draw(self, edit rng: random.Rng) -> List<Product> {
  var products = List.filled_by(@products, i => Product {
    name: "P{i}",
    shelf: "Coffee",
    first: 0,
    readings: [],
  })

  for day in 0..140 {
    (shared, swapped) = (@shared * rng.normal(), @swapped * rng.normal())
    for i in 0..@products {
      var units = 100.0 + shared + @own * rng.normal() + if i % 2 == 0 { swapped } else { -swapped }
      if i < @promoted and 70 <= day <= 76 { units = units * @lift + @added }
      is_missing = if 70 <= day <= 83 {
        @is_half_counted and i % 2 == 1 and day >= 77
      } else {
        rng.chance(@gaps)
      }

      sold = Reading.sold(units.round().to_int_clamped(0, 1_000_000))
      products[i].readings.push(if is_missing { :missing } else { sold })
    }
  }

  products
}

// The offer is in week ten, on the first few products.
fn measure(products: [Product], promoted: Int = 1) -> Impact {
  names = products[..promoted].map(it => it.name).join(", ")
  shelf = Shelf("Coffee", products, [offer_on(names, 70, 76)], none)
  shelf.measure(shelf.brackets[0])
}

fn Habits.impacts(self) -> List<Impact> {
  var rng = random.new(1)
  List.filled_by(draws, _ => measure(@draw(edit rng), @promoted))
}

fn real_gains(impacts: [Impact]) -> Int { impacts.count(it => it.verdict() == :real_gain) }

// The usual "give or take", in standard deviations of the net.
fn deviations(impacts: [Impact]) -> F64 {
  mean = F64(impacts.sum(it => it.net)) / F64(impacts.size)
  squares = impacts.sum(it => (F64(it.net) - mean) * (F64(it.net) - mean))
  (
    F64(impacts.sum(it => (it.give_or_take else panic("there are days enough")).pow(2))) / squares
  ).sqrt()
}

test "an idle offer is seldom a real gain, and its give or take is two standard deviations" {
  set_time_limit(120s)
  impacts = each(
    Habits { products: 1, own: 10.0 },
    Habits { products: 10, own: 10.0 },
    Habits { products: 2, shared: 10.0, own: 5.0 },
    Habits { products: 10, shared: 10.0, own: 5.0 },
    Habits { products: 30, shared: 10.0, own: 5.0 },
    Habits { products: 30, shared: 2.0, own: 10.0 },
    Habits { products: 10, shared: 10.0, own: 5.0, promoted: 10 },
    Habits { products: 10, shared: 10.0, own: 5.0, gaps: 0.3 },
    Habits { products: 10, shared: 10.0, own: 5.0, is_half_counted: true },
    Habits { products: 2, swapped: 10.0, own: 3.0 },
    Habits { products: 2, swapped: 10.0, own: 3.0, is_half_counted: true },
  ).impacts()
  expect real_gains(impacts) <= 15
  expect 1.6 <= deviations(impacts) <= 2.4
}

test "the give or take keeps up with an offer that multiplies the ups and downs" {
  set_time_limit(120s)
  (products, promoted) = each((1, 1), (10, 1), (10, 10))
  habits = Habits { products, shared: 10.0, own: 5.0, promoted, lift: 2.5 }
  expect 1.6 <= deviations(habits.impacts()) <= 2.4
}

test "an offer that adds 100 a day is nearly always a real gain among ten products" {
  expect real_gains(Habits { products: 10, own: 10.0, added: 100.0 }.impacts()) >= 180
}

// Shoppers come at random, `rate` a day on average, or `on_offer` in week ten. Each buys `basket`.
fn slow_seller(rate: F64, on_offer: F64, basket: Int = 1, days: Size = 140) -> List<Impact> {
  var rng = random.new(1)
  List.filled_by(draws, _ => {
    readings = List.filled_by(days, day => {
      Reading.sold(basket * shoppers(if 70 <= day <= 76 { on_offer } else { rate }, edit rng))
    })

    measure([Product { name: "Beans", shelf: "Coffee", first: 0, readings }])
  })
}

fn shoppers(rate: F64, edit rng: random.Rng) -> Int {
  var count = 0, time = 0.0
  loop {
    time -= (1.0 - rng.float()).ln()
    if time >= rate { return count }
    count += 1
  }
}

test "an idle offer is seldom a real gain, however slow its product" {
  rate = each(0.005, 0.01, 0.03, 0.1, 0.25, 1.0, 5.0)
  expect real_gains(slow_seller(rate, rate, basket: each(1, 3), days: each(105, 140))) <= 15
}

test "an offer that sells far more than a slow product ever does is a real gain" {
  set_time_limit(120s)
  impacts = slow_seller(each(0.0, 0.02, 0.25, 1.0), each(10.0, 100.0, 1000.0), basket: each(1, 6))
  expect real_gains(impacts) >= 195
}

test "a slow seller's give or take is two standard deviations too" {
  rate = each(0.0, 0.1, 0.25, 2.0)
  expect 1.6 <= deviations(slow_seller(rate, each(3.0, 10.0, 20.0))) <= 2.4
}

test "an idle offer on a slow product is seldom a real gain on a long shelf either" {
  set_time_limit(120s)
  (rate, neighbors_rate) = each((0.02, 0.02), (0.25, 0.25), (0.25, 5.0))
  var rng = random.new(1)
  impacts = List.filled_by(draws, _ => {
    busyness = List.filled_by(140, _ => 0.5 + rng.float())
    products = List.filled_by(30, i => {
      usual = if i == 0 { rate } else { neighbors_rate }
      readings = busyness.map(it => Reading.sold(shoppers(usual * it, edit rng)))
      Product { name: "P{i}", shelf: "Coffee", first: 0, readings }
    })

    measure(products)
  })

  expect real_gains(impacts) <= 15 and 1.6 <= deviations(impacts) <= 2.4
}

test "busy and quiet days that ten products share aren't a gain" with test_tabs {
  var shop = TestShop()
  for i in 0..10 {
    shop = shop.with_changing_product("P{i}", day => 90 + days.to_date(day).day % 10)
  }

  tab = open_with(shop.sales(), offer_headings + offer("A", "P0"))
  expect rows(tab) == ["A: +3 +12 +135 +150 Too close to call"]
  expect 240 <= (downloaded(tab, "give or take").to_int() else panic("it has one")) <= 300
}

test "a slow seller's offer is a real gain when it sells" with test_tabs {
  (on_offer, row) = each((100, "A: +698 −1 0 +697 Real gain"), (10, "A: +68 −1 0 +67 Real gain"))
  shop = TestShop()
    .with_changing_product("Beans", day => if (day - opening_day) % 4 == 0 { 1 } else { 0 })
    .with_sales("Beans", on_offer, offer_week)
  expect rows(open_with(shop.sales(), offer_a)) == [row]
}
