// Three made-up years of a supermarket. Each offer has a known bump, dip and switch planted in it,
// so a test can check that the page finds them.
import random
import time
import ./days { Day }
import ./offers { Aftermath, Offer }
import ./products { Product, Reading }
import ./study { Study }

const day_count = 1096

table Item | title: Str        | shelf: Str | usual_sales: F64 | summer_swing: F64 {
  roast    | "House Roast"     | "Coffee"   | 120.0            | -0.08
  espresso | "Milano Espresso" | "Coffee"   | 85.0             | -0.08
  instant  | "Morning Instant" | "Coffee"   | 60.0             | -0.05
  pods     | "Brightwash Pods" | "Laundry"  | 70.0             | 0.02
  liquid   | "Meadow Liquid"   | "Laundry"  | 55.0             | 0.02
  powder   | "Value Powder"    | "Laundry"  | 40.0             | 0.0
  greek    | "Greek Natural"   | "Yogurt"   | 150.0            | 0.1
  berry    | "Berry Pots"      | "Yogurt"   | 110.0            | 0.12
  oat      | "Oat Vanilla"     | "Yogurt"   | 45.0             | 0.08
  skyr     | "Plain Skyr"      | "Yogurt"   | 65.0             | 0.08
}

// `lift` is the bump as a share of usual sales. `borrowed` and `taken` are shares of the bump.
table Deal | title: Str                | lift: F64 | borrowed: F64 | taken: F64 | slump: Aftermath {
  double   | "Double points"           | 1.1       | 0.32          | 0.24       | 14
  triple   | "Triple points"           | 1.5       | 0.45          | 0.2        | 14
  coupon   | "App coupon"              | 0.7       | 0.1           | 0.12       | 10
  member   | "Member price"            | 0.9       | 0.08          | 0.62       | 7
  bulk     | "Buy two, get 500 points" | 1.3       | 0.88          | 0.34       | 28
  taster   | "Try it for 200 points"   | 1.4       | 0.0           | 0.15       | 7
}

// Each is its products, a deal, the day that it starts, and how many days it lasts.
const calendar: List<(List<Item>, Deal, Text, Int)> = [
  ([:roast], :double, "2024-03-04", 7),
  ([:espresso], :member, "2024-06-10", 7),
  ([:roast], :triple, "2024-10-07", 7),
  ([:instant], :coupon, "2025-02-03", 10),
  ([:roast], :double, "2025-05-05", 10),
  ([:roast], :coupon, "2025-05-12", 7),
  ([:espresso], :triple, "2025-09-15", 7),
  ([:instant], :member, "2026-02-09", 7),
  ([:espresso], :double, "2026-05-11", 7),
  ([:pods], :bulk, "2024-04-08", 7),
  ([:liquid], :double, "2024-09-09", 7),
  ([:pods], :triple, "2025-03-10", 7),
  ([:powder], :member, "2025-07-14", 14),
  ([:liquid], :bulk, "2026-01-19", 7),
  ([:pods], :bulk, "2026-08-03", 7),
  ([:oat], :taster, "2024-05-13", 14),
  ([:greek], :member, "2024-08-19", 7),
  ([:berry], :coupon, "2025-01-20", 7),
  ([:skyr], :taster, "2025-06-09", 10),
  ([:berry], :member, "2025-10-13", 7),
  ([:greek], :coupon, "2026-03-16", 7),
  ([:oat], :taster, "2026-06-15", 14),
  ([:roast, :espresso], :double, "2026-09-14", 10),
]

// Each is a product, the day that it ran out, and for how many days.
const shortages: List<(Item, Text, Int)> = [
  (:roast, "2024-10-12", 2),
  (:roast, "2026-08-31", 3),
  (:instant, "2025-08-19", 4),
  (:pods, "2025-03-20", 2),
  (:liquid, "2026-07-14", 3),
  (:greek, "2025-06-12", 2),
]

fn day_of(date: Str) -> Day {
  time.Date.parse(date)?.day_number() else panic("the sample's dates are valid")
}

const first_day = day_of("2024-01-01")

fn usual_demand(item: Item, index: Int) -> F64 {
  date = days.to_date(first_day + index)
  weekday = [0.88, 0.84, 0.9, 0.98, 1.16, 1.28, 0.96][date.weekday() - 1]
  season = 1.0 - item.summer_swing * (F64(date.day_of_year()) / 365.0 * 6.283).cos()
  growth = 1.0 + 0.03 * F64(index) / 365.0
  item.usual_sales * weekday * season * growth
}

// `demand` has a list for each item, with an entry for each day. `item` is one of those `offered`.
fn plant(
  edit demand: List<List<F64>>,
  item: Item,
  offered: [Item],
  deal: Deal,
  start: Int,
  length: Int,
) {
  neighbors = Item.all.filter(other => other.shelf == item.shelf and other != item)
  neighbors_sales = neighbors.sum(other => other.usual_sales)
  var bump = 0.0
  for index in start..start + length {
    extra = usual_demand(item, index) * deal.lift
    bump += extra
    demand[Int(item)][index] += extra
    for other in neighbors {
      if offered.has(other) { continue }
      demand[Int(other)][index] -= extra * deal.taken * other.usual_sales / neighbors_sales
    }
  }

  // The slump is deepest on its first day, and fades evenly.
  for later in 0..deal.slump {
    share = F64(2 * (deal.slump - later)) / F64(deal.slump * (deal.slump + 1))
    demand[Int(item)][start + length + later] -= bump * deal.borrowed * share
  }
}

fn sell(item: Item, demand: [F64]) -> Product {
  require demand.size == day_count
  claim result.name == item.title
    and result.shelf == item.shelf
    and result.readings.size == day_count

  var rng = random.new(Int(item) + 1)
  var readings = List<Reading>()
  for wanted in demand {
    units = wanted * (1.0 + 0.045 * rng.normal())
    readings.push(:sold(units.round().to_int_clamped(0, 10_000)))
  }

  for (short, date, length) in shortages {
    if short != item { continue }
    start = day_of(date) - first_day
    readings[start] = :out_of_stock(readings[start].units() / 3)
    for index in start + 1..start + length { readings[index] = :out_of_stock(0) }
  }

  Product { name: item.title, shelf: item.shelf, first: first_day, readings }
}

fn demand_with_offers() -> List<List<F64>> {
  var demand = Item.all.map(item => List.filled_by(day_count, index => usual_demand(item, index)))
  for (items, deal, date, length) in calendar {
    for item in items {
      plant(edit demand, item, items, deal, day_of(date) - first_day, length)
    }
  }

  demand
}

fn offer_of(
  id: Int,
  items: [Item],
  deal: Deal,
  first: Day,
  length: Int,
  products: [Product],
) -> Offer {
  require items.all(item => products[Int(item)].shelf == products[Int(items[0])].shelf)
  claim result.id == id and study.is_stocked(result, products)

  Offer {
    id,
    name: deal.title,
    shelf: products[Int(items[0])].shelf,
    products: items.map(item => products[Int(item)].name),
    first,
    last: first + length - 1,
    aftermath: deal.slump,
  }
}

pub fn years() -> Study {
  demand = demand_with_offers()
  products = Item.all.map(item => sell(item, demand[Int(item)]))
  var offers = List<Offer>()
  for i, (items, deal, date, length) in calendar {
    offers.push(offer_of(i + 1, items, deal, day_of(date), length, products))
  }

  Study("Sample years", products, offers)
}
