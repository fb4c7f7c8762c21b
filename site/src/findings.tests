// Compares the lines, the brackets, the figures and the table with the slow model.
import random
import ./fixtures { offer_on }
import ./offers { Aftermath }
import ./products { Product, Reading }
import ./seasons { MonthDay, Season }
import ./slow_model { Part, Report, Shop }

// The shelves are interleaved, and one has a single product.
const range: List<(Text, Text)> = [
  ("Beans", "Coffee"),
  ("Soap", "Laundry"),
  ("Pods", "Coffee"),
  ("Saffron", "Spices"),
  ("Decaf", "Coffee"),
  ("Powder", "Laundry"),
]

// Forty weeks or more of sales, with shortages and gaps. No two products need have the same dates.
// Some offers and aftermaths are so long that the thirteen weeks run out.
fn random_shop(seed: Int, fewest_days: Int = 280) -> Shop {
  var rng = random.new(seed), shop = Shop { products: [], offers: [] }
  for (name, shelf) in range {
    most = [2, 200, 1_000_000_001][rng.below(3)]
    var readings = List<Reading>()
    for _ in 0..fewest_days + rng.below(40) {
      readings.push(match rng.below(12) {
        0 => :missing
        1 => :out_of_stock(rng.below(most))
        else => :sold(rng.below(most))
      })
    }

    shop.products.push(Product { name, shelf, first: rng.below(40) - 20, readings })
  }

  for id in 0..rng.below(14) {
    var place = range[rng.below(range.size)], first = rng.below(fewest_days + 100) - 40

    // Half of them start near the end of another, so that they overlap, touch or just miss it.
    if shop.offers.last() is some(other) and rng.below(2) == 0 {
      first = other.last + rng.below(7) - 3
      if rng.below(4) > 0 {
        place = (other.products[rng.below(other.products.size)], other.shelf)
      }
    }

    var products = copy place.0
    for (name, shelf) in range {
      if shelf == place.1 and name != place.0 and rng.below(4) == 0 { products.add(", {name}") }
    }

    length = rng.below([3, 12, 12, 120][rng.below(4)])
    aftermath = rng.below([1, 15, 85][rng.below(3)])
    shop.offers.push(offer_on(products, first, first + length, aftermath, id, place.1))
  }

  rng.shuffle(edit shop.offers)
  shop
}

// Its records have from one to four years in them, of which 1972 is a leap year. Its season often
// starts near an offer, or near the end of February.
fn random_shop_with_season(seed: Int) -> Shop {
  var rng = random.new(seed + 1)
  shop = random_shop(seed, [280, 500, 800, 1150][rng.below(4)])
  near = [shop.offers.first()?.first else 0, 789, 1090, rng.below(365)][rng.below(4)]
  first = near - rng.below(8)
  last = first + rng.below([3, 20, 20, 366][rng.below(4)])
  Shop { ..shop, season: Season { first: month_day_of(first), last: month_day_of(last) } }
}

fn month_day_of(day: Int) -> MonthDay {
  date = days.to_date(day)
  MonthDay { month: date.month, day: date.day }
}

fn report_of(bracket: Bracket, impact: Impact) -> Report {
  Report {
    products: bracket.products,
    offer_ids: bracket.promotion.offers.map(it => it.id).sorted(),
    first: bracket.promotion.span.first,
    last: bracket.promotion.span.last,
    aftermath: bracket.aftermath_days,
    room: bracket.room,
    parts: impact.shares.map(it => Part {
      name: it.name,
      during: it.during,
      after: it.after,
      beside: it.beside,
      aftermath_days: it.aftermath_days,
      one_sided_days: it.one_sided_days,
      is_rival: it.is_rival,
      blind_spots: it.blind_spots,
    }),
    bump: impact.bump,
    dip: impact.dip,
    neighbor_loss: impact.neighbor_loss,
    net: impact.net,
    displaced: impact.displaced,
    wanted_aftermath: impact.wanted_aftermath,
  }
}

fn shelves_of(study: Study) -> List<Shelf> {
  study.shelf_names().map(name => Shelf(name, study.products, study.offers, study.season))
}

fn expect_same_reports(study: Study, shop: Shop) {
  wanted = shop.reports()
  found =
    shelves_of(study).flat_map(shelf => shelf.brackets.map(it => report_of(it, shelf.measure(it))))
  expect found.sorted_by(it => (it.products.join(", "), it.first)) == wanted

  rows = all(study).sorted_by(it => (it.product_names[..], it.start))
  expect rows.size == wanted.size
  for i, row in rows {
    report = wanted[i]
    expect row.product_names == report.products.join(", ") and report.offer_ids.has(row.id)
    expect (row.span().first, row.span().last, row.aftermath)
      == (report.first, report.last, report.aftermath)
    is_one_sided = report.parts.any(it => 2 * it.one_sided_days > it.during.days)
    expect row.warnings.any(it => it.contains("one-sided")) == is_one_sided
    expect row.figures.map(it => (it.bump, -it.later, -it.neighbors, it.net))
      == if report.parts.all(it => it.during.days == 0) {
        none
      } else {
        some((report.bump, report.dip, report.neighbor_loss, report.net))
      }
  }
}

test "every day's line matches the slow model" (seed: u32) {
  shop = random_shop(seed)
  for shelf in shelves_of(Study("Shop", shop.products, shop.offers)) {
    for track in shelf.tracks {
      for day in -30..350 {
        expect track.baseline.expected(day) == shop.expected(track.product, day)
        expect track.baseline.is_thin(day) == (0 < track.baseline.comparable_days(day).size < 4)
      }
    }
  }
}

test "every bracket, figure and row matches the slow model" (seed: u32) {
  shop = random_shop(seed)
  expect_same_reports(Study("Shop", shop.products, shop.offers), shop)
}

test "with a season, every line, bracket, figure and row matches the slow model" (seed: u32) {
  set_time_limit(120s)
  shop = random_shop_with_season(seed)
  study = Study("Shop", shop.products, shop.offers).with_season(shop.season)
  expect_same_reports(study, shop)
  for track in shelves_of(study)[0].tracks {
    for day in -30..track.product.span().last + 30 {
      expect track.baseline.expected(day) == shop.expected(track.product, day)
      expect track.baseline.is_thin(day)
        == (0 < track.baseline.comparable_days(day).size < 4 and not shop.is_holiday(day))
    }
  }
}

test "a stretched bracket is as long as there's room for, and the rest stay put" (
  seed: u32,
  pick: u8,
  aftermath: Aftermath,
) {
  var shop = random_shop(seed)
  var study = Study("Shop", shop.products, shop.offers)
  before = shelves_of(study).flat_map(it => it.brackets)
  if before.is_empty() { return }
  held = before[Int(pick) % before.size]
  study.stretch(held.promotion, aftermath)
  expect shelves_of(study).flat_map(it => it.brackets).map(it => it.aftermath_days)
    == before.map(it => if it == held { min(aftermath, it.room) } else { it.aftermath_days })

  for edit offer in shop.offers {
    if held.promotion.offers.has(offer) { offer.aftermath = aftermath }
  }

  expect_same_reports(study, shop)
}

type Sketch { products: u8, first: u8, length: u8, aftermath: u8 }

fn repeating(name: Str, pattern: [Reading]) -> Product {
  readings = List.filled_by(91, day => pattern.get(day % (pattern.size + 3)) else :sold(day))
  Product { name, shelf: "Coffee", first: 0, readings }
}

// Unlike a seed, these inputs shrink to a small example.
test "a short, crowded shelf matches the slow model" (
  beans: List<Reading>,
  pods: List<Reading>,
  sketches: List<Sketch>,
) {
  var shop = Shop { products: [repeating("Beans", beans), repeating("Pods", pods)], offers: [] }
  for id, sketch in sketches {
    first = Int(sketch.first) % 91
    name = ["Beans", "Pods", "Pods, Beans"][sketch.products % 3]
    shop.offers.push(offer_on(name, first, first + sketch.length % 8, sketch.aftermath % 8, id))
  }

  expect_same_reports(Study("Shop", shop.products, shop.offers), shop)
}
