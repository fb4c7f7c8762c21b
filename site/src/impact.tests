import random
import ./days { Span }
import ./fixtures { offer_on, set_sales, steady }
import ./offers { Offer }
import ./products { Product, Reading, Units }
import ./promotions

// Measures the first promotion of the first product.
fn measure(products: [Product], offers: [Offer]) -> Impact {
  shelf = products.map(product => Track(product, offers, none))
  Impact(promotions.brackets(shelf[0].offers, products)[0], shelf)
}

// Beans usually sell 100 a day and Pods 50. These are their sales in week ten, and Beans' after it.
fn coffee(beans_during: Units, beans_after: Units, pods_during: Units) -> List<Product> {
  var beans = steady("Beans", 100), pods = steady("Pods", 50)
  set_sales(edit beans, 70, 76, beans_during)
  set_sales(edit beans, 77, 83, beans_after)
  set_sales(edit pods, 70, 76, pods_during)
  [beans, pods]
}

const week_ten = offer_on("Beans", 70, 76)

fn figures(impact: Impact) -> (Int, Int, Int, Int) {
  (impact.bump, impact.dip, impact.neighbor_loss, impact.net)
}

test "the net gain is the bump less the dip and the neighbors' losses" {
  expect figures(measure(coffee(160, 80, 40), [week_ten])) == (420, 140, 70, 210)
}

test "sales that stay above the line add to the gain" {
  expect figures(measure(coffee(160, 110, 55), [week_ten])) == (420, -70, -35, 525)
}

test "a neighbor's losses in the aftermath count too" {
  var products = coffee(160, 80, 40)
  set_sales(edit products[1], 83, 83, 41)
  expect measure(products, [week_ten]).neighbor_loss == 79
}

test "a day out of stock is neither a dip nor a loss" {
  var products = coffee(160, 80, 40)
  products[0].readings[77] = :out_of_stock(0)
  products[1].readings[70] = :out_of_stock(3)
  expect figures(measure(products, [week_ten])) == (420, 120, 60, 240)
}

test "a neighbor isn't measured during its own offer" {
  var products = coffee(160, 80, 40)
  set_sales(edit products[1], 75, 80, 900)
  impact = measure(products, [week_ten, offer_on("Pods", 75, 80, 1)])
  expect impact.neighbor_loss == 50 and impact.shares[1].beside.omissions.size == 7
}

test "the verdict says where most of the bump came from" {
  expect measure(coffee(160, 80, 40), [week_ten]).verdict() == :real_gain
  expect measure(coffee(160, 70, 40), [week_ten]).verdict() == :mostly_shifted
  expect measure(coffee(160, 69, 40), [week_ten]).verdict() == :mostly_borrowed
  expect measure(coffee(160, 90, 10), [week_ten]).verdict() == :mostly_taken
  expect measure(coffee(160, 70, 10), [week_ten]).verdict() == :net_loss
  expect measure(coffee(100, 100, 50), [week_ten]).verdict() == :no_bump
  expect measure(coffee(160, 80, 40), [offer_on("Beans", 0, 139)]).verdict() == :unmeasured
}

test "a gain is real with half of its aftermath counted, whatever took the rest" {
  (counted, verdict) = each((4, Verdict.real_gain), (3, Verdict.unconfirmed))
  var products = coffee(160, 100, 50)
  gap = each(none, some(Reading.missing), some(Reading.out_of_stock(0)))
  if gap is some(reading) {
    for day in 77 + counted..85 { products[0].readings[day] = reading }
  } else {
    products[0].readings.truncate(77 + counted)
  }

  impact = measure(products, [offer_on("Beans", 70, 76, 8)])
  expect impact.has(:short_aftermath) == (verdict == :unconfirmed)
  expect not impact.has(:rival_offer) and not impact.has(:blind_spot)

  // Records that end there leave the line one-sided too.
  expect impact.verdict() == if gap is none { Verdict.unconfirmed } else { verdict }
}

test "a gain with an aftermath of 0 days can be real" {
  expect measure(coffee(160, 100, 50), [offer_on("Beans", 70, 76, 0)]).verdict() == :real_gain
}

test "a neighbor's offer or aftermath on one offer day is enough, even if it has no record then" {
  var products = coffee(160, 100, 50)
  has_gaps = each(false, true)
  if has_gaps {
    for day in [70, 76] { products[1].readings[day] = :missing }
  }

  impacts = [62, 63, 76, 77].map(day => measure(products, [week_ten, offer_on("Pods", day, day)]))
  expect impacts.map(it => it.shares[1].is_rival) == [false, true, true, false]

  // The gaps are a reason of their own.
  with_no_rival = if has_gaps { Verdict.unconfirmed } else { Verdict.real_gain }
  expect impacts.map(it => it.verdict())
    == [with_no_rival, :unconfirmed, :unconfirmed, with_no_rival]
}

test "a small gain among jumpy sales is too close to call" {
  var beans = steady("Beans", 0)
  for day in 0..140 {
    beans.readings[day] = :sold(if day % 2 == 0 { 80 } else { 120 })
  }

  set_sales(edit beans, 70, 76, 105)
  set_sales(edit beans, 77, 83, 100)
  impact = measure([beans], [week_ten])

  // A day's variance is 40² / 2, and an offer day's is 100 × 1.05² + 700 × 1.05, or 45.25 more. So
  // the give or take is 2 × √(800 × 14 × 1.25 + 7 × 45.25).
  expect impact.net == 35 and impact.give_or_take == 239 and impact.verdict() == :too_close

  // Nor is so small a bump called borrowed, when a dip takes most of it.
  set_sales(edit beans, 77, 83, 96)
  expect measure([beans], [week_ten]).verdict() == :too_close
}

// In these two, the shelf sells 150 on every single day.
test "what a neighbor sells while the promoted product is out of stock isn't a gain" {
  var products = coffee(110, 0, 40)
  for day in 77..=83 { products[0].readings[day] = :out_of_stock(0) }
  set_sales(edit products[1], 77, 83, 150)
  expect figures(measure(products, [week_ten])) == (70, 0, 70, 0)
}

test "a bump that a neighbor's shortage could explain isn't called a real gain" {
  var products = coffee(150, 100, 0)
  for day in 70..=76 { products[1].readings[day] = :out_of_stock(0) }
  expect measure(products, [week_ten]).verdict() == :too_close
}

test "one day's bump isn't charged with a week of the neighbors' losses" {
  var products = coffee(130, 100, 40)
  for day in 71..=76 { products[0].readings[day] = :missing }
  expect figures(measure(products, [week_ten])) == (30, 0, 10, 20)
}

const on_both = offer_on("Beans, Pods", 70, 76)

test "the give or take covers every product" {
  var products = ["Beans", "Pods", "Decaf"].map(name => steady(name, 0))
  for edit product in products {
    for day in 0..140 {
      product.readings[day] = :sold(if day % 2 == 0 { 80 } else { 120 })
    }

    set_sales(edit product, 70, 83, 100)
  }

  // They rise and fall as one, so that's 2 × 3 × √(800 × 14 × 1.25).
  expect measure(products, [on_both]).give_or_take == 710
}

test "a promoted product that's never counted doesn't keep the others from a verdict" {
  products = [coffee(160, 100, 50)[0], steady("Pods", 50, days: 3)]
  expect measure(products, [on_both]).verdict() == :real_gain
}

test "a product's dip before the promotion's last offer day isn't part of the aftermath" {
  var products = coffee(160, 100, 50)
  for day in 80..=83 { products[1].readings[day] = :missing }
  impact = measure(products, [offer_on("Beans, Pods", 70, 70), offer_on("Beans", 71, 76, id: 2)])
  expect impact.shares[1].after.days == 9 and impact.verdict() == :unconfirmed
}

test "an earlier promotion's aftermath only makes a rival of a product that's still a neighbor" {
  products = coffee(160, 100, 50)
  (joins, verdict) = each((70, Verdict.real_gain), (71, Verdict.unconfirmed))
  offers = [week_ten, offer_on("Beans, Pods", joins, 76, id: 2), offer_on("Pods", 60, 65, id: 3)]
  expect measure(products, offers).verdict() == verdict
}

test "lines that all round down don't turn switching into a real gain" {
  // They sell 300 between them every day. In the last week, two of Decaf's shoppers switch.
  var products = ["Beans", "Pods", "Decaf"].map(name => steady(name, 100, days: 91))
  for i, units in [101, 101, 98] { set_sales(edit products[i], 84, 90, units) }
  offers = [offer_on("Beans, Pods, Decaf", 70, 76)]
  expect figures(measure(products, offers)) == (1, -1, 0, 2)
  expect measure(products, offers).verdict() == :too_close

  // One unit that's really extra is enough.
  set_sales(edit products[0], 70, 70, 101)
  expect measure(products, offers).verdict() == :real_gain
}

test "rounding doesn't turn switching into a real gain on one product either" {
  // They sell 400 between them every day. In the last week, three of Beans' shoppers switch.
  var products = ["Beans", "Pods", "Decaf", "Mocha"].map(name => steady(name, 100, days: 91))
  for i, units in [97, 101, 101, 101] { set_sales(edit products[i], 84, 90, units) }

  // A second offer keeps the rest of the fortnight out of the lines.
  offers = [offer_on("Beans", 70, 71, 0), offer_on("Beans", 73, 83, 0, id: 2)]
  expect figures(measure(products, offers)) == (1, 0, 0, 1)
  expect measure(products, offers).verdict() == :too_close
  set_sales(edit products[0], 70, 70, 101)
  expect measure(products, offers).verdict() == :real_gain
}

test "on a long shelf, one extra unit is a real gain on one product, but not on several" {
  var products = brands(15)
  set_sales(edit products[0], 70, 70, 101)
  expect measure(products, [offer_on("P0", 70, 76)]).verdict() == :real_gain
  expect measure(products, [offer_on("P0, P1", 70, 76)]).verdict() == :too_close
}

test "one promoted product's one-sided line is enough, and a neighbor's isn't" {
  var products = coffee(160, 100, 50)
  (from, to) = each((0, 70), (84, 140))
  for day in from..to { products[1].readings[day] = :missing }
  expect measure(products, [on_both]).verdict() == :unconfirmed
  expect measure(products, [week_ten]).verdict() == :real_gain
}

test "a line that's one-sided on just half of the counted offer days is enough to go by" {
  // Only the first three offer days have a later day to be compared with.
  var beans = coffee(160, 100, 50)[0]
  beans.readings.truncate(87)
  (short, verdict) = each((76, Verdict.real_gain), (70, Verdict.unconfirmed))
  beans.readings[short] = :out_of_stock(0)
  expect measure([beans], [week_ten]).verdict() == verdict
}

// The rest of the tests draw shoppers who only switch brands. They start from these products, P0,
// P1 and so on, which each sell 100 a day.
fn brands(count: Int) -> List<Product> { List.filled_by(count, i => steady("P{i}", 100)) }

// Each other product loses some shoppers to the one at `to`, so the shelf's total stays the same.
// `lost_by` is asked once for each product's position, and its answer holds on all of `days`. It's
// negative for shoppers who go the other way.
fn switch_brands(edit products: List<Product>, days: [Int], to: Int, lost_by: fn(Int) -> Int) {
  for from in 0..products.size {
    if from == to { continue }
    count = lost_by(from)
    for day in days {
      for (i, change) in [(to, count), (from, -count)] {
        set_sales(edit products[i], day, day, products[i].readings[day].units() + change)
      }
    }
  }
}

// Shoppers switch every which way among three brands, in weeks ten and eleven.
fn three_brands_in_flux(edit rng: random.Rng) -> List<Product> {
  var products = brands(3)
  for day in 70..=83 {
    switch_brands(edit products, [day], 2, _ => rng.below(151) - 50)
  }

  products
}

// What it sold that day stays as it was.
fn run_out(edit product: Product, day: Int) {
  product.readings[day] = :out_of_stock(product.readings[day].units())
}

// On about half of the days when it sold less than usual, that's because it ran out.
fn run_out_at_times(edit product: Product, edit rng: random.Rng) {
  for day in 70..=83 {
    if product.readings[day].units() < 100 and rng.chance(0.5) { run_out(edit product, day) }
  }
}

const after_the_bracket = Span { first: 84, last: 139 }.days()

// With fewer than four weeks after the bracket, the lines can have awkward fractions.
fn end_soon_after_the_bracket(edit products: List<Product>, edit rng: random.Rng) {
  end = 84 + 7 * (1 + rng.below(4))
  for edit product in products { product.readings.truncate(end) }
}

test "shoppers who only switch brands are never a real gain, whatever runs out" (seed: u32) {
  var rng = random.new(seed)
  var products = three_brands_in_flux(edit rng)
  run_out_at_times(edit products[each(0..3)], edit rng)
  expect measure(products, [offer_on("P0", 70, each(71, 76), 14)]).verdict() != :real_gain
}

test "switching nets nothing, whichever of the promoted product's days are left out" (
  seed: u32,
  gaps: List<u8>,
) {
  var rng = random.new(seed)
  var products = three_brands_in_flux(edit rng)
  run_out_at_times(edit products[0], edit rng)
  for gap in gaps { products[0].readings[gap % 140] = :missing }
  expect measure(products, [offer_on("P0", 70, 76)]).net == 0
}

test "shoppers who only switch between a promotion's products are never a real gain" (seed: u32) {
  var rng = random.new(seed)
  var products = three_brands_in_flux(edit rng)

  // Some stay with their new brand, so the lines have fractions.
  switch_brands(edit products, after_the_bracket, 2, _ => -rng.below(9))
  end_soon_after_the_bracket(edit products, edit rng)

  (first, last) = each((70, 76), (70, 72), (73, 76))
  offers = [offer_on("P0", 70, 76), offer_on("P0, P1, P2", first, last, id: 2)]
  expect measure(products, offers).verdict() != :real_gain
}

test "switching is never a real gain, whatever lacks a record or a line" (seed: u32) {
  var rng = random.new(seed)
  var products = brands(2 + rng.below(5))
  for day in 70..=76 {
    switch_brands(edit products, [day], 0, _ => rng.below(2) * rng.below(30))
  }

  // On an offer day, any product may run out or have no record.
  for _ in 0..rng.below(4) {
    edit product = products[rng.below(products.size)]
    day = 70 + rng.below(7)
    if rng.chance(0.5) { product.readings[day] = :missing } else { run_out(edit product, day) }
  }

  // A product may have no line on one weekday. Its records still run from first to last.
  for edit product in products {
    if rng.chance(0.7) { continue }
    for day in rng.below(7)..140 by 7 {
      if 70 <= day <= 83 { continue }
      product.readings[day] = if 0 < day < 139 and rng.chance(0.5) {
        :missing
      } else {
        :out_of_stock(0)
      }
    }
  }

  var offers: List<Offer> = [offer_on("P0", 70, 76, each(0, 7))]
  if rng.chance(0.5) {
    offers.push(offer_on("P0, P1", 70 + rng.below(7), 76, 0, id: 2))
  }

  expect measure(products, offers).verdict() != :real_gain
}

test "switching is never a real gain, however the lines round and whatever runs out" (seed: u32) {
  var rng = random.new(seed)
  var products = brands(3 + rng.below(6))

  // Those who switch for good also do on three days a week in the bracket, so that they nearly
  // match the lines' fractions.
  in_bracket = Span { first: 70, last: 83 }.days().filter(day => day % 7 < 3)
  switch_brands(edit products, in_bracket + after_the_bracket, 0, _ => rng.below(2))
  switch_brands(edit products, [70], 0, from => if from == 1 { rng.below(3) } else { 0 })
  if each(false, true) { run_out(edit products[1], 70) }
  end_soon_after_the_bracket(edit products, edit rng)
  expect measure(products, [offer_on(each("P0", "P0, P2"), 70, 76)]).verdict() != :real_gain
}
