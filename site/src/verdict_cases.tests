// The owner's worked cases of verdicts that could mislead, read back from the page.
import test_tabs { BrowserTab, css }
import ./days { Span }
import ./test_page { downloaded, one_sided_warning, open_with, open_with_season, rows, warnings }
import ./test_shop {
  TestShop, beans_shop, between, christmas_offer, christmas_shop, christmas_week, just, offer,
  offer_a, offer_headings, offer_week, opening_day, week_after,
}

with test_tabs

test "busy and quiet days that ten products share aren't a gain" {
  var shop = TestShop()
  for i in 0..10 {
    shop = shop.with_changing_product("P{i}", day => 90 + days.to_date(day).day % 10)
  }

  tab = open_with(shop.sales(), offer_headings + offer("A", "P0"))
  expect rows(tab) == ["A: +3 +12 +135 +150 Too close to call"]
  expect 240 <= (downloaded(tab, "give or take").to_int() else panic("it has one")) <= 300
}

test "a slow seller's offer is a real gain when it sells" {
  (on_offer, row) = each((100, "A: +698 −1 0 +697 Real gain"), (10, "A: +68 −1 0 +67 Real gain"))
  shop = TestShop()
    .with_changing_product("Beans", day => if (day - opening_day) % 4 == 0 { 1 } else { 0 })
    .with_sales("Beans", on_offer, offer_week)
  expect rows(open_with(shop.sales(), offer_a)) == [row]
}

fn warns_of_one_side(tab: BrowserTab) -> Bool { warnings(tab).has(one_sided_warning()) }

test "rising sales don't make the latest offer a real gain" {
  shop =
    TestShop(until: "2026-03-29").with_changing_product("Beans", day => 100 + day - opening_day)
  tab = open_with(shop.sales(), offer_a)
  expect rows(tab) == ["A: +122 +171 0 +293 Gain unconfirmed"]
  expect warnings(tab) == [one_sided_warning()]
  expect tab.texts(css(".summary"))
    == ["So far, all of the bump is left, but sales may have been rising or falling anyway."]
}

test "a loss is unconfirmed while most of its offer days have a one-sided line" {
  (until, verdict) = each(
    ("2026-03-29", "Loss unconfirmed"),
    ("2026-04-01", "Loss unconfirmed"),
    ("2026-04-02", "Net loss"),
  )
  tab = open_with(beans_shop(until).with_sales("Beans", 20, week_after).sales(), offer_a)
  expect rows(tab) == ["A: +420 −560 0 −140 {verdict}"]
  expect tab.texts(css(".result .verdict")) == [verdict]
  expect warns_of_one_side(tab) == (verdict != "Net loss")
  expect tab.has_text(css(".summary"), "rising or falling") == (verdict != "Net loss")
}

test "a one-sided line is warned of whatever the verdict" {
  tab = open_with(TestShop(until: "2026-03-29").with_product("Beans", 100).sales(), offer_a)
  expect rows(tab) == ["A: 0 0 0 0 No bump"] and warns_of_one_side(tab)
}

test "a year's growth doesn't make last Christmas a real gain" {
  grown = christmas_shop()
    .with_sales("Beans", 110, between("2025-06-01", "2026-03-29"))
    .with_sales("Pods", 55, between("2025-06-01", "2026-03-29"))
    .with_sales("Beans", 198, christmas_week(2025))
    .with_sales("Pods", 99, christmas_week(2025))
  expect rows(open_with_season(grown.sales(), christmas_offer))
    == ["Double: +126 0 +63 +189 Gain unconfirmed"]
}

test "the latest Christmas is unconfirmed until the next" {
  (until, verdict) = each(("2026-03-29", "Gain unconfirmed"), ("2027-03-28", "Real gain"))
  shop = christmas_shop(until: until).with_christmas_bump()
  tab = open_with_season(shop.sales(), christmas_offer)
  expect rows(tab) == ["Double: +420 −70 −70 +280 {verdict}"]
  expect warns_of_one_side(tab) == (verdict != "Real gain")
}

// Beans sells 60 more on offer days, beside Pods, which has no rows on these dates.
fn without_pods(dates: Span) -> Text {
  beans_shop().with_product("Pods", 60).without_rows("Pods", dates).sales()
}

test "a gain is unconfirmed if a neighbor has no record on an offer day" {
  (gap, count) = each((offer_week, 7), (just("2026-03-18"), 1))
  tab = open_with(without_pods(gap), offer_a)
  expect rows(tab) == ["A: +420 0 0 +420 Gain unconfirmed"]
  expect warnings(tab)[0]
    == "The gain is unconfirmed, since Pods has no record on {count} of the offer days."
}

test "with the box for zeros ticked, the neighbor's missing week is a loss" {
  tab = open_with(without_pods(offer_week), offer_a, omits_zeros: true)
  expect rows(tab) == ["A: +420 0 −420 0 Mostly taken"]
}

test "a neighbor that was dropped, or isn't sold yet, doesn't count against a gain" {
  gap = each(between("2026-02-01", "2026-05-24"), between("2026-01-05", "2026-03-22"))
  expect rows(open_with(without_pods(gap), offer_a)) == ["A: +420 0 0 +420 Real gain"]
}

test "a gain is unconfirmed if another product has no other Christmas to go by" {
  usual = christmas_shop(until: "2027-03-28")
    .without_rows("Pods", between("2024-09-02", "2025-02-28"))
    .without_rows("Pods", between("2026-07-01", "2027-03-28"))
  week = christmas_week(2025)
  (shop, units) = each(
    (usual.with_sales("Beans", 240, week).with_sales("Pods", 30, week), "+420 0 0 +420"),
    (usual.with_sales("Beans", 270, week).with_shortage("Pods", week), "+630 0 0 +630"),
  )
  also = each(Text(""), offer("Double", "Pods", week))
  tab = open_with_season(shop.sales(), christmas_offer + also)
  expect rows(tab) == ["Double: {units} Gain unconfirmed"]
  expect warnings(tab)[0]
    == "The gain is unconfirmed, since Pods has no other year to be compared with on 7 of the offer days."
}

// These are Monday's sales, and each later day of the week sells one more. That's enough different
// figures for a total to be known by.
fn by_weekday(day: Int, usual: Int, on_offer: Int) -> Int {
  (day - opening_day) % 7 + if offer_week.has(day) { on_offer } else { usual }
}

test "a subtotal is left out though one of its products has no row on the first day" {
  shop = TestShop()
    .with_changing_product("Beans", day => by_weekday(day, usual: 100, on_offer: 160))
    .with_product("Pods", 50)
    .with_sales("Pods", 10, offer_week)
    .with_product("Decaf", 20)
    .without_rows("Decaf", just("2026-01-05"))
    .with_total("Coffee total")
    .with_product("Assam", 60)
  tab = open_with(shop.sales(), offer_a, omits_zeros: each(false, true))
  expect rows(tab) == ["A: +420 0 −280 +140 Mostly taken"]
  expect tab.is_visible("Not read from the sales: “Coffee total”.")
}

test "the total of one product is left out, and a product that sells the same stays" {
  (twin, units) = each(("Tea total", "+210 0 0 +210"), ("Ceylon", "+210 0 +210 +420"))
  shop = TestShop()
    .with_changing_product("Assam", day => by_weekday(day, usual: 60, on_offer: 90))
    .with_total(twin)
  tab = open_with(shop.sales(), offer_headings + offer("A", "Assam"))
  expect rows(tab) == ["A: {units} Real gain"]
  expect tab.is_visible("Not read from the sales: “{twin}”.") == (twin == "Tea total")
}
