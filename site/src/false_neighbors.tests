// A price or a total that's pasted among the products isn't taken for a neighbor.
import test_tabs
import ./test_page { downloaded, open_with, rows }
import ./test_shop {
  TestShop, beans_shop, just, offer, offer_a, offer_headings, offer_week, opening_day, week_after,
}

with test_tabs

// Beans' sales, beside a column that has 400, and 350 during the offer.
fn beans_beside(heading: Str) -> Text {
  beans_shop()
    .with_sales("Beans", 80, week_after)
    .with_product(heading, 400)
    .with_sales(heading, 350, offer_week)
    .sales_in_columns()
}

test "a price isn't a neighbor" {
  tab = open_with(beans_beside("Unit price (£)"), offer_a)
  expect rows(tab) == ["A: +420 −140 0 +280 Real gain"]
  expect tab.is_visible("Not read from the sales: “Unit price (£)”.")
  expect downloaded(tab, "give or take") == "0" and downloaded(tab, "warnings") == ""
}

test "a product with price in its name is still a neighbor" {
  tab = open_with(beans_beside("Low price pods"), offer_a)
  expect rows(tab) == ["A: +420 −140 −350 −70 Net loss"]
}

// These are Monday's sales, and each later day of the week sells one more. That's enough different
// figures for a total to be known by.
fn by_weekday(day: Int, usual: Int, on_offer: Int) -> Int {
  (day - opening_day) % 7 + if offer_week.has(day) { on_offer } else { usual }
}

test "a subtotal is left out though one of its products has no row on the first day" {
  shop = TestShop()
    .with_changing_product("Beans", day => by_weekday(day, usual: 100, on_offer: 160))
    .with_product("Pods", 50)
    .with_sales("Pods", 10, offer_week)
    .with_product("Decaf", 20)
    .without_rows("Decaf", just("2026-01-05"))
    .with_total("Coffee total")
    .with_product("Assam", 60)
  tab = open_with(shop.sales(), offer_a, omits_zeros: each(false, true))
  expect rows(tab) == ["A: +420 0 −280 +140 Mostly taken"]
  expect tab.is_visible("Not read from the sales: “Coffee total”.")
}

test "the total of one product is left out, and a product that sells the same stays" {
  (twin, units) = each(("Tea total", "+210 0 0 +210"), ("Ceylon", "+210 0 +210 +420"))
  shop = TestShop()
    .with_changing_product("Assam", day => by_weekday(day, usual: 60, on_offer: 90))
    .with_total(twin)
  tab = open_with(shop.sales(), offer_headings + offer("A", "Assam"))
  expect rows(tab) == ["A: {units} Real gain"]
  expect tab.is_visible("Not read from the sales: “{twin}”.") == (twin == "Tea total")
}
