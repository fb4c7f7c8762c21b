// Answers that can mislead, which README.md gives among its limits. If one of these changes, so
// should the README.
import test_tabs
import ./test_page { open_with, rows, warnings }
import ./test_shop { TestShop, beans_shop, between, just, offer, offer_a, opening_day, week_after }

with test_tabs

test "rising sales pass for a gain once the line has one later day" {
  shop =
    TestShop(until: "2026-04-05").with_changing_product("Beans", day => 100 + day - opening_day)
  tab = open_with(shop.sales(), offer_a)
  expect rows(tab) == ["A: +78 +127 0 +205 Real gain"] and warnings(tab).is_empty()
  expect tab.is_visible("units net, give or take about 47")
}

test "an offer that sells out can be a net loss" {
  shop = beans_shop()
    .with_sales("Beans", 250, just("2026-03-16"))
    .with_shortage("Beans", between("2026-03-17", "2026-03-22"))
    .with_sales("Beans", 60, week_after)
  tab = open_with(shop.sales(), offer_a)
  expect rows(tab) == ["A: +150 −280 0 −130 Net loss"]
  expect warnings(tab) == ["Not counted: 6 days when Beans was out of stock."]
}

test "where offers leave few ordinary days, a seasonal swing can make a gain read as a net loss" {
  // Beans sells more in January and May, which are all that the offers on Pods leave ordinary.
  shop = beans_shop()
    .with_product("Pods", 50)
    .with_sales("Beans", 140, between("2026-01-05", "2026-02-01"))
    .with_sales("Beans", 140, between("2026-05-04", "2026-05-24"))
  on_pods = offer("B", "Pods", between("2026-02-02", "2026-03-08"))
    + offer("C", "Pods", between("2026-03-30", "2026-04-26"))
  (others, row) =
    each((Text(""), "A: +420 0 0 +420 Real gain"), (on_pods, "A: +140 −280 0 −140 Net loss"))
  tab = open_with(shop.sales(), offer_a + others)
  tab.click("A")
  expect rows(tab).has(row) and warnings(tab).is_empty()
}
