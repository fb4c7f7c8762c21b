// With its box ticked, a day with no row sold nothing.
import test_tabs
import ./test_page { open_with, rows }
import ./test_shop { beans_shop, between, just, offer_a, offer_week, week_after }

with test_tabs

test "with the box ticked, a slump to nothing is counted" {
  shop = beans_shop()
    .with_product("Pods", 50)
    .with_sales("Beans", 200, offer_week)
    .without_rows("Beans", week_after)
  tab = open_with(shop.sales(), offer_a, omits_zeros: true)
  expect tab.is_visible("7 zeros were filled in.")
  expect rows(tab) == ["A: +700 −700 0 0 Mostly borrowed"]
}

test "with the box for zeros ticked, the neighbor's missing week is a loss" {
  shop = beans_shop().with_product("Pods", 60).without_rows("Pods", offer_week)
  tab = open_with(shop.sales(), offer_a, omits_zeros: true)
  expect rows(tab) == ["A: +420 0 −420 0 Mostly taken"]
}

test "no zero is filled in before a product's first row, or on a day with no rows at all" {
  shop = beans_shop()
    .with_product("Pods", 50)
    .with_sales("Beans", 80, week_after)
    .without_rows("Pods", between("2026-01-05", "2026-03-01"))
    .without_rows("Beans", just("2026-03-09"))
    .without_rows("Pods", just("2026-03-09"))
  is_ticked = each(false, true)
  tab = open_with(shop.sales(), offer_a, omits_zeros: is_ticked)
  expect tab.is_visible("0 zeros were filled in.") == is_ticked
  expect rows(tab) == ["A: +420 −140 0 +280 Real gain"]
}
