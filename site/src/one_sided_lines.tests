// A gain or a loss is unconfirmed while a promoted product's line is mostly one-sided.
import test_tabs { BrowserTab, css }
import ./test_page { one_sided_warning, open_with, open_with_season, rows, warnings }
import ./test_shop {
  TestShop, beans_shop, between, christmas_offer, christmas_shop, christmas_week, offer, offer_a,
  offer_headings, offer_week, opening_day, week_after,
}

with test_tabs

fn warns_of_one_side(tab: BrowserTab) -> Bool { warnings(tab).has(one_sided_warning()) }

test "rising sales don't make the latest offer a real gain" {
  shop =
    TestShop(until: "2026-03-29").with_changing_product("Beans", day => 100 + day - opening_day)
  tab = open_with(shop.sales(), offer_a)
  expect rows(tab) == ["A: +122 +171 0 +293 Gain unconfirmed"]
  expect warnings(tab) == [one_sided_warning()]
  expect tab.texts(css(".summary"))
    == ["So far, all of the bump is left, but sales may have been rising or falling anyway."]
}

test "a loss is unconfirmed while most of its offer days have a one-sided line" {
  (until, verdict) = each(
    ("2026-03-29", "Loss unconfirmed"),
    ("2026-04-01", "Loss unconfirmed"),
    ("2026-04-02", "Net loss"),
  )
  tab = open_with(beans_shop(until).with_sales("Beans", 20, week_after).sales(), offer_a)
  expect rows(tab) == ["A: +420 −560 0 −140 {verdict}"]
  expect tab.texts(css(".result .verdict")) == [verdict]
  expect warns_of_one_side(tab) == (verdict != "Net loss")
  expect tab.has_text(css(".summary"), "rising or falling") == (verdict != "Net loss")
}

test "a one-sided line is warned of whatever the verdict" {
  tab = open_with(TestShop(until: "2026-03-29").with_product("Beans", 100).sales(), offer_a)
  expect rows(tab) == ["A: 0 0 0 0 No bump"] and warns_of_one_side(tab)
}

test "a year's growth doesn't make last Christmas a real gain" {
  grown = christmas_shop()
    .with_sales("Beans", 110, between("2025-06-01", "2026-03-29"))
    .with_sales("Pods", 55, between("2025-06-01", "2026-03-29"))
    .with_sales("Beans", 198, christmas_week(2025))
    .with_sales("Pods", 99, christmas_week(2025))
  expect rows(open_with_season(grown.sales(), christmas_offer))
    == ["Double: +126 0 +63 +189 Gain unconfirmed"]
}

test "the latest Christmas is unconfirmed until the next" {
  (until, verdict) = each(("2026-03-29", "Gain unconfirmed"), ("2027-03-28", "Real gain"))
  shop = christmas_shop(until: until).with_christmas_bump()
  tab = open_with_season(shop.sales(), christmas_offer)
  expect rows(tab) == ["Double: +420 −70 −70 +280 {verdict}"]
  expect warns_of_one_side(tab) == (verdict != "Real gain")
}

test "one warning covers every product whose line is one-sided" {
  var shop = TestShop(until: "2026-03-29")
  for name in ["A", "B", "C", "D", "E"] {
    shop = shop.with_product(name, 100).with_sales(name, 160, offer_week)
  }

  tab = open_with(shop.sales(), offer_headings + offer("Double", "All products"))
  expect rows(tab) == ["Double: +2,100 0 0 +2,100 Gain unconfirmed"]
  expect warnings(tab) == [one_sided_warning("A, B, C and 2 more")]
}
