// The owner's worked cases, pasted into the page and read back from it.
import test_tabs { BrowserTab, css }
import ./test_page { downloaded, open_with, rows, warnings }
import ./test_shop { beans_shop, between, just, offer, offer_a, offer_week, week_after }

with test_tabs

test "a fortnight's offer that's entered as two weeks is one promotion, in a saved study too" {
  shop = beans_shop()
    .with_product("Pods", 50)
    .with_sales("Beans", 160, week_after)
    .with_sales("Beans", 80, between("2026-03-30", "2026-04-05"))
  tab = open_with(shop.sales(), offer_a + offer("B", "Beans", week_after))
  expect rows(tab) == ["A + B: +840 −140 0 +700 Real gain"]
  tab.reload()
  expect rows(tab) == ["A + B: +840 −140 0 +700 Real gain"]
  expect tab.is_visible("Beans · 16 – 29 Mar 2026")
  expect tab.is_visible("These 2 offers overlap or touch, so they're reported together.")
}

test "a gain is unconfirmed until half of the aftermath that was asked for is counted" {
  next_offer = between("2026-03-25", "2026-03-31")
  shop = beans_shop()
    .with_product("Pods", 50)
    .with_sales("Beans", 80, between("2026-03-23", "2026-04-07"))
    .with_sales("Beans", 160, next_offer)
  tab = open_with(shop.sales(), offer_a + offer("B", "Beans", next_offer))
  expect rows(tab) == ["A: +420 −40 0 +380 Gain unconfirmed", "B: +420 −140 0 +280 Real gain"]
  tab.click("A")
  expect warnings(tab) == [
    "The gain is unconfirmed, since Beans is counted on 2 of the 7 days of aftermath asked for.",
    "The next offer cuts the aftermath short, so some of the dip may be missed.",
  ]
  expect tab.texts(css(".summary")) == [
    "So far, 90% of the bump is left, but a later dip or a neighbor's loss may have been missed.",
  ]
  for (aftermath, verdict) in [("5", "Gain unconfirmed"), ("4", "Real gain")] {
    tab.click("Change A, 16 – 22 Mar 2026")
    tab.type("Days of aftermath", aftermath)
    tab.click("Save")
    expect rows(tab)[0] == "A: +420 −40 0 +380 {verdict}"
  }
}

test "a gain beside a rival offer is unconfirmed, and the rival is named" {
  switched = beans_shop()
    .with_product("Pods", 50)
    .with_sales("Beans", 130, offer_week)
    .with_sales("Pods", 20, offer_week)
  tab = open_with(switched.sales(), offer_a + offer("B", "Pods"))
  expect rows(tab) == ["A: +210 0 0 +210 Gain unconfirmed", "B: −210 0 0 −210 No bump"]
  tab.click("A")
  expect tab.texts(css(".result .verdict")) == ["Gain unconfirmed"]
  expect warnings(tab)[0]
    == "The gain is unconfirmed, since Pods had its own offer or aftermath during this offer."
  tab.click("B")
  expect not tab.has_text(css(".result"), "unconfirmed")
}

test "an offer in a neighbor's aftermath is unconfirmed, and the neighbor's stays real" {
  shop = beans_shop()
    .with_product("Pods", 50)
    .with_sales("Beans", 80, week_after)
    .with_sales("Pods", 80, week_after)
  tab = open_with(shop.sales(), offer_a + offer("B", "Pods", week_after))
  expect rows(tab) == ["A: +420 −140 0 +280 Real gain", "B: +210 0 0 +210 Gain unconfirmed"]
}

fn slump_to_nothing() -> Text {
  beans_shop()
    .with_product("Pods", 50)
    .with_sales("Beans", 200, offer_week)
    .without_rows("Beans", week_after)
    .sales()
}

test "a gain whose aftermath has no rows is unconfirmed" {
  tab = open_with(slump_to_nothing(), offer_a)
  expect rows(tab) == ["A: +700 0 0 +700 Gain unconfirmed"]
  expect tab.texts(css(".ranking .warnings")) == ["3 warnings"]
  expect downloaded(tab, "warnings")
    == "The gain is unconfirmed, since Beans is counted on 0 of the 7 days of aftermath asked for. "
      + "Not counted: 7 days when Beans has no record. "
      + "The neighbors are only counted on the days that Beans is."
}

// Beans' sales, beside a column that has 400, and 350 during the offer.
fn beans_beside(heading: Str) -> Text {
  beans_shop()
    .with_sales("Beans", 80, week_after)
    .with_product(heading, 400)
    .with_sales(heading, 350, offer_week)
    .sales_in_columns()
}

test "a price isn't a neighbor" {
  tab = open_with(beans_beside("Unit price (£)"), offer_a)
  expect rows(tab) == ["A: +420 −140 0 +280 Real gain"]
  expect tab.is_visible("Not read from the sales: “Unit price (£)”.")
  expect downloaded(tab, "give or take") == "0" and downloaded(tab, "warnings") == ""
}

test "a product with price in its name is still a neighbor" {
  tab = open_with(beans_beside("Low price pods"), offer_a)
  expect rows(tab) == ["A: +420 −140 −350 −70 Net loss"]
}

test "with the box ticked, a slump to nothing is counted" {
  tab = open_with(slump_to_nothing(), offer_a, omits_zeros: true)
  expect tab.is_visible("7 zeros were filled in.")
  expect rows(tab) == ["A: +700 −700 0 0 Mostly borrowed"]
}

test "no zero is filled in before a product's first row, or on a day with no rows at all" {
  shop = beans_shop()
    .with_product("Pods", 50)
    .with_sales("Beans", 80, week_after)
    .without_rows("Pods", between("2026-01-05", "2026-03-01"))
    .without_rows("Beans", just("2026-03-09"))
    .without_rows("Pods", just("2026-03-09"))
  is_ticked = each(false, true)
  tab = open_with(shop.sales(), offer_a, omits_zeros: is_ticked)
  expect tab.is_visible("0 zeros were filled in.") == is_ticked
  expect rows(tab) == ["A: +420 −140 0 +280 Real gain"]
}
