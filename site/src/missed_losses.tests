// A gain is unconfirmed while a later dip or a neighbor's loss may have been missed.
import test_tabs { css }
import ./test_page { downloaded, one_sided_warning, open_with, open_with_season, rows, warnings }
import ./test_shop {
  TestShop, beans_shop, between, christmas_offer, christmas_shop, christmas_week, just, offer,
  offer_a, offer_week, week_after,
}

with test_tabs

test "a gain is unconfirmed until half of the aftermath that was asked for is counted" {
  next_offer = between("2026-03-25", "2026-03-31")
  shop = beans_shop()
    .with_product("Pods", 50)
    .with_sales("Beans", 80, between("2026-03-23", "2026-04-07"))
    .with_sales("Beans", 160, next_offer)
  tab = open_with(shop.sales(), offer_a + offer("B", "Beans", next_offer))
  expect rows(tab) == ["A: +420 −40 0 +380 Gain unconfirmed", "B: +420 −140 0 +280 Real gain"]
  tab.click("A")
  expect warnings(tab) == [
    "The gain is unconfirmed, since Beans is counted on 2 of the 7 days of aftermath asked for.",
    "The next offer cuts the aftermath short, so some of the dip may be missed.",
  ]
  expect tab.texts(css(".summary")) == [
    "So far, 90% of the bump is left, but a later dip or a neighbor's loss may have been missed.",
  ]
  for (aftermath, verdict) in [("5", "Gain unconfirmed"), ("4", "Real gain")] {
    tab.click("Change A, 16 – 22 Mar 2026")
    tab.type("Days of aftermath", aftermath)
    tab.click("Save")
    expect rows(tab)[0] == "A: +420 −40 0 +380 {verdict}"
  }
}

test "a gain whose aftermath has no rows is unconfirmed" {
  shop = beans_shop()
    .with_product("Pods", 50)
    .with_sales("Beans", 200, offer_week)
    .without_rows("Beans", week_after)
  tab = open_with(shop.sales(), offer_a)
  expect rows(tab) == ["A: +700 0 0 +700 Gain unconfirmed"]
  expect tab.texts(css(".ranking .warnings")) == ["3 warnings"]
  expect downloaded(tab, "warnings")
    == "The gain is unconfirmed, since Beans is counted on 0 of the 7 days of aftermath asked for. "
      + "Not counted: 7 days when Beans has no record. "
      + "The neighbors are only counted on the days that Beans is."
}

test "a gain beside a rival offer is unconfirmed, and the rival is named" {
  switched = beans_shop()
    .with_product("Pods", 50)
    .with_sales("Beans", 130, offer_week)
    .with_sales("Pods", 20, offer_week)
  tab = open_with(switched.sales(), offer_a + offer("B", "Pods"))
  expect rows(tab) == ["A: +210 0 0 +210 Gain unconfirmed", "B: −210 0 0 −210 No bump"]
  tab.click("A")
  expect tab.texts(css(".result .verdict")) == ["Gain unconfirmed"]
  expect warnings(tab)[0]
    == "The gain is unconfirmed, since Pods had its own offer or aftermath during this offer."
  tab.click("B")
  expect not tab.has_text(css(".result"), "unconfirmed")
}

test "an offer in a neighbor's aftermath is unconfirmed, and the neighbor's stays real" {
  shop = beans_shop()
    .with_product("Pods", 50)
    .with_sales("Beans", 80, week_after)
    .with_sales("Pods", 80, week_after)
  tab = open_with(shop.sales(), offer_a + offer("B", "Pods", week_after))
  expect rows(tab) == ["A: +420 −140 0 +280 Real gain", "B: +210 0 0 +210 Gain unconfirmed"]
}

test "a gain is unconfirmed if a neighbor has no record on an offer day" {
  (gap, count) = each((offer_week, 7), (just("2026-03-18"), 1))
  shop = beans_shop().with_product("Pods", 60).without_rows("Pods", gap)
  tab = open_with(shop.sales(), offer_a)
  expect rows(tab) == ["A: +420 0 0 +420 Gain unconfirmed"]
  expect warnings(tab)[0]
    == "The gain is unconfirmed, since Pods has no record on {count} of the offer days."
}

test "a neighbor that was dropped, or isn't sold yet, doesn't count against a gain" {
  gap = each(between("2026-02-01", "2026-05-24"), between("2026-01-05", "2026-03-22"))
  shop = beans_shop().with_product("Pods", 60).without_rows("Pods", gap)
  expect rows(open_with(shop.sales(), offer_a)) == ["A: +420 0 0 +420 Real gain"]
}

test "a gain is unconfirmed if another product has no other Christmas to go by" {
  usual = christmas_shop(until: "2027-03-28")
    .without_rows("Pods", between("2024-09-02", "2025-02-28"))
    .without_rows("Pods", between("2026-07-01", "2027-03-28"))
  week = christmas_week(2025)
  (shop, units) = each(
    (usual.with_sales("Beans", 240, week).with_sales("Pods", 30, week), "+420 0 0 +420"),
    (usual.with_sales("Beans", 270, week).with_shortage("Pods", week), "+630 0 0 +630"),
  )
  also = each(Text(""), offer("Double", "Pods", week))
  tab = open_with_season(shop.sales(), christmas_offer + also)
  expect rows(tab) == ["Double: {units} Gain unconfirmed"]
  expect warnings(tab)[0]
    == "The gain is unconfirmed, since Pods has no other year to be compared with on 7 of the offer days."
}

fn with_a_gap_in_pods(shop: TestShop) -> TestShop {
  shop.with_product("Pods", 50).without_rows("Pods", just("2026-03-18"))
}

test "a missed loss comes before a one-sided line, in the summary and in the warnings" {
  tab = open_with(with_a_gap_in_pods(beans_shop(until: "2026-03-29")).sales(), offer_a)
  expect rows(tab) == ["A: +420 0 0 +420 Gain unconfirmed"]
  expect tab.texts(css(".summary")) == [
    "So far, all of the bump is left, but a later dip or a neighbor's loss may have been missed.",
  ]
  expect warnings(tab) == [
    "The gain is unconfirmed, since Pods has no record on 1 of the offer days.",
    one_sided_warning(),
    "Not counted: 1 day when Pods has no record.",
  ]
}

test "a loss that may have been missed doesn't make a net loss unconfirmed" {
  shop = with_a_gap_in_pods(beans_shop().with_sales("Beans", 20, week_after))
  tab = open_with(shop.sales(), offer_a)
  expect rows(tab) == ["A: +420 −560 0 −140 Net loss"]
  expect warnings(tab) == ["Not counted: 1 day when Pods has no record."]
}
