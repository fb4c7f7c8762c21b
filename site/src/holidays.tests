// A holiday is compared with other years, and never feeds the line of a day outside the season.
import test_tabs { BrowserTab, css, open_tab }
import ./test_page {
  clear_season, download, figures, one_sided_warning, open_with, open_with_season, paste,
  point_at_day, rows, season_button, set_season, warnings,
}
import ./test_shop {
  between, christmas_offer, christmas_shop, christmas_week, just, offer, offer_headings,
}

with test_tabs

fn bumped_sales() -> Text { christmas_shop().with_christmas_bump().sales() }

// No later Christmas is on record.
const double_row = "Double: +420 −70 −70 +280 Gain unconfirmed"

// The keys start from the offer's first day.
fn readouts(tab: BrowserTab, days_in: Int) -> List<Text> {
  tab.focus("Day to read out")
  for _ in 0..days_in { tab.press("right") }
  found = tab.texts(css(".readout"))
  tab.focus("Paste data")
  found
}

// The page sets the offer against last year's Christmas week, and says so.
fn expect_comparison_with_last_year(tab: BrowserTab) {
  expect rows(tab) == [double_row] and figures(tab) == "+420 −70 −70 +280"
  expect tab.is_visible("units net, give or take about 0")
  expect tab.texts(season_button) == ["Holidays: 22 Dec – 28 Dec"]
  expect warnings(tab) == [one_sided_warning(), "7 days are holidays, compared with other years."]
  expect readouts(tab, 2)
    == ["240 sold · 180.0 expected from 2024", "80 sold · 90.0 expected from 2024"]
}

test "an offer in the season is compared with last year, after a reload or the same paste too" {
  tab = open_with_season(bumped_sales(), christmas_offer)
  expect_comparison_with_last_year(tab)
  tab.reload()
  expect_comparison_with_last_year(tab)
  paste(tab, bumped_sales(), christmas_offer)
  expect tab.count(css("dialog")) == 0
  expect_comparison_with_last_year(tab)
}

test "clearing the season credits the offer with the rush, and one undo reverses that" {
  tab = open_with_season(bumped_sales(), christmas_offer)
  clear_season(tab)
  expect figures(tab) == "+980 −70 +210 +1,120" and tab.texts(season_button) == ["Holidays"]
  expect warnings(tab).is_empty()
  tab.click("Undo")
  expect_comparison_with_last_year(tab)
  set_season(tab, last: "31 April")
  expect tab.texts(css("dialog .alert")) == ["No year has 31 April. Its days run from 1 to 30."]
  tab.reload()
  expect_comparison_with_last_year(tab)
}

test "the rush doesn't lift January's line" {
  in_january = between("2026-01-12", "2026-01-18")
  shop = christmas_shop().with_sales("Beans", 160, in_january)
  tab = open_with_season(shop.sales(), offer_headings + offer("Double", "Beans", in_january))
  expect rows(tab) == ["Double: +420 0 0 +420 Real gain"] and tab.count(css(".warning-list")) == 0
  clear_season(tab)
  expect figures(tab) == "+350 −70 −70 +210"
}

test "the other years are averaged, apart from one that has no rows" {
  (has_last_year, row, line) = each(
    (true, "Double: +490 −70 −70 +350 Gain unconfirmed", "170.0 expected from 2023 and 2024"),
    (false, "Double: +560 −70 −70 +420 Gain unconfirmed", "160.0 expected from 2023"),
  )
  var shop = christmas_shop(from: "2023-09-04")
    .with_christmas_bump()
    .with_sales("Beans", 160, christmas_week(2023))
  if not has_last_year { shop = shop.without_rows("Beans", christmas_week(2024)) }
  tab = open_with_season(shop.sales(), christmas_offer)
  expect rows(tab) == [row] and readouts(tab, 2)[0] == "240 sold · {line}"
}

test "an offer whose holidays have no other year can't be measured" {
  shop = christmas_shop(from: "2025-09-01").with_christmas_bump()
  tab = open_with_season(shop.sales(), christmas_offer)
  expect rows(tab) == ["Double: – – – – Can't be measured"]
  expect readouts(tab, 0)[0] == "240 sold · nothing to compare with in other years"
  expect tab.has_text(
    css(".result .alert"),
    "This offer can't be measured. Its holidays have no other year to be compared with.",
  )
  expect warnings(tab) == [
    "Not counted: 7 days when Beans has no other year to be compared with.",
    "Not counted: 7 days when Pods has no other year to be compared with.",
    "7 days are holidays, compared with other years.",
  ]
}

test "a day when the shop is shut every year is no loss" {
  var shop = christmas_shop().with_christmas_bump()
  for date in ["2024-12-25", "2025-12-25"] {
    shop = shop.with_sales("Beans", 0, just(date)).with_sales("Pods", 0, just(date))
  }

  expect rows(open_with_season(shop.sales(), christmas_offer))
    == ["Double: +360 −70 −60 +230 Gain unconfirmed"]
}

test "a season may cross New Year" {
  shop = christmas_shop()
    .with_christmas_bump()
    .with_sales("Beans", 30, just("2025-01-01"))
    .with_sales("Beans", 20, just("2026-01-01"))
  tab = open_with(shop.sales(), christmas_offer)
  set_season(tab, last: "1 January")
  expect rows(tab) == [double_row] and tab.is_visible("units net, give or take about 0")
  expect warnings(tab) == [one_sided_warning(), "11 days are holidays, compared with other years."]
}

test "last year's offer is never the line for this year's" {
  coupon = offer("Coupon", "Pods", between("2024-12-22", "2024-12-24"), aftermath: 2)
  tab = open_with_season(bumped_sales(), christmas_offer + coupon)
  expect rows(tab)[0] == "Double: +120 −70 −20 +30 Mostly borrowed"
  expect warnings(tab)[..2] == [
    one_sided_warning(),
    "Not counted: 5 days when Beans has no other year to be compared with.",
  ]
}

test "the download has the same figures and warning" {
  tab = open_with_season(bumped_sales(), christmas_offer)
  expect download(tab)[1][6..].join("|")
    == "420|-70|-70|280|Gain unconfirmed|0|{one_sided_warning()} 7 days are holidays, compared with other years."
}

test "every pane marks the holidays, and a phone shows their years too" {
  tab = open_with(bumped_sales(), christmas_offer)
  expect tab.count(css(".holidays")) == 0 and not tab.is_visible("Holiday")
  set_season(tab, last: "1 January")
  tab.resize(360, 740)
  expect tab.is_visible("Holiday") and not tab.overflows_horizontally(css("html"))

  // The frame has 70 days, and starts 28 before the offer.
  chart = tab.bounding_box(css(".chart"))
  day = chart.width / 70.0
  marks = tab.bounding_boxes(css(".holidays"))
  expect marks.map(it => (((it.x - chart.x) / day).round(), (it.width / day).round()))
    == [(28.0, 11.0), (28.0, 11.0)]
  point_at_day(tab, "Beans", 10.0)
  expect tab.texts(css(".readout"))[0] == "90 sold · 100.0 expected from 2025"
}

test "a drag's preview goes by the season too" {
  tab = open_with_season(bumped_sales(), christmas_offer)
  point_at_day(tab, "Beans", 13.5)
  tab.pointer_down()
  point_at_day(tab, "Beans", 20.5)
  expect tab.attribute(css(".handle"), "aria-valuenow") == "14"
  expect figures(tab) == "+420 −70 −70 +280"
}
