// The owner's worked cases of the holiday season, read back from the page.
import csv
import test_tabs { BrowserTab, css, open_tab }
import ./holiday_shop { double, sales_but, usual_sales_but }
import ./test_page {
  clear_season, download, figures, one_sided_warning, open_with, open_with_season, paste,
  point_at_day, rows, season_button, set_season, warnings,
}
import ./worked_shop { beans, pods }

with test_tabs

// No later Christmas is on record.
const double_row = "Double: +420 −70 −70 +280 Gain unconfirmed"

// The keys start from the offer's first day.
fn readouts(tab: BrowserTab, days_in: Int) -> List<Text> {
  tab.focus("Day to read out")
  for _ in 0..days_in { tab.press("right") }
  found = tab.texts(css(".readout"))
  tab.focus("Paste data")
  found
}

fn expect_case_one(tab: BrowserTab) {
  expect rows(tab) == [double_row] and figures(tab) == "+420 −70 −70 +280"
  expect tab.is_visible("units net, give or take about 0")
  expect tab.texts(season_button) == ["Holidays: 22 Dec – 28 Dec"]
  expect warnings(tab) == [one_sided_warning(), "7 days are holidays, compared with other years."]
  expect readouts(tab, 2)
    == ["240 sold · 180.0 expected from 2024", "80 sold · 90.0 expected from 2024"]
}

test "an offer in the season is compared with last year, after a reload or the same paste too" {
  tab = open_with_season(sales_but([]), double)
  expect_case_one(tab)
  tab.reload()
  expect_case_one(tab)
  paste(tab, sales_but([]), double)
  expect tab.count(css("dialog")) == 0
  expect_case_one(tab)
}

test "clearing the season credits the offer with the rush, and one undo reverses that" {
  tab = open_with_season(sales_but([]), double)
  clear_season(tab)
  expect figures(tab) == "+980 −70 +210 +1,120" and tab.texts(season_button) == ["Holidays"]
  expect warnings(tab).is_empty()
  tab.click("Undo")
  expect_case_one(tab)
  set_season(tab, last: "31 April")
  expect tab.texts(css("dialog .alert")) == ["No year has 31 April. Its days run from 1 to 30."]
  tab.reload()
  expect_case_one(tab)
}

test "the rush doesn't lift January's line" {
  sales = usual_sales_but([beans("2026-01-12", "2026-01-18", 160)])
  tab = open_with_season(sales, double.replace("2025-12-22,2025-12-28", "2026-01-12,2026-01-18"))
  expect rows(tab) == ["Double: +420 0 0 +420 Real gain"] and tab.count(css(".caveats")) == 0
  clear_season(tab)
  expect figures(tab) == "+350 −70 −70 +210"
}

test "the other years are averaged, apart from one that has no rows" {
  (last_year, row, line) = each(
    (some(180), "Double: +490 −70 −70 +350 Gain unconfirmed", "170.0 expected from 2023 and 2024"),
    (none, "Double: +560 −70 −70 +420 Gain unconfirmed", "160.0 expected from 2023"),
  )
  runs = [beans("2023-12-22", "2023-12-28", 160), beans("2024-12-22", "2024-12-28", last_year)]
  tab = open_with_season(sales_but(runs, from: "2023-09-04"), double)
  expect rows(tab) == [row] and readouts(tab, 2)[0] == "240 sold · {line}"
}

test "an offer whose holidays have no other year can't be measured" {
  tab = open_with_season(sales_but([], from: "2025-09-01"), double)
  expect rows(tab) == ["Double: – – – – Can't be measured"]
  expect readouts(tab, 0)[0] == "240 sold · nothing to compare with in other years"
  expect tab.has_text(
    css(".result .alert"),
    "This offer can't be measured. Its holidays have no other year to be compared with.",
  )
  expect warnings(tab) == [
    "Not counted: 7 days when Beans has no other year to be compared with.",
    "Not counted: 7 days when Pods has no other year to be compared with.",
    "7 days are holidays, compared with other years.",
  ]
}

test "a day when the shop is shut every year is no loss" {
  shut =
    ["2024-12-25", "2025-12-25"].flat_map(day => [beans(day, day, 0), pods(day, day, 0)].list())
  expect rows(open_with_season(sales_but(shut), double))
    == ["Double: +360 −70 −60 +230 Gain unconfirmed"]
}

test "a season may cross New Year" {
  runs = [beans("2025-01-01", "2025-01-01", 30), beans("2026-01-01", "2026-01-01", 20)]
  tab = open_with(sales_but(runs), double)
  set_season(tab, last: "1 January")
  expect rows(tab) == [double_row] and tab.is_visible("units net, give or take about 0")
  expect warnings(tab) == [one_sided_warning(), "11 days are holidays, compared with other years."]
}

test "last year's offer is never the line for this year's" {
  tab = open_with_season(sales_but([]), "{double}\nCoupon,Pods,2024-12-22,2024-12-24,2")
  expect rows(tab)[0] == "Double: +120 −70 −20 +30 Mostly borrowed"
  expect warnings(tab)[..2] == [
    one_sided_warning(),
    "Not counted: 5 days when Beans has no other year to be compared with.",
  ]
}

test "the download has the same figures and warning" {
  tab = open_with_season(sales_but([]), double)
  expect download(tab)[1][6..].join("|")
    == "420|-70|-70|280|Gain unconfirmed|0|{one_sided_warning()} 7 days are holidays, compared with other years."
}

test "every pane marks the holidays, and a phone shows their years too" {
  tab = open_with(sales_but([]), double)
  expect tab.count(css(".holidays")) == 0 and not tab.is_visible("Holiday")
  set_season(tab, last: "1 January")
  tab.resize(360, 740)
  expect tab.is_visible("Holiday") and not tab.overflows_horizontally(css("html"))

  // The frame has 70 days, and starts 28 before the offer.
  chart = tab.bounding_box(css(".chart"))
  day = chart.width / 70.0
  marks = tab.bounding_boxes(css(".holidays"))
  expect marks.map(it => (((it.x - chart.x) / day).round(), (it.width / day).round()))
    == [(28.0, 11.0), (28.0, 11.0)]
  point_at_day(tab, "Beans", 10.0)
  expect tab.texts(css(".readout"))[0] == "90 sold · 100.0 expected from 2025"
}

test "a drag's preview goes by the season too" {
  tab = open_with_season(sales_but([]), double)
  point_at_day(tab, "Beans", 13.5)
  tab.pointer_down()
  point_at_day(tab, "Beans", 20.5)
  expect tab.attribute(css(".handle"), "aria-valuenow") == "14"
  expect figures(tab) == "+420 −70 −70 +280"
}
