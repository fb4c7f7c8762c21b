// The owner's worked cases of verdicts that could mislead, read back from the page.
import csv
import test_tabs { BrowserTab, css }
import ./days
import ./fixtures { day_of }
import ./holiday_shop { double, sales_but, usual_sales_but }
import ./test_page { downloaded, one_sided_warning, open_with, open_with_season, rows, warnings }
import ./worked_shop { beans, pods }

with test_tabs

// Rows from 5 January 2026. `units` is given a product's position and a day, and is none for no
// row.
fn march(names: [Text], units: fn(Int, Int) -> Int?, until: Str = "2026-05-24") -> Text {
  var text = "date,product,units\n"
  for day in day_of("2026-01-05")..=day_of(until) {
    for i, name in names {
      if units(i, day) is some(sold) { text.add("{days.to_date(day)},{name},{sold}\n") }
    }
  }

  text
}

fn offer_in_march(product: Str) -> Text {
  "offer,product,start,end,aftermath\nA,{product},2026-03-16,2026-03-22,7"
}

test "busy and quiet days that ten products share aren't a gain" {
  sales = march(List.filled_by(10, i => "P{i}"), (_, day) => 90 + days.to_date(day).day % 10)
  tab = open_with(sales, offer_in_march("P0"))
  expect rows(tab) == ["A: +3 +12 +135 +150 Too close to call"]
  expect 240 <= (downloaded(tab, "give or take").to_int() else panic("it has one")) <= 300
}

fn is_offer_day(day: Int) -> Bool { day_of("2026-03-16") <= day <= day_of("2026-03-22") }

test "a slow seller's offer is a real gain when it sells" {
  (on_offer, row) = each((100, "A: +698 −1 0 +697 Real gain"), (10, "A: +68 −1 0 +67 Real gain"))
  sales = march(["Beans"], (_, day) => {
    if is_offer_day(day) { return on_offer }
    if (day - day_of("2026-01-05")) % 4 == 0 { 1 } else { 0 }
  })

  expect rows(open_with(sales, offer_in_march("Beans"))) == [row]
}

fn warns_of_one_side(tab: BrowserTab) -> Bool { warnings(tab).has(one_sided_warning()) }

test "rising sales don't make the latest offer a real gain" {
  sales = march(["Beans"], (_, day) => 100 + day - day_of("2026-01-05"), until: "2026-03-29")
  tab = open_with(sales, offer_in_march("Beans"))
  expect rows(tab) == ["A: +122 +171 0 +293 Gain unconfirmed"]
  expect warnings(tab) == [one_sided_warning()]
  expect tab.texts(css(".summary"))
    == ["So far, all of the bump is left, but sales may have been rising or falling anyway."]
}

test "a loss is unconfirmed while most of its offer days have a one-sided line" {
  (until, verdict) = each(
    ("2026-03-29", "Loss unconfirmed"),
    ("2026-04-01", "Loss unconfirmed"),
    ("2026-04-02", "Net loss"),
  )
  sales = march(["Beans"], (_, day) => {
    if is_offer_day(day) { 160 } else if is_offer_day(day - 7) { 20 } else { 100 }
  }, until)

  tab = open_with(sales, offer_in_march("Beans"))
  expect rows(tab) == ["A: +420 −560 0 −140 {verdict}"]
  expect tab.texts(css(".result .verdict")) == [verdict]
  expect warns_of_one_side(tab) == (verdict != "Net loss")
  expect tab.has_text(css(".summary"), "rising or falling") == (verdict != "Net loss")
}

test "a one-sided line is warned of whatever the verdict" {
  tab = open_with(march(["Beans"], (_, _) => 100, until: "2026-03-29"), offer_in_march("Beans"))
  expect rows(tab) == ["A: 0 0 0 0 No bump"] and warns_of_one_side(tab)
}

test "a year's growth doesn't make last Christmas a real gain" {
  grown = usual_sales_but([
    beans("2025-12-22", "2025-12-28", 198),
    pods("2025-12-22", "2025-12-28", 99),
    beans("2025-06-01", "2026-03-29", 110),
    pods("2025-06-01", "2026-03-29", 55),
  ])
  expect rows(open_with_season(grown, double)) == ["Double: +126 0 +63 +189 Gain unconfirmed"]
}

test "the latest Christmas is unconfirmed until the next" {
  (until, verdict) = each(("2026-03-29", "Gain unconfirmed"), ("2027-03-28", "Real gain"))
  tab = open_with_season(sales_but([], until: until), double)
  expect rows(tab) == ["Double: +420 −70 −70 +280 {verdict}"]
  expect warns_of_one_side(tab) == (verdict != "Real gain")
}

// Beans sells 60 more on offer days, beside Pods, which has no rows between these dates.
fn without_pods(from: Str, to: Str) -> Text {
  march(["Beans", "Pods"], (i, day) => {
    if i == 0 {
      return if is_offer_day(day) { 160 } else { 100 }
    }

    if day_of(from) <= day <= day_of(to) { none } else { 60 }
  })
}

test "a gain is unconfirmed if a neighbor has no record on an offer day" {
  (from, to, count) = each(("2026-03-16", "2026-03-22", 7), ("2026-03-18", "2026-03-18", 1))
  tab = open_with(without_pods(from, to), offer_in_march("Beans"))
  expect rows(tab) == ["A: +420 0 0 +420 Gain unconfirmed"]
  expect warnings(tab)[0]
    == "The gain is unconfirmed, since Pods has no record on {count} of the offer days."
}

test "with the box for zeros ticked, the neighbor's missing week is a loss" {
  tab = open_with(
    without_pods("2026-03-16", "2026-03-22"),
    offer_in_march("Beans"),
    omits_zeros: true,
  )
  expect rows(tab) == ["A: +420 0 −420 0 Mostly taken"]
}

test "a neighbor that was dropped, or isn't sold yet, doesn't count against a gain" {
  (from, to) = each(("2026-02-01", "2026-05-24"), ("2026-01-05", "2026-03-22"))
  expect rows(open_with(without_pods(from, to), offer_in_march("Beans")))
    == ["A: +420 0 0 +420 Real gain"]
}

test "a gain is unconfirmed if another product has no other Christmas to go by" {
  (beans_sold, pods_sold, figures) = each((240, 30, "+420 0 0 +420"), (270, 0, "+630 0 0 +630"))
  sales = usual_sales_but(
    [
      beans("2025-12-22", "2025-12-28", beans_sold),
      pods("2025-12-22", "2025-12-28", pods_sold),
      pods("2024-09-02", "2025-02-28", none),
      pods("2026-07-01", "2027-03-28", none),
    ],
    until: "2027-03-28",
  )
  also = each("", "\nDouble,Pods,2025-12-22,2025-12-28,7")
  tab = open_with_season(sales.replace("Pods,0", "Pods,OOS"), double + also)
  expect rows(tab) == ["Double: {figures} Gain unconfirmed"]
  expect warnings(tab)[0]
    == "The gain is unconfirmed, since Pods has no other year to be compared with on 7 of the offer days."
}

// It's 0 on Mondays, and 6 on Sundays.
fn weekday(day: Int) -> Int { (day - day_of("2026-01-05")) % 7 }

test "a subtotal is left out though one of its products has no row on the first day" {
  sales = march(["Beans", "Pods", "Decaf", "Coffee total", "Assam"], (i, day) => {
    (beans_sold, pods_sold) = if is_offer_day(day) { (160, 10) } else { (100, 50) }
    decaf = if day == day_of("2026-01-05") { none } else { some(20) }
    total = beans_sold + weekday(day) + pods_sold + (decaf else 0)
    [some(beans_sold + weekday(day)), some(pods_sold), decaf, some(total), some(60)][i]
  })

  tab = open_with(sales, offer_in_march("Beans"), omits_zeros: each(false, true))
  expect rows(tab) == ["A: +420 0 −280 +140 Mostly taken"]
  expect tab.is_visible("Not read from the sales: “Coffee total”.")
}

test "the total of one product is left out, and a product that sells the same stays" {
  (twin, figures) = each(("Tea total", "+210 0 0 +210"), ("Ceylon", "+210 0 +210 +420"))
  sales = march(["Assam", twin], (_, day) => weekday(day) + if is_offer_day(day) { 90 } else { 60 })
  tab = open_with(sales, offer_in_march("Assam"))
  expect rows(tab) == ["A: {figures} Real gain"]
  expect tab.is_visible("Not read from the sales: “{twin}”.") == (twin == "Tea total")
}
