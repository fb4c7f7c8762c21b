// The owner's worked cases of verdicts that could mislead, read back from the page.
import csv
import test_tabs { BrowserTab }
import ./days
import ./fixtures { day_of }
import ./worked_shop { open_with, rows }

with test_tabs

// Rows from 5 January 2026. `units` is given a product's position and a day, and is none for no
// row.
fn march(names: [Text], units: fn(Int, Int) -> Int?, until: Str = "2026-05-24") -> Text {
  var text = "date,product,units\n"
  for day in day_of("2026-01-05")..=day_of(until) {
    for i, name in names {
      if units(i, day) is some(sold) { text.add("{days.to_date(day)},{name},{sold}\n") }
    }
  }

  text
}

fn offer_in_march(product: Str) -> Text {
  "offer,product,start,end,aftermath\nA,{product},2026-03-16,2026-03-22,7"
}

fn give_or_take(tab: BrowserTab) -> Int {
  tab.click("Download CSV")
  csv.rows(tab.downloads()[0].text(), ',')[1][11].to_int() else panic("it has one")
}

test "busy and quiet days that ten products share aren't a gain" {
  sales = march(List.filled_by(10, i => "P{i}"), (_, day) => 90 + days.to_date(day).day % 10)
  tab = open_with(sales, offer_in_march("P0"))
  expect rows(tab) == ["A: +3 +12 +135 +150 Too close to call"]
  expect 240 <= give_or_take(tab) <= 300
}

fn is_offer_day(day: Int) -> Bool { day_of("2026-03-16") <= day <= day_of("2026-03-22") }

test "a slow seller's offer is a real gain when it sells" {
  (on_offer, row) = each((100, "A: +698 −1 0 +697 Real gain"), (10, "A: +68 −1 0 +67 Real gain"))
  sales = march(["Beans"], (_, day) => {
    if is_offer_day(day) { return on_offer }
    if (day - day_of("2026-01-05")) % 4 == 0 { 1 } else { 0 }
  })

  expect rows(open_with(sales, offer_in_march("Beans"))) == [row]
}
