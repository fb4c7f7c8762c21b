// The owner's worked cases of verdicts that could mislead, read back from the page.
import csv
import test_tabs { BrowserTab }
import ./days
import ./fixtures { day_of }
import ./worked_shop { open_with, rows }

with test_tabs

// Rows from 5 January 2026. `units` is given a product's position and a day, and is none for no
// row.
fn march(names: [Text], units: fn(Int, Int) -> Int?, until: Str = "2026-05-24") -> Text {
  var text = "date,product,units\n"
  for day in day_of("2026-01-05")..=day_of(until) {
    for i, name in names {
      if units(i, day) is some(sold) { text.add("{days.to_date(day)},{name},{sold}\n") }
    }
  }

  text
}

fn offer_in_march(product: Str) -> Text {
  "offer,product,start,end,aftermath\nA,{product},2026-03-16,2026-03-22,7"
}

fn give_or_take(tab: BrowserTab) -> Int {
  tab.click("Download CSV")
  csv.rows(tab.downloads()[0].text(), ',')[1][11].to_int() else panic("it has one")
}

test "busy and quiet days that ten products share aren't a gain" {
  sales = march(List.filled_by(10, i => "P{i}"), (_, day) => 90 + days.to_date(day).day % 10)
  tab = open_with(sales, offer_in_march("P0"))
  expect rows(tab) == ["A: +3 +12 +135 +150 Too close to call"]
  expect 240 <= give_or_take(tab) <= 300
}
