// The owner's worked cases, pasted into the page and read back from it.
//
// Beans and Pods share a shelf from 5 January to 24 May 2026, and usually sell 100 and 50 a day.
import csv
import test_tabs { BrowserTab, css }
import ./test_page { downloaded, open_with, rows, warnings }
import ./worked_shop { beans, dates, pods, sales }

with test_tabs

const offer_a = "offer,product,start,end,aftermath\nA,Beans,2026-03-16,2026-03-22,7"

fn with_offer_b(product: Str, from: Str, to: Str) -> Text {
  "{offer_a}\nB,{product},2026-{from},2026-{to},7"
}

test "a fortnight's offer that's entered as two weeks is one promotion, in a saved study too" {
  fortnight = sales([beans("03-16", "03-29", 160), beans("03-30", "04-05", 80)])
  tab = open_with(fortnight, with_offer_b("Beans", "03-23", "03-29"))
  expect rows(tab) == ["A + B: +840 −140 0 +700 Real gain"]
  tab.reload()
  expect rows(tab) == ["A + B: +840 −140 0 +700 Real gain"]
  expect tab.is_visible("Beans · 16 – 29 Mar 2026")
  expect tab.is_visible("These 2 offers overlap or touch, so they're reported together.")
}

test "a gain is unconfirmed until half of the aftermath that was asked for is counted" {
  runs = [
    beans("03-16", "03-22", 160),
    beans("03-23", "03-24", 80),
    beans("03-25", "03-31", 160),
    beans("04-01", "04-07", 80),
  ]
  tab = open_with(sales(runs), with_offer_b("Beans", "03-25", "03-31"))
  expect rows(tab) == ["A: +420 −40 0 +380 Gain unconfirmed", "B: +420 −140 0 +280 Real gain"]
  tab.click("A")
  expect warnings(tab) == [
    "The gain is unconfirmed, since Beans is counted on 2 of the 7 days of aftermath asked for.",
    "The next offer cuts the aftermath short, so some of the dip may be missed.",
  ]
  expect tab.texts(css(".summary")) == [
    "So far, 90% of the bump is left, but a later dip or a neighbor's loss may have been missed.",
  ]
  for (aftermath, verdict) in [("5", "Gain unconfirmed"), ("4", "Real gain")] {
    tab.click("Change A, 16 – 22 Mar 2026")
    tab.type("Days of aftermath", aftermath)
    tab.click("Save")
    expect rows(tab)[0] == "A: +420 −40 0 +380 {verdict}"
  }
}

test "a gain beside a rival offer is unconfirmed, and the rival is named" {
  switched = sales([beans("03-16", "03-22", 130), pods("03-16", "03-22", 20)])
  tab = open_with(switched, with_offer_b("Pods", "03-16", "03-22"))
  expect rows(tab) == ["A: +210 0 0 +210 Gain unconfirmed", "B: −210 0 0 −210 No bump"]
  tab.click("A")
  expect tab.texts(css(".result .verdict")) == ["Gain unconfirmed"]
  expect warnings(tab)[0]
    == "The gain is unconfirmed, since Pods had its own offer or aftermath during this offer."
  tab.click("B")
  expect not tab.has_text(css(".result"), "unconfirmed")
}

test "an offer in a neighbor's aftermath is unconfirmed, and the neighbor's stays real" {
  runs = [beans("03-16", "03-22", 160), beans("03-23", "03-29", 80), pods("03-23", "03-29", 80)]
  tab = open_with(sales(runs), with_offer_b("Pods", "03-23", "03-29"))
  expect rows(tab) == ["A: +420 −140 0 +280 Real gain", "B: +210 0 0 +210 Gain unconfirmed"]
}

fn slump_to_nothing() -> Text {
  sales([beans("03-16", "03-22", 200), beans("03-23", "03-29", none)])
}

test "a gain whose aftermath has no rows is unconfirmed" {
  tab = open_with(slump_to_nothing(), offer_a)
  expect rows(tab) == ["A: +700 0 0 +700 Gain unconfirmed"]
  expect tab.texts(css(".ranking .warnings")) == ["3 warnings"]
  expect downloaded(tab, "warnings")
    == "The gain is unconfirmed, since Beans is counted on 0 of the 7 days of aftermath asked for. "
      + "Not counted: 7 days when Beans has no record. "
      + "The neighbors are only counted on the days that Beans is."
}

// Beans' sales, beside a column that has 400, and 350 during the offer.
fn beans_beside(heading: Str) -> Text {
  lines = dates().map(date => {
    if "03-16" <= date <= "03-22" { return "2026-{date},160,350" }
    "2026-{date},{if "03-23" <= date <= "03-29" { 80 } else { 100 }},400"
  })

  "date,Beans,{heading}\n{lines.join("\n")}"
}

test "a price isn't a neighbor" {
  tab = open_with(beans_beside("Unit price (£)"), offer_a)
  expect rows(tab) == ["A: +420 −140 0 +280 Real gain"]
  expect tab.is_visible("Not read from the sales: “Unit price (£)”.")
  expect downloaded(tab, "give or take") == "0" and downloaded(tab, "warnings") == ""
}

test "a product with price in its name is still a neighbor" {
  tab = open_with(beans_beside("Low price pods"), offer_a)
  expect rows(tab) == ["A: +420 −140 −350 −70 Net loss"]
}

test "with the box ticked, a slump to nothing is counted" {
  tab = open_with(slump_to_nothing(), offer_a, omits_zeros: true)
  expect tab.is_visible("7 zeros were filled in.")
  expect rows(tab) == ["A: +700 −700 0 0 Mostly borrowed"]
}

test "no zero is filled in before a product's first row, or on a day with no rows at all" {
  text = sales([
    beans("03-16", "03-22", 160),
    beans("03-23", "03-29", 80),
    pods("01-05", "03-01", none),
    beans("03-09", "03-09", none),
    pods("03-09", "03-09", none),
  ])
  is_ticked = each(false, true)
  tab = open_with(text, offer_a, omits_zeros: is_ticked)
  expect tab.is_visible("0 zeros were filled in.") == is_ticked
  expect rows(tab) == ["A: +420 −140 0 +280 Real gain"]
}
