import csv
import test_tabs { BrowserTab, css, in_row }
import ./corner_shop { one_offer, open_shop }

with test_tabs

const three_offers =
  "{one_offer}\nPods,2027-01-04,2027-01-10,Planned,7\nSoap,2026-02-02,2026-02-03,=Coupon,2"

fn row(tab: BrowserTab, number: Int) -> Text {
  tab.texts(css(".ranking tbody tr:nth-child({number}) > *")).join(" | ")
}

test "promotions are ranked by net gain, and one that hasn't happened has no figures" {
  tab = open_shop(three_offers)
  expect row(tab, 1)
    == "Double points | Beans | Coffee | 16 – 22 Mar 2026 | 7 days | +420 | −140 | −84 | +196 | Mostly shifted"
  expect row(tab, 2)
    == "=Coupon | Soap | Laundry | 2 – 3 Feb 2026 | 2 days | 0 | 0 | 0 | 0 | No bump"
  expect row(tab, 3).ends_with("| – | – | – | – | Can't be measured")
}

test "the table follows the bracket" {
  tab = open_shop()
  for _ in 0..4 { tab.press_in(css(".handle"), "left") }
  expect row(tab, 1).contains("| 3 days | +430 | −60 | −84 | +286 |")
}

test "a row opens its promotion, on whichever shelf that is" {
  tab = open_shop(three_offers)
  tab.click(in_row("Soap", "=Coupon"))
  expect tab.texts(css(".pane h3")) == ["Soap"] and tab.is_visible("Soap · 2 – 3 Feb 2026")
  expect tab.texts(css(".ranking tbody [aria-current]")) == ["=Coupon"]
}

test "the download has the table's rows, and no formulas" {
  tab = open_shop(three_offers)
  tab.click("Download CSV")
  file = tab.downloads()[0]
  expect file.body.starts_with([0xef, 0xbb, 0xbf])
  expect csv.rows(file.text(), ',').map(cells => cells.join(",")) == [
    "offer,product,shelf,start,end,aftermath,bump,later,neighbors,net,verdict",
    "Double points,Beans,Coffee,2026-03-16,2026-03-22,7,420,-140,-84,196,Mostly shifted",
    "'=Coupon,Soap,Laundry,2026-02-02,2026-02-03,2,0,0,0,0,No bump",
    "Planned,Pods,Coffee,2027-01-04,2027-01-10,0,,,,,Can't be measured",
  ]
}
