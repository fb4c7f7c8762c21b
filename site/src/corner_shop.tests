// A shop for the page tests, whose figures can be worked out by hand.
//
// It has twenty weeks of sales from Monday 5 January 2026. Beans sell 100 a day, Pods 50, Decaf 20
// and Soap 9. In the week of 16 March, Beans sell 160, Pods 40 and Decaf 18, and in the week after
// that Beans sell 80.
import test_tabs { BrowserTab, css, open_tab }
import time

pub const one_offer =
  "product,start,end,offer,aftermath\nBeans,2026-03-16,2026-03-22,Double points,7"

pub fn sales() -> Text {
  start = time.Date.of(2026, 1, 5) else panic("that's a date")
  var text = "date,product,units,shelf\n"
  for day in 0..140 {
    date = start.plus_days(day) else panic("that's a date")
    (beans, pods, decaf) = match day / 7 {
      10 => (160, 40, 18)
      11 => (80, 50, 20)
      else => (100, 50, 20)
    }

    text.add("{date},Beans,{beans},Coffee\n{date},Pods,{pods},Coffee\n")
    text.add("{date},Decaf,{decaf},Coffee\n{date},Soap,9,Laundry\n")
  }

  text
}

pub fn paste(tab: BrowserTab, sales_text: Str, offers_text: Str) {
  tab.click("Paste data")
  tab.paste("Daily sales", sales_text)
  tab.paste("Offer dates", offers_text)
  tab.click("Measure the offers")
}

// Replaces the study from a second tab.
pub fn paste_elsewhere(sales_text: Str, offers_text: Str) {
  other = open_tab("/")
  paste(other, sales_text, offers_text)
  other.click("Replace")
}

pub fn open_shop(offers: Str = one_offer) -> BrowserTab {
  tab = open_tab("/")
  paste(tab, sales(), offers)
  tab
}

// The bump, the dip, the neighbors' share and the net gain, as the page shows them.
pub fn figures(tab: BrowserTab) -> Text { tab.texts(css(".steps b")).join(" ") }

// Points at a product's pane, this many days after 16 March. With `one_offer`, the frame starts out
// with 70 days, of which that's the 29th.
pub fn point_at_day(tab: BrowserTab, product: Str, day: F64) {
  chart = tab.bounding_box(css(".chart"))
  plot = tab.bounding_box(css(".pane[aria-label={product}] .plot"))
  tab.point_at(css(".chart"), chart.width * (28.5 + day) / 70.0, plot.y - chart.y + 30.0)
}

pub fn sweep(tab: BrowserTab, product: Str, from: F64, to: F64) {
  point_at_day(tab, product, from)
  tab.pointer_down()
  point_at_day(tab, product, to)
  tab.pointer_up()
}
