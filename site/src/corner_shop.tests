// A shop for the page tests, whose figures can be worked out by hand.
//
// It has twenty weeks of sales from Monday 5 January 2026. Beans sell 100 a day, Pods 50, Decaf 20
// and Soap 9. In the week of 16 March, Beans sell 160, Pods 40 and Decaf 18, and in the week after
// that Beans sell 80.
import test_tabs { BrowserTab, css, open_tab }
import time
import ./test_page { open_with }

pub const one_offer =
  "product,start,end,offer,aftermath\nBeans,2026-03-16,2026-03-22,Double points,7"

pub fn sales() -> Text {
  start = time.Date.of(2026, 1, 5) else panic("that's a date")
  var text = "date,product,units,shelf\n"
  for day in 0..140 {
    date = start.plus_days(day) else panic("that's a date")
    (beans, pods, decaf) = match day / 7 {
      10 => (160, 40, 18)
      11 => (80, 50, 20)
      else => (100, 50, 20)
    }

    text.add("{date},Beans,{beans},Coffee\n{date},Pods,{pods},Coffee\n")
    text.add("{date},Decaf,{decaf},Coffee\n{date},Soap,9,Laundry\n")
  }

  text
}

pub fn open_shop(offers: Str = one_offer) -> BrowserTab { open_with(sales(), offers) }
