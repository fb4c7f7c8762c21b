import test_tabs { BrowserTab, css }
import ./test_page { figures, open_corner_shop, open_with, point_at_day, sweep }
import ./test_shop { beans_shop, between, double_points, offer, offer_a, week_after }

with test_tabs

const handle = css(".handle")

fn aftermath(tab: BrowserTab) -> Text? { tab.attribute(handle, "aria-valuenow") }

// With three days of aftermath, the slump's other four feed the line. That's then 97.5 from
// Thursday to Sunday, which adds 10 to the bump.
const with_three_days = "+430 −60 −84 +286"

test "the figures follow the handle, and the whole drag is one step to undo" {
  tab = open_corner_shop()
  point_at_day(tab, "Pods", 13.5)
  tab.pointer_down()
  point_at_day(tab, "Pods", 20.5)
  expect aftermath(tab) == "14"
  point_at_day(tab, "Pods", 9.5)
  expect figures(tab) == with_three_days
  tab.pointer_up()
  tab.click("Undo")
  expect aftermath(tab) == "7"
  tab.click("Redo")
  tab.reload()
  expect figures(tab) == with_three_days
}

test "Escape abandons a drag" {
  tab = open_corner_shop()
  point_at_day(tab, "Beans", 0.0)
  tab.pointer_down()
  point_at_day(tab, "Beans", 9.0)
  expect aftermath(tab) == "3"
  tab.press("escape")
  point_at_day(tab, "Beans", 10.0)
  tab.pointer_up()
  expect aftermath(tab) == "7"
}

test "a touch that the browser takes over changes nothing" {
  tab = open_corner_shop()
  chart = css(".chart")
  width = tab.bounding_box(chart).width
  tab.finger_down(chart, width * 0.6, 60.0)
  tab.finger_move(chart, width * 0.7, 60.0)
  expect aftermath(tab) == "14"
  tab.cancel_touch()
  expect aftermath(tab) == "7"
}

test "a sweep in either direction brackets an offer, but one that stops inside it only chooses it" {
  tab = open_corner_shop()
  sweep(tab, "Beans", -3.0, 9.0)
  expect figures(tab) == with_three_days
  sweep(tab, "Beans", 17.0, 2.0)
  expect aftermath(tab) == "11"
  sweep(tab, "Beans", 1.0, 4.0)
  expect aftermath(tab) == "11"
}

test "a click on a neighbor's offer moves the bracket there" {
  coupon = offer("Coupon", "Pods", between("2026-02-23", "2026-02-25"), aftermath: 2)
  tab = open_corner_shop(double_points + coupon)
  sweep(tab, "Pods", -20.0, -20.0)
  expect tab.is_visible("Pods · 23 – 25 Feb 2026") and aftermath(tab) == "2"
}

test "the keys stretch the bracket as far as the records go, and its handle stays in view" {
  tab = open_corner_shop()
  for _ in 0..4 { tab.press_in(handle, "left") }
  expect figures(tab) == with_three_days
  tab.press_in(handle, "end")
  tab.press_in(handle, "right")
  expect tab.attribute(handle, "aria-valuetext") == "63 days, to 24 May 2026"
  tab.press_in(handle, "home")
  tab.press_in(handle, "left")
  expect aftermath(tab) == "0"
}

test "pointing at a day reads it out in every pane, and lights up the days that fed its line" {
  tab = open_corner_shop()
  point_at_day(tab, "Pods", 1.0)
  expect tab.texts(css(".pointed-date")) == ["Tue 17 Mar 2026"]
  expect tab.texts(css(".readout")) == [
    "160 sold · 100.0 expected from 8 ordinary Tuesdays",
    "40 sold · 50.0 expected from 8 ordinary Tuesdays",
    "18 sold · 20.0 expected from 8 ordinary Tuesdays",
  ]
  chart = tab.bounding_box(css(".chart"))
  lit = tab.bounding_boxes(css("[aria-label=Beans] .source"))
  expect lit.map(box => ((box.x - chart.x) * 70.0 / chart.width).round() - 28.0)
    == [-27.0, -20.0, -13.0, -6.0, 15.0, 22.0, 29.0, 36.0]
  tab.hover("Paste data")
  expect tab.count(css(".readout")) == 0
}

test "the keys can read out a day, starting from the offer's first" {
  tab = open_corner_shop()
  tab.focus(handle)
  tab.press("tab")
  expect tab.texts(css(".pointed-date")) == ["Mon 16 Mar 2026"]
  tab.press("right")
  expect tab.texts(css(".readout"))[0] == "160 sold · 100.0 expected from 8 ordinary Tuesdays"
  tab.press("tab")
  expect tab.count(css(".readout")) == 0 and aftermath(tab) == "7"
}

test "the keys show all that the pointer does, from one edge of the frame to the other" {
  set_time_limit(120s)
  tab = open_corner_shop()
  walk = [
    ("right", 1), ("shift+right", 8), ("left", 7), ("end", 41), ("right", 41), ("shift+left", 34),
    ("home", -28), ("shift+left", -28),
  ]
  tab.focus(handle)
  tab.press("tab")
  by_key = walk.map(((key, _)) => {
    tab.press(key)
    (tab.texts(css(".chart")), edges(tab, ".source, .pointed"))
  })

  tab.press("tab")
  for i, (_, day) in walk {
    point_at_day(tab, "Pods", F64(day))
    expect by_key[i] == (tab.texts(css(".chart")), edges(tab, ".source, .pointed"))
  }
}

// Where each match starts and ends, in days from the left edge of a box that's `days` wide.
fn edges(tab: BrowserTab, target: Str, box: Str = ".chart", days: F64 = 70.0) -> List<(F64, F64)> {
  outer = tab.bounding_box(css(box))
  scale = days / outer.width
  tab.bounding_boxes(css(target)).map(it => {
    left = it.x - outer.x
    ((left * scale).round(), ((left + it.width) * scale).round())
  })
}

test "the bracket, the bands and the overview's frame cover the right days" {
  tab = open_corner_shop()
  expect edges(tab, ".arm") == [(28.0, 35.0), (35.0, 42.0)]
  expect edges(tab, ".offer-days, .aftermath-days") == [(28.0, 35.0), (35.0, 42.0)]
  expect edges(tab, ".frame", box: ".years", days: 140.0) == [(42.0, 112.0)]
  tab.press_in(handle, "left")
  expect tab.has_text(css(".arm.bump"), "7 days") and tab.has_text(css(".arm.dip"), "6 days")
}

test "a bracket stops at the product's next offer, and stretching it leaves that offer alone" {
  coupon = offer("Coupon", "Beans", between("2026-03-09", "2026-03-11"), aftermath: 14)
  tab = open_corner_shop(double_points + coupon)
  tab.click("Coupon on Beans, 9 – 11 Mar 2026")
  tab.press_in(handle, "right")
  expect aftermath(tab) == "4"
  expect tab.has_text(css(".warning-list"), "The next offer cuts the aftermath short")
  tab.press_in(handle, "left")
  expect aftermath(tab) == "3"
  tab.click("Double points on Beans, 16 – 22 Mar 2026")
  expect aftermath(tab) == "7"
}

fn open_with_a_slump() -> BrowserTab {
  open_with(beans_shop().with_sales("Beans", 80, week_after).sales(), offer_a)
}

test "Page Up and Page Down move the handle by a week" {
  tab = open_with_a_slump()
  tab.press_in(handle, "PageUp")
  expect aftermath(tab) == "14" and figures(tab) == "+420 −140 0 +280"
  tab.press_in(handle, "PageDown")
  expect aftermath(tab) == "7"
  tab.press_in(handle, "PageDown")
  expect aftermath(tab) == "0" and figures(tab) == "+437 0 0 +437"
}

test "undo keeps 30 steps, and each press of an arrow key is one" {
  set_time_limit(120s)
  tab = open_with_a_slump()
  for _ in 0..31 { tab.press_in(handle, "right") }
  expect aftermath(tab) == "38"
  for _ in 0..30 { tab.click("Undo") }
  expect aftermath(tab) == "8" and tab.is_disabled("Undo")
}
