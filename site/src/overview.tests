import test_tabs { BrowserTab, css, open_tab }
import ./days
import ./test_page { open_corner_shop }

with test_tabs

fn axis(tab: BrowserTab) -> Text { tab.texts(css(".date-axis span")).join(", ") }

test "the overview draws the whole shelf's weeks" {
  // An ordinary week sells 1,190, the offer's 1,526 and the next 1,050.
  line = open_corner_shop().attribute(css(".years path"), "d") else ""
  expect line.starts_with("M3.5 70L10.5 70") and line.contains("L66.5 70L73.5 0L80.5 100L87.5 70")
}

test "a marker brings its promotion into the frame" {
  tab = open_tab("/")
  tab.click("Member price on Milano Espresso, 10 – 16 Jun 2024")
  expect tab.is_visible("Milano Espresso · 10 – 16 Jun 2024")
  expect axis(tab) == "13 May, 27 May, 10 Jun, 24 Jun, 8 Jul"
}

test "the frame is moved by dragging, and stops at the end of the records" {
  tab = open_corner_shop()
  years = css(".years")
  tab.point_at(years, 300.0, 20.0)
  tab.pointer_down()
  tab.point_at(years, 10.0, 20.0)
  tab.pointer_up()
  tab.point_at(years, 300.0, 20.0)
  expect axis(tab) == "5 Jan, 19 Jan, 2 Feb, 16 Feb, 2 Mar"
}

test "the slider widens the frame in every pane, and follows it back" {
  tab = open_corner_shop()
  last = tab.value("Last day shown")
  tab.type("Last day shown", "20597")
  expect tab.attribute(css("[aria-label=Beans] svg"), "viewBox") == "0 -160 98 160"
  expect tab.attribute(css("[aria-label=Pods] svg"), "viewBox") == "0 -50 98 50"
  tab.click("Double points on Beans, 16 – 22 Mar 2026")
  expect tab.value("Last day shown") == last
}

// Whether no two of these elements overlap.
fn are_clear(tab: BrowserTab, selector: Str) -> Bool {
  boxes = tab.bounding_boxes(css(selector))
  boxes.all(
    a => boxes.count(
      b => a.x < b.x + b.width
        and b.x < a.x + a.width
        and a.y < b.y + b.height
        and b.y < a.y + a.height
    ) == 1
  )
}

test "no dots overlap and the line clears the labels, at any width" {
  set_time_limit(120s)
  offers = List.filled_by(24, i => {
    date = days.format(20_500 + i / 3 * 2, "%F")
    "{["Beans", "Pods", "Decaf"][i % 3]},{date},{date},Offer {i}"
  })

  tab = open_corner_shop("product,start,end,offer\n{offers.join("\n")}")
  for width in [330, 600, 1000, 1280] {
    tab.resize(width, 800)
    expect tab.count(css(".markers button")) == 24 and are_clear(tab, ".markers button")
    expect tab.count(css(".years span")) == 2
      and are_clear(tab, ".markers, .years svg, .years span")
  }
}
