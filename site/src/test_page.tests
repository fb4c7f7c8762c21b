// What the page tests do on the page, and read back from it.
import csv
import test_tabs { BrowserTab, css, open_tab }
import ./test_shop { corner_shop, double_points }

pub fn paste(tab: BrowserTab, sales: Str, offers: Str, omits_zeros: Bool = false) {
  tab.click("Paste data")
  tab.paste("Daily sales", sales)
  tab.paste("Offer dates", offers)
  if omits_zeros {
    expect not tab.is_checked("A day with no row sold nothing")
    tab.click("A day with no row sold nothing")
  }

  tab.click("Measure the offers")
}

pub fn open_with(sales: Str, offers: Str, omits_zeros: Bool = false) -> BrowserTab {
  tab = open_tab("/")
  paste(tab, sales, offers, omits_zeros)
  tab
}

pub fn open_corner_shop(offers: Str = double_points) -> BrowserTab {
  open_with(corner_shop().sales(), offers)
}

// Replaces the study from a second tab.
pub fn paste_elsewhere(sales: Str, offers: Str) { open_with(sales, offers).click("Replace") }

pub const season_button = css(".toolbar .season")

// Its ends are written like 22 December.
pub fn set_season(tab: BrowserTab, first: Str = "22 December", last: Str = "28 December") {
  tab.click(season_button)
  for (which, date) in [("First", first), ("Last", last)] {
    (day, month) = date.cut(' ')
    tab.type("{which} day", day)
    tab.type("{which} month", month else panic("it has a month"))
  }

  tab.click("Save")
}

pub fn clear_season(tab: BrowserTab) {
  tab.click(season_button)
  tab.click("Clear")
}

pub fn open_with_season(sales: Str, offers: Str) -> BrowserTab {
  tab = open_with(sales, offers)
  set_season(tab)
  tab
}

// Points at a product's pane, this many days after the offer's first. That takes a bracket of two
// weeks, whose frame starts out with 70 days, of which the offer's first is the 29th.
pub fn point_at_day(tab: BrowserTab, product: Str, day: F64) {
  chart = tab.bounding_box(css(".chart"))
  plot = tab.bounding_box(css(".pane[aria-label={product}] .plot"))
  tab.point_at(css(".chart"), chart.width * (28.5 + day) / 70.0, plot.y - chart.y + 30.0)
}

pub fn sweep(tab: BrowserTab, product: Str, from: F64, to: F64) {
  point_at_day(tab, product, from)
  tab.pointer_down()
  point_at_day(tab, product, to)
  tab.pointer_up()
}

// The bump, the dip, the neighbors' share and the net gain, as the result shows them.
pub fn figures(tab: BrowserTab) -> Text { tab.texts(css(".steps b")).join(" ") }

// The result's warnings, in order.
pub fn warnings(tab: BrowserTab) -> List<Text> { tab.texts(css(".result .warning-list li")) }

pub fn one_sided_warning(products: Str = "Beans") -> Text {
  "The expected line is one-sided on most of the offer days counted for {products}. It has only earlier "
    + "days to go by, or only later ones, so rising or falling sales could pass for a gain or a loss."
}

// Each row of the table, as its offer, its bump, later, neighbors and net, and its verdict.
pub fn rows(tab: BrowserTab) -> List<Text> {
  verdicts = tab.texts(css(".ranking .verdict"))
  List.filled_by(verdicts.size, i => {
    cells = tab.texts(css(".ranking tbody tr:nth-child({i + 1}) > *"))
    "{cells[0]}: {cells[5..9].join(" ")} {verdicts[i]}"
  })
}

// Downloads the table, and returns the cells of each line. The first line has the headings.
pub fn download(tab: BrowserTab) -> List<List<Text>> {
  tab.click("Download CSV")
  file = tab.downloads().last() else panic("nothing was downloaded")
  csv.rows(file.text(), ',')
}

// What the download has under a heading, for its first promotion.
pub fn downloaded(tab: BrowserTab, heading: Str) -> Text {
  lines = download(tab)
  lines[1][lines[0].find(heading) else panic("the download has no such heading")]
}

// The path that shades a week in a pane, between two levels of sales. `first` counts days from the
// left edge of the frame, which starts 28 days before the promotion.
pub fn shaded_week(first: Int, from: Int, to: Int) -> Text {
  List.filled_by(7, i => "M{first + i}.5 {from}V{to}").join("")
}
