// Builds the sales of the owner's worked cases, from 5 January to 24 May 2026, and reads the table.
import test_tabs { BrowserTab, css, open_tab }
import ./corner_shop { paste }
import ./days

// What a product sold each day between two dates, which are written like 03-16. Without `units`,
// those days have no rows.
pub data Run { product: Text, from: Text, to: Text, units: Int? }

pub fn beans(from: Str, to: Str, units: Int?) -> Run { Run { product: "Beans", from, to, units } }

pub fn pods(from: Str, to: Str, units: Int?) -> Run { Run { product: "Pods", from, to, units } }

pub fn dates() -> List<Text> {
  List.filled_by(140, day => days.format(20_458 + day, "%m-%d"))
}

// Each is a product, its shelf and what it usually sells in a day.
pub type Range = List<(Text, Text, Int)>

const beans_and_pods: Range = [("Beans", "", 100), ("Pods", "", 50)]

pub fn sales(runs: [Run], range: Range = beans_and_pods) -> Text {
  var text = "date,product,shelf,units\n"
  for date in dates() {
    for (product, shelf, usual) in range {
      run = runs.first_where(it => it.product == product and it.from <= date <= it.to)
      units = if run is some(unusual) { unusual.units else continue } else { usual }
      text.add("2026-{date},{product},{shelf},{units}\n")
    }
  }

  text
}

pub fn open_with(sales_text: Str, offers_text: Str) -> BrowserTab {
  tab = open_tab("/")
  paste(tab, sales_text, offers_text)
  tab
}

// Each row of the table, as its offer, its bump, later, neighbors and net, and its verdict.
pub fn rows(tab: BrowserTab) -> List<Text> {
  verdicts = tab.texts(css(".ranking .verdict"))
  List.filled_by(verdicts.size, i => {
    cells = tab.texts(css(".ranking tbody tr:nth-child({i + 1}) > *"))
    "{cells[0]}: {cells[5..9].join(" ")} {verdicts[i]}"
  })
}

pub fn one_sided_warning(product: Str = "Beans") -> Text {
  "The expected line is one-sided on most of the offer days counted for {product}. It has only earlier "
    + "days to go by, or only later ones, so rising or falling sales could pass for a gain or a loss."
}

// Pastes with the box for zeros ticked.
pub fn open_ticked(sales_text: Str, offers_text: Str) -> BrowserTab {
  tab = open_tab("/")
  tab.click("Paste data")
  tab.paste("Daily sales", sales_text)
  tab.paste("Offer dates", offers_text)
  expect not tab.is_checked("A day with no row sold nothing")
  tab.click("A day with no row sold nothing")
  tab.click("Measure the offers")
  tab
}
