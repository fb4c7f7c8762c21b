// Builds the sales of the owner's worked cases, from 5 January to 24 May 2026.
import test_tabs { BrowserTab, css, open_tab }
import ./days

// What a product sold each day between two dates, which are written like 03-16. Without `units`,
// those days have no rows.
pub data Run { product: Text, from: Text, to: Text, units: Int? }

pub fn beans(from: Str, to: Str, units: Int?) -> Run { Run { product: "Beans", from, to, units } }

pub fn pods(from: Str, to: Str, units: Int?) -> Run { Run { product: "Pods", from, to, units } }

pub fn dates() -> List<Text> {
  List.filled_by(140, day => days.format(20_458 + day, "%m-%d"))
}

// Each is a product, its shelf and what it usually sells in a day.
pub type Range = List<(Text, Text, Int)>

const beans_and_pods: Range = [("Beans", "", 100), ("Pods", "", 50)]

pub fn sales(runs: [Run], range: Range = beans_and_pods) -> Text {
  var text = "date,product,shelf,units\n"
  for date in dates() {
    for (product, shelf, usual) in range {
      run = runs.first_where(it => it.product == product and it.from <= date <= it.to)
      units = if run is some(unusual) { unusual.units else continue } else { usual }
      text.add("2026-{date},{product},{shelf},{units}\n")
    }
  }

  text
}
