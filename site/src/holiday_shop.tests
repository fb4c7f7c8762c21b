// Builds the sales of the owner's cases about holidays.
import test_tabs { BrowserTab }
import ./days
import ./fixtures { day_of }
import ./worked_shop { Run, beans, pods }

pub const double = "offer,product,start,end,aftermath\nDouble,Beans,2025-12-22,2025-12-28,7"

// Beans sells 100 a day and Pods 50, or 180 and 90 on 22 to 28 December, apart from these runs.
// Their dates have years.
pub fn usual_sales_but(runs: [Run], from: Str = "2024-09-02", until: Str = "2026-03-29") -> Text {
  var text = "date,product,units\n"
  for day in day_of(from)..=day_of(until) {
    date = days.format(day, "%F")
    for (product, everyday, rush) in [("Beans", 100, 180), ("Pods", 50, 90)] {
      usual = if "12-22" <= date[5..] <= "12-28" { rush } else { everyday }
      run = runs.first_where(it => it.product == product and it.from <= date <= it.to)
      units = if run is some(unusual) { unusual.units else continue } else { usual }
      text.add("{date},{product},{units}\n")
    }
  }

  text
}

// The same, with what Double did.
pub fn sales_but(runs: [Run], from: Str = "2024-09-02", until: Str = "2026-03-29") -> Text {
  around_double: List<Run> = [
    beans("2025-12-22", "2025-12-28", 240),
    pods("2025-12-22", "2025-12-28", 80),
    beans("2025-12-29", "2026-01-04", 90),
  ]
  usual_sales_but(runs.list() + around_double, from, until)
}
