// Small products and offers for the tests of the rules. Their sales start on day 0.
import time
import ./days { Day }
import ./offers { Aftermath, Offer }
import ./products { Product, Reading, Units }
import ./seasons { MonthDay, Season }

pub fn steady(name: Str, units: Units, days: Size = 140, shelf: Str = "Coffee") -> Product {
  Product { name, shelf, first: 0, readings: List.filled(days, Reading.sold(units)) }
}

pub fn set_sales(edit product: Product, first: Int, last: Int, units: Units) {
  for day in first..=last { product.readings[day] = :sold(units) }
}

// Several products are written as "Beans, Pods".
pub fn offer_on(
  products: Str,
  first: Day,
  last: Day,
  aftermath: Aftermath = 7,
  id: Int = 1,
  shelf: Str = "Coffee",
) -> Offer {
  names: List<Text> = products.split_text(", ").map(it => "{it}")
  Offer { id, name: "Offer {id}", shelf, products: names, first, last, aftermath }
}

pub fn day_of(date: Str) -> Day {
  time.Date.parse(date)?.day_number() else panic("that's a date")
}

// Its ends are written like 12-22.
pub fn season(first: Str, last: Str) -> Season {
  Season { first: month_day(first), last: month_day(last) }
}

fn month_day(text: Str) -> MonthDay {
  date = days.to_date(day_of("2024-{text}"))
  MonthDay { month: date.month, day: date.day }
}
