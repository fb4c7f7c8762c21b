// Gathers a paste's sales by product and day, whichever layout they came in.
import ./cells
import ./days { Day }
import ./products { Product, Reading }
import ./sheets { Problem, Row }
import ./totals

pub const default_shelf = "All products"
pub const no_products = Problem { message: "There are dates here, but no products." }

// A longer run of dates is most likely a mistyped year.
const most_years = 20

type Entries { name: Text, position: Int, shelf: Text = "", readings: Map<Day, Reading> = Map() }

// Products and shelves are found by their names' keys, and keep their first spelling.
pub type Ledger {
  products: Map<Text, Entries> = Map(),
  shelves: Map<Text, Text> = Map(),
  pub readonly rows: totals.RowOrder = Map(),
}
  claim every key, entries in @products { key == cells.name_key(entries.name) }

pub fn Ledger.new() -> Ledger { Ledger {} }

pub fn Ledger.add(edit self, row: Row, name: Str, shelf: Str, day: Day, reading: Reading) {
  if name.is_empty() { fail row.problem("a product has no name.") }
  position = @products.size
  edit entries = @products.get_or_insert(cells.name_key(name), Entries { name, position })
  if entries.readings.has(day) {
    fail row.problem("{name} already has sales for {days.format(day)}.")
  }

  entries.readings[day] = reading
  @rows.get_or_insert(day, []).push(entries.position)

  if shelf.is_empty() or shelf == entries.shelf { return }
  spelling = @shelves.get_or_insert(cells.name_key(shelf), shelf)
  if entries.shelf.is_empty() { entries.shelf = spelling }
  if spelling != entries.shelf {
    fail row.problem("{name} is already on the shelf “{entries.shelf}”.")
  }
}

pub fn Ledger.days_with_rows(self, product: Str) -> List<Day> {
  entries = @products.get(cells.name_key(product)) else panic("the product is from another paste")
  entries.readings.keys()
}

// Every product gets a reading for every day, from the first date in the paste to the last.
pub fn Ledger.to_products(self) -> List<Product> {
  dated = @products.map((_, entries) => entries.readings.keys()).flat_map(it => it)
  (some(first), some(last)) = (dated.min(), dated.max()) else fail no_products
  if last - first > most_years * 366 {
    span = days.Span { first, last }
    fail Problem { message: "The sales span {span.label()}, which is over {most_years} years." }
  }

  @products.map((_, entries) => Product {
    name: entries.name,
    shelf: if entries.shelf.is_empty() { default_shelf } else { entries.shelf },
    first,
    readings: List.filled_by(last - first + 1, i => entries.readings.get(first + i) else :missing),
  })
}
