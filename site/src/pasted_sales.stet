// Reads daily sales, which have either a row for each product and day, or a column for each
// product.
import ./cells { DateOrder }
import ./days { Day }
import ./products { Product, Reading }
import ./sheets { Problem, Row, Sheet }
import ./stock_columns
import ./totals
import ./words

pub const product_headings: [Str] = ["product", "product name", "item", "sku"]
const units_headings: [Str] = ["units", "units sold", "quantity", "qty", "sold", "sales"]
const in_stock_headings: [Str] = ["in stock", "stock", "on hand", "available"]
const out_of_stock_headings: [Str] = ["out of stock", "oos", "stockout"]

const calendar_headings: [Str] = [
  "day", "weekday", "day of week", "week", "week no", "week number", "month", "quarter", "year",
]

const money_words: [Str] = ["price", "cost", "revenue", "margin"]

const default_shelf = "All products"
const no_products = Problem { message: "There are dates here, but no products." }

// A longer run of dates is most likely a mistyped year.
const most_years = 20

// `unread` names the columns and the totals that were passed over.
pub type Sales {
  pub readonly products: List<Product>,
  pub readonly date_order: DateOrder?,
  pub readonly unread: List<Text>,
  // The columns that were read as products, though they could be marks of stock.
  pub readonly doubtful: List<Text> = [],
  pub readonly zeros_filled: Int = 0,
}
  claim @products.all_distinct(product => product.name)
  claim every product in @products { product.readings.size > 0 }

fn Sales.new(ledger: Ledger, date_order: DateOrder?, unread: [Text]) -> Sales {
  var products = ledger.to_products()
  sums = totals.names_among(products, ledger.rows)
  products.retain(it => not sums.has(it.name))
  if products.is_empty() { fail no_products }
  Sales { products, date_order, unread: unread + sums.map(name => "“{name}”") }
}

// Puts back the zeros that a till left out. A day when no product has a row may be a closed shop,
// and one outside a product's own rows may be before it was listed or after it was dropped.
fn Sales.fill_zeros(edit self, ledger: Ledger) {
  trading_days = Set.of(@products.flat_map(it => ledger.days_with_rows(it.name)))
  for edit product in @products {
    listed = ledger.days_with_rows(product.name).sorted()
    for i in 1..listed.size {
      for day in listed[i - 1] + 1..listed[i] {
        if not trading_days.has(day) { continue }
        product.readings[day - product.first] = :sold(0)
        @zeros_filled += 1
      }
    }
  }
}

type Entries { name: Text, position: Int, shelf: Text = "", readings: Map<Day, Reading> = Map() }

// Products and shelves are found by their names' keys, and keep their first spelling.
type Ledger {
  products: Map<Text, Entries> = Map(),
  shelves: Map<Text, Text> = Map(),
  rows: totals.RowOrder = Map(),
}
  claim every key, entries in @products { key == cells.name_key(entries.name) }

pub fn read(text: Str, omits_zeros: Bool = false) -> Sales {
  sheet = sheets.read(text)
  if sheet.rows.is_empty() {
    fail Problem { message: "Paste a line of headings, and some rows of sales." }
  }

  date = sheet.required_column(["date", "day"])
  date_order = sheet.date_order(date)
  if sheet.column(product_headings) is none and sheet.column(units_headings) is none {
    read_columns(sheet, date, date_order)
  } else {
    read_rows(sheet, date, date_order, omits_zeros)
  }
}

fn read_rows(sheet: Sheet, date: Int, order: DateOrder?, omits_zeros: Bool) -> Sales {
  product = sheet.required_column(product_headings)
  units = sheet.required_column(units_headings)
  shelf = sheet.column(["shelf", "category", "group"])
  in_stock = sheet.columns(in_stock_headings)
  out_of_stock = sheet.columns(out_of_stock_headings)
  var used = in_stock + out_of_stock + [date, product, units]
  if shelf is some(column) { used.push(column) }
  for column, heading in sheet.headings {
    if not used.has(column) and stock_columns.is_one_among_fields(sheet, column) {
      fail unread_stock(heading, "Head it “in stock” or “out of stock”, or leave it out.")
    }
  }

  var ledger = Ledger {}
  for row in sheet.rows {
    var reading = reading_in(row, units)
    if in_stock.any(it => has_no_stock(row, it))
        or out_of_stock.any(it => answer_in(row, it) == true) {
      reading = :out_of_stock(reading.units())
    }

    ledger.add(row, row.cell(product), row.cell(shelf), row.day(date, order), reading)
  }

  var sales = Sales(ledger, order, sheet.unread(used))
  if omits_zeros { sales.fill_zeros(ledger) }
  sales
}

fn read_columns(sheet: Sheet, date: Int, order: DateOrder?) -> Sales {
  stock = sheet.columns(in_stock_headings) + sheet.columns(out_of_stock_headings)
  for column, heading in sheet.headings {
    if stock.has(column) or stock_columns.is_one_among_products(sheet, column) {
      fail unread_stock(
        heading,
        "Write OOS in the product's own column, or rename it if it's a product.",
      )
    }
  }

  calendar = sheet.columns(calendar_headings) + [date]
  columns = List
    .filled_by(sheet.headings.size, it => it)
    .filter(it => not calendar.has(it) and not totals.is_named_as_one(sheet.headings[it]))
    .filter(it => not is_about_money(sheet.headings[it]))
  var ledger = Ledger {}
  for row in sheet.rows {
    day = row.day(date, order)
    for column in columns {
      ledger.add(row, sheet.headings[column], "", day, reading_in(row, column))
    }
  }

  var sales = Sales(ledger, order, sheet.unread(columns + [date]))
  sales.doubtful = sales.products.filter(stock_columns.could_be_marks).map(it => "“{it.name}”")
  sales
}

// It goes by the last word, so "Unit price (£)" is and "Low price pods" isn't.
fn is_about_money(heading: Str) -> Bool {
  words.without_currency(heading).last() is some(last) and money_words.has(last)
}

fn unread_stock(heading: Str, advice: Str) -> Problem {
  Problem { message: "“{heading}” seems to be about stock, and can't be read as it is. {advice}" }
}

fn reading_in(row: Row, column: Int) -> Reading {
  text = row.cell(column)
  if cells.read_units(text) is some(units) { return :sold(units) }
  match text.lower_ascii() {
    "" => :missing
    "oos" | "out" | "out of stock" => :out_of_stock(0)
    else => fail row.problem("“{text}” isn't a whole number of units, from 0 to a billion.")
  }
}

// A stock column may have a count of what's left, or a word.
fn has_no_stock(row: Row, column: Int) -> Bool {
  if cells.read_units(row.cell(column)) is some(left) { return left == 0 }
  match row.cell(column).lower_ascii() {
    "in" | "in stock" => false
    "oos" | "out" | "out of stock" => true
    else => answer_in(row, column) == false
  }
}

fn answer_in(row: Row, column: Int) -> Bool? {
  match row.cell(column).lower_ascii() {
    "" => none
    "yes" | "y" | "true" | "1" => true
    "no" | "n" | "false" | "0" => false
    else => fail row.problem("“{row.cell(column)}” should be yes or no.")
  }
}

fn Ledger.add(edit self, row: Row, name: Str, shelf: Str, day: Day, reading: Reading) {
  if name.is_empty() { fail row.problem("a product has no name.") }
  position = @products.size
  edit entries = @products.get_or_insert(cells.name_key(name), Entries { name, position })
  if entries.readings.has(day) {
    fail row.problem("{name} already has sales for {days.format(day)}.")
  }

  entries.readings[day] = reading
  @rows.get_or_insert(day, []).push(entries.position)

  if shelf.is_empty() or shelf == entries.shelf { return }
  spelling = @shelves.get_or_insert(cells.name_key(shelf), shelf)
  if entries.shelf.is_empty() { entries.shelf = spelling }
  if spelling != entries.shelf {
    fail row.problem("{name} is already on the shelf “{entries.shelf}”.")
  }
}

fn Ledger.days_with_rows(self, product: Str) -> List<Day> {
  entries = @products.get(cells.name_key(product)) else panic("the product is from another paste")
  entries.readings.keys()
}

// Every product gets a reading for every day, from the first date in the paste to the last.
fn Ledger.to_products(self) -> List<Product> {
  dated = @products.map((_, entries) => entries.readings.keys()).flat_map(it => it)
  (some(first), some(last)) = (dated.min(), dated.max()) else fail no_products
  if last - first > most_years * 366 {
    span = days.Span { first, last }
    fail Problem { message: "The sales span {span.label()}, which is over {most_years} years." }
  }

  @products.map((_, entries) => Product {
    name: entries.name,
    shelf: if entries.shelf.is_empty() { default_shelf } else { entries.shelf },
    first,
    readings: List.filled_by(last - first + 1, i => entries.readings.get(first + i) else :missing),
  })
}
