// Writes the pastes of made-up shops, whose figures can be worked out by hand.
import ./days { Day, Span }
import ./fixtures { day_of }
import ./products { Product, Reading, Units }

// Here and in the tests, a date is always written like 2026-03-16.
pub fn between(first: Str, last: Str) -> Span { Span { first: day_of(first), last: day_of(last) } }

pub fn just(date: Str) -> Span { between(date, date) }

// A shop's records start on this Monday and run for twenty weeks, unless a test says otherwise.
pub const opening_day: Day = day_of("2026-01-05")

pub const offer_week = between("2026-03-16", "2026-03-22")
pub const week_after = between("2026-03-23", "2026-03-29")

pub fn christmas_week(year: Int) -> Span { between("{year}-12-22", "{year}-12-28") }

pub type TestShop { dates: Span, products: List<Product> }

pub fn TestShop.new(from: Str = "2026-01-05", until: Str = "2026-05-24") -> TestShop {
  TestShop { dates: between(from, until), products: [] }
}

// It sells the same every day.
pub fn TestShop.with_product(self, name: Str, usual: Units, shelf: Str = "") -> TestShop {
  @with_changing_product(name, _ => usual, shelf)
}

// `units_on` is given each day.
pub fn TestShop.with_changing_product(
  self,
  name: Str,
  units_on: fn(Int) -> Int,
  shelf: Str = "",
) -> TestShop {
  readings = @dates.days().map(day => Reading.sold(units_on(day)))
  product = Product { name, shelf, first: @dates.first, readings }
  TestShop { ..self, products: @products + [product] }
}

// It sells the sum of the products so far.
pub fn TestShop.with_total(self, name: Str) -> TestShop {
  @with_changing_product(name, day => @products.sum(it => Int(it.reading(day).units())))
}

// Each of these three replaces what a product's records said on those dates.
pub fn TestShop.with_sales(self, name: Str, units: Units, dates: Span) -> TestShop {
  @with_reading(name, :sold(units), dates)
}

pub fn TestShop.with_shortage(self, name: Str, dates: Span) -> TestShop {
  @with_reading(name, :out_of_stock(0), dates)
}

pub fn TestShop.without_rows(self, name: Str, dates: Span) -> TestShop {
  @with_reading(name, :missing, dates)
}

fn TestShop.with_reading(self, name: Str, reading: Reading, dates: Span) -> TestShop {
  var products = copy @products
  at = products.find_where(it => it.name == name) else panic("the shop has no such product")
  for day in dates.within(@dates).days() { products[at].readings[day - @dates.first] = reading }
  TestShop { ..self, products }
}

// The paste of its sales, with a row for each product and day.
pub fn TestShop.sales(self) -> Text {
  var text = "date,product,units,shelf\n"
  for day in @dates.days() {
    for it in @products {
      units = cell_of(it.reading(day)) else continue
      text.add("{days.to_date(day)},{it.name},{units},{it.shelf}\n")
    }
  }

  text
}

// The same with a column for each product, which has no place for shelves.
pub fn TestShop.sales_in_columns(self) -> Text {
  var text = "date,{@products.map(it => it.name).join(",")}\n"
  for day in @dates.days() {
    cells = @products.map(it => cell_of(it.reading(day)) else "")
    text.add("{days.to_date(day)},{cells.join(",")}\n")
  }

  text
}

fn cell_of(reading: Reading) -> Text? {
  match reading {
    :sold(units) => "{units}"
    :out_of_stock(_) => "OOS"
    :missing => none
  }
}

// A paste of offers is these headings, and then an `offer` for each row.
pub const offer_headings = "product,start,end,offer,aftermath"

pub fn offer(name: Str, product: Str, dates: Span = offer_week, aftermath: Int = 7) -> Text {
  "\n{product},{days.to_date(dates.first)},{days.to_date(dates.last)},{name},{aftermath}"
}

pub const offer_a = offer_headings + offer("A", "Beans")

// Beans is alone. It sells 100 a day, or 160 during `offer_a`.
pub fn beans_shop(until: Str = "2026-05-24") -> TestShop {
  TestShop(until: until).with_product("Beans", 100).with_sales("Beans", 160, offer_week)
}

pub const double_points = offer_headings + offer("Double points", "Beans")

// For `double_points`, its figures are +420, −140, −84 and +196.
pub fn corner_shop() -> TestShop {
  TestShop()
    .with_product("Beans", 100, "Coffee")
    .with_product("Pods", 50, "Coffee")
    .with_product("Decaf", 20, "Coffee")
    .with_product("Soap", 9, "Laundry")
    .with_sales("Beans", 160, offer_week)
    .with_sales("Pods", 40, offer_week)
    .with_sales("Decaf", 18, offer_week)
    .with_sales("Beans", 80, week_after)
}

// Beans sells 100 a day and Pods 50, or 180 and 90 in every Christmas week.
pub fn christmas_shop(from: Str = "2024-09-02", until: Str = "2026-03-29") -> TestShop {
  TestShop(from, until)
    .with_changing_product("Beans", day => if is_in_christmas_week(day) { 180 } else { 100 })
    .with_changing_product("Pods", day => if is_in_christmas_week(day) { 90 } else { 50 })
}

fn is_in_christmas_week(day: Int) -> Bool { christmas_week(days.to_date(day).year).has(day) }

pub const christmas_offer = offer_headings + offer("Double", "Beans", christmas_week(2025))

// What `christmas_offer` does to the Christmas shop. Its figures are +420, −70, −70 and +280.
pub fn TestShop.with_christmas_bump(self) -> TestShop {
  @with_sales("Beans", 240, christmas_week(2025))
    .with_sales("Pods", 80, christmas_week(2025))
    .with_sales("Beans", 90, between("2025-12-29", "2026-01-04"))
}
