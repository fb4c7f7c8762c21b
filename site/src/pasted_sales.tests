import random
import unicode
import ./days
import ./ledger { default_shelf }
import ./pasted_offers
import ./products { Reading }
import ./shelves { Shelf }

fn problem_with(text: Str) -> Text {
  _ = read(text) catch problem { return problem.message }
  "none"
}

test "rows may come in any order, and a day without one isn't a day of no sales" {
  sales = read("""
    Product;Date;Category;Units sold;In_stock
    Beans;1970-01-04;Coffee;7;no
    "Soap; mild";1970-01-02;;0;yes

    beans ;1970-01-01;Coffee;1,200;
    """)
  expect sales.products == [
    Product {
      name: "Beans",
      shelf: "Coffee",
      first: 0,
      readings: [:sold(1200), :missing, :missing, :out_of_stock(7)],
    },
    Product {
      name: "Soap; mild",
      shelf: "All products",
      first: 0,
      readings: [:missing, :sold(0), :missing, :missing],
    },
  ]
}

// What a till wrote for one product on one day.
table Till | cell: Str? | reading: Reading {
  no_row   | none       | :missing
  empty    | ""         | :missing
  sale     | "3"        | :sold(3)
  shortage | "OOS"      | :out_of_stock(0)
}

test "a zero is filled in just between a product's rows, on a day when another has a row" (
  drawn: List<[Till; 3]>,
) {
  // Soap only fixes the first day, and a total isn't a product.
  var text = "date,product,shelf,units\n1969-12-31,Soap,Laundry,1\n"
  for day, tills in drawn {
    for i, name in ["Beans,Coffee", "Cola,Drinks", "Total,"] {
      if tills[i].cell is some(cell) { text.add("{days.to_date(day)},{name},{cell}\n") }
    }
  }

  is_ticked = each(false, true)
  sales = read(text, is_ticked)
  var zeros = 0
  for i, name in ["Beans", "Cola"] {
    product = sales.products.first_where(it => it.name == name)
    for day, tills in drawn {
      is_zero = is_ticked
        and tills[i] == :no_row
        and tills[1 - i] != :no_row
        and drawn[..day].any(it => it[i] != :no_row)
        and drawn[day..].any(it => it[i] != :no_row)
      if is_zero { zeros += 1 }
      wanted = if is_zero { Reading.sold(0) } else { tills[i].reading }
      expect (product?.reading(day) else :missing) == wanted
    }
  }

  expect sales.zeros_filled == zeros
}

test "no zero is filled in with a column for each product" {
  text = "date,Beans,Pods\n2026-01-01,1,2\n2026-01-02,,2\n2026-01-03,1\n2026-01-05,1,2"
  expect read(text, omits_zeros: true) == read(text)
}

test "a spreadsheet may have a column for each product" {
  sales = read("Date\tBeans\tPods\tTotal\r\n12/01/1970\t5\tOOS\t5\r\n13/01/1970\t\t6\r\n")
  expect sales.products.map(it => it.name) == ["Beans", "Pods"]
  expect sales.date_order == :day_first and sales.products[0].first == 11
  expect sales.products[0].readings == [:sold(5), :missing]
  expect sales.products[1].readings == [:out_of_stock(0), :sold(6)]
}

test "cells from a spreadsheet may have commas in them" {
  expect problem_with("date\tTea, green, 20\tTea, black, 20\n2026-01-01\t1,200\t2,300") == "none"
}

test "a spreadsheet's cells are read back, whatever punctuation they have" (
  marks: List<u8>,
  units: u16,
) {
  name = "Tea" + marks.map(it => [", a", "; b", " | c", ` 12"`][it % 4]).join("")
  sales = read("{each("", "\r\n")}date\t{name}\n2026-01-01\t{Int(units).with_commas()}")
  expect sales.products.map(it => it.name) == [name]
    and sales.products[0].readings == [:sold(units)]
}

type Capitals = kept | lower | upper
type Gap = single | double | no_break
type Typing { capitals: Capitals, gap: Gap }

fn Typing.of(self, name: Str) -> Text {
  spaced = name.replace(" ", [" ", "  ", "\u{a0}"][Int(@gap)])
  match @capitals {
    :kept => spaced
    :lower => unicode.lower(spaced)
    :upper => unicode.upper(spaced)
  }
}

test "capitals and spacing never make two of a product or a shelf" (ways: [Typing; 4]) {
  sales = read("""
    date,product,units,shelf
    2026-01-01,Café Noir,1,Hot Drinks
    2026-01-02,{ways[0].of("Café Noir")},2,{ways[1].of("Hot Drinks")}
    2026-01-02,Cafe Noir,3,{ways[2].of("Hot Drinks")}
    2026-01-02,Cola,4,Cold Drinks
    """)
  expect sales.products.map(it => "{it.name}: {it.shelf}")
    == ["Café Noir: Hot Drinks", "Cafe Noir: Hot Drinks", "Cola: Cold Drinks"]
  expect sales.products[0].readings == [:sold(1), :sold(2)]
  dates = "product,start,end\n{ways[3].of("Café Noir")},2026-01-01,2026-01-01"
  expect pasted_offers.read(dates, sales).offers[0].products == ["Café Noir"]
}

test "there are several ways to say that a product ran out" {
  (heading, cell) = each(("stock", "0"), ("stock", "out"), ("Out-of-stock", "1"), ("OOS", "TRUE"))
  sales = read("date,product,units,{heading}\n2026-01-01,Beans,3,{cell}")
  expect sales.products[0].readings == [:out_of_stock(3)]
}

// Beans sell 100 a day from 5 January 2026. They run out for the week before their offer, sell 160
// a day during it, and 80 in the week after.
fn net_after_a_shortage(stock_heading: Str) -> Int {
  var text = "date,product,units,{stock_heading}\n"
  for day in 0..140 {
    rest = match day / 7 {
      9 => "0,no"
      10 => "160,yes"
      11 => "80,yes"
      else => "100,yes"
    }

    text.add("{days.to_date(20_458 + day)},Beans,{rest}\n")
  }

  sales = read(text)
  calendar = pasted_offers.read("product,start,end,aftermath\nBeans,2026-03-16,2026-03-22,7", sales)
  shelf = Shelf(default_shelf, sales.products, calendar.offers, none)
  shelf.measure(shelf.brackets[0]).net
}

test "a shortage stays out of the line, however its heading is spaced or punctuated" {
  heading = each("in_stock", "InStock", "In Stock?", "IN.STOCK", "In  stock:", "In\u{a0}stock")
  expect net_after_a_shortage(heading) == 280
}

test "a day is out of stock if any stock column says so" {
  (marks, reading) = each(
    ("yes,5,yes,no,no", Reading.sold(3)),
    ("no,5,yes,no,no", Reading.out_of_stock(3)),
    (",0,yes,no,no", Reading.out_of_stock(3)),
    ("yes,5,no,no,no", Reading.out_of_stock(3)),
    ("yes,5,yes,yes,no", Reading.out_of_stock(3)),
    ("yes,5,yes,no,yes", Reading.out_of_stock(3)),
  )
  headings = "date,product,units,in stock,OnHand,InStock,OutOfStock,OOS?"
  expect read("{headings}\n2026-01-01,Beans,3,{marks}").products[0].readings == [reading]
}

test "a column that's about stock, but can't be read, is refused" {
  heading = each(
    "In stock (Y/N)",
    "is_instock",
    "Stock status",
    "StockLevel",
    "Sold out?",
    "OOS %",
    "Closing stock",
    "Inventory",
  )
  expect problem_with("date,product,units,{heading}\n2026-01-01,Beans,3,no")
    == "“{heading}” seems to be about stock, and can't be read as it is. "
      + "Head it “in stock” or “out of stock”, or leave it out."
}

test "among a column for each product, one for stock isn't taken for a neighbor" {
  heading =
    each("InStock", "Stock", "OOS", "Beans in stock", "Beans stock", "Closing stock", "OOS cost")
  expect problem_with("date,Beans,{heading}\n2026-01-01,3,0")
    == "“{heading}” seems to be about stock, and can't be read as it is. "
      + "Write OOS in the product's own column, or rename it if it's a product."
}

test "a product may have stock in its name, and no column of totals is a product" {
  sales = read("date,Plain stock,Loose tea,Total,Grand total\n2026-01-01,3,4,7,7")
  expect sales.products.map(it => it.name) == ["Plain stock", "Loose tea"]
}

test "totals and week numbers aren't neighbors, in either layout" {
  sales = read(
    each(
      "date,Beans,Pods,Total units\n2026-01-01,3,4,7",
      "date,Week,Beans,Pods\n2026-01-01,1,3,4",
      "date,product,units\n2026-01-01,Beans,3\n2026-01-01,Pods,4\n2026-01-01,Total,7",
    )
  )
  expect sales.products.map(it => it.name) == ["Beans", "Pods"] and sales.unread.size == 1
}

// `units` has a list for each day, with a figure for each name.
fn as_columns(names: [Text], units: [List<Int>]) -> Text {
  var text = "date,{names.join(",")}\n"
  for day, row in units {
    text.add("{days.to_date(day)},{row.map(it => "{it}").join(",")}\n")
  }

  text
}

fn as_rows(names: [Text], units: [List<Int>]) -> Text {
  var text = "date,product,units\n"
  for day, row in units {
    for i, name in names { text.add("{days.to_date(day)},{name},{row[i]}\n") }
  }

  text
}

test "a total changes no product, and is named, whatever it's called and wherever it is" (
  seed: u32,
) {
  var rng = random.new(seed)
  var names: List<Text> = ["Beans", "Pods", "Total Care", "Dim Sum", "All Bran"]
  var units = List.filled_by(40, _ => names.map(_ => rng.below(200)))
  products = read(as_columns(names, units)).products

  // It's a total of everything, or a subtotal beside the products that it adds up.
  (from, to, at) = [(0, 5, rng.below(6)), (0, 2, 2), (1, 4, 4), (2, 5, 2)][rng.below(4)]
  name = "Gesamt {seed}"
  names.insert(at, name)
  for edit row in units { row.insert(at, row[from..to].sum()) }
  for text in [as_columns(names, units), as_rows(names, units)] {
    sales = read(text)
    expect sales.unread == ["“{name}”"] and sales.products == products
  }
}

// A name, and what it sold on each of forty days. It has no row on a day when that's none.
type Listed { name: Text, units: List<Int?> }

// Its first product sells every day. The others come, go and miss days, and so may the whole group.
fn drawn_group(name: Str, edit rng: random.Rng) -> List<Listed> {
  opens = rng.below(2) * rng.below(10)
  var group = List.filled_by(1 + rng.below(4), i => {
    (first, gaps) = if i == 0 { (opens, 0.0) } else { (opens + rng.below(20), rng.float()) }
    units = List.filled_by(40, day => {
      if day < first or rng.chance(gaps) { none } else { some(rng.below(200)) }
    })

    Listed { name: "{name} {i}", units }
  })

  rng.shuffle(edit group)
  group
}

fn total_of(group: [Listed], name: Str) -> Listed {
  units = List.filled_by(40, day => {
    sold = group.filter_map(it => it.units[day])
    if sold.is_empty() { none } else { some(sold.sum()) }
  })

  Listed { name, units }
}

type RowOrder = by_date | latest_first | by_product

fn listed_rows(listed: [Listed], order: RowOrder) -> Text {
  var lines = List<(Int, Text)>()
  for i, it in listed {
    for day, units in it.units {
      sold = units else continue
      rank = match order {
        :by_date => day
        :latest_first => -day
        :by_product => i
      }

      lines.push((rank, "{days.to_date(day)},{it.name},{sold}\n"))
    }
  }

  "date,product,units\n" + lines.sorted_by(it => it.0).map(it => it.1).join("")
}

test "a pivot table reads the same with its subtotals as without, whichever rows it lacks" (
  seed: u32,
) {
  var rng = random.new(seed), plain = List<Listed>(), with_totals = List<Listed>()
  is_total_first = rng.chance(0.5)
  groups = ["Coffee", "Tea", "Soap"]
  for name in groups {
    group = drawn_group(name, edit rng)
    total: List<Listed> = [total_of(group, "{name} total")]
    plain += group
    with_totals += if is_total_first { total + group } else { group + total }
  }

  order = each(RowOrder.by_date, RowOrder.latest_first, RowOrder.by_product)
  omits_zeros = rng.chance(0.5)
  sales = read(listed_rows(with_totals, order), omits_zeros)
  expect sales.unread.sorted() == groups.map(name => "“{name} total”").sorted()
  expect sales.products == read(listed_rows(plain, order), omits_zeros).products
}

test "any other column that's passed over is named, unless it's empty" {
  sales = read(
    ",date,item,Stock code,units,Notes,Lager,sales,shelf,oos\n1,2026-01-01,Beans,B7,3,,nein,9,Coffee,no"
  )
  expect sales.unread == ["column 1", "“Stock code”", "“Lager”", "“sales”"]
}

test "a shortage is read, refused or owned up to, whatever its heading" (heading: Text) {
  quoted = heading.replace(`"`, `""`)
  sales = read("date,product,\"{quoted}\",units\n2026-01-01,Beans,out,3") catch _ { return }
  expect sales.products[0].readings == [:out_of_stock(3)]
    or sales.unread.size == 1
    or sales.products[0].shelf == "out"
}

test "a shortage under a heading that speaks of stock never becomes an ordinary day" (
  product: u16,
  is_first: Bool,
) {
  (word, gap) = (each("stock", "Inventory", "SOH", "available"), each(" ", "_", " / ", ": "))
  other = each("Beans {product}", "Closing", "Opening", "qty", "count", "left")
  heading = if is_first { "{word}{gap}{other}" } else { "{other}{gap}{word}" }
  for text in [
    "date,product,units,{heading}\n2026-01-01,Beans {product},0,0",
    "date,Beans {product},{heading}\n2026-01-01,0,0",
  ] {
    expect problem_with(text).starts_with("“{heading}” seems to be about stock")
      or read(text).products.map(it => it.readings) == [[:out_of_stock(0)]]
  }
}

const signs: List<Text> =
  " |\u{a0}|_|-|–|.|,|:|/|(|)|[|]|*|%|’|£|$|€|¥|₹| (US$)| R$".split('|').map(it => "{it}")

fn punctuation(picks: [u8]) -> Text { picks.map(it => signs[Int(it) % signs.size]).join("") }

test "a column is left out and named just if its last word is about money, however it's written" (
  typing: Typing,
  gap: u8,
  ending: List<u8>,
  prefix: u8,
  has_pence: Bool,
) {
  start = ["", "Unit", "Café Noir"][prefix % 3] + punctuation([gap])
  heading = "{start}{typing.of(each("Price", "Cost", "Revenue", "Margin"))}{punctuation(ending)}"
  cell = if has_pence { "-£3.50" } else { "350" }
  sales = read("date\tBeans\t{heading}\n2026-01-01\t3\t400\n2026-01-02\t4\t{cell}")
  expect sales.products == read("date,Beans\n2026-01-01,3\n2026-01-02,4").products
  expect sales.unread == ["“{unicode.trim(heading)}”"]
  expect read("date\tBeans\t{heading} pods\n2026-01-01\t3\t400").products.size == 2
}

test "a product's name may end in the letters of such a word, or with a row for each, in the word" {
  for name in ["Caprice", "Écost", "Margins", "Price 2", "£"] {
    expect read("date,{name}\n2026-01-01,3").products[0].name == name
  }

  expect read("date,product,units\n2026-01-01,Tea half price,3").products.size == 1
}

test "takings aren't mistaken for units" {
  expect problem_with("date,product,{each("Sales $", "Sales (£)", "Sales %")}\n2026-01-01,Beans,3")
    == "The first line needs a heading called “units”."
}

test "a mistake is named, with its line" {
  start = "date,product,units,shelf\n2026-01-01,Beans,3,Coffee\n"
  for (row, message) in [
    ("2026-01-01,Beans,4", "Line 3: Beans already has sales for 1 Jan 2026."),
    ("2026-01-02,Beans,-4", "Line 3: “-4” isn't a whole number of units, from 0 to a billion."),
    ("2026-01-02,Beans,1.5", "Line 3: “1.5” isn't a whole number of units, from 0 to a billion."),
    ("05/01/26,Beans,4", "Line 3: “05/01/26” isn't a date. Write it like 2026-03-25."),
    ("2026-01-32,Beans,4", "Line 3: “2026-01-32” isn't a date. Write it like 2026-03-25."),
    (
      "1/2/2026,Beans,4",
      "Line 3: “1/2/2026” could be day first or month first. Write it like 2026-03-25.",
    ),
    ("\n2026-01-02,,4", "Line 4: a product has no name."),
    ("2026-01-02,Beans,4,Tea", "Line 3: Beans is already on the shelf “Coffee”."),
    ("2026-01-02,Beans,1,200,Coffee", "Line 3: there are more cells than headings."),
    ("2062-01-02,Beans,4", "The sales span 1 Jan 2026 – 2 Jan 2062, which is over 20 years."),
  ] {
    expect problem_with("{start}{row}") == message
  }

  expect problem_with(" ") == "Paste a line of headings, and some rows of sales."
  expect problem_with(each("date\n2026-01-01", "date,item,qty\n2026-01-01,Total,3"))
    == "There are dates here, but no products."
  expect problem_with("date,item\n2026-01-01,Beans")
    == "The first line needs a heading called “units”."
}

test "no paste panics" (text: Text) {
  _ = problem_with(text)
  _ = problem_with("date,product,units\n2026-01-01,{text}")
}
