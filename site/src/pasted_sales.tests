fn problem_with(text: Str) -> Text {
  _ = read(text) catch problem { return problem.message }
  "none"
}

test "rows may come in any order, and a day without one isn't a day of no sales" {
  sales = read("""
    Product;Date;Category;Units sold;In_stock
    Beans;1970-01-04;Coffee;7;no
    "Soap; mild";1970-01-02;;0;yes

    beans ;1970-01-01;Coffee;1,200;
    """)
  expect sales.products == [
    Product {
      name: "Beans",
      shelf: "Coffee",
      first: 0,
      readings: [:sold(1200), :missing, :missing, :out_of_stock(7)],
    },
    Product {
      name: "Soap; mild",
      shelf: "All products",
      first: 0,
      readings: [:missing, :sold(0), :missing, :missing],
    },
  ]
}

test "a spreadsheet may have a column for each product" {
  sales = read("Date\tBeans\tPods\tTotal\r\n12/01/1970\t5\tOOS\t5\r\n13/01/1970\t\t6\r\n")
  expect sales.products.map(it => it.name) == ["Beans", "Pods"]
  expect sales.date_order == :day_first and sales.products[0].first == 11
  expect sales.products[0].readings == [:sold(5), :missing]
  expect sales.products[1].readings == [:out_of_stock(0), :sold(6)]
}

test "there are several ways to say that a product ran out" {
  (heading, cell) = each(("stock", "0"), ("stock", "out"), ("Out-of-stock", "1"), ("OOS", "TRUE"))
  sales = read("date,product,units,{heading}\n2026-01-01,Beans,3,{cell}")
  expect sales.products[0].readings == [:out_of_stock(3)]
}

test "a mistake is named, with its line" {
  start = "date,product,units,shelf\n2026-01-01,Beans,3,Coffee\n"
  for (row, message) in [
    ("2026-01-01,Beans,4", "Line 3: Beans already has sales for 1 Jan 2026."),
    ("2026-01-02,Beans,-4", "Line 3: “-4” isn't a whole number of units, from 0 to a billion."),
    ("2026-01-32,Beans,4", "Line 3: “2026-01-32” isn't a date. Write it like 2026-03-25."),
    (
      "1/2/2026,Beans,4",
      "Line 3: “1/2/2026” could be day first or month first. Write it like 2026-03-25.",
    ),
    ("\n2026-01-02,,4", "Line 4: a product has no name."),
    ("2026-01-02,Beans,4,Tea", "Line 3: Beans is already on the shelf “Coffee”."),
    ("2026-01-02,Beans,1,200,Coffee", "Line 3: there are more cells than headings."),
    ("2062-01-02,Beans,4", "The sales span 1 Jan 2026 – 2 Jan 2062, which is over 20 years."),
  ] {
    expect problem_with("{start}{row}") == message
  }

  expect problem_with(" ") == "Paste a line of headings, and some rows of sales."
  expect problem_with("date\n2026-01-01") == "There are dates here, but no products."
  expect problem_with("date,item\n2026-01-01,Beans")
    == "The first line needs a heading called “units”."
}

test "no paste panics" (text: Text) {
  _ = problem_with(text)
  _ = problem_with("date,product,units\n2026-01-01,{text}")
}
