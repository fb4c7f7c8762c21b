// Reads pasted sales in either layout, leaves out their totals, and fills in zeros if it's asked
// to.
import ./cells { DateOrder }
import ./column_layout
import ./ledger { Ledger, no_products }
import ./products { Product }
import ./row_layout
import ./sheets { Problem }
import ./stock_columns
import ./totals
import ./zeros

// `unread` names the columns and the totals that were passed over.
pub type Sales {
  pub readonly products: List<Product>,
  pub readonly date_order: DateOrder?,
  pub readonly unread: List<Text>,
  // The columns that were read as products, though they could be marks of stock.
  pub readonly doubtful: List<Text> = [],
  pub readonly zeros_filled: Int = 0,
}
  claim @products.all_distinct(product => product.name)
  claim every product in @products { product.readings.size > 0 }

pub fn read(text: Str, omits_zeros: Bool = false) -> Sales {
  sheet = sheets.read(text)
  if sheet.rows.is_empty() {
    fail Problem { message: "Paste a line of headings, and some rows of sales." }
  }

  date = sheet.required_column(["date", "day"])
  order = sheet.date_order(date)
  if row_layout.fits(sheet) {
    (ledger, used) = row_layout.read(sheet, date, order)
    var sales = Sales(ledger, order, sheet.unread(used))
    if omits_zeros { sales.zeros_filled = zeros.fill(edit sales.products, ledger) }
    sales
  } else {
    (ledger, used) = column_layout.read(sheet, date, order)
    var sales = Sales(ledger, order, sheet.unread(used))
    sales.doubtful = sales.products.filter(stock_columns.could_be_marks).map(it => "“{it.name}”")
    sales
  }
}

fn Sales.new(ledger: Ledger, date_order: DateOrder?, unread: [Text]) -> Sales {
  var products = ledger.to_products()
  sums = totals.names_among(products, ledger.rows)
  products.retain(it => not sums.has(it.name))
  if products.is_empty() { fail no_products }
  Sales { products, date_order, unread: unread + sums.map(name => "“{name}”") }
}
