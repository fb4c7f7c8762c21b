// Reads sales that have a row for each product and day.
import ./cells { DateOrder }
import ./ledger { Ledger }
import ./sheets { Sheet }
import ./stock_columns { in_stock_headings, out_of_stock_headings }
import ./stock_marks

pub const product_headings: [Str] = ["product", "product name", "item", "sku"]
const units_headings: [Str] = ["units", "units sold", "quantity", "qty", "sold", "sales"]
const shelf_headings: [Str] = ["shelf", "category", "group"]

// Either heading is enough, so that a paste that lacks the other is told so.
pub fn fits(sheet: Sheet) -> Bool {
  sheet.column(product_headings) is not none or sheet.column(units_headings) is not none
}

// Returns the sales, and the columns that were read.
pub fn read(sheet: Sheet, date: Int, order: DateOrder?) -> (Ledger, List<Int>) {
  product = sheet.required_column(product_headings)
  units = sheet.required_column(units_headings)
  shelf = sheet.column(shelf_headings)
  in_stock = sheet.columns(in_stock_headings)
  out_of_stock = sheet.columns(out_of_stock_headings)
  var used = in_stock + out_of_stock + [date, product, units]
  if shelf is some(column) { used.push(column) }
  refuse_unread_stock(sheet, used)

  var ledger = Ledger()
  for row in sheet.rows {
    var reading = stock_marks.reading_in(row, units)
    if stock_marks.has_run_out(row, in_stock, out_of_stock) {
      reading = :out_of_stock(reading.units())
    }

    ledger.add(row, row.cell(product), row.cell(shelf), row.day(date, order), reading)
  }

  (ledger, used)
}

fn refuse_unread_stock(sheet: Sheet, used: [Int]) {
  advice = "Head it “in stock” or “out of stock”, or leave it out."
  for column, heading in sheet.headings {
    if not used.has(column) and stock_columns.is_one_among_fields(sheet, column) {
      fail stock_columns.refusal(heading, advice)
    }
  }
}
