// Reads sales that have a row for each day, and a column for each product.
import ./cells { DateOrder }
import ./ledger { Ledger }
import ./sheets { Sheet }
import ./stock_columns { in_stock_headings, out_of_stock_headings }
import ./stock_marks
import ./totals
import ./words

const calendar_headings: [Str] = [
  "day", "weekday", "day of week", "week", "week no", "week number", "month", "quarter", "year",
]

const money_words: [Str] = ["price", "cost", "revenue", "margin"]

// Returns the sales, and the columns that were read.
pub fn read(sheet: Sheet, date: Int, order: DateOrder?) -> (Ledger, List<Int>) {
  refuse_any_stock(sheet)
  columns = product_columns(sheet, date)
  var ledger = Ledger()
  for row in sheet.rows {
    day = row.day(date, order)
    for column in columns {
      ledger.add(row, sheet.headings[column], "", day, stock_marks.reading_in(row, column))
    }
  }

  (ledger, columns + [date])
}

// In this layout, there's no sure way to tell which product a stock column is about.
fn refuse_any_stock(sheet: Sheet) {
  advice = "Write OOS in the product's own column, or rename it if it's a product."
  stock = sheet.columns(in_stock_headings) + sheet.columns(out_of_stock_headings)
  for column, heading in sheet.headings {
    if stock.has(column) or stock_columns.is_one_among_products(sheet, column) {
      fail stock_columns.refusal(heading, advice)
    }
  }
}

// A column is a product unless its heading is about the calendar, a total or money.
fn product_columns(sheet: Sheet, date: Int) -> List<Int> {
  calendar = sheet.columns(calendar_headings) + [date]
  List.filled_by(sheet.headings.size, it => it).filter(column => {
    heading = sheet.headings[column]
    not (calendar.has(column) or totals.is_named_as_one(heading) or is_about_money(heading))
  })
}

// It goes by the last word, so "Unit price (£)" is and "Low price pods" isn't.
fn is_about_money(heading: Str) -> Bool {
  words.without_currency(heading).last() is some(last) and money_words.has(last)
}
