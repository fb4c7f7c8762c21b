// Reads the cells that can say that a product was out of stock.
import ./cells
import ./products { Reading }
import ./sheets { Row }

// These may stand in place of the units, or in an "in stock" column.
fn says_out_of_stock(cell: Str) -> Bool { cell.lower_ascii() is "oos" | "out" | "out of stock" }

// A cell of units has a figure, a mark or nothing.
pub fn reading_in(row: Row, column: Int) -> Reading {
  text = row.cell(column)
  if cells.read_units(text) is some(units) { return :sold(units) }
  if text.is_empty() { return :missing }
  if says_out_of_stock(text) { return :out_of_stock(0) }
  fail row.problem("“{text}” isn't a whole number of units, from 0 to a billion.")
}

// Whether any of a row's "in stock" or "out of stock" columns says that it ran out.
pub fn has_run_out(row: Row, in_stock: [Int], out_of_stock: [Int]) -> Bool {
  in_stock.any(it => has_no_stock(row, it)) or out_of_stock.any(it => answer_in(row, it) == true)
}

// An "in stock" column may have a count of what's left, or a word.
fn has_no_stock(row: Row, column: Int) -> Bool {
  text = row.cell(column)
  if cells.read_units(text) is some(left) { return left == 0 }
  if text.lower_ascii() is "in" | "in stock" { return false }
  says_out_of_stock(text) or answer_in(row, column) == false
}

fn answer_in(row: Row, column: Int) -> Bool? {
  match row.cell(column).lower_ascii() {
    "" => none
    "yes" | "y" | "true" | "1" => true
    "no" | "n" | "false" | "0" => false
    else => fail row.problem("“{row.cell(column)}” should be yes or no.")
  }
}
