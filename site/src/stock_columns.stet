// Spots the columns that may be about stock. Missing one would let days out of stock feed the line.
import ./products { Product }
import ./sheets { Problem, Sheet }
import ./words

// A column with one of these headings can be read, if there's a row for each product and day.
pub const in_stock_headings: [Str] = ["in stock", "stock", "on hand", "available"]
pub const out_of_stock_headings: [Str] = ["out of stock", "oos", "stockout"]

// These give a heading away wherever they are in it.
const phrases: [Str] = [
  "in stock", "on hand", "out of stock", "oos", "stockout", "sold out", "stock status",
  "stock level", "availability",
]

// These depend on what's beside them.
const stock_words: [Str] = ["stock", "inventory", "soh", "available"]
const labels: [Str] = ["code", "id", "number", "stock no", "name", "description"]

const measures: [Str] = [
  "closing", "opening", "qty", "quantity", "units", "count", "left", "level", "status", "flag",
  "no",
]

// With a row for each product and day, any mention counts, unless it's a label like "Stock code".
pub fn is_one_among_fields(sheet: Sheet, column: Int) -> Bool {
  sheet.mentions(column, phrases)
    or (not sheet.mentions(column, labels)
      and (sheet.mentions(column, stock_words) or is_one_among_products(sheet, column)))
}

// "Chicken stock" is a product, so here a word has to be alone, or with a measure or another
// heading.
pub fn is_one_among_products(sheet: Sheet, column: Int) -> Bool {
  heading = words.with_signs(sheet.headings[column]).join("")
  for word in stock_words {
    rest = heading.strip_prefix(word) else heading.strip_suffix(word) else continue
    if rest.is_empty() or stock_words.has(rest) or measures.has(rest) { return true }
    if sheet.column([rest]) is not none { return true }
  }

  sheet.mentions(column, phrases)
}

// Marks of stock under a heading that isn't known can't be told from a slow seller's sales.
pub fn could_be_marks(product: Product) -> Bool {
  product.readings.has(:sold(0))
    and product.readings.has(:sold(1))
    and product.readings.all(it => it.units() <= 1)
}

pub fn refusal(heading: Str, advice: Str) -> Problem {
  Problem { message: "“{heading}” seems to be about stock, and can't be read as it is. {advice}" }
}
