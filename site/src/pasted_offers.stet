// Reads offer dates, with a row for each offer.
import ./cells
import ./offers { Aftermath, Offer, longest_aftermath, usual_aftermath }
import ./pasted_sales { Sales }
import ./row_layout
import ./sheets { Row }
import ./study

// `unread` names the columns that were passed over.
pub data Calendar { offers: List<Offer>, unread: List<Text> }

pub fn read(text: Str, sales: Sales) -> Calendar {
  claim if succeeds {
    every i, offer in result.offers {
      offer.id == i + 1 and study.is_stocked(offer, sales.products)
    }
  }

  if text.is_blank() { return Calendar { offers: [], unread: [] } }
  sheet = sheets.read(text)
  product = sheet.required_column(row_layout.product_headings)
  start = sheet.required_column(["start", "start date", "first day", "from"])
  end = sheet.required_column(["end", "end date", "last day", "to"])
  name = sheet.column(["offer", "offer name", "promotion", "name"])
  aftermath = sheet.column(["aftermath", "aftermath days"])
  order =
    [sheet.date_order(start), sheet.date_order(end), sales.date_order].filter_map(it => it).first()

  var found = List<Offer>()
  for row in sheet.rows {
    (first, last) = (row.day(start, order), row.day(end, order))
    if last < first { fail row.problem("the offer ends before it starts.") }
    (shelf, products) = products_in(row, product, sales)
    found.push(Offer {
      id: found.size + 1,
      name: offers.name_or_default(row.cell(name)),
      shelf,
      products,
      first,
      last,
      aftermath: aftermath_in(row, aftermath),
    })
  }

  used = [name, aftermath].filter_map(it => it) + [product, start, end]
  Calendar { offers: found, unread: sheet.unread(used) }
}

// The cell names a product, or else a shelf for all of its products. Returns the shelf and the
// products, as the sales spell them.
fn products_in(row: Row, column: Int, sales: Sales) -> (Text, List<Text>) {
  key = cells.name_key(row.cell(column))
  if sales.products.first_where(it => cells.name_key(it.name) == key) is some(product) {
    return (product.shelf, [product.name])
  }

  first = sales.products.first_where(it => cells.name_key(it.shelf) == key)
    else fail row.problem("the sales have no product called “{row.cell(column)}”.")
  (
    first.shelf,
    sales.products.filter_map(it => if it.shelf == first.shelf { some(it.name) } else { none }),
  )
}

fn aftermath_in(row: Row, column: Int?) -> Aftermath {
  text = row.cell(column)
  if text.is_empty() { return usual_aftermath }
  if text.to_int() is some(count) and Aftermath.of(count) is some(aftermath) { return aftermath }
  fail row.problem("an aftermath lasts 0 to {longest_aftermath} days, and not “{text}”.")
}
