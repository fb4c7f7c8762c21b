// Finds the totals that were pasted among the products. As a neighbor, one would count units twice.
import unicode
import ./days { Day }
import ./products { Product }
import ./sheets

const total_words: [Str] = ["total", "totals", "subtotal", "sum", "all"]

const filler_words: [Str] = [
  "grand", "sub", "daily", "of", "units", "sales", "sold", "qty", "quantity", "products", "items",
]

// Sales that take fewer different values than this could add up by chance.
const fewest_values = 10

// "Total units" is a total's name, and "Total Care" isn't.
pub fn is_named_as_one(name: Str) -> Bool {
  words = sheets.words_of(name).filter(word => not filler_words.has(word))
  not words.is_empty() and words.all(word => total_words.has(word))
}

// For each day, the positions of the products that have a row, in the order that they were pasted.
pub type RowOrder = Map<Day, List<Int>>

// The products' readings have to cover the same days.
pub fn names_among(products: [Product], rows: RowOrder) -> List<Text> {
  var is_total = products.map(it => is_named_as_one(it.name))

  // A grand total only adds up once the subtotals are gone, so each one starts the search over.
  while next_total(products, rows, is_total) is some(at) { is_total[at] = true }
  positions(products).filter(at => is_total[at]).map(at => products[at].name)
}

fn positions(products: [Product]) -> List<Int> { List.filled_by(products.size, at => at) }

fn next_total(products: [Product], rows: RowOrder, is_total: [Bool]) -> Int? {
  rest = positions(products).filter(at => not is_total[at])
  for at in rest {
    total = products[at]
    others = rest.filter(it => it != at)
    likely_parts = [
      others,
      others.filter(it => products[it].shelf == total.shelf),
      run_beside(at, -1, products, rows, is_total),
      run_beside(at, 1, products, rows, is_total),
    ]
    if likely_parts.any(parts => is_sum_of_several(total, parts, products)) { return at }

    // Of two that sell the same, only their names can tell which is the total.
    if says_total(total.name)
        and others.any(it => adds_up(total, [it], products) and not says_total(products[it].name)) {
      return at
    }
  }

  none
}

fn says_total(name: Str) -> Bool {
  unicode
    .split_where(name.lower_ascii(), it => not unicode.is_word_char(it))
    .any(word => word == "total" or word == "subtotal")
}

// The products whose rows make up its figure, going up from its own row or down. No one day need
// have all of them. There are none if some day's rows can't make it up.
fn run_beside(
  at: Int,
  step: Int,
  products: [Product],
  rows: RowOrder,
  is_total: [Bool],
) -> List<Int> {
  var parts = List<Int>()
  for day, listed in rows {
    var short = Int(products[at].reading(day).units())
      - parts.sum(it => Int(products[it].reading(day).units()))
    if short == 0 { continue }
    var place = listed.find(at) else return []
    known = Set.of(parts)
    while short > 0 {
      place += step
      part = listed.get(place) else return []
      if is_total[part] or known.has(part) { continue }
      parts.push(part)
      short -= products[part].reading(day).units()
    }

    if short < 0 { return [] }
  }

  parts
}

fn is_sum_of_several(total: Product, parts: [Int], products: [Product]) -> Bool {
  adds_up(total, parts, products)
    and parts.count(at => products[at].readings.any(it => it.units() > 0)) >= 2
}

fn adds_up(total: Product, parts: [Int], products: [Product]) -> Bool {
  for day, reading in total.readings {
    if reading.units() != parts.sum(at => Int(products[at].readings[day].units())) { return false }
  }

  Set.of(total.readings.map(it => it.units())).size >= fewest_values
}
