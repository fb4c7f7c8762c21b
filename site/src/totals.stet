// Finds the totals that were pasted among the products. As a neighbor, one would count units twice.
import ./days { Day }
import ./products { Product }
import ./words

const total_words: [Str] = ["total", "totals", "subtotal", "sum", "all"]

const filler_words: [Str] = [
  "grand", "sub", "daily", "of", "units", "sales", "sold", "qty", "quantity", "products", "items",
]

// Sales with fewer different daily figures than this could add up by chance.
const fewest_figures = 10

// "Total units" is a total's name, and "Total Care" isn't.
pub fn is_named_as_one(name: Str) -> Bool {
  telling = words.with_signs(name).filter(word => not filler_words.has(word))
  not telling.is_empty() and telling.all(word => total_words.has(word))
}

// For each day, the positions of the products that have a row, in the order that they were pasted.
pub type RowOrder = Map<Day, List<Int>>

// The products' readings have to cover the same days.
pub fn names_among(products: [Product], rows: RowOrder) -> List<Text> {
  var is_total = products.map(it => is_named_as_one(it.name))

  // A grand total only adds up once the subtotals are gone, so each one starts the search over.
  while next_total(products, rows, is_total) is some(at) { is_total[at] = true }
  positions(products).filter(at => is_total[at]).map(at => products[at].name)
}

fn positions(products: [Product]) -> List<Int> { List.filled_by(products.size, at => at) }

fn next_total(products: [Product], rows: RowOrder, is_total: [Bool]) -> Int? {
  rest = positions(products).filter(at => not is_total[at])
  for at in rest {
    total = products[at]
    others = rest.filter(it => it != at)
    likely_parts = [
      others,
      others.filter(it => products[it].shelf == total.shelf),
      run_beside(at, -1, products, rows, is_total),
      run_beside(at, 1, products, rows, is_total),
    ]
    is_a_sum = likely_parts.any(parts => is_sum_of_several(total, parts, products))
      or is_total_of_one(total, others, products)
    if is_a_sum and has_enough_figures(total) { return at }
  }

  none
}

// The products whose rows make up its figure, going up from its own row or down. No one day need
// have all of them. There are none if some day's rows can't make it up.
fn run_beside(
  at: Int,
  step: Int,
  products: [Product],
  rows: RowOrder,
  is_total: [Bool],
) -> List<Int> {
  var parts = List<Int>()
  for day, listed in rows {
    var short = Int(products[at].reading(day).units())
      - parts.sum(it => Int(products[it].reading(day).units()))
    if short == 0 { continue }
    var place = listed.find(at) else return []
    known = Set.of(parts)
    while short > 0 {
      place += step
      part = listed.get(place) else return []
      if is_total[part] or known.has(part) { continue }
      parts.push(part)
      short -= products[part].reading(day).units()
    }

    if short < 0 { return [] }
  }

  parts
}

fn is_sum_of_several(total: Product, parts: [Int], products: [Product]) -> Bool {
  adds_up(total, parts, products)
    and parts.count(at => products[at].readings.any(it => it.units() > 0)) >= 2
}

// Of two that sell the same, only their names can tell which is the total.
fn is_total_of_one(total: Product, others: [Int], products: [Product]) -> Bool {
  says_total(total.name)
    and others.any(at => adds_up(total, [at], products) and not says_total(products[at].name))
}

fn says_total(name: Str) -> Bool {
  words.without_signs(name).any(word => word == "total" or word == "subtotal")
}

// Whether it's the exact sum of the products at these positions, on every day.
fn adds_up(total: Product, parts: [Int], products: [Product]) -> Bool {
  for i, reading in total.readings {
    if reading.units() != parts.sum(at => Int(products[at].readings[i].units())) { return false }
  }

  true
}

fn has_enough_figures(total: Product) -> Bool {
  Set.of(total.readings.map(it => it.units())).size >= fewest_figures
}
