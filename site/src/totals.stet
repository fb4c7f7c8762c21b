// Finds the totals that were pasted among the products. As a neighbor, one would count units twice.
import ./products { Product }
import ./sheets

const total_words: [Str] = ["total", "totals", "subtotal", "sum", "all"]

const filler_words: [Str] = [
  "grand", "sub", "daily", "of", "units", "sales", "sold", "qty", "quantity", "products", "items",
]

// Sales that take fewer different values than this could add up by chance.
const fewest_values = 10

// "Total units" is a total's name, and "Total Care" isn't.
pub fn is_named_as_one(name: Str) -> Bool {
  words = sheets.words_of(name).filter(word => not filler_words.has(word))
  not words.is_empty() and words.all(word => total_words.has(word))
}

// The products' readings have to cover the same days.
pub fn names_among(products: [Product]) -> List<Text> {
  var rest = products.filter(it => not is_named_as_one(it.name))

  // A grand total only adds up once the subtotals are gone, so each removal starts the search over.
  while first_sum(rest) is some(at) { _ = rest.remove(at) }
  products.map(it => it.name).filter(name => not rest.any(it => it.name == name))
}

fn first_sum(products: [Product]) -> Int? {
  for at, total in products {
    for parts in likely_parts(products, at) {
      if adds_up(total, parts, products) { return at }
    }
  }

  none
}

// The positions of all the other products, those on its shelf, and a run on each side of it.
fn likely_parts(products: [Product], at: Int) -> List<List<Int>> {
  before = List.filled_by(at, i => at - 1 - i)
  after = List.filled_by(products.size - at - 1, i => at + 1 + i)
  others = before + after
  on_shelf = others.filter(i => products[i].shelf == products[at].shelf)
  limit = units_sold(products[at])
  [others, on_shelf, run_within(limit, before, products), run_within(limit, after, products)]
}

// As many of these in a row as sold no more than `limit` between them.
fn run_within(limit: Int, positions: [Int], products: [Product]) -> List<Int> {
  var sold = 0
  for count, at in positions {
    sold += units_sold(products[at])
    if sold > limit { return positions[..count] }
  }

  positions
}

fn units_sold(product: Product) -> Int { product.readings.sum(it => Int(it.units())) }

fn adds_up(total: Product, parts: [Int], products: [Product]) -> Bool {
  for day, reading in total.readings {
    if reading.units() != parts.sum(at => Int(products[at].readings[day].units())) { return false }
  }

  parts.count(at => units_sold(products[at]) > 0) >= 2
    and Set.of(total.readings.map(it => it.units())).size >= fewest_values
}
