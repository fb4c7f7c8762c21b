import ./fixtures { steady }

// It sells `step` more each day.
fn rising(name: Str, step: Int, shelf: Str = "All") -> Product {
  Product { name, shelf, first: 0, readings: List.filled_by(20, day => :sold(day * step)) }
}

// Each day lists them all, in this order.
fn found_in(products: [Product]) -> List<Text> {
  var rows = RowOrder()
  for day in 0..products[0].readings.size { rows[day] = positions(products) }
  names_among(products, rows)
}

test "a grand total is found along with its subtotals" {
  columns = [("Shop", 115), ("Tea", 15), ("A", 4), ("B", 11), ("Soap", 100), ("C", 30), ("D", 70)]
  expect found_in(columns.map(it => rising(it.0, it.1))) == ["Shop", "Tea", "Soap"]
}

test "a shelf's total is found among other shelves' products" {
  products = [
    rising("A", 4, "Tea"), rising("B", 50), rising("Teas", 15, "Tea"), rising("Z", 11, "Tea"),
  ]
  expect found_in(products) == ["Teas"]
}

test "steady sales that happen to add up aren't a total, and nor is a twin or a near miss" {
  expect found_in([steady("A", 1), steady("B", 2), steady("C", 3)]).is_empty()
  expect found_in([rising("A", 0), rising("B", 2), rising("C", 2)]).is_empty()
  var near = rising("C", 3)
  near.readings[19] = :sold(58)
  expect found_in([rising("A", 1), rising("B", 2), near]).is_empty()
}

test "of two that sell the same, one is a total if it alone has the word" {
  (name, is_total) = each(
    ("Tea total", true),
    ("SUBTOTAL: tea", true),
    ("Sub-total [tea]", true),
    ("tea_total", true),
    ("Totally Tea", false),
    ("Tea sum", false),
  )
  (assam, twin, soap) = (rising("Assam", 3), rising(name, 3), rising("Soap", 7))
  products = each([assam, twin, soap], [twin, assam, soap], [assam, soap, twin])
  expect found_in(products) == if is_total { [name] } else { [] }
}

test "neither is a total if both have the word, or they have fewer than ten different figures" {
  expect found_in([rising("Total Care", 3), rising("Care total", 3)]).is_empty()
  var twins = [rising("Assam", 3), rising("Tea total", 3)]
  figures = each(9, 10)
  for edit it in twins { it.readings.truncate(figures) }
  expect found_in(twins).size == figures - 9
}
