import ./fixtures { steady }

// It sells `step` more each day.
fn rising(name: Str, step: Int, shelf: Str = "All") -> Product {
  Product { name, shelf, first: 0, readings: List.filled_by(20, day => :sold(day * step)) }
}

test "a grand total is found along with its subtotals" {
  columns = [("Shop", 115), ("Tea", 15), ("A", 4), ("B", 11), ("Soap", 100), ("C", 30), ("D", 70)]
  expect names_among(columns.map(it => rising(it.0, it.1))) == ["Shop", "Tea", "Soap"]
}

test "a shelf's total is found among other shelves' products" {
  products = [
    rising("A", 4, "Tea"), rising("B", 50), rising("Teas", 15, "Tea"), rising("Z", 11, "Tea"),
  ]
  expect names_among(products) == ["Teas"]
}

test "steady sales that happen to add up aren't a total, and nor is a twin or a near miss" {
  expect names_among([steady("A", 1), steady("B", 2), steady("C", 3)]).is_empty()
  expect names_among([rising("A", 0), rising("B", 2), rising("C", 2)]).is_empty()
  var near = rising("C", 3)
  near.readings[19] = :sold(58)
  expect names_among([rising("A", 1), rising("B", 2), near]).is_empty()
}
