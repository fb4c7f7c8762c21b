fn three_ways(name: Str) -> List<Text> {
  [with_signs(name), without_signs(name), without_currency(name)].map(it => it.join(" ")).list()
}

test three_ways {
  "In_Stock?"   => ["in stock", "in stock", "in stock"]
  "Sales %"     => ["sales %", "sales", "sales"]
  "Tea [total]" => ["tea [total]", "tea total", "tea total"]
  "Price (US$)" => ["price us$", "price us", "price"]
  "Unit cost$"  => ["unit cost$", "unit cost", "unit cost"]
}
