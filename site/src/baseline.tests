import ./fixtures { offer_on, set_sales, steady }

test "a day is compared with the four nearest of its weekday on each side" {
  var beans = steady("Beans", 0)
  for day in 0..140 { beans.readings[day] = :sold(day * day) }
  baseline = Baseline(beans, [])
  expect baseline.comparable_days(70) == [42, 49, 56, 63, 77, 84, 91, 98]
  expect baseline.expected(70) == 526_750
  expect baseline.comparable_days(3) == [10, 17, 24, 31]
}

test "offer days, their aftermath, days out of stock and gaps are passed over" {
  var beans = steady("Beans", 10)
  set_sales(edit beans, 63, 77, 500)
  beans.readings[56] = :out_of_stock(2)
  beans.readings[91] = :missing
  baseline = Baseline(beans, [offer_on("Beans", 63, 70)])
  expect baseline.comparable_days(70) == [28, 35, 42, 49, 84, 98, 105, 112]
  expect baseline.expected(70) == 1000
  expect baseline.ordinary_sales(62) == 10 and baseline.ordinary_sales(78) == 10
}

test "there's no line where no ordinary day is within thirteen weeks" {
  baseline = Baseline(steady("Beans", 10), [offer_on("Beans", 7, 200)])
  expect baseline.expected(91) == 1000
  expect baseline.expected(98) is none
}

test "a slow seller is expected to sell a fraction of a unit" {
  var saffron = steady("Saffron", 0, days: 28)
  saffron.readings[7] = :sold(2)
  expect Baseline(saffron, []).expected(0) == 67
}

test "an offer from before the records still blanks its aftermath" {
  baseline = Baseline(steady("Beans", 10), [offer_on("Beans", -9, -3), offer_on("Beans", 300, 301)])
  expect baseline.ordinary_sales(4) is none and baseline.ordinary_sales(5) == 10
}
