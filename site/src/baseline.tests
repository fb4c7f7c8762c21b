import ./fixtures { day_of, offer_on, season, set_sales, steady }
import ./swings { Swings }

test "a day is compared with the four nearest of its weekday on each side" {
  var beans = steady("Beans", 0)
  for day in 0..140 { beans.readings[day] = :sold(day * day) }
  baseline = Baseline(beans, [], none)
  expect baseline.comparable_days(70) == [42, 49, 56, 63, 77, 84, 91, 98]
  expect baseline.expected(70) == 526_750
  expect baseline.comparable_days(3) == [10, 17, 24, 31]
}

test "offer days, their aftermath, days out of stock and gaps are passed over" {
  var beans = steady("Beans", 10)
  set_sales(edit beans, 63, 77, 500)
  beans.readings[56] = :out_of_stock(2)
  beans.readings[91] = :missing
  baseline = Baseline(beans, [offer_on("Beans", 63, 70)], none)
  expect baseline.comparable_days(70) == [28, 35, 42, 49, 84, 98, 105, 112]
  expect baseline.expected(70) == 1000
  expect baseline.ordinary_sales(62) == 10 and baseline.ordinary_sales(78) == 10
}

test "there's no line where no ordinary day is within thirteen weeks" {
  baseline = Baseline(steady("Beans", 10), [offer_on("Beans", 7, 200)], none)
  expect baseline.expected(91) == 1000
  expect baseline.expected(98) is none
}

test "a slow seller is expected to sell a fraction of a unit" {
  var saffron = steady("Saffron", 0, days: 28)
  saffron.readings[7] = :sold(2)
  expect Baseline(saffron, [], none).expected(0) == 67
}

test "an offer from before the records still blanks its aftermath" {
  baseline =
    Baseline(steady("Beans", 10), [offer_on("Beans", -9, -3), offer_on("Beans", 300, 301)], none)
  expect baseline.ordinary_sales(4) is none and baseline.ordinary_sales(5) == 10
}

const christmas = season("12-22", "12-28")

fn eve(year: Int) -> Day { day_of("{year}-12-24") }

test "a holiday is compared with its date in the other years, earlier or later" {
  var beans = steady("Beans", 100, days: 1461)
  for i, units in [170, 999, 180, 191] { beans.readings[eve(1970 + i)] = :sold(units) }
  baseline = Baseline(beans, [], christmas)
  expect baseline.comparable_days(eve(1971)) == [eve(1970), eve(1972), eve(1973)]
  expect baseline.expected(eve(1971)) == 18_033 and not baseline.is_thin(eve(1971))
}

test "a year is passed over if its holiday had an offer, an aftermath, a shortage or no record" {
  var beans = steady("Beans", 100, days: 2191)
  beans.readings[eve(1972)] = :out_of_stock(3)
  beans.readings[eve(1973)] = :missing
  offers = [
    offer_on("Beans", eve(1970), eve(1970)),
    offer_on("Pods", eve(1971) - 9, eve(1971) - 7, id: 2),
  ]
  baseline = Baseline(beans, offers, christmas)
  expect baseline.comparable_days(eve(1975)) == [eve(1974)]
  expect Baseline(steady("Beans", 100, days: 730), offers, christmas).expected(eve(1971)) is none
}

test "29 February is only compared with other leap years" {
  leap_day = day_of("1972-02-29")
  (days, others) = each((1500, List<Day>()), (2300, [day_of("1976-02-29")].list()))
  baseline = Baseline(steady("Beans", 100, days), [], season("02-28", "03-01"))
  expect baseline.comparable_days(leap_day) == others.map(day => Int(day))
}

test "other days pass over the holidays, which aren't among the everyday ups and downs" {
  var beans = steady("Beans", 100, days: 500)
  set_sales(edit beans, eve(1970) - 2, eve(1970) + 4, 180)
  baseline = Baseline(beans, [], christmas)
  expect baseline.comparable_days(eve(1970) + 7).map(it => it - eve(1970))
    == [-28, -21, -14, -7, 14, 21, 28, 35]
  expect baseline.expected(eve(1970) + 7) == 10_000 and Swings.of(baseline)?.variance == 0.0
}

test "a long season doesn't stretch the thirteen weeks" {
  baseline = Baseline(steady("Beans", 100, days: 365), [], season("01-08", "12-24"))
  expect baseline.expected(3) is none
}
