import ./fixtures { steady }

test "a readout owns up to a shortage, a gap and a day with no line" {
  var beans = steady("Beans", 100, days: 9)
  beans.readings[0] = :out_of_stock(12)
  beans.readings[1] = :missing
  track = Track(beans, [])
  expect [0, 1, 7].map(day => readout(track, day) + sources(track, day)) == [
    "out of stock, 12 sold · 100.0 expected from 1 ordinary Thursday",
    "no record · 100.0 expected from 1 ordinary Friday",
    "100 sold · nothing to compare with",
  ]
}
