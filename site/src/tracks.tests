import ./fixtures { offer_on, set_sales, steady }

test "a tally adds up the days that count, and says why each other day doesn't" {
  var pods = steady("Pods", 50, days: 12)
  set_sales(edit pods, 0, 1, 40)
  pods.readings[2] = :out_of_stock(7)
  pods.readings[3] = :missing
  track = Track(pods, [offer_on("Beans", 0, 1, 0), offer_on("Pods", 4, 4, 0)], none)
  six_days = Span { first: 0, last: 5 }.days()
  expect track.tally(six_days, :neighbor, six_days) == Tally {
    days: 2,
    sold: 80,
    expected: 100,
    hundredths: 10_000,
    omissions: [:out_of_stock, :missing, :own_offer, :no_line],
  }

  expect track.tally(six_days, :bump, []) == Tally {
    days: 3,
    sold: 130,
    expected: 150,
    hundredths: 15_000,
    omissions: [:out_of_stock, :missing, :no_line],
  }
}

test "a slow seller's fractions add up before they're rounded" {
  var saffron = steady("Saffron", 0, days: 35)
  set_sales(edit saffron, 7, 13, 1)
  track = Track(saffron, [], none)

  // A quarter of a unit is expected on each day of the first week.
  expect track.tally(Span { first: 0, last: 4 }.days(), :bump, []).expected == 1
  expect track.tally(Span { first: 0, last: 5 }.days(), :bump, []).expected == 2
}
