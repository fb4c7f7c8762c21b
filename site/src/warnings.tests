import ./fixtures { offer_on, season, set_sales, steady }
import ./offers { Offer }
import ./test_page { one_sided_warning }

test "each doubt is enough to hold back a gain, and is the first thing that's warned of" {
  doubt = each(Doubt.all)
  var beans = steady("Beans", 100), pods = steady("Pods", 50)
  var offers: List<Offer> = [offer_on("Beans", 70, 76)]
  set_sales(edit beans, 70, 76, 160)
  match doubt {
    :short_aftermath => for day in 77..=80 { beans.readings[day] = :missing }
    :rival_offer => offers.push(offer_on("Pods", 70, 70, id: 2))
    :blind_spot => pods.readings[70] = :missing
    :one_sided_line => beans.readings.truncate(84)
  }

  shelf = Shelf("Coffee", [beans, pods], offers, none)
  bracket = shelf.bracket_of(1) else panic("it's on the shelf")
  impact = shelf.measure(bracket)
  expect impact.verdict() == :unconfirmed and impact.doubts() == [doubt]
  expect warnings_about(shelf, bracket, impact)[..1] == explain(doubt, impact)
}

test "an unconfirmed gain gives each of its reasons, and names only the neighbors at fault" {
  var products = ["Beans", "Pods", "Decaf", "Instant"].map(name => steady(name, 100, days: 80))
  set_sales(edit products[0], 70, 76, 160)
  offers = [
    offer_on("Beans", 70, 76),
    offer_on("Pods", 60, 65, id: 2),
    offer_on("Decaf", 77, 78, id: 3),
    offer_on("Instant", 75, 78, id: 4),
  ]
  shelf = Shelf("Coffee", products, offers, none)
  bracket = shelf.bracket_of(1) else panic("it's on the shelf")
  expect warnings_about(shelf, bracket, shelf.measure(bracket))
      .filter(it => it.contains("unconfirmed"))
    == [
      "The gain is unconfirmed, since Beans is counted on 3 of the 7 days of aftermath asked for.",
      "The gain is unconfirmed, since Pods had its own offer or aftermath during this offer.",
      "The gain is unconfirmed, since Instant had its own offer or aftermath during this offer.",
    ]
}

test "an unconfirmed gain says what each product lacks on the offer days, and not after them" {
  var products = ["Beans", "Pods", "Decaf"].map(name => steady(name, 100))
  set_sales(edit products[0], 70, 76, 160)
  for day in 1..140 by 7 { products[1].readings[day] = :out_of_stock(0) }
  for day in [72, 73, 77] { products[1].readings[day] = :missing }
  products[2].readings[77] = :missing
  shelf = Shelf("Coffee", products, [offer_on("Beans", 70, 76)], none)
  bracket = shelf.brackets[0]
  expect warnings_about(shelf, bracket, shelf.measure(bracket))
      .filter(it => it.contains("unconfirmed"))
    == [
      "The gain is unconfirmed, since Pods has no record on 2 of the offer days.",
      "The gain is unconfirmed, since Pods has no ordinary day to be compared with on 1 of the offer days.",
    ]
}

test "only days outside the season are warned of for a thin line" {
  // The records end on 8 January 1971, and only the weeks on each side of New Year are ordinary.
  (first, wanted) = each(
    (372, "1 day is a holiday, compared with other years."),
    (371, "In places, the expected line rests on fewer than four ordinary days."),
  )
  products = [steady("Beans", 100, days: 373)]
  shelf = Shelf("Coffee", products, [offer_on("Beans", first, first, 0)], season("01-08", "12-24"))
  bracket = shelf.brackets[0]
  expect warnings_about(shelf, bracket, shelf.measure(bracket)) == [one_sided_warning(), "{wanted}"]
}
