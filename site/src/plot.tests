import ./fixtures { offer_on, set_sales, steady }

test "each day is drawn in its own layer, and shaded from the line to its sales" {
  var beans = steady("Beans", 100)
  set_sales(edit beans, 70, 70, 163)
  set_sales(edit beans, 71, 71, 80)
  set_sales(edit beans, 72, 72, 104)
  beans.readings[73] = :out_of_stock(9)
  shelf = Shelf("Coffee", [beans], [offer_on("Beans", 70, 70, 3)], none)
  plot = Plot(shelf, shelf.tracks[0], Span { first: 69, last: 74 }, shelf.brackets[0])
  expect plot.top == 170
  expect plot.path(:ordinary) == "M0.5 0V100M5.5 0V100"
  expect plot.path(:set_aside) == "M1.5 0V163M2.5 0V80M3.5 0V104M4.5 0V9"
  expect plot.path(:bump) == "M1.5 100V163" and plot.path(:dip) == "M2.5 100V80"
  expect plot.path(:offset) == "M3.5 100V104" and plot.path(:loss) == ""
  expect plot.path(:out_of_stock) == "M4.5 0V170"
}

test "an offer outside the bracket is shaded faintly" {
  var beans = steady("Beans", 100)
  set_sales(edit beans, 70, 70, 160)
  set_sales(edit beans, 71, 72, 80)
  shelf = Shelf("Coffee", [beans], [offer_on("Beans", 70, 70, 1)], none)
  plot = Plot(shelf, shelf.tracks[0], Span { first: 70, last: 74 }, none)
  expect plot.path(:other_bump) == "M0.5 100V160" and plot.path(:other_dip) == "M1.5 100V80"
  expect plot.path(:bump) == ""
}

test "the line breaks on a day that has nothing to be compared with" {
  shelf = Shelf("Coffee", [steady("Beans", 5, days: 9)], [], none)
  plot = Plot(shelf, shelf.tracks[0], Span { first: 0, last: 8 }, none)
  expect plot.path(:expected) == "M0 5h1V5h1M7 5h1V5h1"
}

test "a neighbor's day that isn't counted isn't shaded" {
  var beans = steady("Beans", 100), pods = steady("Pods", 50)
  set_sales(edit pods, 70, 74, 40)
  beans.readings[74] = :out_of_stock(0)
  pods.readings[71] = :out_of_stock(3)
  offers = [offer_on("Beans", 70, 74, 0), offer_on("Pods", 72, 72, 1, id: 2)]
  shelf = Shelf("Coffee", [beans, pods], offers, none)
  plot = Plot(shelf, shelf.tracks[1], Span { first: 70, last: 74 }, shelf.brackets[0])
  expect plot.path(:loss) == "M0.5 50V40" and plot.path(:offset) == ""
}
