fn beans() -> Sales { pasted_sales.read("date,Beans\n13/1/1970,5") }

test "an offer takes the sales' spelling and order of dates, and two weeks' aftermath" {
  expect read("Product,From,To\nBEANS,1/2/1970,3/2/1970", beans()).offers == [
    Offer {
      id: 1,
      name: "Offer",
      shelf: "All products",
      products: ["Beans"],
      first: 31,
      last: 33,
      aftermath: 14,
    },
  ]
  expect read("\n", beans()).offers.is_empty()
}

test "an aftermath is read, however its heading is spaced or punctuated" {
  heading = each("AftermathDays", "Aftermath (days)")
  expect read("ProductName,StartDate,EndDate,{heading}\nBeans,1/2/1970,3/2/1970,28", beans()).offers
    == [
      Offer {
        id: 1,
        name: "Offer",
        shelf: "All products",
        products: ["Beans"],
        first: 31,
        last: 33,
        aftermath: 28,
      },
    ]
}

test "an offer that makes no sense is refused" {
  (row, fault) = each(
    ("Tea,2026-01-01,2026-01-02", "the sales have no product called “Tea”."),
    ("Beans,2026-01-02,2026-01-01", "the offer ends before it starts."),
    ("Beans,2026-01-01,2026-01-01,85", "an aftermath lasts 0 to 84 days, and not “85”."),
  )
  var message = ""
  _ = read("product,start,end,aftermath\n{row}", beans()) catch problem {
    message = problem.message
  }

  expect message == "Line 2: {fault}"
}

test "a shelf's name stands for all of its products, unless a product has that name" {
  rows = ["Beans,Hot drinks", "Assam,Tea", "Tea,Hot drinks"].map(it => "2026-01-01,5,{it}")
  sales = pasted_sales.read("date,units,product,shelf\n{rows.join("\n")}")
  (typed, meant) = each(("hot  DRINKS", "Beans, Tea"), ("tea", "Tea"))
  [offer] =
    read("product,start,end\n{typed},2026-01-01,2026-01-02", sales).offers else panic("one row")
  expect offer.shelf == "Hot drinks" and offer.products.join(", ") == meant
}
