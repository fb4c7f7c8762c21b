const year = Span { first: 0, last: 364 }

test "a frame keeps its size at the ends of the records" {
  expect fit(Span { first: -10, last: 39 }, year) == Span { first: 0, last: 49 }
  expect fit(Span { first: 350, last: 399 }, year) == Span { first: 315, last: 364 }
  expect fit(Span { first: -10, last: 999 }, year) == year
  expect fit(Span { first: 5, last: 5 }, year).size() == 21
}

expect [-0.5, 0.5, 1.0].map(fraction => day_at(year, fraction)) == [0, 182, 364]

test "ticks thin out as the frame grows" {
  expect ticks(Span { first: 0, last: 20 }, 6).map(it => it.label) == ["5 Jan", "12 Jan", "19 Jan"]
  expect ticks(year, 6).map(it => it.label) == ["1970", "Apr", "Jul", "Oct"]
}
