test "a product is a neighbor until its first offer day, and dips on its other days after that" {
  schedule = Schedule { spans: [Span { first: 6, last: 6 }, Span { first: 2, last: 3 }] }
  span = Span { first: 0, last: 7 }
  expect schedule.days_as(:neighbor, span) == [0, 1]
  expect schedule.days_as(:bump, span) == [2, 3, 6]
  expect schedule.days_as(:dip, span) == [4, 5, 7]
  expect schedule.runs_as(:dip, span).map(it => (it.first, it.last)) == [(4, 5), (7, 7)]
  expect Schedule { spans: [] }.days_as(:neighbor, span) == span.days()
}
