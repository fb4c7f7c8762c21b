expect format(-25_567) == "1 Jan 1900" and format(84_005) == "31 Dec 2199"

test "a span's label says each month and year once" {
  expect Span { first: 0, last: 0 }.label() == "1 Jan 1970"
  expect Span { first: 0, last: 6 }.label() == "1 – 7 Jan 1970"
  expect Span { first: 0, last: 31 }.label() == "1 Jan – 1 Feb 1970"
  expect Span { first: 0, last: 365 }.label() == "1 Jan 1970 – 1 Jan 1971"
}

test "spans overlap only if they share a day" {
  week = Span { first: 0, last: 6 }
  expect week.overlaps(Span { first: 6, last: 9 })
  expect not week.overlaps(Span { first: 7, last: 9 })
  expect not week.overlaps(Span { first: 3, last: 2 })
}
