// A slow, plain model of the README's rules, which goes a day at a time. It takes only types from
// the page's code. If it called any of that code, a slip there would be in both.
import ./offers { Offer }
import ./products { Product, Reading }
import ./tracks { Omission, Tally }

pub data Shop { products: List<Product>, offers: List<Offer> }

// All that's reported about one promotion.
pub data Report {
  product: Text,
  offer_ids: List<Int>,
  first: Int,
  last: Int,
  aftermath: Int,
  room: Int,
  during: Tally,
  after: Tally,
  neighbors: List<(Text, Tally)>,
  bump: Int,
  dip: Int,
  neighbor_loss: Int,
  net: Int,
  displaced: Int,
  wanted_aftermath: Int,
  rivals: List<Text>,
}

fn reading_on(product: Product, day: Int) -> Reading {
  at = day - product.first
  if 0 <= at < product.readings.size { product.readings[at] } else { :missing }
}

fn reaches(offer: Offer, day: Int) -> Bool { offer.first <= day <= offer.last + offer.aftermath }

fn Shop.is_disturbed(self, product: Product, day: Int) -> Bool {
  @offers.any(offer => reaches(offer, day) and offer.products.has(product.name))
}

// In hundredths of a unit.
pub fn Shop.expected(self, product: Product, day: Int) -> Int? {
  var before = List<Int>(), after = List<Int>()
  for other in day - 91..=day + 91 by 7 {
    :sold(units) = reading_on(product, other) else continue
    if @products.any(it => it.shelf == product.shelf and @is_disturbed(it, other)) { continue }
    if other < day { before.insert(0, units) }
    if other > day { after.push(units) }
  }

  used = before[..min(4, before.size)] + after[..min(4, after.size)]
  if used.is_empty() { return none }
  (F64(used.sum()) * 100.0 / F64(used.size)).round().to_int()
}

fn Shop.counts(self, promoted: Product, day: Int) -> Bool {
  reading_on(promoted, day) is :sold(_) and @expected(promoted, day) is not none
}

fn Shop.tally(self, product: Product, first: Int, last: Int, promoted: Product) -> Tally {
  is_neighbor = product.name != promoted.name
  var counted = List<(Int, Int)>(), omissions = List<Omission>()
  for day in first..=last {
    match reading_on(product, day) {
      :missing => omissions.push(:missing)
      :out_of_stock(_) => omissions.push(:out_of_stock)
      :sold(_) if is_neighbor and @is_disturbed(product, day) => omissions.push(:own_offer)
      :sold(units) => match @expected(product, day) {
        some(_) if not @counts(promoted, day) => omissions.push(:promoted_left_out)
        some(line) => counted.push((units, line))
        none => omissions.push(:no_line)
      }
    }
  }

  expected = (F64(counted.sum(it => it.1)) / 100.0).round().to_int() else panic("it's finite")
  Tally { days: counted.size, sold: counted.sum(it => it.0), expected, omissions }
}

fn Shop.displaced(self, promoted: Product, first: Int, last: Int) -> Int {
  var hundredths = 0
  for day in first..=last {
    for other in @products {
      if other.shelf == promoted.shelf
          and reading_on(other, day) is :out_of_stock(units)
          and @counts(promoted, day)
          and @expected(other, day) is some(line)
          and line > units * 100 {
        hundredths += line - units * 100
      }
    }
  }

  (hundredths + 99) / 100
}

fn are_linked(a: Offer, b: Offer) -> Bool {
  share_a_day = a.first <= b.last and b.first <= a.last
  a.products == b.products and (share_a_day or a.first == b.last + 1 or b.first == a.last + 1)
}

// An offer, those that overlap or touch it, those that overlap or touch them, and so on.
fn Shop.tangled_with(self, offer: Offer) -> List<Offer> {
  var found: List<Offer> = [offer]
  loop {
    wider = @offers.filter(other => found.any(it => are_linked(it, other)))
    if wider.size == found.size { return found }
    found = wider
  }
}

// How many days in a row, from `start` on, pass the test.
fn run_length(start: Int, passes: fn(Int) -> Bool) -> Int {
  var length = 0
  while passes(start + length) { length += 1 }
  length
}

fn Shop.report(self, product: Product, together: [Offer]) -> Report {
  first = together.map(it => it.first).sorted()[0]
  last = together.map(it => it.last).sorted().reversed()[0]
  room = run_length(last + 1, day => {
    day < product.first + product.readings.size
      and not @offers.any(it => it.products.has(product.name) and it.first <= day <= it.last)
  })

  wanted_aftermath = run_length(last + 1, day => together.any(it => reaches(it, day)))
  aftermath = min(wanted_aftermath, room)

  during = @tally(product, first, last, product)
  after = @tally(product, last + 1, last + aftermath, product)
  others = @products.filter(it => it.shelf == product.shelf and it.name != product.name)
  neighbors: List<(Text, Tally)> =
    others.map(it => (it.name, @tally(it, first, last + aftermath, product)))
  offer_days = List.filled_by(last - first + 1, i => first + i)
  rivals = others.filter(it => offer_days.any(day => @is_disturbed(it, day)))

  Report {
    product: product.name,
    offer_ids: together.map(it => it.id).sorted(),
    first,
    last,
    aftermath,
    room,
    during,
    after,
    neighbors,
    bump: during.sold - during.expected,
    dip: after.expected - after.sold,
    neighbor_loss: neighbors.sum(it => it.1.expected - it.1.sold),
    net: (neighbors.map(it => it.1) + [during, after]).sum(it => it.sold - it.expected),
    displaced: @displaced(product, first, last + aftermath),
    wanted_aftermath,
    rivals: rivals.map(it => it.name),
  }
}

// Every promotion, in order of product and then of date.
pub fn Shop.reports(self) -> List<Report> {
  var reports = List<Report>()
  for product in @products {
    for offer in @offers {
      if offer.products.has(product.name) and not reports.any(it => it.offer_ids.has(offer.id)) {
        reports.push(@report(product, @tangled_with(offer)))
      }
    }
  }

  reports.sorted_by(it => (it.product[..], it.first))
}
