// A slow, plain model of the README's rules, which goes a day at a time. It takes only types from
// the page's code. If it called any of that code, a slip there would be in both.
import time
import ./offers { Offer }
import ./products { Product, Reading }
import ./seasons { Season }
import ./tracks { Omission, Tally }

pub data Shop { products: List<Product>, offers: List<Offer>, season: Season? = none }

// One product's part in a report.
pub data Part {
  name: Text,
  during: Tally,
  after: Tally,
  beside: Tally,
  aftermath_days: Int,
  one_sided_days: Int,
  is_rival: Bool,
  blind_spots: List<Omission>,
}

// All that's reported about one promotion.
pub data Report {
  products: List<Text>,
  offer_ids: List<Int>,
  first: Int,
  last: Int,
  aftermath: Int,
  room: Int,
  parts: List<Part>,
  bump: Int,
  dip: Int,
  neighbor_loss: Int,
  net: Int,
  displaced: Int,
  wanted_aftermath: Int,
}

fn reading_on(product: Product, day: Int) -> Reading {
  at = day - product.first
  if 0 <= at < product.readings.size { product.readings[at] } else { :missing }
}

fn reaches(offer: Offer, day: Int) -> Bool { offer.first <= day <= offer.last + offer.aftermath }

fn Shop.is_disturbed(self, product: Product, day: Int) -> Bool {
  @offers.any(offer => reaches(offer, day) and offer.products.has(product.name))
}

// Whether the season that started this year or last year is still running.
pub fn Shop.is_holiday(self, day: Int) -> Bool {
  season = @season else return false
  date = time.Date.from_day_number(day)
  first = (season.first.month, season.first.day)
  last = (season.last.month, season.last.day)
  [date.year - 1, date.year].any(year => {
    end_year = if last < first { year + 1 } else { year }
    today = (date.year, (date.month, date.day))
    (year, first) <= today and today <= (end_year, last)
  })
}

fn Shop.undisturbed_sales(self, product: Product, day: Int) -> Int? {
  :sold(units) = reading_on(product, day) else return none
  if @products.any(it => it.shelf == product.shelf and @is_disturbed(it, day)) { return none }
  units
}

fn Shop.days_in_other_years(self, product: Product, day: Int) -> List<Int> {
  date = time.Date.from_day_number(day)
  var found = List<Int>()
  for other in product.first..product.first + product.readings.size {
    then = time.Date.from_day_number(other)
    if other == day or (then.month, then.day) != (date.month, date.day) { continue }
    if @undisturbed_sales(product, other) is not none { found.push(other) }
  }

  found
}

fn Shop.days_in_nearby_weeks(self, product: Product, day: Int) -> List<Int> {
  var before = List<Int>(), after = List<Int>()
  for other in day - 91..=day + 91 by 7 {
    if @undisturbed_sales(product, other) is none or @is_holiday(other) { continue }
    if other < day { before.insert(0, other) }
    if other > day { after.push(other) }
  }

  before[..min(4, before.size)] + after[..min(4, after.size)]
}

fn Shop.feeding_days(self, product: Product, day: Int) -> List<Int> {
  if @is_holiday(day) {
    @days_in_other_years(product, day)
  } else {
    @days_in_nearby_weeks(product, day)
  }
}

// In hundredths of a unit.
pub fn Shop.expected(self, product: Product, day: Int) -> Int? {
  used = @feeding_days(product, day).filter_map(other => @undisturbed_sales(product, other))
  if used.is_empty() { return none }
  (F64(used.sum()) * 100.0 / F64(used.size)).round().to_int()
}

fn Shop.is_one_sided(self, product: Product, day: Int) -> Bool {
  feeding = @feeding_days(product, day)
  feeding.all(other => other < day) or feeding.all(other => other > day)
}

// Whether one of these offers has started on the product by this day.
fn has_started(together: [Offer], product: Product, day: Int) -> Bool {
  together.any(it => it.products.has(product.name) and it.first <= day)
}

fn Shop.counts(self, together: [Offer], day: Int) -> Bool {
  @products.any(it => {
    has_started(together, it, day)
      and reading_on(it, day) is :sold(_)
      and @expected(it, day) is not none
  })
}

fn Shop.tally(self, product: Product, days: [Int], together: [Offer]) -> Tally {
  var counted = List<(Int, Int)>(), omissions = List<Omission>()
  for day in days {
    is_neighbor = not has_started(together, product, day)
    match reading_on(product, day) {
      :missing => omissions.push(:missing)
      :out_of_stock(_) => omissions.push(:out_of_stock)
      :sold(_) if is_neighbor and @is_disturbed(product, day) => omissions.push(:own_offer)
      :sold(units) => match @expected(product, day) {
        some(_) if not @counts(together, day) => omissions.push(:promoted_left_out)
        some(line) => counted.push((units, line))
        none if @is_holiday(day) => omissions.push(:no_other_year)
        none => omissions.push(:no_line)
      }
    }
  }

  hundredths = counted.sum(it => it.1)
  expected = (F64(hundredths) / 100.0).round().to_int() else panic("it's finite")
  Tally { days: counted.size, sold: counted.sum(it => it.0), expected, hundredths, omissions }
}

fn Shop.displaced(self, together: [Offer], days: [Int]) -> Int {
  var hundredths = 0
  for day in days {
    for other in @products {
      if other.shelf == together[0].shelf
          and reading_on(other, day) is :out_of_stock(units)
          and @counts(together, day)
          and @expected(other, day) is some(line)
          and line > units * 100 {
        hundredths += line - units * 100
      }
    }
  }

  (hundredths + 99) / 100
}

fn first_of(together: [Offer]) -> Int { together.map(it => it.first).sorted()[0] }

fn last_of(together: [Offer]) -> Int { together.map(it => it.last).sorted().reversed()[0] }

fn have_a_product_in_common(a: [Offer], b: [Offer]) -> Bool {
  a.any(one => b.any(other => one.products.any(name => other.products.has(name))))
}

fn are_linked(a: [Offer], b: [Offer]) -> Bool {
  if not have_a_product_in_common(a, b) { return false }
  share_a_day = first_of(a) <= last_of(b) and first_of(b) <= last_of(a)
  share_a_day or first_of(a) == last_of(b) + 1 or first_of(b) == last_of(a) + 1
}

fn linked_pair(groups: [List<Offer>]) -> (Int, Int)? {
  for i in 0..groups.size {
    for j in i + 1..groups.size {
      if are_linked(groups[i], groups[j]) { return (i, j) }
    }
  }

  none
}

// Each offer starts out alone, and any two that are linked become one, until no two are.
fn Shop.promotions(self) -> List<List<Offer>> {
  var groups: List<List<Offer>> = @offers.map(offer => [offer].list())
  while linked_pair(groups) is some((i, j)) {
    later = groups.remove(j)
    groups[i] += later
  }

  groups
}

// How many days in a row, from `start` on, pass the test.
fn run_length(start: Int, passes: fn(Int) -> Bool) -> Int {
  var length = 0
  while passes(start + length) { length += 1 }
  length
}

fn Shop.blind_spots(self, product: Product, together: [Offer]) -> List<Omission> {
  on_record = List
    .filled_by(product.readings.size, i => product.first + i)
    .filter(day => reading_on(product, day) != :missing)
  var found = List<Omission>()
  for day in first_of(together)..=last_of(together) {
    if on_record.all(it => it < day) or on_record.all(it => it > day) { continue }
    if not @counts(together, day) { continue }
    if reading_on(product, day) == :missing {
      found.push(:missing)
    } else if @expected(product, day) is none {
      found.push(if @is_holiday(day) { :no_other_year } else { :no_line })
    }
  }

  found
}

fn Shop.part(self, product: Product, days: [Int], together: [Offer]) -> Part {
  last = last_of(together)
  own = together.filter(it => it.products.has(product.name))
  on_offer = days.filter(day => own.any(it => it.first <= day <= it.last))
  before = days.filter(day => on_offer.is_empty() or day < on_offer[0])
  others = days.filter(day => not on_offer.has(day) and not before.has(day))
  Part {
    name: product.name,
    during: @tally(product, on_offer, together),
    after: @tally(product, others, together),
    beside: @tally(product, before, together),
    aftermath_days: @tally(product, others.filter(day => day > last), together).days,
    one_sided_days: @tally(
      product,
      on_offer.filter(day => @is_one_sided(product, day)),
      together,
    ).days,
    is_rival: before.any(day => day <= last and @is_disturbed(product, day)),
    blind_spots: @blind_spots(product, together),
  }
}

fn Shop.report(self, together: [Offer], all: [List<Offer>]) -> Report {
  (first, last) = (first_of(together), last_of(together))
  promoted = @products.filter(it => has_started(together, it, last))
  starts = all.filter(it => have_a_product_in_common(it, together)).map(it => first_of(it))
  room = run_length(last + 1, day => {
    promoted.any(it => day < it.first + it.readings.size) and not starts.has(day)
  })

  wanted_aftermath = run_length(last + 1, day => together.any(it => reaches(it, day)))
  aftermath = min(wanted_aftermath, room)
  days = List.filled_by(last + aftermath - first + 1, i => first + i)
  parts = @products.filter(it => it.shelf == promoted[0].shelf).map(it => @part(it, days, together))

  Report {
    products: promoted.map(it => it.name),
    offer_ids: together.map(it => it.id).sorted(),
    first,
    last,
    aftermath,
    room,
    parts,
    bump: parts.sum(it => it.during.sold - it.during.expected),
    dip: parts.sum(it => it.after.expected - it.after.sold),
    neighbor_loss: parts.sum(it => it.beside.expected - it.beside.sold),
    net: parts.sum(part => [part.during, part.after, part.beside].sum(it => it.sold - it.expected)),
    displaced: @displaced(together, days),
    wanted_aftermath,
  }
}

// Every promotion, in order of products and then of date.
pub fn Shop.reports(self) -> List<Report> {
  all = @promotions()
  all.map(together => @report(together, all)).sorted_by(it => (it.products.join(", "), it.first))
}
