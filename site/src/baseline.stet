// The expected line: what a product would have sold each day, had nothing been on offer.
//
// Days that aren't ordinary are blanked out first, and the line is built from what's left, so the
// code that averages never sees their sales. Holidays are set apart, and only feed each other.
import ./days { Day, Span }
import ./offers { Offer }
import ./products { Product, Units }
import ./seasons { Season, is_holiday, is_in_another_year }

// A day is compared with up to four ordinary days on each side, which evens out a trend. They have
// to be within thirteen weeks, so that they're from much the same season.
const days_each_side = 4
const weeks_searched = 13

pub const days_in_a_full_line = 2 * days_each_side

// A line from fewer days than this is thin.
const days_in_a_sound_line = 4

// How many days a search wants, or has found.
type DayCount = Int where 0 <= it <= weeks_searched

// Expected sales are in hundredths of a unit, so that a slow seller's aren't rounded away.
pub type Hundredths = Int

pub type Baseline {
  pub readonly first: Day,
  pub readonly season: Season?,
  // What was sold on each day from `first` on, if that day was ordinary.
  pub readonly ordinary: List<Units?>,
  // The holidays that would otherwise have been ordinary days.
  holidays: List<Units?>,
}
  // No day is both an ordinary day and a holiday.
  claim @holidays.size == @ordinary.size
  claim every i in 0..@ordinary.size { @ordinary[i] is none or @holidays[i] is none }

// `shelf_offers` are those on the product and on its neighbors, since either moves its sales.
pub fn Baseline.new(product: Product, shelf_offers: [Offer], season: Season?) -> Baseline {
  claim result.first == product.first and result.ordinary.size == product.readings.size
  claim result.season == season and result.holidays.size == product.readings.size
  claim every i, reading in product.readings {
    usable = if reading is :sold(units) and is_quiet(shelf_offers, product.first + i) {
      some(units)
    } else {
      none
    }

    if is_holiday(season, product.first + i) {
      result.holidays[i] == usable and result.ordinary[i] is none
    } else {
      result.ordinary[i] == usable and result.holidays[i] is none
    }
  }

  var ordinary: List<Units?> = product.readings.map(reading => {
    if reading is :sold(units) { some(units) } else { none }
  })

  for offer in shelf_offers {
    blanked = offer.reach().within(product.span())
    for day in blanked.first..=blanked.last { ordinary[day - product.first] = none }
  }

  var holidays: List<Units?> = List.filled(ordinary.size, none)
  for i in 0..ordinary.size {
    if is_holiday(season, product.first + i) { (holidays[i], ordinary[i]) = (ordinary[i], none) }
  }

  Baseline { first: product.first, season, ordinary, holidays }
}

pub spec fn is_quiet(offers: [Offer], day: Int) -> Bool {
  every offer in offers { day < offer.first or day > offer.last + offer.aftermath }
}

// What was sold on a day, or none if the day wasn't ordinary.
pub fn Baseline.ordinary_sales(self, day: Int) -> Units? {
  claim result
    == if @first <= day < @first + @ordinary.size { @ordinary[day - @first] } else { none }

  try @ordinary.get(day - @first)
}

// What was sold on a holiday, or none if the day isn't one that other years can be compared with.
pub fn Baseline.holiday_sales(self, day: Int) -> Units? {
  claim result
    == if @first <= day < @first + @holidays.size { @holidays[day - @first] } else { none }

  try @holidays.get(day - @first)
}

// What was sold on a day that may feed a line, whether or not it's a holiday.
pub spec fn Baseline.usable_sales(self, day: Int) -> Units? {
  if @ordinary_sales(day) is some(units) { some(units) } else { @holiday_sales(day) }
}

// The days that feed the expected line on `day`, earliest first. A day never feeds itself.
pub fn Baseline.comparable_days(self, day: Int) -> List<Int> {
  claim result == if is_holiday(@season, day) { @other_years(day) } else { @same_weekdays(day, 8) }

  @find_comparable(day, days_in_a_full_line)
}

// This is the only choice of what a day is compared with. The search of the weeks around it stops
// once it has `enough` days.
fn Baseline.find_comparable(self, day: Int, enough: DayCount) -> List<Int> {
  if is_holiday(@season, day) { @other_years(day) } else { @same_weekdays(day, enough) }
}

fn Baseline.other_years(self, day: Int) -> List<Int> {
  claim every other in result {
    @holiday_sales(other) is not none and is_in_another_year(other, day)
  }

  claim every other in @first..@first + @holidays.size {
    if @holiday_sales(other) is not none and is_in_another_year(other, day) { result.has(other) }
  }

  claim every i in 1..result.size { result[i - 1] < result[i] }

  recorded = Span { first: @first, last: @first + @holidays.size - 1 }
  seasons.in_other_years(day, recorded).filter(other => @holiday_sales(other) is not none)
}

fn Baseline.same_weekdays(self, day: Int, enough: DayCount) -> List<Int> {
  claim every other in result { @is_comparable(other, day) }
  claim every i in 1..result.size { result[i - 1] < result[i] }
  claim result.count(it => it < day) <= 4 and result.count(it => it > day) <= 4

  // In a full search, a day that could be compared is only passed over for four on its side that
  // are nearer.
  claim every other: Int {
    if enough == 8 and @is_comparable(other, day) and not result.has(other) {
      result.count(it => other < it < day or day < it < other) == 4
    }
  }

  // Stopping early never hides that there's a day to compare with.
  claim if enough > 0 and result.is_empty() {
    every other: Int { not @is_comparable(other, day) }
  }

  var found = @nearest(day, -7, min(enough, days_each_side))
  found.reverse()
  if found.size < enough {
    found += @nearest(day, 7, min(enough - found.size, days_each_side))
  }

  found
}

spec fn Baseline.is_comparable(self, other: Int, day: Int) -> Bool {
  @first <= other < @first + @ordinary.size
    and @ordinary[other - @first] is not none
    and (other - day) % 7 == 0
    and 7 <= (other - day).abs() <= 91
}

// Whether a search that moves by `step` reaches one day before another.
spec fn comes_before(one: Int, other: Int, step: Int) -> Bool {
  if step > 0 { one < other } else { one > other }
}

fn Baseline.nearest(self, day: Int, step: Int, most: DayCount) -> List<Int> {
  require step == 7 or step == -7
  claim every other in result { @is_comparable(other, day) }
  claim result.size <= most
  claim every other in result { comes_before(day, other, step) }
  claim every i in 1..result.size { comes_before(result[i - 1], result[i], step) }
  claim every other: Int {
    if @is_comparable(other, day) and comes_before(day, other, step) and not result.has(other) {
      result.size == most and every nearer in result { comes_before(nearer, other, step) }
    }
  }

  var found = List<Int>()
  _ = @search(day, step, most, other => found.push(other))
  found
}

// This is the only search of the thirteen weeks. It moves from `day` by `step`, and gives each
// ordinary day to `visit` until it has had `enough`. Returns how many that was.
inline fn Baseline.search(self, day: Int, step: Int, enough: DayCount, visit: fn(Int)) -> DayCount {
  var count = 0
  for weeks in 1..=weeks_searched {
    if count == enough { break }

    // The table spends much of its time here, and this is quicker than calling `ordinary_sales`.
    at = day - @first + weeks * step
    if 0 <= at < @ordinary.size and @ordinary[at] is not none {
      visit(@first + at)
      count += 1
    }
  }

  count
}

// Whether a line from ordinary days has fewer than four of them. A holiday's line isn't from those.
// The table asks this of every product on every day of every bracket, so it stops as soon as it
// knows, and only counts.
pub fn Baseline.is_thin(self, day: Int) -> Bool {
  earlier = @search(day, -7, days_in_a_sound_line, _ => {})
  later = @search(day, 7, days_in_a_sound_line - earlier, _ => {})
  0 < earlier + later < days_in_a_sound_line and not is_holiday(@season, day)
}

// The table asks this of every product in every bracket, so it stops as soon as it knows.
pub fn Baseline.has_line(self, day: Int) -> Bool {
  claim if @comparable_days(day) returns others { result == not others.is_empty() }

  not @find_comparable(day, 1).is_empty()
}

// Whether a day has a line, but only from earlier days or only from later ones.
pub fn Baseline.is_one_sided(self, day: Int) -> Bool {
  claim result == (not @comparable_days(day).is_empty() and not @is_two_sided(day))

  others = @comparable_days(day)
  others.any(other => other < day) != others.any(other => other > day)
}

pub spec fn Baseline.is_two_sided(self, day: Int) -> Bool {
  (any other in @comparable_days(day) { other < day })
    and any other in @comparable_days(day) { other > day }
}

// The average of a day's comparable days, or none if it hasn't any.
pub fn Baseline.expected(self, day: Int) -> Hundredths? {
  claim (result is none) == @comparable_days(day).is_empty()
  spec sources = if is_holiday(@season, day) {
    @comparable_days(day).filter_map(other => @holiday_sales(other))
  } else {
    @comparable_days(day).filter_map(other => @ordinary_sales(other))
  }

  claim if result is some(average) { average >= 0 }
  claim if result is some(average) {
    2 * (average * sources.size - 100 * sources.sum(units => Int(units))).abs() <= sources.size
  }

  others = @comparable_days(day)
  if others.is_empty() { return none }
  sold = others.sum(other => @units_sold(other))
  prove others.size == sources.size and sold == sources.sum(units => Int(units))
  (sold * 100 + others.size / 2) / others.size
}

// What was sold on a day that feeds a line, whether or not it's a holiday.
fn Baseline.units_sold(self, day: Int) -> Int {
  @ordinary_sales(day) else @holiday_sales(day) else panic("that day feeds no line")
}

// Rewrite the sales of every offer day, aftermath day and day out of stock however you like, and
// the expected line doesn't move.
pub proof fn only_ordinary_days_matter(
  real: Product,
  rewritten: Product,
  offers: [Offer],
  season: Season?,
  day: Int,
) {
  require real.first == rewritten.first and real.readings.size == rewritten.readings.size
  require every i, reading in real.readings {
    reading == rewritten.readings[i]
      or not is_quiet(offers, real.first + i)
      or (reading is :out_of_stock(_) and rewritten.readings[i] is :out_of_stock(_))
  }

  claim if Baseline(real, offers, season) returns one
      and Baseline(rewritten, offers, season) returns two {
    one.expected(day) == two.expected(day)
  }
}

// Rewrite the holidays' sales however you like, and no other day's line moves.
pub proof fn holidays_move_no_other_day(
  real: Product,
  rewritten: Product,
  offers: [Offer],
  season: Season?,
  day: Int,
) {
  require real.first == rewritten.first and real.readings.size == rewritten.readings.size
  require every i, reading in real.readings {
    reading == rewritten.readings[i] or is_holiday(season, real.first + i)
  }

  claim if Baseline(real, offers, season) returns one
      and Baseline(rewritten, offers, season) returns two
      and one.expected(day) returns real_line
      and two.expected(day) returns rewritten_line {
    is_holiday(season, day) or real_line == rewritten_line
  }

  if Baseline(real, offers, season) returns one
      and Baseline(rewritten, offers, season) returns two {
    prove identical(one.ordinary, two.ordinary)
    prove if not is_holiday(season, day) { one.comparable_days(day) == two.comparable_days(day) }
    prove if not is_holiday(season, day) {
      one.comparable_days(day).sum(it => one.units_sold(it))
        == two.comparable_days(day).sum(it => two.units_sold(it))
    }
  }
}
