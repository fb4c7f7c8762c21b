// A track is one product's sales, set against its expected line.
import ./baseline { Baseline, Hundredths, is_quiet }
import ./days { Span }
import ./offers { Offer }
import ./products { Product, Units }
import ./schedules { Role }
import ./seasons { Season, is_holiday }
import ./swings { Swings }

pub type Track {
  pub readonly product: Product,
  pub readonly recorded: Span,
  pub readonly offers: List<Offer>,
  pub readonly baseline: Baseline,
  pub readonly swings: Swings?,
}
  claim @recorded == @product.recorded()
  claim every offer in @offers { offer.products.has(@product.name) }

pub fn Track.new(product: Product, shelf_offers: [Offer], season: Season?) -> Track {
  claim result.product == product and result.baseline == Baseline(product, shelf_offers, season)
  claim result.offers == shelf_offers.filter(offer => offer.products.has(product.name))

  baseline = Baseline(product, shelf_offers, season)
  swings = Swings.of(baseline)
  offers = shelf_offers.filter(offer => offer.products.has(product.name))
  Track { product, recorded: product.recorded(), offers, baseline, swings }
}

// Whether it's in its own offer or aftermath.
pub fn Track.is_disturbed(self, day: Int) -> Bool {
  claim result == not is_quiet(@offers, day)

  @offers.any(offer => offer.reach().has(day))
}

// Why a day says nothing about a promotion.
pub type Omission = out_of_stock | missing | own_offer | no_line | no_other_year | promoted_left_out

pub type Standing = counted(sold: Units, expected: Hundredths) | omitted(Omission)

spec fn Standing.units_sold(self) -> Int {
  if self is :counted(sold, _) { sold } else { 0 }
}

spec fn Standing.hundredths_expected(self) -> Int {
  if self is :counted(_, expected) { expected } else { 0 }
}

spec fn Standing.omission(self) -> Omission? {
  if self is :omitted(reason) { reason } else { none }
}

// Whether a day has sales in stock, and a line to set them against.
pub fn Track.is_measurable(self, day: Int) -> Bool {
  claim if result { @product.reading(day) is :sold(_) }
  claim if @baseline.expected(day) returns line {
    result == (@product.reading(day) is :sold(_) and line is not none)
  }

  @product.reading(day) is :sold(_) and @baseline.has_line(day)
}

// What's missing, if nothing could be said of what it lost on a day. Before its first record and
// after its last, it had no shoppers to lose.
pub fn Track.blind_spot(self, day: Int) -> Omission? {
  claim (result is not none) == @is_unseen(day)

  if not @recorded.has(day) { return none }
  if @product.reading(day) == :missing { return :missing }
  if @baseline.has_line(day) { none } else { @lack_of_line(day) }
}

pub spec fn Track.is_unseen(self, day: Int) -> Bool {
  @product.has_records_around(day)
    and (@product.reading(day) == :missing or not @baseline.has_line(day))
}

fn Track.lack_of_line(self, day: Int) -> Omission {
  if is_holiday(@baseline.season, day) { :no_other_year } else { :no_line }
}

// How a day bears on a promotion. `promoted_days` are those on which one of its products is
// counted. The drawings and the totals both go by this, so what's shaded is what's counted.
pub fn Track.standing(self, day: Int, role: Role, promoted_days: [Int]) -> Standing {
  // An empty shelf is never blamed on an offer.
  claim if result is :counted(sold, _) { @product.reading(day) == :sold(sold) }
  claim if result is :counted(_, expected) { @baseline.expected(day) == expected }
  claim if result is :counted(_, _) and role == :neighbor { is_quiet(@offers, day) }

  // A shopper who switches is never counted at the neighbor on a day when no promoted product is.
  claim if result is :counted(_, _) and role == :neighbor { promoted_days.has(day) }

  // A day is only left out for a reason that's true of it, so every other day is counted.
  claim if result is :omitted(reason) {
    match reason {
      :out_of_stock => @product.reading(day) is :out_of_stock(_)
      :missing => @product.reading(day) == :missing
      :own_offer => role == :neighbor and not is_quiet(@offers, day)
      :no_line => @baseline.expected(day) is none and not is_holiday(@baseline.season, day)
      :no_other_year => @baseline.expected(day) is none and is_holiday(@baseline.season, day)
      :promoted_left_out => role == :neighbor and not promoted_days.has(day)
    }
  }

  sold = match @product.reading(day) {
    :sold(units) => units
    :out_of_stock(_) => return :omitted(:out_of_stock)
    :missing => return :omitted(:missing)
  }

  // Those days belong to the neighbor's own promotion.
  if role == :neighbor and @is_disturbed(day) { return :omitted(:own_offer) }
  expected = @baseline.expected(day) else return :omitted(@lack_of_line(day))
  if role == :neighbor and not promoted_days.has(day) { return :omitted(:promoted_left_out) }
  :counted(sold, expected)
}

// How many of these offer days are counted against a one-sided line.
pub fn Track.one_sided_days(self, days: [Int], promoted_days: [Int]) -> Int {
  claim result == days.count(day => {
    @standing(day, :bump, promoted_days) is :counted(_, _) and not @baseline.is_two_sided(day)
  })

  var found = 0
  for day in days {
    if @standing(day, :bump, promoted_days) is :counted(_, _) and @baseline.is_one_sided(day) {
      found += 1
    }
  }

  found
}

// How far sales fell below the line on these days, for want of stock.
pub fn Track.unmet_demand(self, days: [Int]) -> Hundredths {
  claim result >= 0

  var unmet = 0
  for day in days {
    :out_of_stock(sold) = @product.reading(day) else continue
    expected = @baseline.expected(day) else continue
    unmet += max(expected - 100 * sold, 0)
  }

  unmet
}

// The totals of the days that were counted, in whole units, and why each other day was left out.
// `hundredths` is what was expected, before it was rounded.
pub data Tally {
  days: Int,
  sold: Int,
  expected: Int,
  hundredths: Hundredths,
  omissions: List<Omission>,
}

pub fn Tally.surplus(self) -> Int { @sold - @expected }

pub fn Tally.unrounded_surplus(self) -> Hundredths { 100 * @sold - @hundredths }

pub spec fn Tally.size(self) -> Int { @days + @omissions.size }

// Whether it was taken over no days at all.
pub fn Tally.is_empty(self) -> Bool { @days == 0 and @omissions.is_empty() }

spec fn Track.standings(self, days: [Int], role: Role, promoted_days: [Int]) -> [Standing] {
  days.map(day => @standing(day, role, promoted_days))
}

pub fn Track.tally(self, days: [Int], role: Role, promoted_days: [Int]) -> Tally {
  claim result.days + result.omissions.size == days.size
  spec standings = @standings(days, role, promoted_days)
  claim result.days == standings.count(it => it is :counted(_, _))
  claim result.omissions == standings.filter_map(it => it.omission())
  claim result.sold == standings.sum(it => it.units_sold())

  // The days' expected sales are added up first, and then rounded to the nearest unit.
  claim result.hundredths == standings.sum(it => it.hundredths_expected())
  claim -50 < 100 * result.expected - result.hundredths <= 50

  var counted = 0, sold = 0, hundredths = 0, omissions = List<Omission>()
  for day in days {
    match @standing(day, role, promoted_days) {
      :counted(units, expected) => {
        counted += 1
        sold += units
        hundredths += expected
      }
      :omitted(reason) => omissions.push(reason)
    }
  }

  // Nothing is rounded after this, so the figures on the page add up exactly.
  Tally { days: counted, sold, expected: (hundredths + 50) / 100, hundredths, omissions }
}
