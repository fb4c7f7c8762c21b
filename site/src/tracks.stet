// A track is one product's sales, set against its expected line.
import ./baseline { Baseline, Hundredths, is_quiet }
import ./days { Span }
import ./offers { Offer }
import ./products { Product, Units }

pub type Track {
  pub readonly product: Product,
  pub readonly offers: List<Offer>,
  pub readonly baseline: Baseline,
  pub readonly daily_variance: F64?,
}
  claim every offer in @offers { offer.product == @product.name }

pub fn Track.new(product: Product, shelf_offers: [Offer]) -> Track {
  claim result.product == product and result.baseline == Baseline(product, shelf_offers)
  claim result.offers == shelf_offers.filter(offer => offer.product == product.name)

  baseline = Baseline(product, shelf_offers)
  daily_variance = baseline.daily_variance()
  offers = shelf_offers.filter(offer => offer.product == product.name)
  Track { product, offers, baseline, daily_variance }
}

pub fn Track.is_neighbor_of(self, promoted: Track) -> Bool {
  @product.name != promoted.product.name
}

// Whether it's in its own offer or aftermath on any of these days.
pub fn Track.is_disturbed_during(self, span: Span) -> Bool {
  @offers.any(offer => offer.reach().overlaps(span))
}

// Why a day says nothing about a promotion.
pub type Omission = out_of_stock | missing | own_offer | no_line | promoted_left_out

pub type Standing = counted(sold: Units, expected: Hundredths) | omitted(Omission)

spec fn Standing.units_sold(self) -> Int {
  if self is :counted(sold, _) { sold } else { 0 }
}

spec fn Standing.hundredths_expected(self) -> Int {
  if self is :counted(_, expected) { expected } else { 0 }
}

spec fn Standing.omission(self) -> Omission? {
  if self is :omitted(reason) { reason } else { none }
}

// Whether a day has sales in stock, and a line to set them against.
fn Track.is_measurable(self, day: Int) -> Bool {
  claim result == (@product.reading(day) is :sold(_) and @baseline.expected(day) is not none)

  @product.reading(day) is :sold(_) and not @baseline.comparable_days(day).is_empty()
}

// How a day bears on a promotion of `promoted`, which is this track or a neighbor. The drawings and
// the totals both go by this, so what's shaded is what's counted.
pub fn Track.standing(self, day: Int, promoted: Track) -> Standing {
  // An empty shelf is never blamed on an offer.
  claim if result is :counted(sold, _) { @product.reading(day) == :sold(sold) }
  claim if result is :counted(_, expected) { @baseline.expected(day) == expected }
  claim if result is :counted(_, _) and @is_neighbor_of(promoted) { is_quiet(@offers, day) }

  // A shopper who switches is never counted at the neighbor without being counted at the promoted
  // product.
  claim if result is :counted(_, _) and @is_neighbor_of(promoted) { promoted.is_measurable(day) }

  // A day is only left out for a reason that's true of it, so every other day is counted.
  claim if result is :omitted(reason) {
    match reason {
      :out_of_stock => @product.reading(day) is :out_of_stock(_)
      :missing => @product.reading(day) == :missing
      :own_offer => @is_neighbor_of(promoted) and not is_quiet(@offers, day)
      :no_line => @baseline.expected(day) is none
      :promoted_left_out => not promoted.is_measurable(day)
    }
  }

  sold = match @product.reading(day) {
    :sold(units) => units
    :out_of_stock(_) => return :omitted(:out_of_stock)
    :missing => return :omitted(:missing)
  }

  // Those days belong to the neighbor's own promotion.
  if @is_neighbor_of(promoted) and @offers.any(offer => offer.reach().has(day)) {
    return :omitted(:own_offer)
  }

  expected = @baseline.expected(day) else return :omitted(:no_line)
  if @is_neighbor_of(promoted) and not promoted.is_measurable(day) {
    return :omitted(:promoted_left_out)
  }

  :counted(sold, expected)
}

// How far sales fell below the line for want of stock, on the days that count for `promoted`.
pub fn Track.unmet_demand(self, span: Span, promoted: Track) -> Hundredths {
  claim result >= 0

  var unmet = 0
  for day in span.first..=span.last {
    :out_of_stock(sold) = @product.reading(day) else continue
    expected = @baseline.expected(day) else continue
    if promoted.is_measurable(day) { unmet += max(expected - 100 * sold, 0) }
  }

  unmet
}

// The totals of a span's counted days, in whole units, and why each other day was left out.
pub data Tally { days: Int, sold: Int, expected: Int, omissions: List<Omission> }

pub fn Tally.surplus(self) -> Int { @sold - @expected }

// The standing of each day from `first`, up to but not including `end`. A proof's numbers have no
// limit, and nothing is recorded on a day that doesn't fit in an Int.
spec fn Track.standings(self, first: Int, end: Int, promoted: Track) -> [Standing] {
  range_list(first, end).map(day => {
    if Int.min_value() <= day <= Int.max_value() {
      @standing(day, promoted)
    } else {
      Standing.omitted(:missing)
    }
  })
}

pub fn Track.tally(self, span: Span, promoted: Track) -> Tally {
  claim result.days + result.omissions.size == span.size()
  spec standings = @standings(span.first, span.last + 1, promoted)
  claim result.days == standings.count(it => it is :counted(_, _))
  claim result.omissions == standings.filter_map(it => it.omission())
  claim result.sold == standings.sum(it => it.units_sold())

  // The days' expected sales are added up first, and then rounded to the nearest unit.
  claim -50 < 100 * result.expected - standings.sum(it => it.hundredths_expected()) <= 50

  var days = 0, sold = 0, hundredths = 0, omissions = List<Omission>()
  for day in span.first..=span.last {
    // Without these, the proof needs a long search.
    invariant days == @standings(span.first, day, promoted).count(it => it is :counted(_, _))
    invariant omissions == @standings(span.first, day, promoted).filter_map(it => it.omission())
    invariant sold == @standings(span.first, day, promoted).sum(it => it.units_sold())
    invariant hundredths
      == @standings(span.first, day, promoted).sum(it => it.hundredths_expected())

    match @standing(day, promoted) {
      :counted(units, expected) => {
        days += 1
        sold += units
        hundredths += expected
      }
      :omitted(reason) => omissions.push(reason)
    }
  }

  // Nothing is rounded after this, so the figures on the page add up exactly.
  Tally { days, sold, expected: (hundredths + 50) / 100, omissions }
}
