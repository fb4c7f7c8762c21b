// The "give or take": how far everyday ups and downs could move a promotion's net gain.
//
// The net is the sum of the products' parts. So its variance is the sum of their variances, plus
// their covariance, which here means all that they add by moving together. A variance or a
// covariance is in units squared, and a deviation is a standard deviation, in units.
import ./baseline { days_in_a_full_line }
import ./days { Span }
import ./shares { Share }
import ./swings { Swings }
import ./tracks { Track }

// Ups and downs are put down to busy and quiet days as far as this share of the usual sales.
const busy_day_share = 0.1

// Two standard deviations of the net gain, over `days` counted days. That can't be told if a
// product is counted as a promoted one, and has no swings to go by.
pub fn estimate(shares: [Share], shelf: [Track], days: Int) -> Int? {
  claim (result else 0) >= 0

  var sum_of_variances = 0.0, sum_of_deviations = 0.0
  var overlap = Overlap(shelf)
  for i, share in shares {
    if share.counted_days() == 0 { continue }
    is_only_a_neighbor = share.beside.days == share.counted_days()
    swings = shelf[i].swings else if is_only_a_neighbor { continue } else { return none }
    variance = variance_of(share, swings)
    sum_of_variances += variance
    sum_of_deviations += variance.sqrt()

    // It can only move with the others on the days when it's counted.
    overlap.add(swings, variance * F64(share.counted_days()) / F64(days))
  }

  // If the products moved as one, it's their deviations that would add up.
  full_covariance = sum_of_deviations * sum_of_deviations - sum_of_variances
  net_variance = sum_of_variances + overlap.covariance(full_covariance)
  (2.0 * max(net_variance, 0.0).sqrt()).round().to_int()
}

// The variance of one product's part in the net gain.
fn variance_of(share: Share, swings: Swings) -> F64 {
  everyday_variance = swings.variance * days_of_variance(share.counted_days())
  if share.during.days == 0 { return everyday_variance }

  // The ups and downs grow along with the sales, so an offer's busy days add more than their share.
  offer_days = F64(share.during.days)
  offer_day_variance = variance_at(F64(share.during.sold) / offer_days, swings)
  everyday_variance + offer_days * max(offer_day_variance - swings.variance, 0.0)
}

// How much a day's sales would vary if they averaged `sold`. Busy and quiet days move sales in
// proportion, so their variance grows with the square. The rest is put down to shoppers who come at
// random, whose variance only grows as the sales do. That's nearly all of a slow seller's.
fn variance_at(sold: F64, swings: Swings) -> F64 {
  // With no sales to go by, each shopper is taken to buy one.
  if swings.average == 0.0 { return sold }
  growth = sold / swings.average
  busy_day_deviation = busy_day_share * swings.average
  busy_day_variance = min(swings.variance, busy_day_deviation * busy_day_deviation)
  chance_variance = swings.variance - busy_day_variance
  busy_day_variance * growth * growth + chance_variance * growth
}

// How many days' worth of variance there is in what `days` days sold beyond their lines. Their
// sales have one day's worth each. Their lines add some that doesn't cancel from week to week,
// since each weekday keeps being compared with the same days. With a full line of n days, each of
// the seven weekdays adds (days / 7)² / n.
fn days_of_variance(days: Int) -> F64 {
  F64(days) * (1.0 + F64(days) / F64(7 * days_in_a_full_line))
}

// Finds how far products move together, by lining up their swings day by day.
type Overlap {
  first: Int,
  // For each day from `first` on, these add up the products so far that have a change on that day.
  change_sums: List<F64>,
  deviation_sums: List<F64>,
  // It's negative if they swing against each other.
  seen_covariance: F64 = 0.0,
  // What would have been seen on the same days, had they swung as one.
  visible_covariance: F64 = 0.0,
}

fn Overlap.new(shelf: [Track]) -> Overlap {
  spans = shelf.map(track => track.product.span())
  all = Span {
    first: spans.map(it => it.first).min() else 0,
    last: spans.map(it => it.last).max() else 0,
  }

  Overlap {
    first: all.first,
    change_sums: List.filled(all.size(), 0.0),
    deviation_sums: List.filled(all.size(), 0.0),
  }
}

// Adds a product's changes, scaled so that their squares add up to `variance`.
fn Overlap.add(edit self, swings: Swings, variance: F64) {
  if swings.variance == 0.0 { return }

  // A change is between two days, so before it's scaled it has twice one day's variance.
  unscaled_deviation = (2.0 * swings.variance).sqrt()
  scaled_deviation = (variance / F64(swings.changes.size)).sqrt()
  scale_factor = scaled_deviation / unscaled_deviation
  for (day, change) in swings.changes {
    // (sum + change)² is sum² + change² + 2 × sum × change, and the last term is the covariance.
    at = day - @first
    @seen_covariance += 2.0 * @change_sums[at] * change * scale_factor
    @visible_covariance += 2.0 * @deviation_sums[at] * scaled_deviation
    @change_sums[at] += change * scale_factor
    @deviation_sums[at] += scaled_deviation
  }
}

// `full_covariance` is what the products would have if they moved as one. A gap hides some of their
// moving together, so they're given the same share of that as was seen of what was visible. Their
// moving against each other only counts as far as it was seen.
fn Overlap.covariance(self, full_covariance: F64) -> F64 {
  if @seen_covariance > 0.0 {
    full_covariance * min(@seen_covariance / @visible_covariance, 1.0)
  } else {
    @seen_covariance
  }
}
