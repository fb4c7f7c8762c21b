// The "give or take": how far everyday ups and downs could move a promotion's net gain.
import ./baseline { Swings }
import ./days { Span }
import ./shares { Share }
import ./tracks { Track }

// Ups and downs are put down to busy and quiet days as far as this share of the usual sales.
const busy_day_share = 0.1

// Two standard deviations of the net gain, over `days` counted days. That can't be told if a
// product is counted as a promoted one, and has no swings to go by.
pub fn give_or_take(shares: [Share], shelf: [Track], days: Int) -> Int? {
  claim (result else 0) >= 0

  var apart = 0.0, spread = 0.0
  var overlap = Overlap(shelf)
  for i, share in shares {
    if share.counted_days() == 0 { continue }
    is_only_a_neighbor = share.beside.days == share.counted_days()
    swings = shelf[i].swings else if is_only_a_neighbor { continue } else { return none }
    variance = variance_of(share, swings)
    apart += variance
    spread += variance.sqrt()

    // It can only move with the others on the days when it's counted.
    overlap.add(swings, variance * F64(share.counted_days()) / F64(days))
  }

  // Variances add up if the products move independently, and standard deviations if they move as
  // one. A gap hides some of their moving together, so that goes by the share of it that could have
  // been seen. Their moving against each other only counts as far as it was seen.
  shared = if overlap.seen > 0.0 {
    (spread * spread - apart) * min(overlap.seen / overlap.most, 1.0)
  } else {
    overlap.seen
  }

  (2.0 * max(apart + shared, 0.0).sqrt()).round().to_int()
}

// The variance of one product's part in the net gain.
fn variance_of(share: Share, swings: Swings) -> F64 {
  everyday = swings.variance * noisy_days(share.counted_days())
  if share.during.days == 0 { return everyday }

  // The ups and downs grow along with the sales, so an offer's busy days add more than their share.
  offer_days = F64(share.during.days)
  on_offer = variance_at(F64(share.during.sold) / offer_days, swings)
  everyday + offer_days * max(on_offer - swings.variance, 0.0)
}

// How much a day's sales would vary if they averaged `sold`. Busy and quiet days move sales in
// proportion, so their variance grows with the square. The rest is put down to shoppers who come at
// random, whose variance only grows as the sales do. That's nearly all of a slow seller's.
fn variance_at(sold: F64, swings: Swings) -> F64 {
  // With no sales to go by, each shopper is taken to buy one.
  if swings.average == 0.0 { return sold }
  growth = sold / swings.average
  busy_day = busy_day_share * swings.average
  proportional = min(swings.variance, busy_day * busy_day)
  proportional * growth * growth + (swings.variance - proportional) * growth
}

// How many days' worth of variance a total has. The line adds some that doesn't cancel from week to
// week, since each of the seven weekdays keeps being compared with the same eight days.
fn noisy_days(days: Int) -> F64 { F64(days) * (1.0 + F64(days) / (7.0 * 8.0)) }

// What products add to the variance of their total by swinging on the same days.
type Overlap {
  first: Int,
  // For each day from `first` on, the sum of the products' swings so far, and of their usual sizes.
  swings: List<F64>,
  sizes: List<F64>,
  // It's negative if they swing against each other.
  seen: F64 = 0.0,
  // What `seen` would be if they swung as one.
  most: F64 = 0.0,
}

fn Overlap.new(shelf: [Track]) -> Overlap {
  spans = shelf.map(track => track.product.span())
  all = Span {
    first: spans.map(it => it.first).min() else 0,
    last: spans.map(it => it.last).max() else 0,
  }

  Overlap {
    first: all.first,
    swings: List.filled(all.size(), 0.0),
    sizes: List.filled(all.size(), 0.0),
  }
}

// Adds a product's swings, scaled so that their squares add up to `variance`.
fn Overlap.add(edit self, swings: Swings, variance: F64) {
  if swings.variance == 0.0 { return }
  size = (variance / F64(swings.changes.size)).sqrt()
  scale = size / (2.0 * swings.variance).sqrt()
  for (day, change) in swings.changes {
    at = day - @first
    @seen += 2.0 * @swings[at] * change * scale
    @most += 2.0 * @sizes[at] * size
    @swings[at] += change * scale
    @sizes[at] += size
  }
}
