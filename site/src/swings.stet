// A product's everyday ups and downs, which the "give or take" is worked out from. They're judged
// by ordinary days that are a week apart, so that the weekday makes no difference.
import ./baseline { Baseline }
import ./offers { Offer }
import ./products { Product }
import ./seasons { Season, is_holiday }

pub data Swings {
  // The later day of each such pair, and how much more was sold on it.
  changes: List<(Int, F64)>,
  // The average and the variance of one day's sales.
  average: F64,
  variance: F64,
}

// It's none if no two ordinary days are a week apart.
pub fn Swings.of(baseline: Baseline) -> Swings? {
  ordinary = baseline.ordinary
  var changes = List<(Int, F64)>(), sold = 0.0, squares = 0.0
  for i in 7..ordinary.size {
    (some(earlier), some(later)) = (ordinary[i - 7], ordinary[i]) else continue
    change = F64(later) - F64(earlier)
    changes.push((baseline.first + i, change))
    sold += F64(earlier) + F64(later)
    squares += change * change
  }

  if changes.is_empty() { return none }

  // A pair has the sales of two days, and its change has the variance of both.
  days = F64(2 * changes.size)
  Swings { changes, average: sold / days, variance: squares / days }
}

// Rewrite the holidays' sales however you like, and the everyday ups and downs don't move.
pub proof fn holidays_move_no_swings(
  real: Product,
  rewritten: Product,
  offers: [Offer],
  season: Season?,
) {
  require real.first == rewritten.first and real.readings.size == rewritten.readings.size
  require every i, reading in real.readings {
    reading == rewritten.readings[i] or is_holiday(season, real.first + i)
  }

  claim if Baseline(real, offers, season) returns one
      and Baseline(rewritten, offers, season) returns two {
    identical(Swings.of(one), Swings.of(two))
  }
}
