// What a promotion did, in units.
import ./promotions { Bracket }
import ./tracks { Tally, Track }

pub data Neighbor { key name: Text, tally: Tally }

// The dip and the neighbors' loss are negative if sales ran above the line. Cutting them off at
// zero would count bad luck against an offer and never good luck for it.
pub type Impact {
  pub readonly during: Tally,
  pub readonly after: Tally,
  pub readonly neighbors: List<Neighbor>,
  pub readonly bump: Int,
  pub readonly dip: Int,
  pub readonly neighbor_loss: Int,
  pub readonly net: Int,
  // Roughly how far everyday ups and downs could move the net gain, if there are days enough to
  // tell.
  pub readonly noise: Int?,
  // What neighbors failed to sell for want of stock. Their shoppers may have bought something else
  // on the shelf, which would pass for a gain.
  pub readonly displaced: Int,
  // The aftermath's days, before the next offer or the end of the records cut it short.
  pub readonly wanted_aftermath: Int,
  // The neighbors that were in their own offer or aftermath on any of the offer's days.
  pub readonly rivals: List<Text>,
}
  claim @net == @bump - @dip - @neighbor_loss
  claim @bump == @during.sold - @during.expected and @dip == @after.expected - @after.sold
  claim @neighbor_loss == @neighbors.sum(it => it.tally.expected - it.tally.sold)
  claim @displaced >= 0
  // An offer is only credited with what was sold beyond the line on the days that were counted.
  claim @during.sold + @after.sold + @neighbors.sum(it => it.tally.sold)
    == @net + @during.expected + @after.expected + @neighbors.sum(it => it.tally.expected)

// Neighbors are measured over the whole bracket, since a shopper who switches brands and stocks up
// stays away from the old brand afterward too.
pub fn Impact.new(bracket: Bracket, promoted: Track, shelf: [Track]) -> Impact {
  claim result.during == promoted.tally(bracket.promotion.span, promoted)
  claim result.after == promoted.tally(bracket.aftermath(), promoted)
  claim every track in shelf {
    track.product.name == promoted.product.name or any neighbor in result.neighbors {
      neighbor.name == track.product.name
        and neighbor.tally == track.tally(bracket.span(), promoted)
    }
  }

  claim result.neighbors.size == shelf.count(track => track.product.name != promoted.product.name)
  claim result.wanted_aftermath == bracket.promotion.wanted_aftermath()
  claim every track in shelf {
    if is_rival(track, bracket, promoted) { result.rivals.has(track.product.name) }
  }

  claim every name in result.rivals {
    any track in shelf {
      track.product.name == name and is_rival(track, bracket, promoted)
    }
  }

  during = promoted.tally(bracket.promotion.span, promoted)
  after = promoted.tally(bracket.aftermath(), promoted)
  var neighbors = List<Neighbor>(), rivals = List<Text>()
  var neighbor_variance = 0.0, unmet = 0
  for track in shelf {
    if track.product.name == promoted.product.name { continue }
    tally = track.tally(bracket.span(), promoted)
    neighbor_variance += (track.daily_variance else 0.0) * noisy_days(tally.days)
    unmet += track.unmet_demand(bracket.span(), promoted)
    neighbors.push(Neighbor { name: track.product.name, tally })
    if track.is_disturbed_during(bracket.promotion.span) { rivals.push(track.product.name) }
  }

  (bump, dip) = (during.surplus(), -after.surplus())
  neighbor_loss = neighbors.sum(it => it.tally.expected - it.tally.sold)
  net = bump - dip - neighbor_loss
  noise = noise_of(promoted, during, after, neighbor_variance)
  Impact {
    during,
    after,
    neighbors,
    bump,
    dip,
    neighbor_loss,
    net,
    noise,
    displaced: unmet.ceil_div(100),
    wanted_aftermath: bracket.promotion.wanted_aftermath(),
    rivals,
  }
}

spec fn is_rival(track: Track, bracket: Bracket, promoted: Track) -> Bool {
  span = bracket.promotion.span
  track.product.name != promoted.product.name and any offer in track.offers {
    offer.first <= span.last and span.first <= offer.last + offer.aftermath
  }
}

// Two standard deviations of the net gain.
fn noise_of(promoted: Track, during: Tally, after: Tally, neighbor_variance: F64) -> Int? {
  // The ups and downs grow along with the sales, so an offer's busy days add more than their share.
  growth = max(F64(during.sold) / F64(max(during.expected, 1)), 1.0)
  days = noisy_days(during.days + after.days) + F64(during.days) * (growth * growth - 1.0)
  variance = (try promoted.daily_variance) * days + neighbor_variance
  (2.0 * variance.sqrt()).round().to_int()
}

// How many days' worth of variance a total has. The line adds some that doesn't cancel from week to
// week, since each of the seven weekdays keeps being compared with the same eight days.
fn noisy_days(days: Int) -> F64 { F64(days) * (1.0 + F64(days) / (7.0 * 8.0)) }

pub table Verdict | label: Str          | tone: Literal {
  real_gain       | "Real gain"         | "gain"
  unconfirmed     | "Gain unconfirmed"  | "quiet"
  mostly_shifted  | "Mostly shifted"    | "offset"
  mostly_borrowed | "Mostly borrowed"   | "dip"
  mostly_taken    | "Mostly taken"      | "loss"
  net_loss        | "Net loss"          | "bad"
  too_close       | "Too close to call" | "quiet"
  no_bump         | "No bump"           | "quiet"
  unmeasured      | "Can't be measured" | "quiet"
}

pub fn Impact.misses_most_of_aftermath(self) -> Bool { 2 * @after.days < @wanted_aftermath }

pub fn Impact.verdict(self) -> Verdict {
  claim if result is :real_gain | :unconfirmed {
    @noise is some(limit) and @net > limit + @displaced and 2 * @net >= @bump > 0
  }

  claim if @during.days != 0
      and @noise is some(limit)
      and @net - @displaced > limit >= 0
      and 2 * @net >= @bump > 0 {
    is_checked = 2 * @after.days >= @wanted_aftermath and @rivals.is_empty()
    result == if is_checked { Verdict.real_gain } else { Verdict.unconfirmed }
  }

  // The page hides the figures of a promotion that's unmeasured.
  claim (result == :unmeasured) == (@during.days == 0)
  claim if result == :net_loss { @noise is some(limit) and @net < -limit }
  claim if result == :no_bump { @bump <= 0 }
  claim if result == :mostly_borrowed { 2 * @dip > @bump }
  claim if result == :mostly_taken { 2 * @neighbor_loss > @bump }

  if @during.days == 0 { return :unmeasured }
  if @bump <= 0 { return :no_bump }
  noise = @noise else return :too_close
  if @net < -noise { return :net_loss }
  if 2 * @net >= @bump {
    if @net - @displaced <= noise { return :too_close }
    if @misses_most_of_aftermath() or not @rivals.is_empty() { return :unconfirmed }
    return :real_gain
  }

  if @bump <= noise { return :too_close }
  if 2 * max(@dip, @neighbor_loss) <= @bump { return :mostly_shifted }
  if @dip >= @neighbor_loss { :mostly_borrowed } else { :mostly_taken }
}
