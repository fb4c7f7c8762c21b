// What a promotion did, in units.
import ./promotions { Bracket }
import ./tracks { Tally, Track }

pub data Neighbor { key name: Text, tally: Tally }

// The dip and the neighbors' loss are negative if sales ran above the line. Cutting them off at
// zero would count bad luck against an offer and never good luck for it.
pub type Impact {
  pub readonly during: Tally,
  pub readonly after: Tally,
  pub readonly neighbors: List<Neighbor>,
  pub readonly bump: Int,
  pub readonly dip: Int,
  pub readonly neighbor_loss: Int,
  pub readonly net: Int,
  // Roughly how far everyday ups and downs could move the net gain.
  pub readonly noise: Int,
}
  claim @net == @bump - @dip - @neighbor_loss
  claim @bump == @during.sold - @during.expected and @dip == @after.expected - @after.sold
  claim @neighbor_loss == @neighbors.sum(it => it.tally.expected - it.tally.sold)
  // An offer is only credited with units that the shelf as a whole sold beyond what was expected.
  claim @during.sold + @after.sold + @neighbors.sum(it => it.tally.sold)
    == @net + @during.expected + @after.expected + @neighbors.sum(it => it.tally.expected)

// Neighbors are measured over the whole bracket, since a shopper who switches brands and stocks up
// stays away from the old brand afterward too.
pub fn Impact.new(bracket: Bracket, promoted: Track, shelf: [Track]) -> Impact {
  claim result.during == promoted.tally(bracket.promotion.span, :promoted)
  claim result.after == promoted.tally(bracket.aftermath(), :promoted)

  during = promoted.tally(bracket.promotion.span, :promoted)
  after = promoted.tally(bracket.aftermath(), :promoted)
  var neighbors = List<Neighbor>()
  var variance = variance_over(promoted, during.days + after.days) + rush_variance(promoted, during)
  for track in shelf {
    if track.product.name == promoted.product.name { continue }
    tally = track.tally(bracket.span(), :neighbor)
    variance += variance_over(track, tally.days)
    neighbors.push(Neighbor { name: track.product.name, tally })
  }

  (bump, dip) = (during.surplus(), -after.surplus())
  neighbor_loss = neighbors.sum(it => it.tally.expected - it.tally.sold)
  net = bump - dip - neighbor_loss
  noise = (2.0 * variance.sqrt()).round().to_int() else panic("sales are bounded")
  Impact { during, after, neighbors, bump, dip, neighbor_loss, net, noise }
}

// Each day has its own noise. The line has some too, which doesn't cancel from week to week, since
// each of the seven weekdays keeps being compared with the same eight days.
fn variance_over(track: Track, days: Int) -> F64 {
  track.daily_variance * F64(days) * (1.0 + F64(days) / (7.0 * 8.0))
}

// The ups and downs grow along with the sales, so an offer's busy days add more than their share.
fn rush_variance(track: Track, during: Tally) -> F64 {
  growth = max(F64(during.sold) / F64(max(during.expected, 1)), 1.0)
  track.daily_variance * F64(during.days) * (growth * growth - 1.0)
}

pub table Verdict | label: Str          | tone: Literal {
  real_gain       | "Real gain"         | "gain"
  mostly_borrowed | "Mostly borrowed"   | "dip"
  mostly_taken    | "Mostly taken"      | "loss"
  net_loss        | "Net loss"          | "bad"
  too_close       | "Too close to call" | "quiet"
  no_bump         | "No bump"           | "quiet"
  unmeasured      | "Can't be measured" | "quiet"
}

pub fn Impact.verdict(self) -> Verdict {
  claim if result == :real_gain { @net > @noise and 2 * @net >= @bump > 0 }

  if @during.days == 0 { return :unmeasured }
  if @bump <= 0 { return :no_bump }
  if @net < -@noise { return :net_loss }
  if 2 * @net >= @bump {
    return if @net > @noise { :real_gain } else { :too_close }
  }

  if @bump <= @noise { return :too_close }
  if @dip >= @neighbor_loss { :mostly_borrowed } else { :mostly_taken }
}
