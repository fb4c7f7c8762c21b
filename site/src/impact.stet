// What a promotion did, in units.
import ./doubts { Doubt }
import ./give_or_take { estimate }
import ./promotions { Bracket }
import ./shares { Share, promoted_days }
import ./tracks { Tally, Track }

// The dip and the neighbors' loss are negative if sales ran above the line. Cutting them off at
// zero would count bad luck against an offer and never good luck for it.
pub type Impact {
  // There's one for each of the shelf's products, in its order.
  pub readonly shares: List<Share>,
  pub readonly bump: Int,
  pub readonly dip: Int,
  pub readonly neighbor_loss: Int,
  pub readonly net: Int,
  // Roughly how far everyday ups and downs could move the net gain, if there are days enough to
  // tell.
  pub readonly give_or_take: Int?,
  // What products failed to sell for want of stock. Their shoppers may have bought something else
  // on the shelf, which would pass for a gain.
  pub readonly displaced: Int,
  // The aftermath's days, before the next offer or the end of the records cut it short.
  pub readonly wanted_aftermath: Int,
}
  claim @net == @bump - @dip - @neighbor_loss
  // The products' figures add up exactly to the totals.
  claim @bump == @shares.sum(it => it.during.sold - it.during.expected)
  claim @dip == @shares.sum(it => it.after.expected - it.after.sold)
  claim @neighbor_loss == @shares.sum(it => it.beside.expected - it.beside.sold)
  claim @displaced >= 0 and (@give_or_take else 0) >= 0
  claim every it in @shares {
    it.during.days >= 0 and it.after.days >= 0 and it.beside.days >= 0
  }
  // An offer is only credited with what was sold beyond the line on the days that were counted.
  claim total_of(@shares, it => it.sold) == @net + total_of(@shares, it => it.expected)

pub fn Impact.new(bracket: Bracket, shelf: [Track]) -> Impact {
  claim result.shares.size == shelf.size
  claim every i, track in shelf {
    result.shares[i] == Share(bracket, track, promoted_days(bracket, shelf))
  }

  claim result.wanted_aftermath == bracket.promotion.wanted_aftermath()

  counted = promoted_days(bracket, shelf)
  shares = shelf.map(track => Share(bracket, track, counted))
  give_or_take = estimate(shares, shelf, counted.size)
  add_up(shares, give_or_take, bracket.promotion.wanted_aftermath())
}

fn add_up(take shares: List<Share>, give_or_take: Int?, wanted_aftermath: Int) -> Impact {
  proved require every share in shares { share.unmet >= 0 }
  proved require every it in shares {
    it.during.days >= 0 and it.after.days >= 0 and it.beside.days >= 0
  }

  proved require (give_or_take else 0) >= 0
  claim result.shares == old shares and result.wanted_aftermath == wanted_aftermath

  bump = shares.sum(it => it.during.sold - it.during.expected)
  dip = shares.sum(it => it.after.expected - it.after.sold)
  neighbor_loss = shares.sum(it => it.beside.expected - it.beside.sold)
  net = bump - dip - neighbor_loss
  displaced = shares.sum(it => it.unmet).ceil_div(100)
  Impact { shares, bump, dip, neighbor_loss, net, give_or_take, displaced, wanted_aftermath }
}

// The table's search goes by the names in the first column, so renaming one changes what it finds.
pub table Verdict  | label: Str          | tone: Literal {
  real_gain        | "Real gain"         | "gain"
  unconfirmed      | "Gain unconfirmed"  | "quiet"
  mostly_shifted   | "Mostly shifted"    | "offset"
  mostly_borrowed  | "Mostly borrowed"   | "dip"
  mostly_taken     | "Mostly taken"      | "loss"
  net_loss         | "Net loss"          | "bad"
  loss_unconfirmed | "Loss unconfirmed"  | "quiet"
  too_close        | "Too close to call" | "quiet"
  no_bump          | "No bump"           | "quiet"
  unmeasured       | "Can't be measured" | "quiet"
}

pub fn Impact.verdict(self) -> Verdict {
  spec limit = @give_or_take else 0
  spec has_bump = @counts_an_offer_day() and @bump > 0
  spec is_judged = has_bump and @give_or_take is not none

  // Can't be measured, for which the page hides the figures.
  claim (result == :unmeasured) == not @counts_an_offer_day()

  // No bump.
  claim (result == :no_bump) == (@counts_an_offer_day() and @bump <= 0)

  // Real gain, and Gain unconfirmed.
  spec is_gain =
    is_judged and 2 * @net >= @bump and @net > limit + @displaced and not @is_within_rounding()
  spec is_confirmed = @misses_no_loss() and not @has_a_mostly_one_sided_line()
  claim (result == :real_gain) == (is_gain and is_confirmed)
  claim (result == :unconfirmed) == (is_gain and not is_confirmed)

  // Shoppers who only switch leave the shelf selling what its lines add up to, and what products
  // failed to sell for want of stock. That's never a real gain, however the figures round.
  claim if @unrounded_net() <= 100 * @displaced { result != :real_gain }

  // Net loss, and Loss unconfirmed.
  spec is_loss = is_judged and @net < -limit
  claim (result == :net_loss) == (is_loss and not @has_a_mostly_one_sided_line())
  claim (result == :loss_unconfirmed) == (is_loss and @has_a_mostly_one_sided_line())

  // Mostly borrowed, Mostly taken and Mostly shifted.
  spec is_mostly_gone = is_judged and @bump > limit and 2 * @net < @bump and not is_loss
  claim (result == :mostly_borrowed)
    == (is_mostly_gone and 2 * @dip > @bump and @dip >= @neighbor_loss)
  claim (result == :mostly_taken)
    == (is_mostly_gone and 2 * @neighbor_loss > @bump and @neighbor_loss > @dip)
  claim (result == :mostly_shifted)
    == (is_mostly_gone and 2 * @dip <= @bump and 2 * @neighbor_loss <= @bump)

  // Too close to call.
  claim (result == :too_close) == (has_bump and not (is_gain or is_loss or is_mostly_gone))

  if @shares.all(it => it.during.days == 0) { return :unmeasured }
  if @bump <= 0 { return :no_bump }
  give_or_take = @give_or_take else return :too_close
  if @net < -give_or_take {
    is_in_doubt = Doubt.all.any(it => it.cuts_both_ways and @has(it))
    return if is_in_doubt { :loss_unconfirmed } else { :net_loss }
  }

  if 2 * @net >= @bump {
    if @net - @displaced <= give_or_take or @may_be_rounding() { return :too_close }
    return if Doubt.all.any(it => @has(it)) { :unconfirmed } else { :real_gain }
  }

  if @bump <= give_or_take { return :too_close }
  if 2 * max(@dip, @neighbor_loss) <= @bump { return :mostly_shifted }
  if @dip >= @neighbor_loss { :mostly_borrowed } else { :mostly_taken }
}

// Whether rounding alone could explain a gain. Each product's figures are rounded on their own, so
// a shelf that sold just what was expected, and what a shortage sent its way, can seem to have sold
// a unit or two more. That can happen whether one product is promoted or several.
fn Impact.may_be_rounding(self) -> Bool {
  claim result == @is_within_rounding()

  unrounded_net = @shares.sum(it => it.unrounded_surplus())

  // Each day's line is itself rounded, so it may be out by half a hundredth.
  days = @shares.sum(it => it.counted_days())
  is_within_slack = 2 * (unrounded_net - 100 * @displaced) <= days

  // On a long shelf that slack comes to whole units, and can swallow a gain that's really there. So
  // with one product promoted, it only goes as far as it must to keep switching from being a real
  // gain: a net that wasn't rounded up stands. With several, it's held against every net.
  is_on_several = @shares.count(it => it.is_promoted()) > 1
  was_rounded_up = 100 * @net > unrounded_net
  is_within_slack and (is_on_several or was_rounded_up)
}

// The doubts that the analyst is told of. One that only counts against a gain is left out unless
// it's holding one back.
pub fn Impact.doubts(self) -> List<Doubt> {
  // No verdict is unconfirmed without a reason to give, and no firm one has a doubt against it.
  claim if @verdict() is :unconfirmed | :loss_unconfirmed { not result.is_empty() }
  claim if @verdict() is :real_gain | :net_loss { result.is_empty() }

  is_gain_held_back = @verdict() == :unconfirmed
  Doubt.all.filter(it => (it.cuts_both_ways or is_gain_held_back) and @has(it))
}

fn Impact.has(self, doubt: Doubt) -> Bool {
  @shares.any(it => doubt.is_raised_by(it, @wanted_aftermath))
}

pub fn Impact.shares_that_raise(self, doubt: Doubt) -> List<Share> {
  @shares.filter(it => doubt.is_raised_by(it, @wanted_aftermath))
}

// The rest are the terms that the claims are stated in. They don't call the helpers above, so that
// one slip can't change both the code and what checks it.

pub spec fn Impact.counts_an_offer_day(self) -> Bool {
  any share in @shares { share.during.days != 0 }
}

// Neither a later dip nor a neighbor's loss can have gone uncounted.
spec fn Impact.misses_no_loss(self) -> Bool {
  every it in @shares {
    (it.during.days == 0 or 2 * it.aftermath_days >= @wanted_aftermath)
      and not it.is_rival
      and it.blind_spots.is_empty()
  }
}

spec fn Impact.has_a_mostly_one_sided_line(self) -> Bool {
  any it in @shares { 2 * it.one_sided_days > it.during.days }
}

// In hundredths of a unit.
spec fn Impact.unrounded_net(self) -> Int {
  100 * total_of(@shares, it => it.sold) - total_of(@shares, it => it.hundredths)
}

spec fn Impact.is_within_rounding(self) -> Bool {
  2 * (@unrounded_net() - 100 * @displaced) <= total_of(@shares, it => it.days)
    and (@shares.count(it => it.is_promoted()) > 1 or 100 * @net > @unrounded_net())
}

// Adds up one figure over all of the products' tallies.
spec fn total_of(shares: [Share], figure: fn(Tally) -> Int) -> Int {
  shares.sum(it => figure(it.during) + figure(it.after) + figure(it.beside))
}
