// What a promotion did, in units.
import ./doubts { Doubt }
import ./noise { give_or_take }
import ./promotions { Bracket }
import ./shares { Share, promoted_days }
import ./tracks { Track }

// The dip and the neighbors' loss are negative if sales ran above the line. Cutting them off at
// zero would count bad luck against an offer and never good luck for it.
pub type Impact {
  // There's one for each of the shelf's products, in its order.
  pub readonly shares: List<Share>,
  pub readonly bump: Int,
  pub readonly dip: Int,
  pub readonly neighbor_loss: Int,
  pub readonly net: Int,
  // Roughly how far everyday ups and downs could move the net gain, if there are days enough to
  // tell.
  pub readonly noise: Int?,
  // What products failed to sell for want of stock. Their shoppers may have bought something else
  // on the shelf, which would pass for a gain.
  pub readonly displaced: Int,
  // The aftermath's days, before the next offer or the end of the records cut it short.
  pub readonly wanted_aftermath: Int,
}
  claim @net == @bump - @dip - @neighbor_loss
  // The products' figures add up exactly to the totals.
  claim @bump == @shares.sum(it => it.during.sold - it.during.expected)
  claim @dip == @shares.sum(it => it.after.expected - it.after.sold)
  claim @neighbor_loss == @shares.sum(it => it.beside.expected - it.beside.sold)
  claim @displaced >= 0 and (@noise else 0) >= 0
  claim every it in @shares {
    it.during.days >= 0 and it.after.days >= 0 and it.beside.days >= 0
  }
  // An offer is only credited with what was sold beyond the line on the days that were counted.
  claim @shares.sum(it => it.during.sold + it.after.sold + it.beside.sold)
    == @net + @shares.sum(it => it.during.expected + it.after.expected + it.beside.expected)

pub fn Impact.new(bracket: Bracket, shelf: [Track]) -> Impact {
  claim result.shares.size == shelf.size
  claim every i, track in shelf {
    result.shares[i] == Share(bracket, track, promoted_days(bracket, shelf))
  }

  claim result.wanted_aftermath == bracket.promotion.wanted_aftermath()

  counted = promoted_days(bracket, shelf)
  shares = shelf.map(track => Share(bracket, track, counted))
  noise = give_or_take(shares, shelf, counted.size)
  add_up(shares, noise, bracket.promotion.wanted_aftermath())
}

fn add_up(take shares: List<Share>, noise: Int?, wanted_aftermath: Int) -> Impact {
  proved require every share in shares { share.unmet >= 0 }
  proved require every it in shares {
    it.during.days >= 0 and it.after.days >= 0 and it.beside.days >= 0
  }

  proved require (noise else 0) >= 0
  claim result.shares == old shares and result.wanted_aftermath == wanted_aftermath

  bump = shares.sum(it => it.during.sold - it.during.expected)
  dip = shares.sum(it => it.after.expected - it.after.sold)
  neighbor_loss = shares.sum(it => it.beside.expected - it.beside.sold)
  net = bump - dip - neighbor_loss
  displaced = shares.sum(it => it.unmet).ceil_div(100)
  Impact { shares, bump, dip, neighbor_loss, net, noise, displaced, wanted_aftermath }
}

pub table Verdict  | label: Str          | tone: Literal {
  real_gain        | "Real gain"         | "gain"
  unconfirmed      | "Gain unconfirmed"  | "quiet"
  mostly_shifted   | "Mostly shifted"    | "offset"
  mostly_borrowed  | "Mostly borrowed"   | "dip"
  mostly_taken     | "Mostly taken"      | "loss"
  net_loss         | "Net loss"          | "bad"
  loss_unconfirmed | "Loss unconfirmed"  | "quiet"
  too_close        | "Too close to call" | "quiet"
  no_bump          | "No bump"           | "quiet"
  unmeasured       | "Can't be measured" | "quiet"
}

fn Impact.has(self, doubt: Doubt) -> Bool {
  @shares.any(it => doubt.is_raised_by(it, @wanted_aftermath))
}

pub fn Impact.shares_that_raise(self, doubt: Doubt) -> List<Share> {
  @shares.filter(it => doubt.is_raised_by(it, @wanted_aftermath))
}

// The doubts that the analyst is told of. One that only counts against a gain is left out unless
// it's holding one back.
pub fn Impact.doubts(self) -> List<Doubt> {
  // No verdict is unconfirmed without a reason to give, and no firm one has a doubt against it.
  claim if @verdict() is :unconfirmed | :loss_unconfirmed { not result.is_empty() }
  claim if @verdict() is :real_gain | :net_loss { result.is_empty() }

  is_gain_held_back = @verdict() == :unconfirmed
  Doubt.all.filter(it => (it.cuts_both_ways or is_gain_held_back) and @has(it))
}

pub spec fn Impact.counts_an_offer_day(self) -> Bool {
  any share in @shares { share.during.days != 0 }
}

// Each product's figures are rounded on their own. So several that sold just what was expected
// between them, and what a shortage sent their way, can seem to have sold a unit or two more.
fn Impact.may_be_rounding(self) -> Bool {
  sold = @shares.sum(it => it.during.sold + it.after.sold + it.beside.sold)
  lines = @shares.sum(it => it.during.hundredths + it.after.hundredths + it.beside.hundredths)
  if @shares.count(it => it.is_promoted()) <= 1 and 100 * @net <= 100 * sold - lines {
    return false
  }

  // Each day's line may itself be out by half a hundredth.
  days = @shares.sum(it => it.during.days + it.after.days + it.beside.days)
  2 * (100 * (sold - @displaced) - lines) <= days
}

pub fn Impact.verdict(self) -> Verdict {
  claim if result is :real_gain | :unconfirmed {
    @noise is some(limit) and @net > limit + @displaced and 2 * @net >= @bump > 0
  }

  // Shoppers who only switch leave the shelf selling what its lines add up to, and what products
  // failed to sell for want of stock.
  spec sold = @shares.sum(it => it.during.sold + it.after.sold + it.beside.sold)
  spec lines = @shares.sum(it => it.during.hundredths + it.after.hundredths + it.beside.hundredths)
  spec extra = 100 * (sold - @displaced) - lines
  claim if extra <= 0 { result != :real_gain }

  // With several products promoted, or a net that was rounded up, that's give or take half a
  // hundredth a day.
  spec days = @shares.sum(it => it.during.days + it.after.days + it.beside.days)
  spec only_switched = 2 * extra <= days
    and (@shares.count(it => it.is_promoted()) > 1 or 100 * @net > 100 * sold - lines)
  claim if only_switched { result != :real_gain }

  spec looks_both_ways = every it in @shares { 2 * it.one_sided_days <= it.during.days }
  claim if @counts_an_offer_day()
      and @noise is some(limit)
      and @net - @displaced > limit >= 0
      and 2 * @net >= @bump > 0
      and not only_switched {
    is_checked = every it in @shares {
      (it.during.days == 0 or 2 * it.aftermath_days >= @wanted_aftermath)
        and not it.is_rival
        and it.blind_spots.is_empty()
    }

    result == if is_checked and looks_both_ways { Verdict.real_gain } else { Verdict.unconfirmed }
  }

  // The page hides the figures of a promotion that's unmeasured.
  claim (result == :unmeasured) == not @counts_an_offer_day()
  claim (result is :net_loss | :loss_unconfirmed)
    == (@counts_an_offer_day() and @bump > 0 and @noise is some(limit) and @net < -limit)
  claim if result == :net_loss { looks_both_ways }
  claim if result == :loss_unconfirmed { not looks_both_ways }
  claim if result == :no_bump { @bump <= 0 }
  claim if result == :mostly_borrowed { 2 * @dip > @bump }
  claim if result == :mostly_taken { 2 * @neighbor_loss > @bump }

  if @shares.all(it => it.during.days == 0) { return :unmeasured }
  if @bump <= 0 { return :no_bump }
  noise = @noise else return :too_close
  if @net < -noise {
    is_in_doubt = Doubt.all.any(it => it.cuts_both_ways and @has(it))
    return if is_in_doubt { :loss_unconfirmed } else { :net_loss }
  }

  if 2 * @net >= @bump {
    if @net - @displaced <= noise or @may_be_rounding() { return :too_close }
    return if Doubt.all.any(it => @has(it)) { :unconfirmed } else { :real_gain }
  }

  if @bump <= noise { return :too_close }
  if 2 * max(@dip, @neighbor_loss) <= @bump { return :mostly_shifted }
  if @dip >= @neighbor_loss { :mostly_borrowed } else { :mostly_taken }
}
