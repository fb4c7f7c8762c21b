// A promotion is what gets reported: an offer, or several that can't be told apart because they
// share products and days.
import ./days { Span }
import ./offers { Offer }
import ./products { Product }
import ./schedules { Schedule }

pub type Promotion { pub readonly offers: List<Offer>, pub readonly span: Span }
  claim @offers.size > 0
  claim any offer in @offers { offer.first == @span.first }
  claim any offer in @offers { offer.last == @span.last }
  // Its span has all of its offers' days, and no others. So a day without an offer parts two
  // promotions.
  claim every offer in @offers { @span.first <= offer.first and offer.last <= @span.last }
  claim every day in @span.first..=@span.last {
    any offer in @offers { offer.span().has(day) }
  }

fn Promotion.new(offer: Offer) -> Promotion { Promotion { offers: [offer], span: offer.span() } }

fn Promotion.joined(self, take other: Promotion) -> Promotion {
  proved require @span.meets(other.span)

  offers = (@offers + other.offers).sorted_by(offer => (offer.first, offer.id))
  Promotion { offers, span: @span.joined(other.span) }
}

pub fn Promotion.promotes(self, product: Str) -> Bool {
  claim result == any offer in @offers { offer.products.has(product) }

  @offers.any(offer => offer.products.has(product))
}

pub fn Promotion.shares_a_product(self, other: Promotion) -> Bool {
  @offers.any(offer => offer.products.any(product => other.promotes(product)))
}

fn Promotion.meets(self, other: Promotion) -> Bool {
  @span.meets(other.span) and @shares_a_product(other)
}

pub fn group(offers: [Offer]) -> List<Promotion> {
  claim is_permutation(result.flat_map(promotion => promotion.offers), offers)
  claim every offer in offers {
    any promotion in result { promotion.offers.has(offer) }
  }

  claim every promotion in result {
    every offer in promotion.offers { offers.has(offer) }
  }

  claim are_apart(result)

  var promotions = List<Promotion>()
  for offer in offers {
    // As it gains products and days, it may meet a promotion that none of its offers does.
    var growing = Promotion(offer)
    while promotions.find_where(it => it.meets(growing)) is some(at) {
      growing = promotions.remove(at).joined(growing)
    }

    promotions.push(growing)
  }

  promotions
}

// There's a day or more between any two that share a product.
pub spec fn are_apart(promotions: [Promotion]) -> Bool {
  every i, one in promotions {
    every j, other in promotions {
      i == j
        or not one.shares_a_product(other)
        or one.span.last + 1 < other.span.first
        or other.span.last + 1 < one.span.first
    }
  }
}

// A promotion goes by the id of its earliest offer.
pub fn Promotion.id(self) -> Int { @offers[0].id }

pub fn Promotion.schedule(self, product: Str) -> Schedule {
  var spans = List<Span>()
  for offer in @offers {
    if offer.products.has(product) { spans.push(offer.span()) }
  }

  Schedule { spans }
}

pub fn Promotion.title(self) -> Text { @offers.map(offer => offer.name).join(" + ") }

pub fn Promotion.has_offer(self, id: Int) -> Bool {
  claim result == any offer in @offers { offer.id == id }

  @offers.any(offer => offer.id == id)
}

// The days over which a promotion is measured: its own, and then `aftermath_days` more. That can't
// be stretched past `room`, where the next promotion of any of its products starts, or their
// records end.
pub data Bracket {
  promotion: Promotion,
  // The promoted products, in the shelf's order.
  products: List<Text>,
  aftermath_days: Int,
  room: Int,
  last_record: Int,
}

pub fn Bracket.span(self) -> Span {
  claim result.first == @promotion.span.first
    and result.last - @promotion.span.last == @aftermath_days

  Span { first: @promotion.span.first, last: @promotion.span.last + @aftermath_days }
}

pub fn Bracket.aftermath(self) -> Span {
  // No day of the bracket is in both the bump and the dip, or in neither.
  claim result.first == @promotion.span.last + 1 and result.last == @span().last

  Span { ..@span(), first: @promotion.span.last + 1 }
}

// Whether the aftermath that was asked for doesn't fit.
pub fn Bracket.is_cut_short(self) -> Bool {
  claim result == any offer in @promotion.offers {
    offer.last + offer.aftermath > @promotion.span.last + @aftermath_days
  }

  @promotion.wanted_aftermath() > @aftermath_days
}

// The days of aftermath that were asked for, whether or not there's room for them.
pub fn Promotion.wanted_aftermath(self) -> Int {
  claim result >= 0
  claim every offer in @offers { offer.last + offer.aftermath <= @span.last + result }
  claim any offer in @offers { offer.last + offer.aftermath == @span.last + result }

  var days = 0
  for offer in @offers {
    invariant days == 0 or any it in @offers { it.last + it.aftermath == @span.last + days }

    days = max(days, offer.reach().last - @span.last)
  }

  days
}

// A bracket ends where the last of its offers' aftermaths does, unless it runs out of room first.
pub spec fn Bracket.has_its_aftermath(self) -> Bool {
  end = @promotion.span.last + @aftermath_days
  is_long_enough = every offer in @promotion.offers { offer.last + offer.aftermath <= end }
  0 <= @aftermath_days <= @room
    and (is_long_enough or @aftermath_days == @room)
    and any offer in @promotion.offers { end <= offer.last + offer.aftermath }
}

// The last day on record for any of its products, or its own last day if that's later.
pub fn Promotion.last_record(self, products: [Product]) -> Int {
  claim result >= @span.last
  claim every it in products {
    if @promotes(it.name) { it.first + it.readings.size - 1 <= result }
  }

  claim result == @span.last or any it in products {
    @promotes(it.name) and it.first + it.readings.size - 1 == result
  }

  var last = @span.last
  for product in products {
    if @promotes(product.name) { last = max(last, product.span().last) }
  }

  last
}

// A bracket has room up to the last record, or the eve of the next promotion that shares a product
// if that's sooner.
pub spec fn Bracket.has_its_room(self, promotions: [Promotion]) -> Bool {
  last = @promotion.span.last
  limit = last + @room
  last <= limit <= @last_record
    and (every next in promotions {
      not (last < next.span.first <= limit and @promotion.shares_a_product(next))
    })
    and (limit == @last_record or any next in promotions {
      next.span.first == limit + 1 and @promotion.shares_a_product(next)
    })
}

// They have no product in common, or else they share no day and their promotions don't touch.
pub spec fn Bracket.is_apart_from(self, other: Bracket) -> Bool {
  not @promotion.shares_a_product(other.promotion)
    or @promotion.span.last + max(@aftermath_days, 1) < other.promotion.span.first
    or other.promotion.span.last + max(other.aftermath_days, 1) < @promotion.span.first
}

pub fn Bracket.new(promotion: Promotion, among: [Promotion], products: [Product]) -> Bracket {
  claim result.promotion == promotion and result.last_record == promotion.last_record(products)
  claim result.has_its_aftermath() and result.has_its_room(among)

  last_record = promotion.last_record(products)
  var limit = last_record
  for next in among {
    if promotion.span.last < next.span.first <= limit and promotion.shares_a_product(next) {
      limit = next.span.first - 1
    }
  }

  room = limit - promotion.span.last
  Bracket {
    promotion,
    products: products.map(it => it.name).filter(name => promotion.promotes(name)),
    aftermath_days: min(promotion.wanted_aftermath(), room),
    room,
    last_record,
  }
}

// Brackets a shelf's offers, earliest first, and then in the order of the products.
pub fn brackets(offers: [Offer], products: [Product]) -> List<Bracket> {
  promotions = group(offers)
  promotions
    .sorted_by(
      it => (
        it.span.first,
        products.find_where(product => it.promotes(product.name)) else products.size,
      )
    )
    .map(promotion => Bracket(promotion, promotions, products))
}
