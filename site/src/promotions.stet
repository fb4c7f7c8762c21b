// A promotion is what gets reported: an offer, or several that can't be told apart because they
// share products and days.
import ./days { Span }
import ./offers { Offer }
import ./products { Product }
import ./schedules { Schedule }

pub type Promotion { pub readonly offers: List<Offer>, pub readonly span: Span }
  claim @offers.size > 0
  claim @offers[0].first == @span.first and any offer in @offers { offer.last == @span.last }
  // Its span has all of its offers' days, and no others. So a day without an offer parts two
  // promotions.
  claim every offer in @offers { @span.first <= offer.first and offer.last <= @span.last }
  claim every day in @span.first..=@span.last {
    any offer in @offers { offer.span().has(day) }
  }

fn Promotion.new(offer: Offer) -> Promotion { Promotion { offers: [offer], span: offer.span() } }

fn Promotion.joined(self, take other: Promotion) -> Promotion {
  proved require @span.meets(other.span)
  claim is_permutation(result.offers, @offers + old other.offers)
  claim every offer in @offers { result.offers.has(offer) }
  claim every offer in old other.offers { result.offers.has(offer) }
  claim every offer in result.offers { @offers.has(offer) or (old other.offers).has(offer) }

  offers = (@offers + other.offers).sorted_by(offer => (offer.first, offer.id))
  Promotion { offers, span: @span.joined(other.span) }
}

pub fn Promotion.promotes(self, product: Str) -> Bool {
  claim result == any offer in @offers { offer.products.has(product) }

  @offers.any(offer => offer.products.has(product))
}

pub fn Promotion.shares_a_product(self, other: Promotion) -> Bool {
  claim result == any a in @offers {
    any b in other.offers {
      any name in a.products { b.products.has(name) }
    }
  }

  @offers.any(offer => offer.products.any(product => other.promotes(product)))
}

fn Promotion.meets(self, other: Promotion) -> Bool {
  @span.meets(other.span) and @shares_a_product(other)
}

pub fn group(offers: [Offer]) -> List<Promotion> {
  claim is_permutation(result.flat_map(promotion => promotion.offers), offers)
  claim every offer in offers {
    any promotion in result { promotion.offers.has(offer) }
  }

  claim every promotion in result {
    every offer in promotion.offers { offers.has(offer) }
  }

  claim are_apart(result)

  // No offers are put together unless they have to be, to keep the promotions apart.
  claim every promotion in result { promotion.is_forced(offers) }

  var promotions = List<Promotion>()
  for done, offer in offers {
    invariant is_permutation(promotions.flat_map(it => it.offers), offers[..done])
    invariant every given in offers[..done] {
      any it in promotions { it.offers.has(given) }
    }

    invariant every it in promotions {
      every own in it.offers { offers.has(own) }
    }

    invariant every it in promotions { it.is_forced(offers) }
    invariant are_apart(promotions)

    // As it gains products and days, it may meet a promotion that none of its offers does.
    var growing = Promotion(offer)
    while promotions.find_where(it => it.meets(growing)) is some(at) {
      invariant is_permutation(
        promotions.flat_map(it => it.offers) + growing.offers,
        offers[..done + 1],
      )
      invariant every given in offers[..done + 1] {
        growing.offers.has(given) or any it in promotions { it.offers.has(given) }
      }

      invariant every it in promotions {
        every own in it.offers { offers.has(own) }
      }

      invariant every own in growing.offers { offers.has(own) }
      invariant growing.is_forced(offers) and every it in promotions { it.is_forced(offers) }
      invariant are_apart(promotions)

      spec before = growing
      spec all = promotions
      met = promotions.remove(at)
      growing = met.joined(growing)
      proof joining_keeps_the_offers(all, at, before, growing)
      proof joining_is_forced(met, before, growing, offers)
    }

    proof stay_apart(promotions, growing)
    promotions.push(growing)
  }

  promotions
}

// However the offers are split into promotions that are apart, one of those has all of this one's.
pub spec fn Promotion.is_forced(self, offers: [Offer]) -> Bool {
  every others: List<Promotion> {
    if is_split_of(others, offers) {
      any other in others { @is_part_of(other) }
    }
  }
}

spec fn is_split_of(promotions: [Promotion], offers: [Offer]) -> Bool {
  are_apart(promotions) and every offer in offers {
    any it in promotions { it.offers.has(offer) }
  }
}

proof fn joining_is_forced(a: Promotion, b: Promotion, both: Promotion, offers: [Offer]) {
  require a.is_forced(offers) and b.is_forced(offers) and a.meets(b)
  require every offer in both.offers { a.offers.has(offer) or b.offers.has(offer) }
  claim both.is_forced(offers)

  prove every others: List<Promotion> {
    if is_split_of(others, offers) {
      any other in others { both.is_part_of(other) }
    }
  } by {
    if others.find_where(it => a.is_part_of(it)) is some(i)
        and others.find_where(it => b.is_part_of(it)) is some(j) {
      prove others[i].shares_a_product(others[j])
      prove others[i].span.first <= a.span.first and a.span.last <= others[i].span.last
      prove others[j].span.first <= b.span.first and b.span.last <= others[j].span.last

      // Those two meet, so they can only be apart by being the same one.
      prove i == j
      prove both.is_part_of(others[i])
    }
  }
}

proof fn stay_apart(promotions: [Promotion], added: Promotion) {
  require are_apart(promotions) and every it in promotions { not it.meets(added) }
  claim are_apart(promotions + [added])

  prove every it in promotions { it.shares_a_product(added) == added.shares_a_product(it) }
}

proof fn joining_keeps_the_offers(
  promotions: [Promotion],
  at: Int,
  one: Promotion,
  both: Promotion,
) {
  require 0 <= at < promotions.size
  require is_permutation(both.offers, promotions[at].offers + one.offers)
  claim is_permutation(
    promotions.without(at).flat_map(it => it.offers) + both.offers,
    promotions.flat_map(it => it.offers) + one.offers,
  )

  prove promotions == promotions[..at] + [promotions[at]] + promotions[at + 1..]
}

spec fn Promotion.is_part_of(self, other: Promotion) -> Bool {
  every offer in @offers { other.offers.has(offer) }
}

// There's a day or more between any two that share a product.
spec fn are_apart(promotions: [Promotion]) -> Bool {
  every i, one in promotions {
    every j, other in promotions {
      i == j
        or not one.shares_a_product(other)
        or one.span.last + 1 < other.span.first
        or other.span.last + 1 < one.span.first
    }
  }
}

// A promotion goes by the id of its earliest offer.
pub fn Promotion.id(self) -> Int { @offers[0].id }

pub fn Promotion.schedule(self, product: Str) -> Schedule {
  claim every offer in @offers {
    if offer.products.has(product) { result.spans.has(offer.span()) }
  }

  claim every span in result.spans {
    any offer in @offers { offer.products.has(product) and offer.span() == span }
  }

  var spans = List<Span>()
  for offer in @offers {
    if offer.products.has(product) { spans.push(offer.span()) }
  }

  Schedule { spans }
}

pub fn Promotion.title(self) -> Text { @offers.map(offer => offer.name).join(" + ") }

pub fn Promotion.has_offer(self, id: Int) -> Bool {
  claim result == any offer in @offers { offer.id == id }

  @offers.any(offer => offer.id == id)
}

// The days over which a promotion is measured: its own, and then `aftermath_days` more. That can't
// be stretched past `room`, where the next promotion of any of its products starts, or their
// records end.
pub data Bracket {
  promotion: Promotion,
  // The promoted products, in the shelf's order.
  products: List<Text>,
  aftermath_days: Int,
  room: Int,
  last_record: Int,
}

pub fn Bracket.span(self) -> Span {
  claim result.first == @promotion.span.first
    and result.last - @promotion.span.last == @aftermath_days

  Span { first: @promotion.span.first, last: @promotion.span.last + @aftermath_days }
}

pub fn Bracket.aftermath(self) -> Span {
  // No day of the bracket is in both the bump and the dip, or in neither.
  claim result.first == @promotion.span.last + 1 and result.last == @span().last

  Span { ..@span(), first: @promotion.span.last + 1 }
}

// Whether the aftermath that was asked for doesn't fit.
pub fn Bracket.is_cut_short(self) -> Bool {
  claim result == any offer in @promotion.offers {
    offer.last + offer.aftermath > @promotion.span.last + @aftermath_days
  }

  @promotion.wanted_aftermath() > @aftermath_days
}

// The days of aftermath that were asked for, whether or not there's room for them.
pub fn Promotion.wanted_aftermath(self) -> Int {
  claim result >= 0
  claim every offer in @offers { offer.last + offer.aftermath <= @span.last + result }
  claim any offer in @offers { offer.last + offer.aftermath == @span.last + result }

  var days = 0
  for offer in @offers {
    invariant days == 0 or any it in @offers { it.last + it.aftermath == @span.last + days }

    days = max(days, offer.reach().last - @span.last)
  }

  days
}

// A bracket ends where the last of its offers' aftermaths does, unless it runs out of room first.
pub spec fn Bracket.has_its_aftermath(self) -> Bool {
  end = @promotion.span.last + @aftermath_days
  is_long_enough = every offer in @promotion.offers { offer.last + offer.aftermath <= end }
  0 <= @aftermath_days <= @room
    and (is_long_enough or @aftermath_days == @room)
    and any offer in @promotion.offers { end <= offer.last + offer.aftermath }
}

// The last day on record for any of its products, or its own last day if that's later.
pub fn Promotion.last_record(self, products: [Product]) -> Int {
  claim result >= @span.last
  claim every it in products {
    if @promotes(it.name) { it.first + it.readings.size - 1 <= result }
  }

  claim result == @span.last or any it in products {
    @promotes(it.name) and it.first + it.readings.size - 1 == result
  }

  var last = @span.last
  for product in products {
    if @promotes(product.name) { last = max(last, product.span().last) }
  }

  last
}

// A bracket has room up to the last record, or the eve of the next promotion that shares a product
// if that's sooner.
pub spec fn Bracket.has_its_room(self, promotions: [Promotion]) -> Bool {
  last = @promotion.span.last
  limit = last + @room
  last <= limit <= @last_record
    and (every next in promotions {
      not (last < next.span.first <= limit and @promotion.shares_a_product(next))
    })
    and (limit == @last_record or any next in promotions {
      next.span.first == limit + 1 and @promotion.shares_a_product(next)
    })
}

// It lists those of `products` that it promotes, and knows where their records end.
pub spec fn Bracket.has_its_products(self, products: [Product]) -> Bool {
  (every it in products {
    if @promotion.promotes(it.name) { @products.has(it.name) }
  })
    and (every name in @products {
      any offer in @promotion.offers { offer.products.has(name) }
    })
    and @last_record == @promotion.last_record(products)
}

// They have no product in common, or else they share no day and their promotions don't touch.
pub spec fn Bracket.is_apart_from(self, other: Bracket) -> Bool {
  not @promotion.shares_a_product(other.promotion)
    or @promotion.span.last + max(@aftermath_days, 1) < other.promotion.span.first
    or other.promotion.span.last + max(other.aftermath_days, 1) < @promotion.span.first
}

fn Bracket.new(promotion: Promotion, among: [Promotion], products: [Product]) -> Bracket {
  claim result.promotion == promotion and result.has_its_products(products)
  claim result.has_its_aftermath() and result.has_its_room(among)

  last_record = promotion.last_record(products)
  var limit = last_record
  for next in among {
    if promotion.span.last < next.span.first <= limit and promotion.shares_a_product(next) {
      limit = next.span.first - 1
    }
  }

  room = limit - promotion.span.last
  Bracket {
    promotion,
    products: products.map(it => it.name).filter(name => promotion.promotes(name)),
    aftermath_days: min(promotion.wanted_aftermath(), room),
    room,
    last_record,
  }
}

// Brackets a shelf's offers, earliest first, and then in the order of the products.
pub fn brackets(offers: [Offer], products: [Product]) -> List<Bracket> {
  claim is_permutation(result.map(bracket => bracket.promotion), group(offers))
  claim every offer in offers {
    any bracket in result { bracket.promotion.offers.has(offer) }
  }

  claim every bracket in result {
    every offer in bracket.promotion.offers { offers.has(offer) }
  }

  claim every bracket in result {
    bracket.has_its_aftermath() and bracket.has_its_products(products)
  }

  claim every bracket in result { bracket.has_its_room(result.map(it => it.promotion)) }
  claim every i, one in result {
    every j, other in result { i == j or one.is_apart_from(other) }
  }

  promotions = group(offers)
  sorted = promotions.sorted_by(it => {
    place = products.find_where(product => it.promotes(product.name)) else products.size
    (it.span.first, place)
  })

  found = sorted.map(promotion => Bracket(promotion, sorted, products))
  prove every i, one in found {
    every j, other in found { i == j or one.is_apart_from(other) }
  } by {
    brackets_stay_apart(sorted, i, j, one, other)
  }

  found
}

proof fn brackets_stay_apart(among: [Promotion], i: Int, j: Int, one: Bracket, other: Bracket) {
  require are_apart(among) and among.get(i) == one.promotion and among.get(j) == other.promotion
  require one.has_its_aftermath() and one.has_its_room(among)
  require other.has_its_aftermath() and other.has_its_room(among)
  claim i == j or one.is_apart_from(other)

  prove among[i].shares_a_product(among[j]) == among[j].shares_a_product(among[i])
}

pub proof fn a_listed_product_is_shared(one: Bracket, other: Bracket, products: [Product]) {
  require one.has_its_products(products) and other.has_its_products(products)
  claim one.promotion.shares_a_product(other.promotion)
    or every name in one.products { not other.products.has(name) }
}
