// A promotion is what gets reported: an offer, or a chain of offers on one product that overlap or
// touch.
import ./days { Span }
import ./offers { Offer }
import ./schedules { Schedule }

pub type Promotion { pub readonly offers: List<Offer>, pub readonly span: Span }
  claim @offers.size > 0
  claim @offers[0].first == @span.first and any offer in @offers { offer.last == @span.last }
  // Its span has all of its offers' days, and no others. So a day without an offer parts two
  // promotions.
  claim every offer in @offers { @span.first <= offer.first and offer.last <= @span.last }
  claim every day in @span.first..=@span.last {
    any offer in @offers { offer.span().has(day) }
  }

fn Promotion.new(offer: Offer) -> Promotion { Promotion { offers: [offer], span: offer.span() } }

fn Promotion.add(edit self, offer: Offer) {
  proved require @span.first <= offer.first <= @span.last + 1

  @offers.push(offer)
  @span.last = max(@span.last, offer.last)
}

// Groups one product's offers, earliest first.
pub fn group(offers: [Offer]) -> List<Promotion> {
  claim is_permutation(result.flat_map(promotion => promotion.offers), offers)
  claim every offer in offers {
    any promotion in result { promotion.offers.has(offer) }
  }

  claim every promotion in result {
    every offer in promotion.offers { offers.has(offer) }
  }

  claim are_in_order(result)

  sorted = offers.sorted_by(offer => offer.first)
  var promotions = List<Promotion>()
  var open = Promotion(sorted.first() else return [])
  for i in 1..sorted.size {
    invariant promotions.flat_map(promotion => promotion.offers) + open.offers == sorted[..i]

    offer = sorted[i]
    if offer.first <= open.span.last + 1 {
      open.add(offer)
    } else {
      promotions.push(replace(edit open, Promotion(offer)))
    }
  }

  promotions.push(open)
  promotions
}

// There's a day or more between each and the next.
spec fn are_in_order(promotions: [Promotion]) -> Bool {
  every later in 0..promotions.size {
    every earlier in 0..later {
      promotions[earlier].span.last + 1 < promotions[later].span.first
    }
  }
}

pub proof fn offers_that_meet_stay_together(offers: [Offer]) {
  claim every i, one in group(offers) {
    every j, other in group(offers) {
      every a in one.offers {
        every b in other.offers {
          if a.meets(b) { i == j }
        }
      }
    }
  }
}

// Its offers are from `offers`, and it has each of those that meets one of them.
pub spec fn Promotion.is_whole_among(self, offers: [Offer]) -> Bool {
  every one in @offers {
    offers.has(one) and every other in offers {
      if one.meets(other) { @offers.has(other) }
    }
  }
}

// A promotion goes by the id of its earliest offer.
pub fn Promotion.id(self) -> Int { @offers[0].id }

pub fn Promotion.product(self) -> Str { @offers[0].product }

pub fn Promotion.schedule(self, product: Str) -> Schedule {
  Schedule { spans: @offers.filter(it => it.product == product).map(it => it.span()) }
}

pub fn Promotion.title(self) -> Text { @offers.map(offer => offer.name).join(" + ") }

pub fn Promotion.has_offer(self, id: Int) -> Bool {
  claim result == any offer in @offers { offer.id == id }

  @offers.any(offer => offer.id == id)
}

// The days over which a promotion is measured: its own, and then `aftermath_days` more. That can't
// be stretched past `room`, where the product's next offer starts or its records end.
pub data Bracket { promotion: Promotion, aftermath_days: Int, room: Int }

pub fn Bracket.span(self) -> Span {
  claim result.first == @promotion.span.first
    and result.last - @promotion.span.last == @aftermath_days

  Span { first: @promotion.span.first, last: @promotion.span.last + @aftermath_days }
}

pub fn Bracket.aftermath(self) -> Span {
  // No day of the bracket is in both the bump and the dip, or in neither.
  claim result.first == @promotion.span.last + 1 and result.last == @span().last

  Span { ..@span(), first: @promotion.span.last + 1 }
}

// Whether the aftermath that was asked for doesn't fit.
pub fn Bracket.is_cut_short(self) -> Bool {
  claim result == any offer in @promotion.offers {
    offer.last + offer.aftermath > @promotion.span.last + @aftermath_days
  }

  @promotion.wanted_aftermath() > @aftermath_days
}

// The days of aftermath that were asked for, whether or not there's room for them.
pub fn Promotion.wanted_aftermath(self) -> Int {
  claim result >= 0
  claim every offer in @offers { offer.last + offer.aftermath <= @span.last + result }
  claim any offer in @offers { offer.last + offer.aftermath == @span.last + result }

  var days = 0
  for offer in @offers {
    invariant days == 0 or any it in @offers { it.last + it.aftermath == @span.last + days }

    days = max(days, offer.reach().last - @span.last)
  }

  days
}

// A bracket ends where the last of its offers' aftermaths does, unless it runs out of room first.
pub spec fn Bracket.has_its_aftermath(self) -> Bool {
  end = @promotion.span.last + @aftermath_days
  is_long_enough = every offer in @promotion.offers { offer.last + offer.aftermath <= end }
  0 <= @aftermath_days <= @room
    and (is_long_enough or @aftermath_days == @room)
    and any offer in @promotion.offers { end <= offer.last + offer.aftermath }
}

// A bracket has room up to the last record, or the eve of the product's next offer if that's
// sooner.
pub spec fn Bracket.has_its_room(self, offers: [Offer], last_record: Int) -> Bool {
  last = @promotion.span.last
  limit = last + @room
  last <= limit <= max(last, last_record)
    and (every offer in offers { not (last < offer.first <= limit) })
    and (limit >= last_record or any offer in offers { offer.first == limit + 1 })
}

// They're on different products, or else they share no day and their offers don't touch.
pub spec fn Bracket.is_apart_from(self, other: Bracket) -> Bool {
  @promotion.offers[0].product != other.promotion.offers[0].product
    or @promotion.span.last + max(@aftermath_days, 1) < other.promotion.span.first
    or other.promotion.span.last + max(other.aftermath_days, 1) < @promotion.span.first
}

// Brackets one product's offers, given the last day of its records.
pub fn brackets(offers: [Offer], last_record: Int) -> List<Bracket> {
  claim result.map(bracket => bracket.promotion) == group(offers)
  claim every offer in offers {
    any bracket in result { bracket.promotion.offers.has(offer) }
  }

  claim every bracket in result { bracket.promotion.is_whole_among(offers) }
  claim every bracket in result { bracket.has_its_aftermath() }
  claim every bracket in result { bracket.has_its_room(offers, last_record) }

  // No day of a product's sales is in two of its brackets.
  claim every later in 0..result.size {
    every earlier in 0..later { result[earlier].span().last < result[later].span().first }
  }

  promotions = group(offers)
  List.filled_by(promotions.size, i => {
    promotion = promotions[i]
    var limit = last_record
    if promotions.get(i + 1) is some(next) { limit = min(limit, next.span.first - 1) }
    room = max(limit - promotion.span.last, 0)

    // The next promotion starts on the day that one of the offers does.
    prove if i + 1 < promotions.size { offers.has(promotions[i + 1].offers[0]) }
    Bracket { promotion, aftermath_days: min(promotion.wanted_aftermath(), room), room }
  })
}
