// A promotion is what gets reported: an offer, along with any on the same product that overlap it.
import ./days { Span }
import ./offers { Offer }

pub type Promotion { pub readonly offers: List<Offer>, pub readonly span: Span }
  claim @offers.size > 0
  // Its span has all of its offers' days, and no others.
  claim every offer in @offers { @span.first <= offer.first and offer.last <= @span.last }
  claim every day in @span.first..=@span.last {
    any offer in @offers { offer.span().has(day) }
  }

fn Promotion.new(offer: Offer) -> Promotion { Promotion { offers: [offer], span: offer.span() } }

fn Promotion.add(edit self, offer: Offer) {
  proved require @span.has(offer.first)

  @offers.push(offer)
  @span.last = max(@span.last, offer.last)
}

// Groups one product's offers, earliest first.
pub fn group(offers: [Offer]) -> List<Promotion> {
  claim is_permutation(result.flat_map(promotion => promotion.offers), offers)
  claim are_in_order(result)

  sorted = offers.sorted_by(offer => offer.first)
  var promotions = List<Promotion>()
  var open = Promotion(sorted.first() else return [])
  for i in 1..sorted.size {
    invariant promotions.flat_map(promotion => promotion.offers) + open.offers == sorted[..i]

    offer = sorted[i]
    if offer.first <= open.span.last {
      open.add(offer)
    } else {
      promotions.push(replace(edit open, Promotion(offer)))
    }
  }

  promotions.push(open)
  promotions
}

spec fn are_in_order(promotions: [Promotion]) -> Bool {
  every later in 0..promotions.size {
    every earlier in 0..later { promotions[earlier].span.last < promotions[later].span.first }
  }
}

pub proof fn overlapping_offers_stay_together(offers: [Offer]) {
  claim every i, one in group(offers) {
    every j, other in group(offers) {
      every a in one.offers {
        every b in other.offers {
          if a.first <= b.last and b.first <= a.last { i == j }
        }
      }
    }
  }
}

// A promotion goes by the id of its earliest offer.
pub fn Promotion.id(self) -> Int { @offers[0].id }

pub fn Promotion.product(self) -> Str { @offers[0].product }

pub fn Promotion.title(self) -> Text { @offers.map(offer => offer.name).join(" + ") }

pub fn Promotion.has_offer(self, id: Int) -> Bool { @offers.any(offer => offer.id == id) }

// The days over which a promotion is measured: its own, and then `aftermath_days` more. That can't
// be stretched past `room`, where the product's next offer starts or its records end.
pub data Bracket { promotion: Promotion, aftermath_days: Int, room: Int }

pub fn Bracket.span(self) -> Span {
  Span { first: @promotion.span.first, last: @promotion.span.last + @aftermath_days }
}

pub fn Bracket.aftermath(self) -> Span { Span { ..@span(), first: @promotion.span.last + 1 } }

// Whether the aftermath that was asked for doesn't fit.
pub fn Bracket.is_cut_short(self) -> Bool { @promotion.wanted_aftermath() > @aftermath_days }

fn Promotion.wanted_aftermath(self) -> Int {
  claim result >= 0

  var days = 0
  for offer in @offers { days = max(days, offer.reach().last - @span.last) }
  days
}

// Brackets one product's offers, given the last day of its records.
pub fn brackets(offers: [Offer], last_record: Int) -> List<Bracket> {
  claim result.map(bracket => bracket.promotion) == group(offers)

  // No day of a product's sales is in two of its brackets.
  claim every later in 0..result.size {
    every earlier in 0..later { result[earlier].span().last < result[later].span().first }
  }

  promotions = group(offers)
  List.filled_by(promotions.size, i => {
    promotion = promotions[i]
    var limit = last_record
    if promotions.get(i + 1) is some(next) { limit = min(limit, next.span.first - 1) }
    room = max(limit - promotion.span.last, 0)
    Bracket { promotion, aftermath_days: min(promotion.wanted_aftermath(), room), room }
  })
}
