// What a press or a drag on the chart asks for.
import ./days { Span }
import ./frame
import ./offers { Aftermath, longest_aftermath }
import ./promotions { Bracket }

pub type Target = handle(offer_id: Int) | pane(product: Text)

// `from` and `to` are fractions of the way across the frame.
pub data Gesture { target: Target, shown: Span, from: F64, to: F64 }

pub type Request =
  | choose(Bracket)
  | stretch(bracket: Bracket, aftermath: Aftermath)
  | no_offer(product: Text, span: Span)

pub fn Gesture.request(self, brackets: [Bracket]) -> Request? {
  match @target {
    :handle(offer_id) => {
      bracket = try brackets.first_where(it => it.promotion.has_offer(offer_id))
      size = @shown.size()
      distance = @to.clamp(0.0, 1.0) - @from.clamp(0.0, 1.0)
      moved = (distance * F64(size)).round().to_int_clamped(-size, size)
      stretch(bracket, bracket.aftermath_days + moved)
    }
    :pane(product) => @sweep(product, brackets)
  }
}

// Only a sweep that covers an offer day and goes on past the offer sets its aftermath. Anything
// less just chooses it, so that a shaky click can't change the figures.
fn Gesture.sweep(self, product: Str, brackets: [Bracket]) -> Request? {
  swept = Span {
    first: frame.day_at(@shown, min(@from, @to)),
    last: frame.day_at(@shown, max(@from, @to)),
  }

  // Before its first offer day, a product is only a neighbor, and may be given an offer of its own.
  own = brackets.filter(it => it.promotion.schedule(product).role(swept.last) != :neighbor)
  is_drag = (@to - @from).abs() > 0.01
  if own.first_where(it => it.promotion.span.overlaps(swept)) is some(bracket) {
    beyond = swept.last - bracket.promotion.span.last
    return if is_drag and beyond > 0 { stretch(bracket, beyond) } else { :choose(bracket) }
  }

  if own.first_where(it => it.span().overlaps(swept)) is some(bracket) { return :choose(bracket) }

  if is_drag { :no_offer(product, swept) } else { none }
}

pub fn longest_stretch(bracket: Bracket) -> Int { min(bracket.room, longest_aftermath) }

// Asks for an aftermath that's as near to `wanted` days as there's room for.
pub fn stretch(bracket: Bracket, wanted: Int) -> Request {
  aftermath = wanted.clamp(0, longest_stretch(bracket))
  if aftermath == bracket.aftermath_days { :choose(bracket) } else { :stretch(bracket, aftermath) }
}
