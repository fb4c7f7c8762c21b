import json { Json }
import ./days { Day, Span }

pub const usual_aftermath = 14
pub const longest_aftermath = 84

// How many days after an offer its effect is still felt.
pub type Aftermath = Int where 0 <= it <= longest_aftermath, "An aftermath lasts 0 to 84 days."

pub data Offer {
  key id: Int,
  name: Text,
  product: Text,
  first: Day,
  last: Day,
  aftermath: Aftermath = usual_aftermath,
} where first <= last

pub Offer is Json

pub fn Offer.span(self) -> Span { Span { first: @first, last: @last } }

// The offer's own days, and then its aftermath.
pub fn Offer.reach(self) -> Span { Span { first: @first, last: @last + @aftermath } }

// They overlap, or one starts on the day after the other ends.
pub spec fn Offer.meets(self, other: Offer) -> Bool {
  @first <= other.last + 1 and other.first <= @last + 1
}

pub fn name_or_default(typed: Str) -> Text {
  if typed.is_blank() { "Offer" } else { typed.trim() }
}
