import json { Json }
import ./days { Day, Span }

pub const usual_aftermath = 14
pub const longest_aftermath = 84

// How many days after an offer its effect is still felt.
pub type Aftermath = Int where 0 <= it <= longest_aftermath, "An aftermath lasts 0 to 84 days."

pub data Offer {
  key id: Int,
  name: Text,
  shelf: Text,
  products: List<Text>,
  first: Day,
  last: Day,
  aftermath: Aftermath = usual_aftermath,
} where first <= last and products.size > 0

pub Offer is Json

pub fn Offer.span(self) -> Span { Span { first: @first, last: @last } }

// The offer's own days, and then its aftermath.
pub fn Offer.reach(self) -> Span { Span { first: @first, last: @last + @aftermath } }

pub fn name_or_default(typed: Str) -> Text {
  if typed.is_blank() { "Offer" } else { typed.trim() }
}
