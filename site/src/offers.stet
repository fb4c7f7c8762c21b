import json { Json }
import ./cells
import ./days { Day, Span }

pub const usual_aftermath = 14
pub const longest_aftermath = 84

// How many days after an offer its effect is still felt.
pub type Aftermath = Int where 0 <= it <= longest_aftermath, "An aftermath lasts 0 to 84 days."

pub data Offer {
  key id: Int,
  name: Text,
  shelf: Text,
  products: List<Text>,
  first: Day,
  last: Day,
  aftermath: Aftermath = usual_aftermath,
} where first <= last and products.size > 0

pub Offer is Json

pub fn Offer.span(self) -> Span { Span { first: @first, last: @last } }

// The offer's own days, and then its aftermath.
pub fn Offer.reach(self) -> Span { Span { first: @first, last: @last + @aftermath } }

// Whether they're one offer, entered twice or a product at a time.
pub fn Offer.is_same_as(self, other: Offer) -> Bool {
  claim result == @matches(other)

  @first == other.first
    and @last == other.last
    and @shelf == other.shelf
    and cells.name_key(@name) == cells.name_key(other.name)
}

pub spec fn Offer.matches(self, other: Offer) -> Bool {
  @shelf == other.shelf
    and cells.name_key(@name) == cells.name_key(other.name)
    and @first == other.first
    and @last == other.last
}

// It's the same offer as `other`, with all of its products and its aftermath.
pub spec fn Offer.includes(self, other: Offer) -> Bool {
  @matches(other)
    and @aftermath >= other.aftermath
    and every name in other.products { @products.has(name) }
}

pub fn Offer.absorb(edit self, other: Offer) {
  claim self
    == Offer { ..old self, products: @products, aftermath: max(old @aftermath, other.aftermath) }
  claim every name in old @products { @products.has(name) }
  claim every name in other.products { @products.has(name) }
  claim every name in @products { (old @products).has(name) or other.products.has(name) }
  claim if (old @products).all_distinct(it => it) { @products.all_distinct(it => it) }

  @aftermath = max(@aftermath, other.aftermath)
  for name in other.products {
    if not @products.has(name) { @products.push(name) }
  }
}

pub fn name_or_default(typed: Str) -> Text {
  if typed.is_blank() { "Offer" } else { typed.trim() }
}
