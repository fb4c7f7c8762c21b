// The reasons why a gain or a loss may be unconfirmed. The verdict, its summary and its warnings
// all go by this one list, in this order.
import ./shares { Share }

// A doubt that cuts both ways could pass for a gain or for a loss. The others can only hide a dip
// or a neighbor's loss, so they only count against a gain.
pub table Doubt   | cuts_both_ways: Bool {
  short_aftermath | false
  rival_offer     | false
  blind_spot      | false
  one_sided_line  | true
}

// `wanted_aftermath` is how many days of aftermath were asked for.
pub fn Doubt.is_raised_by(self, share: Share, wanted_aftermath: Int) -> Bool {
  match self {
    :short_aftermath => share.during.days != 0 and 2 * share.aftermath_days < wanted_aftermath
    :rival_offer => share.is_rival
    :blind_spot => not share.blind_spots.is_empty()
    :one_sided_line => share.is_mostly_one_sided()
  }
}
