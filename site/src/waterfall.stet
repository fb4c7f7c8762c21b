// The steps from a promotion's bump down to its net gain, as bars on one scale.
import ./impact { Impact }

// `left` and `width` are in percent.
pub data Bar { left: F64, width: F64 }
pub data Waterfall { zero: F64, bump: Bar, dip: Bar, loss: Bar, net: Bar }

type Scale { low: Int, high: Int }

fn Scale.place(self, units: Int) -> F64 { F64(units - @low) * 100.0 / F64(max(@high - @low, 1)) }

fn Scale.bar(self, from: Int, to: Int) -> Bar {
  Bar { left: @place(min(from, to)), width: (@place(to) - @place(from)).abs() }
}

pub fn Waterfall.new(impact: Impact) -> Waterfall {
  after_dip = impact.bump - impact.dip
  levels = [0, impact.bump, after_dip, impact.net].sorted()
  scale = Scale { low: levels[0], high: levels[3] }
  Waterfall {
    zero: scale.place(0),
    bump: scale.bar(0, impact.bump),
    dip: scale.bar(impact.bump, after_dip),
    loss: scale.bar(after_dip, impact.net),
    net: scale.bar(0, impact.net),
  }
}
