import json { Json }
import ./days { Day, Span }

pub type Units = Int where 0 <= it <= 1_000_000_000

// What the records say about one product on one day. It may have sold a few before it ran out.
pub type Reading = sold(Units) | out_of_stock(Units) | missing
pub Reading is Json

// Products on the same shelf are neighbors. There's a reading for each day from `first` on.
pub data Product { name: Text, shelf: Text, first: Day, readings: List<Reading> }
pub Product is Json

pub fn Reading.units(self) -> Units {
  match self {
    :sold(units) | :out_of_stock(units) => units
    :missing => 0
  }
}

pub fn Product.span(self) -> Span { Span { first: @first, last: @first + @readings.size - 1 } }

pub fn Product.reading(self, day: Int) -> Reading {
  claim result
    == if @first <= day < @first + @readings.size { @readings[day - @first] } else { :missing }

  @readings.get(day - @first) else :missing
}

// From its first record to its last. It's empty if it has none.
pub fn Product.recorded(self) -> Span {
  claim every day: Int { result.has(day) == @has_records_around(day) }

  first = @readings.find_where(it => it != :missing) else @readings.size
  last = @readings.find_last_where(it => it != :missing) else -1
  Span { first: @first + first, last: @first + last }
}

// Whether a day is between its first and last records, or is one of them.
pub spec fn Product.has_records_around(self, day: Int) -> Bool {
  (any i, reading in @readings { reading != :missing and @first + i <= day })
    and any i, reading in @readings { reading != :missing and @first + i >= day }
}
