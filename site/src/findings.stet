// Every promotion in a study, with its figures.
import csv
import fields
import time
import ./days { Span }
import ./impact { Impact, Verdict }
import ./offers { Offer }
import ./promotions { Bracket }
import ./shelves { Shelf }
import ./study { Study, is_stocked }
import ./warnings { warnings_about }

// Each is signed as it bears on the net gain, so a row of them adds up from left to right.
pub type Figures {
  pub readonly bump: Int,
  pub readonly later: Int,
  pub readonly neighbors: Int,
  pub readonly net: Int,
}
  claim @bump + @later + @neighbors == @net

pub Figures is fields.Fields

pub data Finding {
  id: Int,
  title: Text,
  products: List<Text>,
  // All of their names, which the table sorts and searches by.
  product_names: Text,
  shelf: Text,
  start: time.Date,
  end: time.Date,
  aftermath: Int,
  // There are none for a promotion that can't be measured.
  figures: Figures?,
  give_or_take: Int?,
  verdict: Verdict,
  warnings: List<Text>,
}

pub Finding is fields.Fields

fn Finding.new(shelf: Str, bracket: Bracket, impact: Impact, warnings: [Text]) -> Finding {
  claim if result.figures is some(it) {
    impact.counts_an_offer_day()
      and it.bump == impact.bump
      and it.later == -impact.dip
      and it.net == impact.net
  } else {
    not impact.counts_an_offer_day()
  }

  claim result.give_or_take == if impact.counts_an_offer_day() { impact.give_or_take } else { none }
  claim result.verdict == impact.verdict()
  claim result.products == bracket.products
  claim result.span() == bracket.promotion.span

  promotion = bracket.promotion
  is_measured = impact.verdict() != :unmeasured
  figures = Figures {
    bump: impact.bump,
    later: -impact.dip,
    neighbors: -impact.neighbor_loss,
    net: impact.net,
  }

  Finding {
    id: promotion.id(),
    title: promotion.title(),
    products: bracket.products,
    product_names: bracket.products.join(", "),
    shelf,
    start: days.to_date(promotion.span.first),
    end: days.to_date(promotion.span.last),
    aftermath: bracket.aftermath_days,
    figures: if is_measured { figures } else { none },
    give_or_take: if is_measured { impact.give_or_take } else { none },
    verdict: impact.verdict(),
    warnings,
  }
}

pub fn Finding.span(self) -> Span { Span { first: @start.day_number(), last: @end.day_number() } }

spec fn Finding.covers(self, offer: Offer) -> Bool {
  (every name in offer.products { @products.has(name) })
    and @span().first <= offer.first
    and offer.last <= @span().last
}

spec fn Finding.is_on(self, shelf: Str, study: Study) -> Bool {
  every name in @products {
    any product in study.products { product.name == name and product.shelf == shelf }
  }
}

spec fn are_apart(rows: [Finding]) -> Bool {
  every i, one in rows {
    every j, other in rows {
      i == j
        or (every name in one.products { not other.products.has(name) })
        or one.span().last + 1 < other.span().first
        or other.span().last + 1 < one.span().first
    }
  }
}

pub fn all(study: Study) -> List<Finding> {
  // Each offer is in a row, and there's a day or more between any two of a product's rows. So
  // offers that overlap or touch are in the same row.
  claim every offer in study.offers {
    any row in result { row.covers(offer) }
  }

  claim are_apart(result)

  names = study.shelf_names()
  var found = List<Finding>()
  for at, name in names {
    invariant every offer in study.offers {
      if names[..at].has(offer.shelf) {
        any row in found { row.covers(offer) }
      }
    }

    invariant every row in found {
      any done in names[..at] { row.is_on(done, study) }
    }

    // A product is on just one shelf, so the next shelf's rows can't clash with these.
    invariant are_apart(found)

    found += on_shelf(name, study)
  }

  found
}

fn on_shelf(name: Str, study: Study) -> List<Finding> {
  claim every offer in study.offers {
    if offer.shelf == name {
      any row in result { row.covers(offer) }
    }
  }

  claim every row in result { row.is_on(name, study) }
  claim are_apart(result)

  shelf = Shelf(name, study.products, study.offers, study.season)
  rows = rows_of(name, shelf)
  prove every i, bracket in shelf.brackets {
    every offer in bracket.promotion.offers { rows[i].covers(offer) }
  }

  prove every i in 0..rows.size { rows[i].is_on(name, study) } by {
    prove every product in rows[i].products {
      any offer in shelf.brackets[i].promotion.offers { offer.products.has(product) }
    }
  }

  prove every one in shelf.brackets {
    every other in shelf.brackets {
      one.promotion.shares_a_product(other.promotion)
        or every product in one.products { not other.products.has(product) }
    }
  } by {
    promotions.a_listed_product_is_shared(one, other, study.products)
  }

  rows
}

fn rows_of(name: Str, shelf: Shelf) -> List<Finding> {
  claim result.size == shelf.brackets.size
  claim every i, bracket in shelf.brackets {
    result[i].products == bracket.products and result[i].span() == bracket.promotion.span
  }

  var rows = List<Finding>()
  for bracket in shelf.brackets {
    impact = shelf.measure(bracket)
    rows.push(Finding(name, bracket, impact, warnings_about(shelf, bracket, impact)))
  }

  rows
}

pub fn to_csv(findings: [Finding]) -> Text {
  var writer = csv.Writer.for_people(',', [:words, :words, :words])
  writer.write_row([
    "offer", "product", "shelf", "start", "end", "aftermath", "bump", "later", "neighbors", "net",
    "verdict", "give or take", "warnings",
  ])
  for it in findings {
    units: List<Text> = match it.figures {
      some(figures) =>
        [figures.bump, figures.later, figures.neighbors, figures.net].map(count => "{count}")
      none => ["", "", "", ""]
    }

    about: List<Text> = [
      it.title,
      it.product_names,
      it.shelf,
      "{it.start}",
      "{it.end}",
      "{it.aftermath}",
    ]
    give_or_take = it.give_or_take.map(count => "{count}") else ""
    writer.write_row(about + units + ["{it.verdict.label}", give_or_take, it.warnings.join(" ")])
  }

  // Excel needs the mark to read the file as UTF-8.
  "\u{feff}{writer.take_text()}"
}
