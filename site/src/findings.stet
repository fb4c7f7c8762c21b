// Every promotion in a study, with its figures.
import csv
import fields
import time
import ./days { Span }
import ./impact { Impact, Verdict }
import ./promotions { Bracket }
import ./shelves { Shelf }
import ./study { Study }

// Each is signed as it bears on the net gain, so a row of them adds up from left to right.
pub type Figures {
  pub readonly bump: Int,
  pub readonly later: Int,
  pub readonly neighbors: Int,
  pub readonly net: Int,
}
  claim @bump + @later + @neighbors == @net

pub Figures is fields.Fields

pub data Finding {
  id: Int,
  title: Text,
  product: Text,
  shelf: Text,
  start: time.Date,
  end: time.Date,
  aftermath: Int,
  // There are none for a promotion that can't be measured.
  figures: Figures?,
  verdict: Verdict,
}

pub Finding is fields.Fields

fn Finding.new(shelf: Str, bracket: Bracket, impact: Impact) -> Finding {
  promotion = bracket.promotion
  figures = Figures {
    bump: impact.bump,
    later: -impact.dip,
    neighbors: -impact.neighbor_loss,
    net: impact.net,
  }

  Finding {
    id: promotion.id(),
    title: promotion.title(),
    product: promotion.product(),
    shelf,
    start: days.to_date(promotion.span.first),
    end: days.to_date(promotion.span.last),
    aftermath: bracket.aftermath_days,
    figures: if impact.verdict() == :unmeasured { none } else { figures },
    verdict: impact.verdict(),
  }
}

pub fn Finding.span(self) -> Span { Span { first: @start.day_number(), last: @end.day_number() } }

pub fn all(study: Study) -> List<Finding> {
  var found = List<Finding>()
  for name in study.shelf_names() {
    shelf = Shelf(name, study.products, study.offers)
    for bracket in shelf.brackets { found.push(Finding(name, bracket, shelf.measure(bracket))) }
  }

  found
}

pub fn to_csv(findings: [Finding]) -> Text {
  var writer = csv.Writer.for_people(',', [:words, :words, :words])
  writer.write_row([
    "offer", "product", "shelf", "start", "end", "aftermath", "bump", "later", "neighbors", "net",
    "verdict",
  ])
  for it in findings {
    units: List<Text> = match it.figures {
      some(figures) =>
        [figures.bump, figures.later, figures.neighbors, figures.net].map(count => "{count}")
      none => ["", "", "", ""]
    }

    about: List<Text> = [it.title, it.product, it.shelf, "{it.start}", "{it.end}", "{it.aftermath}"]
    writer.write_row(about + units + ["{it.verdict.label}"])
  }

  // Excel needs the mark to read the file as UTF-8.
  "\u{feff}{writer.take_text()}"
}
