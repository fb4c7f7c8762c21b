// The SVG paths of one product's pane. Their x is days into the frame, and their y is units sold.
import ./baseline { Hundredths }
import ./days { Span }
import ./promotions { Bracket }
import ./schedules { Role }
import ./shares
import ./shelves { Shelf }
import ./tracks { Track }

pub table Layer | css_class: Literal {
  ordinary      | "ordinary"
  set_aside     | "set-aside"
  bump          | "bump"
  dip           | "dip"
  loss          | "loss"
  // A day that went the other way, such as one above the line in an aftermath.
  offset        | "offset"
  // These are for the product's offers outside the bracket.
  other_bump    | "other-bump"
  other_dip     | "other-dip"
  out_of_stock  | "out-of-stock"
  expected      | "expected"
}

pub type Plot { pub readonly top: Int, paths: List<Text> }

pub fn Plot.path(self, layer: Layer) -> Str { @paths[Int(layer)] }

pub fn Plot.new(shelf: Shelf, track: Track, frame: Span, bracket: Bracket?) -> Plot {
  var plot = Plot { top: axis_top(track, frame), paths: Layer.all.map(_ => "") }
  for day in frame.first..=frame.last {
    x = day - frame.first
    plot.add_sales(track, day, x)
    if bracket?.span().has(day) != true { plot.add_faint_shading(track, day, x) }
  }

  if bracket is some(measured) { plot.add_shading(shelf, track, frame, measured) }
  plot.paths[Int(Layer.expected)] = expected_steps(track, frame)
  plot
}

// A column is a vertical stroke, to which the style sheet gives its width.
fn Plot.add_column(edit self, layer: Layer, x: Int, from: Hundredths, to: Hundredths) {
  if from != to { @paths[Int(layer)].add("M{x}.5 {y_of(from)}V{y_of(to)}") }
}

fn y_of(amount: Hundredths) -> Text {
  if amount % 100 == 0 { "{amount / 100}" } else { (F64(amount) / 100.0).to_fixed(2) }
}

fn Plot.add_sales(edit self, track: Track, day: Int, x: Int) {
  reading = track.product.reading(day)
  layer: Layer = if track.baseline.ordinary_sales(day) is none { :set_aside } else { :ordinary }
  @add_column(layer, x, 0, reading.units() * 100)
  if reading is :out_of_stock(_) { @add_column(:out_of_stock, x, 0, @top * 100) }
}

fn Plot.add_shading(edit self, shelf: Shelf, track: Track, frame: Span, bracket: Bracket) {
  schedule = bracket.promotion.schedule(track.product.name)
  counted = shares.promoted_days(bracket, shelf.tracks)
  for day in bracket.span().within(frame).days() {
    role = schedule.role(day)
    :counted(sold, expected) = track.standing(day, role, counted) else continue
    @add_column(shade(role, sold * 100 > expected), day - frame.first, expected, sold * 100)
  }
}

fn Plot.add_faint_shading(edit self, track: Track, day: Int, x: Int) {
  if not track.is_disturbed(day) { return }
  role: Role = if track.offers.any(offer => offer.span().has(day)) { :bump } else { :dip }
  :counted(sold, expected) = track.standing(day, role, []) else return
  layer = shade(role, sold * 100 > expected)
  if layer == :bump { @add_column(:other_bump, x, expected, sold * 100) }
  if layer == :dip { @add_column(:other_dip, x, expected, sold * 100) }
}

table shade(role: Role, is_above_line: Bool) -> Layer {
  :bump     | true  => :bump
  :dip      | false => :dip
  :neighbor | false => :loss
  _         | _     => :offset
}

// The line is level across each day, and breaks where there's nothing to compare with.
fn expected_steps(track: Track, frame: Span) -> Text {
  var path = "", is_joined = false
  for day in frame.first..=frame.last {
    expected = track.baseline.expected(day)
    if expected is some(level) {
      path.add(if is_joined { "V" } else { "M{day - frame.first} " })
      path.add("{y_of(level)}h1")
    }

    is_joined = expected is not none
  }

  path
}

// A round number of units that everything in the frame fits under.
fn axis_top(track: Track, frame: Span) -> Int {
  var highest = 1, step = 1
  for day in frame.first..=frame.last {
    expected = (track.baseline.expected(day) else 0).ceil_div(100)
    highest = max(highest, max(track.product.reading(day).units(), expected))
  }

  while step * 50 < highest { step *= 10 }
  highest.ceil_div(step) * step
}

// A shelf's sales in each whole week. Its y runs from 0 for the best week to 100 for the worst.
pub fn weekly_line(tracks: [Track], records: Span) -> Text {
  var totals = List.filled(records.size() / 7, 0)
  for track in tracks {
    for i in 0..totals.size * 7 {
      totals[i / 7] += track.product.reading(records.first + i).units()
    }
  }

  (some(worst), some(best)) = (totals.min(), totals.max()) else return ""
  var points = List<Text>()
  for week, total in totals {
    points.push("{week * 7 + 3}.5 {(best - total) * 100 / max(best - worst, 1)}")
  }

  "M{points.join("L")}"
}
