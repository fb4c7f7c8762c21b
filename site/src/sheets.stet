// Pasted rows under a line of headings, from a spreadsheet or a CSV file.
import csv
import unicode
import ./cells { DateOrder }
import ./days { Day }
import ./words

// What's wrong with a paste, in a sentence for the analyst.
pub data Problem { message: Text }

pub type Row { line: Int, texts: List<Text> }
pub data Sheet { headings: List<Text>, rows: List<Row> }

pub fn read(text: Str) -> Sheet {
  separator = separator_in(text)
  repaired = csv.repair(text, separator, csv.Leniency { quotes: :allow_bare })
  var reader = csv.reader(repaired, separator)
  var sheet = Sheet { headings: [], rows: [] }
  loop {
    has_row = reader.next() catch error {
      fail Problem { message: "Line {error.line}: {error.kind.message()}." }
    }

    if not has_row { return sheet }
    sheet.add(Row { line: reader.line, texts: reader.row.map(cell => "{unicode.trim(cell)}") })
  }
}

// Tabs between the headings come from a spreadsheet, whose cells may have more commas than that.
fn separator_in(text: Str) -> csv.Separator {
  headings = unicode.trim(text).cut('\n').0.trim()
  if headings.has('\t') { '\t' } else { csv.guess_separator(text) }
}

fn Sheet.add(edit self, take row: Row) {
  last_filled = row.texts.find_last_where(cell => not cell.is_empty()) else return
  if @headings.is_empty() {
    @headings = row.texts[..=last_filled]
  } else if last_filled >= @headings.size {
    fail row.problem("there are more cells than headings.")
  } else {
    @rows.push(row)
  }
}

// Every column that has one of these headings, however it's spaced, in the order of the names.
pub fn Sheet.columns(self, names: [Str]) -> List<Int> {
  var found = List<Int>()
  for name in names {
    for column, heading in @headings {
      if words.with_signs(heading).join("") == name.replace(" ", "") { found.push(column) }
    }
  }

  found
}

// The column that has one of these headings. An earlier name is preferred to a later one.
pub fn Sheet.column(self, names: [Str]) -> Int? { try @columns(names).first() }

pub fn Sheet.required_column(self, names: [Str]) -> Int {
  @column(names)
    else fail Problem { message: "The first line needs a heading called “{names[0]}”." }
}

// Whether a column's heading has one of these phrases among its words.
pub fn Sheet.mentions(self, column: Int, phrases: [Str]) -> Bool {
  padded = " {words.with_signs(@headings[column]).join(" ")} "
  phrases.any(
    phrase => padded.contains(" {phrase} ") or padded.contains(" {phrase.replace(" ", "")} ")
  )
}

// Names the columns that have something in them, other than those that were `used`.
pub fn Sheet.unread(self, used: [Int]) -> List<Text> {
  var names = List<Text>()
  for column, heading in @headings {
    if used.has(column) or @rows.all(row => row.cell(column).is_empty()) { continue }
    names.push(if heading.is_empty() { "column {column + 1}" } else { "“{heading}”" })
  }

  names
}

pub fn Sheet.date_order(self, column: Int) -> DateOrder? {
  for row in @rows {
    if cells.order_shown_by(row.cell(column)) is some(order) { return order }
  }

  none
}

// A cell is blank if its row stops short, or there's no such column.
pub fn Row.cell(self, column: Int?) -> Str {
  if column is some(at) and at < @texts.size { @texts[at] } else { "" }
}

pub fn Row.day(self, column: Int, order: DateOrder?) -> Day {
  text = @cell(column)
  if cells.read_day(text, order) is some(day) { return day }
  is_ambiguous = order is none and cells.read_day(text, :day_first) is not none
  fault = if is_ambiguous { "could be day first or month first" } else { "isn't a date" }
  fail @problem("“{text}” {fault}. Write it like 2026-03-25.")
}

pub fn Row.problem(self, fault: Str) -> Problem { Problem { message: "Line {@line}: {fault}" } }
