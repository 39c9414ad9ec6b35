// Reads a table of poles, as it comes from a spreadsheet or a CSV file.
import csv
import ./route { Pole }
import ./trace_text { Unreadable }
import ./units { Meters, Unit }

pub const max_poles = 5000

const coil_words = ["coil", "coils", "spare", "loop", "slack"]

const vaguer_coil_words = [
  "spares", "loops", "slacks", "storage", "storages", "reserve", "reserves",
]

const note_words = ["note", "notes", "comment", "comments"]

const tie_words = ["tie", "ties", "optical"]

// A heading with one of these is about coils, but doesn't give their length.
const other_measures = ["percent", "fibers", "fibres", "count", "number", "no", "id", "type"]

// How the distance in a pole's row is measured.
table Measure   | label: Str {
  from_start    | "distances"
  from_previous | "spans"
  to_next       | "spans to the next pole"
}

// Which cell of a row holds what.
data Layout {
  name: Int? = 0,
  distance: Int = 1,
  coil: Int? = 2,
  note: Int? = 3,
  tie: Int? = none,
  has_headings: Bool = false,
  measure: Measure = :from_start,
  distance_unit: Unit = :meters,
  coil_unit: Unit = :meters,
  tie_unit: Unit = :meters,
}

fn Layout.uses(self, column: Int) -> Bool {
  column == @distance or @name == column or @coil == column or @note == column or @tie == column
}

// Whether no column has two roles.
spec fn Layout.is_distinct(self) -> Bool {
  (@name != @distance and @coil != @distance and @note != @distance)
    and (@coil is none or (@coil != @name and @coil != @note))
    and (@name is none or @name != @note)
    and (@tie is none or (@tie != @distance and @tie != @name and @tie != @coil and @tie != @note))
}

// The poles, and how they were read from the table's `rows`. Each of `warnings` is about a row.
pub type Reading {
  pub readonly poles: List<Pole>,
  pub readonly warnings: List<Text>,
  rows: List<List<Text>>,
  layout: Layout,
  left_out: Set<Int>,
}
  // Nothing in the table is passed over unless its column is listed, and no other column is listed.
  claim every row in @rows {
    every column, cell in row {
      cell.is_blank() or @layout.uses(column) or @left_out.has(column)
    }
  }
  claim every column in @left_out { not @layout.uses(column) }
  claim @layout.is_distinct()

pub fn read(text: Str) -> Reading {
  (rows, numbers) = filled_rows(text)
  first = rows.first() else fail Unreadable { reason: "There are no poles here." }
  layout = layout_from(first) else unheaded_layout(rows)
  (poles, warnings) = poles_in(rows, numbers, layout)
  if poles.is_empty() { fail Unreadable { reason: "There are no poles here." } }
  if poles.size > max_poles {
    fail Unreadable { reason: "A route can have at most 5,000 poles." }
  }

  Reading { poles, warnings, rows, layout, left_out: unused_columns(rows, layout) }
}

// Returns the rows that aren't blank, and the number that a spreadsheet shows beside each.
fn filled_rows(text: Str) -> (List<List<Text>>, List<Int>) {
  separator = csv.guess_separator(text)
  repaired = csv.repair(text, separator)
  var reader = csv.reader(repaired, separator), rows = List<List<Text>>(), numbers = List<Int>()
  loop {
    has_row = reader.next() catch problem {
      fail Unreadable { reason: "Line {problem.line} can't be split into cells." }
    }

    if not has_row { return (rows, numbers) }
    if reader.row.all(cell => cell.is_blank()) { continue }
    rows.push(reader.row)
    numbers.push(reader.row_number)
  }
}

// Returns the poles, and any warnings about their rows.
fn poles_in(rows: [List<Text>], numbers: [Int], layout: Layout) -> (List<Pole>, List<Text>) {
  var poles = List<Pole>(), warnings = List<Text>(), backward: Int? = none, previous: Int? = none

  // The spans are added up before they're rounded, or a long route would drift.
  var walked = 0.0
  for index, row in rows {
    if index == 0 and layout.has_headings { continue }
    is_last_total = index == rows.size - 1
      and (is_bare_total(rows, layout, poles) or is_named_total(rows, layout, poles))
    if is_called_total(row) or is_last_total {
      warnings.push("Row {numbers[index]} is left out, as a total.")
      continue
    }

    reached = match layout.measure {
      :from_start => distance_in(row, layout, numbers[index])
      :from_previous => walked + distance_in(row, layout, numbers[index])
      :to_next => if previous is some(at) {
        walked + distance_in(rows[at], layout, numbers[at])
      } else {
        0.0
      }
    }

    if reached < walked and backward is none { backward = index }
    poles.push(pole_from(row, layout, numbers[index], reached))
    (walked, previous) = (reached, index)
  }

  if backward is some(index) {
    warnings.push(
      "Row {numbers[index]} is nearer than the one before, so the poles will be sorted. If each distance is from the pole before, head the column “Span”."
    )
  }

  if layout.measure is :to_next
      and previous is some(index)
      and (units.read_number(cell_at(rows[index], layout.distance)) else 0.0) > 0.0 {
    warnings.push(
      "The span in row {numbers[index]} leads to no pole, so add a row for the far end."
    )
  }

  (poles, warnings)
}

fn distance_in(row: [Text], layout: Layout, number: Int) -> F64 {
  meters_in(cell_at(row, layout.distance), layout.distance_unit, "distance", number)
}

// The label has to be the whole of its cell, since a pole may stand at the Total garage.
fn is_called_total(row: [Text]) -> Bool {
  label = units.words_in(label_of(row)).join(" ")
  label is "total" | "totals" | "grand total" | "total length" | "subtotal" | "sub total" | "sum"
}

fn label_of(row: [Text]) -> Text { row.first_where(cell => not cell.is_blank()) else "" }

// Whether the last row has "total" in its name, and its length is what the poles come to.
fn is_named_total(rows: [List<Text>], layout: Layout, poles: [Pole]) -> Bool {
  [.., before, row] = rows else return false
  name = if layout.name is none { label_of(row) } else { cell_at(row, layout.name) }
  if not has_word(name, ["total", "totals"]) { return false }

  farthest = poles.map(pole => pole.at).max() else return false
  (cell, unit) = (cell_at(row, layout.distance), layout.distance_unit)
  match layout.measure {
    // Nothing was added up, so there's no rounding to allow for.
    :from_start => (meters_of(cell, unit) else return false).is_near(units.to_float(farthest), 0.5)
    :from_previous => is_about(cell, unit, farthest)
    :to_next => {
      last_span = meters_of(cell_at(before, layout.distance), unit) else 0.0
      is_about(cell, unit, farthest + units.length(last_span))
    }
  }
}

// Whether the last row has no name, though the one before has, and only adds up the poles.
fn is_bare_total(rows: [List<Text>], layout: Layout, poles: [Pole]) -> Bool {
  [.., before, row] = rows else return false
  last = poles.last() else return false
  cell_at(row, layout.name).is_empty()
    and not cell_at(before, layout.name).is_empty()
    and is_about(cell_at(row, layout.distance), layout.distance_unit, last.at)
    and (cell_at(row, layout.coil).is_empty()
      or is_about(cell_at(row, layout.coil), layout.coil_unit, poles.sum(pole => pole.coil)))
}

// Each length was rounded as it was read, so their sum may be a little off.
fn is_about(cell: Str, unit: Unit, sum: Meters) -> Bool {
  meters = units.to_float(sum)
  (meters_of(cell, unit) else return false).is_near(meters, 0.1 + meters / 500.0)
}

fn meters_of(cell: Str, unit: Unit) -> F64? { (try units.read_number(cell)) * unit.in_meters }

fn unused_columns(rows: [List<Text>], layout: Layout) -> Set<Int> {
  claim every row in rows {
    every column, cell in row { cell.is_blank() or layout.uses(column) or result.has(column) }
  }

  claim every column in result { not layout.uses(column) }

  var unused = Set<Int>()
  for row in rows {
    for column, cell in row {
      if not cell.is_blank() and not layout.uses(column) { unused.add(column) }
    }
  }

  unused
}

// Says which columns were taken for the distance, the coil and any ties, and which were left out.
pub fn Reading.columns_in_words(self) -> Text {
  lengths = @layout.measure.label
  var words = "The {lengths} are from {@title(@layout.distance)}, in {@layout.distance_unit.name}."
  words.add(
    if @layout.coil is some(column) {
      " The coils are from {@title(column)}, in {@layout.coil_unit.name}."
    } else {
      " No coil column was found."
    }
  )

  if @layout.tie is some(column) {
    words.add(" The ties are from {@title(column)}, in {@layout.tie_unit.name}.")
  }

  var titles = List<(Int, Text)>()
  for column in @left_out { titles.push((column, @title(column))) }
  if titles.is_empty() { return words }
  "{words} The page leaves out {titles.sorted().map(((_, title)) => title).join(", ")}."
}

// Whether the coils may have been missed, or a row misread.
pub fn Reading.needs_a_look(self) -> Bool {
  @layout.coil is none or @left_out.size > 0 or not @warnings.is_empty()
}

// A column goes by its heading, unless it has none of its own.
fn Reading.title(self, column: Int) -> Text {
  heading = if @layout.has_headings { cell_at(@rows[0], column) } else { "" }
  if heading.is_empty() { return "column {column + 1}" }
  is_shared = @rows[0].count(other => other.trim() == heading) > 1
  if is_shared { "“{heading}” in column {column + 1}" } else { "“{heading}”" }
}

fn unheaded_layout(rows: [List<Text>]) -> Layout {
  usual = Layout {}
  if rows.all(row => cell_at(row, usual.coil).is_empty()) { Layout { coil: none } } else { usual }
}

// Returns none if the row isn't a row of headings.
fn layout_from(row: [Text]) -> Layout? {
  claim if succeeds and result is some(layout) { layout.is_distinct() }

  if row.any(cell => units.read_number(cell) is not none) { return none }

  // A heading such as "Optical distance" has no other role, even if an earlier column has the ties.
  tie = column_with(row, tie_words)
  rest: List<Text> = row.map(heading => if has_word(heading, tie_words) { "" } else { heading })
  distance = column_with(rest, ["distance", "chainage", "station"], except: [tie])
    else column_with(rest, ["span"], except: [tie]) else {
      heading = row[try tie].trim()
      fail Unreadable {
        reason: "“{heading}” holds ties, so the distances along the route need a column of their own.",
      }
    }

  with_units: List<Text> = rest.map(it => if units.unit_named_in(it) is none { "" } else { it })
  sure_coil = column_with(with_units, coil_words[..] + vaguer_coil_words, except: [tie, distance])
  lengths: List<Text> = rest.map(heading => if may_be_length(heading) { heading } else { "" })
  plain_coil = column_with(lengths, coil_words, except: [tie, distance])
  taken: List<Int?> = [tie, distance, sure_coil, plain_coil]
  name = column_with(rest, ["pole", "name", "id", "structure"], except: taken)
  note = column_with(rest, note_words, except: taken + [name])

  // A stated unit comes first, since "Coils" may be a count. The vaguer words come last, since
  // "Storage pole" isn't a coil.
  vague_coil = column_with(lengths, vaguer_coil_words, except: [tie, distance, name, note])
  coil = sure_coil else plain_coil else vague_coil

  distance_unit = units.unit_named_in(row[distance]) else :meters
  Layout {
    name,
    distance,
    coil,
    note,
    tie,
    has_headings: true,
    measure: measure_in(row[distance]),
    distance_unit,
    coil_unit: units.unit_named_in(cell_at(row, coil)) else coil_unit_beside(distance_unit),
    tie_unit: units.unit_named_in(cell_at(row, tie)) else distance_unit,
  }
}

fn measure_in(heading: Str) -> Measure {
  words = units.words_in(heading)
  if words.has("next") { return :to_next }
  if words.any(word => word is "span" | "previous" | "prev") { :from_previous } else { :from_start }
}

fn may_be_length(heading: Str) -> Bool {
  if units.unit_named_in(heading) is not none { return true }
  not heading.has('%')
    and not heading.has('#')
    and not units.words_in(heading).any(word => other_measures.has(word) or note_words.has(word))
}

table coil_unit_beside(distance_unit: Unit) -> Unit {
  :meters or :kilometers       => :meters
  :feet or :kilofeet or :miles => :feet
  :yards                       => :yards
}

fn has_word(heading: Str, words: [Str]) -> Bool {
  units.words_in(heading).any(word => words.has(word))
}

fn column_with(headings: [Text], words: [Str], except: List<Int?> = []) -> Int? {
  claim if result is some(column) {
    every taken in except { taken != column }
  }

  for column, heading in headings {
    if except.has(column) { continue }
    if has_word(heading, words) { return column }
  }

  none
}

fn cell_at(row: [Text], column: Int?) -> Text {
  cell = row.get(column else return "") else return ""
  csv.unescape_formula(cell.trim())
}

fn pole_from(row: [Text], layout: Layout, number: Int, walked: F64) -> Pole {
  (name, coil_text) = (cell_at(row, layout.name), cell_at(row, layout.coil))
  if walked > F64(units.max_meters) {
    fail Unreadable { reason: "The route is over 1,000 km long by row {number}." }
  }

  (at, tie_text) = (units.length(walked), cell_at(row, layout.tie))
  Pole {
    name: if name.is_empty() { "Pole at {units.to_float(at)} m" } else { name },
    at,
    coil: if coil_text.is_empty() {
      0
    } else {
      units.length(meters_in(coil_text, layout.coil_unit, "coil", number))
    },
    note: cell_at(row, layout.note),
    tie: if tie_text.is_empty() {
      none
    } else {
      units.length(meters_in(tie_text, layout.tie_unit, "tie", number))
    },
  }
}

fn meters_in(cell: Str, unit: Unit, what: Str, number: Int) -> F64 {
  // A guess could put a pole a thousand times too near.
  if cell.cut(',') is (_, some(decimals))
      and decimals.size == 3
      and unit is :meters | :feet | :yards {
    fail Unreadable {
      reason: "“{cell}” in row {number} could be read in two ways. Leave out the comma.",
    }
  }

  meters = meters_of(cell, unit) else -1.0
  if not (0.0 <= meters <= F64(units.max_meters)) {
    fail Unreadable {
      reason: "The {what} in row {number} should be a length, but is “{cell.first_bytes(40)}”.",
    }
  }

  meters
}

pub fn write(poles: [Pole]) -> Text {
  var sheet = csv.Writer.for_people(',')
  columns = if poles.any(pole => pole.tie is not none) { 5 } else { 4 }
  headings: List<Text> = ["Pole", "Distance (m)", "Coil (m)", "Note", "Tie (m)"]
  sheet.write_row(headings[..columns])
  for pole in poles {
    tie = pole.tie.map(it => "{it}") else ""
    sheet.write_row([pole.name, "{pole.at}", "{pole.coil}", pole.note, tie][..columns])
  }

  sheet.take_text()
}
