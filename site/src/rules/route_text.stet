// Reads a table of poles, as it comes from a spreadsheet or a CSV file.
import csv
import ./route { Pole }
import ./route_cells { Row, has_word, meters_if_number }
import ./route_columns { Layout, Measure, layout_from, unheaded_layout, unused_columns }
import ./trace_text { Unreadable }
import ./units { Meters, Unit }

pub const max_poles = 5000

// The poles, and how they were read from the table's `rows`. Each of `warnings` is about a row.
pub type Reading {
  pub readonly poles: List<Pole>,
  pub readonly warnings: List<Text>,
  rows: List<Row>,
  layout: Layout,
  left_out: Set<Int>,
}
  // Nothing in the table is passed over unless its column is listed, and no other column is listed.
  claim every row in @rows {
    every column, cell in row.cells {
      cell.is_blank() or @layout.uses(column) or @left_out.has(column)
    }
  }
  claim every column in @left_out { not @layout.uses(column) }
  claim @layout.is_distinct()

pub fn read(text: Str) -> Reading {
  rows = route_cells.split(text)
  first = rows.first() else fail Unreadable { reason: "There are no poles here." }
  layout = layout_from(first) else unheaded_layout(rows)
  (poles, warnings) = poles_in(rows, layout)
  if poles.is_empty() { fail Unreadable { reason: "There are no poles here." } }
  if poles.size > max_poles {
    fail Unreadable { reason: "A route can have at most 5,000 poles." }
  }

  Reading { poles, warnings, rows, layout, left_out: unused_columns(rows, layout) }
}

// Returns the poles, and any warnings about their rows.
fn poles_in(rows: [Row], layout: Layout) -> (List<Pole>, List<Text>) {
  var poles = List<Pole>(), warnings = List<Text>(), backward: Int? = none, previous: Int? = none

  // The spans are added up before they're rounded, or a long route would drift.
  var walked = 0.0
  for index, row in rows {
    if index == 0 and layout.has_headings { continue }
    is_last_total = index == rows.size - 1
      and (is_bare_total(rows, layout, poles) or is_named_total(rows, layout, poles))
    if is_called_total(row) or is_last_total {
      warnings.push("Row {rows[index].number} is left out, as a total.")
      continue
    }

    reached = match layout.measure {
      :from_start => distance_in(row, layout)
      :from_previous => walked + distance_in(row, layout)
      :to_next => if previous is some(at) { walked + distance_in(rows[at], layout) } else { 0.0 }
    }

    if reached < walked and backward is none { backward = index }
    poles.push(pole_from(row, layout, reached))
    (walked, previous) = (reached, index)
  }

  if backward is some(index) {
    warnings.push(
      "Row {rows[index].number} is nearer than the one before, so the poles will be sorted. If each distance is from the pole before, head the column “Span”."
    )
  }

  if layout.measure is :to_next
      and previous is some(index)
      and (units.read_number(rows[index].cell(layout.distance)) else 0.0) > 0.0 {
    warnings.push(
      "The span in row {rows[index].number} leads to no pole, so add a row for the far end."
    )
  }

  (poles, warnings)
}

fn distance_in(row: Row, layout: Layout) -> F64 {
  row.meters_or_refuse(layout.distance, layout.distance_unit, "distance")
}

// The label has to be the whole of its cell, since a pole may stand at the Total garage.
fn is_called_total(row: Row) -> Bool {
  label = units.words_in(label_of(row)).join(" ")
  label is "total" | "totals" | "grand total" | "total length" | "subtotal" | "sub total" | "sum"
}

fn label_of(row: Row) -> Text { row.cells.first_where(cell => not cell.is_blank()) else "" }

// Whether the last row has "total" in its name, and its length is what the poles come to.
fn is_named_total(rows: [Row], layout: Layout, poles: [Pole]) -> Bool {
  [.., before, row] = rows else return false
  name = if layout.name is none { label_of(row) } else { row.cell(layout.name) }
  if not has_word(name, ["total", "totals"]) { return false }

  farthest = poles.map(pole => pole.at).max() else return false
  (cell, unit) = (row.cell(layout.distance), layout.distance_unit)
  match layout.measure {
    // Nothing was added up, so there's no rounding to allow for.
    :from_start =>
      (meters_if_number(cell, unit) else return false).is_near(units.to_float(farthest), 0.5)
    :from_previous => is_about(cell, unit, farthest)
    :to_next => {
      last_span = meters_if_number(before.cell(layout.distance), unit) else 0.0
      is_about(cell, unit, farthest + units.length(last_span))
    }
  }
}

// Whether the last row has no name, though the one before has, and only adds up the poles.
fn is_bare_total(rows: [Row], layout: Layout, poles: [Pole]) -> Bool {
  [.., before, row] = rows else return false
  last = poles.last() else return false
  row.cell(layout.name).is_empty()
    and not before.cell(layout.name).is_empty()
    and is_about(row.cell(layout.distance), layout.distance_unit, last.at)
    and (row.cell(layout.coil).is_empty()
      or is_about(row.cell(layout.coil), layout.coil_unit, poles.sum(pole => pole.coil)))
}

// Each length was rounded as it was read, so their sum may be a little off.
fn is_about(cell: Str, unit: Unit, sum: Meters) -> Bool {
  meters = units.to_float(sum)
  (meters_if_number(cell, unit) else return false).is_near(meters, 0.1 + meters / 500.0)
}

table lengths_called(measure: Measure) -> Str {
  :from_start    => "distances"
  :from_previous => "spans"
  :to_next       => "spans to the next pole"
}

// Says which columns were taken for the distance, the coil and any ties, and which were left out.
pub fn Reading.columns_in_words(self) -> Text {
  lengths = lengths_called(@layout.measure)
  var words = "The {lengths} are from {@title(@layout.distance)}, in {@layout.distance_unit.name}."
  words.add(
    if @layout.coil is some(column) {
      " The coils are from {@title(column)}, in {@layout.coil_unit.name}."
    } else {
      " No coil column was found."
    }
  )

  if @layout.tie is some(column) {
    words.add(" The ties are from {@title(column)}, in {@layout.tie_unit.name}.")
  }

  var titles = List<(Int, Text)>()
  for column in @left_out { titles.push((column, @title(column))) }
  if titles.is_empty() { return words }
  "{words} The page leaves out {titles.sorted().map(((_, title)) => title).join(", ")}."
}

// Whether the coils may have been missed, or a row misread.
pub fn Reading.needs_a_look(self) -> Bool {
  @layout.coil is none or @left_out.size > 0 or not @warnings.is_empty()
}

// A column goes by its heading, unless it has none of its own.
fn Reading.title(self, column: Int) -> Text {
  heading = if @layout.has_headings { @rows[0].cell(column) } else { "" }
  if heading.is_empty() { return "column {column + 1}" }
  is_shared = @rows[0].cells.count(other => other.trim() == heading) > 1
  if is_shared { "“{heading}” in column {column + 1}" } else { "“{heading}”" }
}

fn pole_from(row: Row, layout: Layout, walked: F64) -> Pole {
  (name, coil_text) = (row.cell(layout.name), row.cell(layout.coil))
  if walked > F64(units.max_meters) {
    fail Unreadable { reason: "The route is over 1,000 km long by row {row.number}." }
  }

  (at, tie_text) = (units.length(walked), row.cell(layout.tie))
  Pole {
    name: if name.is_empty() { "Pole at {units.to_float(at)} m" } else { name },
    at,
    coil: if coil_text.is_empty() {
      0
    } else {
      units.length(row.meters_or_refuse(layout.coil, layout.coil_unit, "coil"))
    },
    note: row.cell(layout.note),
    tie: if tie_text.is_empty() {
      none
    } else {
      units.length(row.meters_or_refuse(layout.tie, layout.tie_unit, "tie"))
    },
  }
}

pub fn write(poles: [Pole]) -> Text {
  var sheet = csv.Writer.for_people(',')
  columns = if poles.any(pole => pole.tie is not none) { 5 } else { 4 }
  headings: List<Text> = ["Pole", "Distance (m)", "Coil (m)", "Note", "Tie (m)"]
  sheet.write_row(headings[..columns])
  for pole in poles {
    tie = pole.tie.map(it => "{it}") else ""
    sheet.write_row([pole.name, "{pole.at}", "{pole.coil}", pole.note, tie][..columns])
  }

  sheet.take_text()
}
