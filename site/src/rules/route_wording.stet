// Tells the person how their table of poles was read, before it's used.
import ./route_columns { Measure }
import ./route_rows { Warning }
import ./route_text { Reading }

// Says which columns were taken for the distance, the coil and any ties, and which were left out.
pub fn columns(reading: Reading) -> Text {
  layout = reading.layout
  lengths = lengths_called(layout.measure)
  var words =
    "The {lengths} are from {title(reading, layout.distance)}, in {layout.distance_unit.name}."
  words.add(
    if layout.coil is some(column) {
      " The coils are from {title(reading, column)}, in {layout.coil_unit.name}."
    } else {
      " No coil column was found."
    }
  )

  if layout.tie is some(column) {
    words.add(" The ties are from {title(reading, column)}, in {layout.tie_unit.name}.")
  }

  var titles = List<(Int, Text)>()
  for column in reading.left_out { titles.push((column, title(reading, column))) }
  if titles.is_empty() { return words }
  "{words} The page leaves out {titles.sorted().map(it => it.1).join(", ")}."
}

table lengths_called(measure: Measure) -> Str {
  :from_start    => "distances"
  :from_previous => "spans"
  :to_next       => "spans to the next pole"
}

// A column goes by its heading, unless it has none of its own.
fn title(reading: Reading, column: Int) -> Text {
  heading = if reading.layout.has_headings { reading.rows[0].cell(column) } else { "" }
  if heading.is_empty() { return "column {column + 1}" }
  is_shared = reading.rows[0].cells.count(other => other.trim() == heading) > 1
  if is_shared { "“{heading}” in column {column + 1}" } else { "“{heading}”" }
}

pub fn warning(found: Warning) -> Text {
  match found {
    :total_left_out(row) => "Row {row} is left out, as a total."
    :goes_backward(row) => "Row {row} is nearer than the one before, so the poles will be sorted. If each distance is from the pole before, head the column “Span”."
    :leads_nowhere(row) => "The span in row {row} leads to no pole, so add a row for the far end."
  }
}
