// Tells a row of totals from a pole.
import ./route { Pole }
import ./route_cells { Row, has_word, meters_if_number }
import ./route_columns { Layout }
import ./units { Meters }

// Any row is a total if its label says just that. Short of that, it has to be the last row, and add
// up the `poles` before it. Which figures have to add up goes by its name: the length if that has
// the word "total", and the coils too if it has no name, though the row before has.
pub fn is_total(rows: [Row], index: Int, layout: Layout, poles: [Pole]) -> Bool {
  row = rows[index]
  if is_labeled_total(row) { return true }
  if index < rows.size - 1 or poles.is_empty() { return false }

  before = rows[index - 1]
  name = if layout.name is none { label_of(row) } else { row.cell(layout.name) }
  if has_word(name, ["total", "totals"]) { return has_whole_length(row, before, layout, poles) }
  name.is_empty() and not before.cell(layout.name).is_empty() and has_sums(row, layout, poles)
}

// The label has to be the whole of its cell, since a pole may stand at the Total garage.
fn is_labeled_total(row: Row) -> Bool {
  label = units.words_in(label_of(row)).join(" ")
  label is "total" | "totals" | "grand total" | "total length" | "subtotal" | "sub total" | "sum"
}

fn label_of(row: Row) -> Text { row.cells.first_where(cell => not cell.is_blank()) else "" }

// Whether the row's distance is the length of all the route, however that's measured.
fn has_whole_length(row: Row, before: Row, layout: Layout, poles: [Pole]) -> Bool {
  length = distance_if_number(row, layout) else return false
  farthest = poles.map(pole => pole.at).max() else return false
  match layout.measure {
    // Nothing was added up, so there's no rounding to allow for.
    :from_start => length.is_near(units.to_float(farthest), 0.5)
    :from_previous => is_about(length, farthest)
    :to_next =>
      is_about(length, farthest + units.length(distance_if_number(before, layout) else 0.0))
  }
}

// Whether the row has the last pole's distance, and either all the coils or a blank.
fn has_sums(row: Row, layout: Layout, poles: [Pole]) -> Bool {
  length = distance_if_number(row, layout) else return false
  if not is_about(length, poles[poles.size - 1].at) { return false }

  coil = row.cell(layout.coil)
  coil.is_empty()
    or (meters_if_number(coil, layout.coil_unit) is some(coiled)
      and is_about(coiled, poles.sum(pole => pole.coil)))
}

fn distance_if_number(row: Row, layout: Layout) -> F64? {
  meters_if_number(row.cell(layout.distance), layout.distance_unit)
}

// Each length was rounded as it was read, so their sum may be a little off.
fn is_about(meters: F64, sum: Meters) -> Bool {
  meters.is_near(units.to_float(sum), 0.1 + units.to_float(sum) / 500.0)
}
