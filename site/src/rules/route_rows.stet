// Turns the rows of a table into poles.
import ./route { Pole }
import ./route_cells { Row }
import ./route_columns { Layout }
import ./route_totals { is_total }
import ./trace_text { Unreadable }
import ./units { Length, Unit }

// Each has the number of its row.
pub type Warning = total_left_out(row: Int) | goes_backward(row: Int) | leads_nowhere(row: Int)

// The last pole so far. Its distance isn't rounded, or a long route of spans would drift.
data Reached { row: read Row, meters: F64 }

pub fn poles_in(rows: [Row], layout: Layout) -> (List<Pole>, List<Warning>) {
  var poles = List<Pole>(), warnings = List<Warning>(), backward: Int? = none, last: Reached? = none
  for index, row in rows {
    if index == 0 and layout.has_headings { continue }
    if is_total(rows, index, layout, poles) {
      warnings.push(:total_left_out(row.number))
      continue
    }

    meters = distance_to(row, last, layout)
    if meters < (last?.meters else 0.0) and backward is none { backward = row.number }
    poles.push(pole_from(row, layout, meters))
    last = Reached { row, meters }
  }

  if backward is some(number) { warnings.push(:goes_backward(number)) }
  if last is some(it) and has_span_beyond(it.row, layout) {
    warnings.push(:leads_nowhere(it.row.number))
  }

  (poles, warnings)
}

// How far along the route this row's pole is.
fn distance_to(row: Row, last: Reached?, layout: Layout) -> F64 {
  match layout.measure {
    :from_start => distance_in(row, layout)
    :from_previous => (last?.meters else 0.0) + distance_in(row, layout)
    :to_next => if last is some(it) { it.meters + distance_in(it.row, layout) } else { 0.0 }
  }
}

fn distance_in(row: Row, layout: Layout) -> F64 {
  row.meters_or_refuse(layout.distance, layout.distance_unit, "distance")
}

fn has_span_beyond(row: Row, layout: Layout) -> Bool {
  layout.measure is :to_next and (units.read_number(row.cell(layout.distance)) else 0.0) > 0.0
}

fn pole_from(row: Row, layout: Layout, meters: F64) -> Pole {
  if meters > F64(units.max_meters) {
    fail Unreadable { reason: "The route is over 1,000 km long by row {row.number}." }
  }

  (name, at) = (row.cell(layout.name), units.length(meters))
  Pole {
    name: if name.is_empty() { "Pole at {units.to_float(at)} m" } else { name },
    at,
    coil: length_unless_blank(row, layout.coil, layout.coil_unit, "coil") else 0,
    note: row.cell(layout.note),
    tie: length_unless_blank(row, layout.tie, layout.tie_unit, "tie"),
  }
}

fn length_unless_blank(row: Row, column: Int?, unit: Unit, what: Str) -> Length? {
  if row.cell(column).is_empty() { return none }
  units.length(row.meters_or_refuse(column, unit, what))
}
