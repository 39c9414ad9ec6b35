// Reads a table of poles, as it comes from a spreadsheet or a CSV file. route_wording.stet tells
// the person how it was read.
import ./route { Pole }
import ./route_cells { Row }
import ./route_columns { Layout, layout_from, unheaded_layout, unused_columns }
import ./route_rows { Warning, poles_in }
import ./trace_text { Unreadable }

pub const max_poles = 5000

// The poles, and how they were read from the table's `rows`.
pub type Reading {
  pub readonly poles: List<Pole>,
  pub readonly warnings: List<Warning>,
  pub readonly rows: List<Row>,
  pub readonly layout: Layout,
  pub readonly left_out: Set<Int>,
}
  // Nothing in the table is passed over unless its column is listed, and no other column is listed.
  claim every row in @rows {
    every column, cell in row.cells {
      cell.is_blank() or @layout.uses(column) or @left_out.has(column)
    }
  }
  claim every column in @left_out { not @layout.uses(column) }
  claim @layout.is_distinct()

pub fn read(text: Str) -> Reading {
  rows = route_cells.split(text)
  first = rows.first() else fail Unreadable { reason: "There are no poles here." }
  layout = layout_from(first) else unheaded_layout(rows)
  (poles, warnings) = poles_in(rows, layout)
  if poles.is_empty() { fail Unreadable { reason: "There are no poles here." } }
  if poles.size > max_poles {
    fail Unreadable { reason: "A route can have at most 5,000 poles." }
  }

  Reading { poles, warnings, rows, layout, left_out: unused_columns(rows, layout) }
}

// Whether the coils may have been missed, or a row misread.
pub fn Reading.needs_a_look(self) -> Bool {
  @layout.coil is none or @left_out.size > 0 or not @warnings.is_empty()
}
