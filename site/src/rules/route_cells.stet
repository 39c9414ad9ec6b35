// Splits a table of poles into rows and cells, and reads what's in one cell.
import csv
import ./trace_text { Unreadable }
import ./units { Unit }

// `number` is the one that a spreadsheet shows beside the row.
pub data Row { number: Int, cells: List<Text> }

// Returns the rows that aren't blank.
pub fn split(text: Str) -> List<Row> {
  separator = csv.guess_separator(text)
  repaired = csv.repair(text, separator)
  var reader = csv.reader(repaired, separator), rows = List<Row>()
  loop {
    has_row = reader.next() catch problem {
      fail Unreadable { reason: "Line {problem.line} can't be split into cells." }
    }

    if not has_row { return rows }
    if reader.row.all(cell => cell.is_blank()) { continue }
    rows.push(Row { number: reader.row_number, cells: reader.row })
  }
}

// A cell that isn't there is empty.
pub fn Row.cell(self, column: Int?) -> Text {
  cell = @cells.get(column else return "") else return ""
  csv.unescape_formula(cell.trim())
}

// Takes any number at all, so this is for comparing and never for placing a pole.
pub fn meters_if_number(cell: Str, unit: Unit) -> F64? {
  (try units.read_number(cell)) * unit.in_meters
}

// Refuses the table unless the cell is plainly a length. `what` names it in the reason.
pub fn Row.meters_or_refuse(self, column: Int?, unit: Unit, what: Str) -> F64 {
  cell = @cell(column)

  // A guess could put a pole a thousand times too near.
  if cell.cut(',') is (_, some(decimals))
      and decimals.size == 3
      and unit is :meters | :feet | :yards {
    fail Unreadable {
      reason: "“{cell}” in row {@number} could be read in two ways. Leave out the comma.",
    }
  }

  meters = meters_if_number(cell, unit) else -1.0
  if not (0.0 <= meters <= F64(units.max_meters)) {
    fail Unreadable {
      reason: "The {what} in row {@number} should be a length, but is “{cell.first_bytes(40)}”.",
    }
  }

  meters
}

pub fn has_word(cell: Str, words: [Str]) -> Bool {
  units.words_in(cell).any(word => words.has(word))
}
