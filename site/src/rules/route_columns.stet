// Works out which column of a table of poles holds what.
import ./route_cells { Row, has_word }
import ./trace_text { Unreadable }
import ./units { Unit }

const distance_words = ["distance", "chainage", "station"]
const name_words = ["pole", "name", "id", "structure"]
const note_words = ["note", "notes", "comment", "comments"]
const tie_words = ["tie", "ties", "optical"]
const coil_words = ["coil", "coils", "spare", "loop", "slack"]

const vaguer_coil_words = [
  "spares", "loops", "slacks", "storage", "storages", "reserve", "reserves",
]

// A heading with one of these is about coils, but doesn't give their length.
const other_measures = ["percent", "fibers", "fibres", "count", "number", "no", "id", "type"]

// How the distance in a pole's row is measured.
pub type Measure = from_start | from_previous | to_next

// Which cell of a row holds what.
pub data Layout {
  name: Int? = 0,
  distance: Int = 1,
  coil: Int? = 2,
  note: Int? = 3,
  tie: Int? = none,
  has_headings: Bool = false,
  measure: Measure = :from_start,
  distance_unit: Unit = :meters,
  coil_unit: Unit = :meters,
  tie_unit: Unit = :meters,
}

pub fn Layout.uses(self, column: Int) -> Bool {
  column == @distance or @name == column or @coil == column or @note == column or @tie == column
}

// Whether no column has two roles.
pub spec fn Layout.is_distinct(self) -> Bool {
  (@name != @distance and @coil != @distance and @note != @distance)
    and (@coil is none or (@coil != @name and @coil != @note))
    and (@name is none or @name != @note)
    and (@tie is none or (@tie != @distance and @tie != @name and @tie != @coil and @tie != @note))
}

pub fn unheaded_layout(rows: [Row]) -> Layout {
  usual = Layout {}
  if rows.all(row => row.cell(usual.coil).is_empty()) { Layout { coil: none } } else { usual }
}

// Returns none if the row isn't a row of headings.
pub fn layout_from(row: Row) -> Layout? {
  claim if succeeds and result is some(layout) { layout.is_distinct() }

  headings = row.cells[..]
  if headings.any(cell => units.read_number(cell) is not none) { return none }

  tie = headings.find_where(it => has_word(it, tie_words))
  distance = free_column(headings, [tie], it => has_word(it, distance_words))
    else free_column(headings, [tie], it => has_word(it, ["span"])) else {
      heading = headings[try tie].trim()
      fail Unreadable {
        reason: "“{heading}” holds ties, so the distances along the route need a column of their own.",
      }
    }

  // A coil that states its unit comes first, since "Coils" may be a count. The vaguer words come
  // after the name and the note, since "Storage pole" isn't a coil.
  sure_coil = free_column(headings, [tie, distance], is_coil_with_unit)
  plain_coil = free_column(headings, [tie, distance], it => may_be_coil(it, coil_words))
  taken: List<Int?> = [tie, distance, sure_coil, plain_coil]
  name = free_column(headings, taken, it => has_word(it, name_words))
  note = free_column(headings, taken + [name], it => has_word(it, note_words))
  coil = sure_coil
    else plain_coil
    else free_column(
      headings,
      [tie, distance, name, note],
      it => may_be_coil(it, vaguer_coil_words),
    )

  distance_unit = units.unit_named_in(headings[distance]) else :meters
  Layout {
    name,
    distance,
    coil,
    note,
    tie,
    has_headings: true,
    measure: measure_in(headings[distance]),
    distance_unit,
    coil_unit: units.unit_named_in(row.cell(coil)) else coil_unit_beside(distance_unit),
    tie_unit: units.unit_named_in(row.cell(tie)) else distance_unit,
  }
}

// Returns the first column that fits, and isn't taken. A heading such as "Optical distance" has no
// other role, even if an earlier column has the ties.
fn free_column(headings: [Text], taken: List<Int?>, fits: fn(Str) -> Bool) -> Int? {
  claim if result is some(column) {
    every other in taken { other != column }
  }

  for column, heading in headings {
    if taken.has(column) { continue }
    if fits(heading) and not has_word(heading, tie_words) { return column }
  }

  none
}

fn is_coil_with_unit(heading: Str) -> Bool {
  units.unit_named_in(heading) is not none
    and (has_word(heading, coil_words) or has_word(heading, vaguer_coil_words))
}

// Whether the heading has one of these words, and may give a length.
fn may_be_coil(heading: Str, words: [Str]) -> Bool {
  if not has_word(heading, words) { return false }
  if units.unit_named_in(heading) is not none { return true }
  not heading.has('%')
    and not heading.has('#')
    and not has_word(heading, other_measures)
    and not has_word(heading, note_words)
}

fn measure_in(heading: Str) -> Measure {
  words = units.words_in(heading)
  if words.has("next") { return :to_next }
  if words.any(word => word is "span" | "previous" | "prev") { :from_previous } else { :from_start }
}

table coil_unit_beside(distance_unit: Unit) -> Unit {
  :meters or :kilometers       => :meters
  :feet or :kilofeet or :miles => :feet
  :yards                       => :yards
}

pub fn unused_columns(rows: [Row], layout: Layout) -> Set<Int> {
  claim every row in rows {
    every column, cell in row.cells { cell.is_blank() or layout.uses(column) or result.has(column) }
  }

  claim every column in result { not layout.uses(column) }

  var unused = Set<Int>()
  for row in rows {
    for column, cell in row.cells {
      if not cell.is_blank() and not layout.uses(column) { unused.add(column) }
    }
  }

  unused
}
