import ../test_helpers/cables { Cable, short_cable }
import ../test_helpers/findings { headline }
import ../test_helpers/unit_words { unit_words }
import ./report
import ./route { Route }
import ./route_wording
import ./units

const lane = [
  Pole { name: "A", at: 0, coil: 20, note: "Hut" },
  Pole { name: "B", at: 80.5 },
  Pole { name: "C", at: 150, coil: 30 },
]

fn reason(text: Str) -> Text {
  _ = route_wording.columns(read(text)) catch problem { return problem.reason }
  "It was read."
}

test "without headings, the cells are a name, a distance, a coil and a note" {
  expect read("A,0,20,Hut\nB, 80.5\n\nC,150,30\n").poles == lane
  expect read("A\t0\t20\tHut\nB\t80,5\t\t\nC\t150\t30\t").poles == lane
}

test "headings can give another order, and other units" {
  expect read("Note;Coil (m);Distance (km);Pole\nHut;20;0;A\n;;0,0805;B\n;30;0,150;C").poles == lane
}

test "spans are added up" {
  expect read("Pole,Span,Spare,Note\nA,0,20,Hut\nB,80.5,,\nC,69.5,30,").poles == lane
}

test "a mistake is explained, with its row" {
  expect reason(" ") == "There are no poles here."
  expect reason("Pole,Distance") == "There are no poles here."
  expect reason("A,0\nB,far") == "The distance in row 2 should be a length, but is “far”."
  expect reason("A,0,-5") == "The coil in row 1 should be a length, but is “-5”."
  expect reason("A\t0\nB\t1,250")
    == "“1,250” in row 2 could be read in two ways. Leave out the comma."
}

test "any text is read or refused" (cells: List<List<Text>>) {
  _ = reason(cells.map(row => row.join(",")).join("\n"))
}

test "what's written reads back the same" {
  poles = lane[..] + [Pole { name: "=D, \"east\"", at: 200, note: "Ask at the farm; dog" }]
  expect read(report.pole_sheet(poles)).poles == poles
}

// What these poles make of a fiber that ends at 1,200 m. A space in `rows` begins a new row.
fn headline_for(heading: Str, rows: Str) -> Text {
  shot = short_cable.trace()
  headline(shot, Route(read("{heading}\n{rows.replace(" ", "\n")}").poles))
}

test "storage, reserves and loops are coils" {
  heading = "Pole,Distance (m),{each("Storage (m)", "Reserve", "Loops (m)")}"
  expect headline_for(heading, "A,0,0 B,500,50 C,1000,0 D,1500,0 E,2000,0") == "Break 150 m past C"
}

test "a coil with no unit follows the distances" {
  expect headline_for("Pole,Distance (ft),Coil", "A,0,0 B,1500,150 C,3000,0 D,4500,0 E,6000,0")
    == "Break 240 m past C"
  expect headline_for("Pole,Distance (km),Coil", "A,0,0 B,0.5,50 C,1,0 D,1.5,0 E,2,0")
    == "Break 150 m past C"
}

test "poles can be in miles" {
  expect headline_for("Pole,Distance (mi),Coil", "A,0,0 B,0.25,150 C,0.5,0 D,1,0")
    == "Break 350 m past C"
}

fn columns(text: Str) -> Text { route_wording.columns(read(text)) }

test "the columns that are taken are named, each with its unit" {
  expect columns("Pole,Distance (ft),Coil\nA,0,0")
    == "The distances are from “Distance (ft)”, in feet. The coils are from “Coil”, in feet."
  expect columns("Reserve (ft),Span\n0,0")
    == "The spans are from “Span”, in meters. The coils are from “Reserve (ft)”, in feet."
  expect columns("A,0\nB,9,5")
    == "The distances are from column 2, in meters. The coils are from column 3, in meters."
  expect columns("A,0,\nB,9,")
    == "The distances are from column 2, in meters. No coil column was found."
}

fn warnings(text: Str) -> List<Text> { read(text).warnings.map(it => route_wording.warning(it)) }

fn left_out(text: Str) -> Text { columns(text).cut_text("The page leaves out ").1 else "" }

test "each column that's left out is named, with or without a heading" {
  expect left_out("Mast,Distance,Span,Coil,Storage\nA,0,0,0,") == "“Mast”, “Span”, “Storage”."
  expect left_out("Pole,Distance,Coil,Coil\nA,0,1,2") == "“Coil” in column 4."
  expect left_out("Pole,Distance,,Coil\nA,0,,0,7\nB,9,5,0") == "column 3, column 5."
  expect left_out("A,0,0,Hut\nB,9,0,,50") == "column 5."
  expect left_out("Pole,Distance,Coil,Note,\nA,0,0,Hut,") == ""
}

test "a coil word in another column's heading doesn't take the coils' place" {
  expect read("Loops,Distance,Coil (m)\n3,70,20").poles[0].coil == 20
  expect read("Distance to storage,Reserve\n70,20").poles[0].coil == 20
  expect read("Pole,Distance,Storage notes\nA,70,Hut").poles
    == [Pole { name: "A", at: 70, note: "Hut" }]
}

const coil_headings: List<Text> = [
  "Coil", "Coils", "Spare", "Spares", "Loop", "Loops", "Slack", "Slacks", "Storage", "Storages",
  "Reserve", "Reserves",
]

// Each step is a span and a coil, in decimeters.
test "a route is the same however its coils are headed, and in any units" (
  steps: List<(u16, u8)>,
  distance_pick: u8,
  coil_pick: u8,
  word_pick: u8,
  has_coil_unit: Bool,
  has_spans: Bool,
) {
  (distance_word, distance_size, implied_size) = unit_words[Int(distance_pick) % unit_words.size]
  (coil_word, own_size, _) = unit_words[Int(coil_pick) % unit_words.size]
  coil_size = if has_coil_unit { own_size } else { implied_size }
  var text = "Pole,{if has_spans { "Span" } else { "Distance" }} ({distance_word}),"
  text.add(coil_headings[Int(word_pick) % coil_headings.size])
  if has_coil_unit { text.add(" ({coil_word})") }

  var poles = List<Pole>(), at = 0.0
  for (span, coil) in [(u16(0), u8(200))] + steps[..min(steps.size, 100)] {
    at += F64(span) / 10.0
    distance = (if has_spans { F64(span) / 10.0 } else { at }) / distance_size
    text.add("\nP,{distance.to_fixed(7)},{(F64(coil) / 10.0 / coil_size).to_fixed(7)}")
    poles.push(Pole { name: "P", at: units.length(at), coil: units.length(F64(coil) / 10.0) })
  }

  expect read(text).poles == poles
}

test "spans add up to the same place as distances do, however many there are" {
  (word, size, _) = unit_words[each(0..unit_words.size)]
  span = (45.72 / size).to_fixed(9)
  expect read("Pole,Span ({word})" + "\nP,{span}".repeat(100)).poles[99].at == 4572
}

test "a comma before three digits is a decimal mark in any large unit" {
  (word, meters) = each(("km", 1250.0), ("mi", 2011.7), ("kft", 381.0))
  expect read("Pole;Distance ({word})\nA;1,250").poles[0].at == units.length(meters)
}

test "a comma before three digits is refused in any small unit" {
  (word, size, _) = unit_words[each(0..unit_words.size)]
  text = each("Pole;Distance ({word})\nA;1,250", "Pole;Distance;Coil ({word})\nA;0;1,250")
  expect reason(text).ends_with("Leave out the comma.") == (size <= 1.0)
}

test "a yard that's a place isn't taken for the unit" {
  (heading, at) = each(
    ("Distance from yard", 100.0),
    ("Distance from the yard", 100.0),
    ("Distance from rail yard in feet", 30.5),
    ("Yard distance (ft)", 30.5),
    ("Distance from the yard in yards", 91.4),
    ("Distance from mile post (yard)", 91.4),
  )
  expect read("Pole;{heading}\nA;100").poles[0].at == units.length(at)
}

test "a row of totals isn't one more pole" {
  expect headline_for("Pole,Span,Coil", "A,0,0 B,500,50 C,650,0 Total,1150,50")
    == "The fiber is whole"
}

// Each step is a span and a coil, in meters.
test "adding up a table doesn't change its route, and the page says what it left out" (
  steps: List<(u8, u8)>,
  has_spans: Bool,
) {
  var text = "Pole,{if has_spans { "Span" } else { "Distance" }},Coil\nHut,0,100"
  var at = 0
  var coils = 100
  for (span, coil) in steps[..min(steps.size, 100)] {
    (at, coils) = (at + Int(span), coils + Int(coil))
    text.add("\nTotal garage,{if has_spans { Int(span) } else { at }},{coil}")
  }

  // The last pole's length is never what those before it come to.
  last_span = at + 70
  at += last_span
  text.add("\nTotal garage,{if has_spans { last_span } else { at }},0")

  summed = read("{text}\n{each("Total", "TOTALS:", "Grand total", "Sum", "")},{at},{coils}")
  expect summed.poles == read(text).poles and summed.poles.size == text.lines().size - 1
  expect summed.needs_a_look() and not read(text).needs_a_look()
}

test "slack in percent isn't a coil" {
  expect read("Pole,Distance,Slack (%),Coil\nA,70,2,30").poles
    == [Pole { name: "A", at: 70, coil: 30 }]
}

test "a distance to a pole isn't the pole's name" {
  expect read("Distance to pole,Pole\n70,A").poles == [Pole { name: "A", at: 70 }]
}

test "a column that isn't a length is never the coils, wherever it stands" {
  other = each(
    "Slack (%)",
    "Slack, in percent",
    "Spare fibers",
    "Spare fibres",
    "Coil ID",
    "Coil #",
    "Loop count",
    "No. of loops",
    "Number of coils",
    "Coil type",
    "Coil notes",
  )
  coil = each("Coil", "Storage", "Spare fiber", "Spare fibers (m)")
  for text in [
    "Pole;Distance;{other};{coil}\nA;70;2;30",
    "Pole;{coil};{other};Distance\nA;30;2;70",
  ] {
    expect read(text).poles.map(it => (it.name, it.at, it.coil)) == [("A", 70, 30)]
  }

  alone = read("Pole;Distance;{other}\nA;70;2")
  expect alone.poles[0].coil == 0 and alone.needs_a_look()
}

test "a span to the next pole doesn't move each pole on by one" {
  expect headline_for("Pole,Span to next pole,Coil", "A,500,0 B,500,50 C,500,0 D,0,0")
    == "Break 150 m past C"
}

test "distances from the previous pole are added up" {
  expect headline_for("Pole,Distance from previous pole,Coil", "A,0,0 B,500,50 C,500,0 D,500,0")
    == "Break 150 m past C"
}

test "a route is the same whichever way its distances are measured" (spans: List<u8>) {
  steps = spans[..min(spans.size, 100)].map(span => Int(span))
  places = List.filled_by(steps.size + 1, i => steps[..i].sum())
  (heading, cells) = each(
    ("Distance from office", places.map(at => "{at}")),
    (
      each("Span", "Distance from previous pole", "Prev. distance"),
      ([0] + steps).map(it => "{it}"),
    ),
    (each("Span to next pole", "Distance to next"), steps.map(it => "{it}") + [each("", "0")]),
  )

  found = read("Pole,{heading},Coil\n{cells.map(cell => "P,{cell},5").join("\n")}")
  expect found.poles.map(pole => pole.at) == places.map(at => units.length(F64(at)))
  expect not found.needs_a_look()
}

test "distances that may not be what they seem are pointed out" {
  (text, start) = each(
    ("Pole,Distance,Coil\nA,0,0\nB,80,0\nC,60,30", "Row 4 is nearer than the one before"),
    ("Pole;Distance;Coil\nA;0;0\nB;900;0\nC;1.250;0", "Row 4 is nearer than the one before"),
    ("A,0,0\nB,900,0\nC,1,250,30", "Row 3 is nearer than the one before"),
    ("Pole,Span to next,Coil\nA,80,0\nB,60,0", "The span in row 3 leads to no pole"),
  )
  expect warnings(text).map(warning => warning.first_bytes(start.size)) == [start]
}

test "a mistake's row is the one that a spreadsheet shows" {
  expect reason("A,0\n\n,\nB,far") == "The distance in row 4 should be a length, but is “far”."
}

test "the most poles are read, with headings or without, and one more is refused" {
  heading = each("", "Pole,Distance\n")
  expect read(heading + "P,1\n".repeat(max_poles)).poles.size == 5000
  expect reason(heading + "P,1\n".repeat(max_poles + 1)) == "A route can have at most 5,000 poles."
}

fn ties_in(text: Str) -> List<units.Length?> { read(text).poles.map(pole => pole.tie) }

test "a column of ties has no other role, wherever it stands" {
  heading = each(
    "Tie",
    "TIES",
    "Optical distance",
    "Optical span to next",
    "Tie station",
    "Pole tie",
    "Tie in coil",
    "Storage tie",
    "Optical note",
  )
  for text in [
    "{heading};Pole;Span;Reserve;Note\n;A;0;20;\n95;B;70;5;Hut\n180;C;80;;",
    "Pole;Span;Reserve;Note;{heading}\nA;0;20;;\nB;70;5;Hut;95\nC;80;;;180",
  ] {
    expect read(text).poles == [
      Pole { name: "A", at: 0, coil: 20 },
      Pole { name: "B", at: 70, coil: 5, note: "Hut", tie: 95 },
      Pole { name: "C", at: 150, tie: 180 },
    ]
  }
}

test "a second column of ties is left out, and isn't taken for the distances" {
  text = "Pole,Tie,Optical distance,Distance\nA,72,73,70"
  expect read(text).poles == [Pole { name: "A", at: 70, tie: 72 }]
  expect left_out(text) == "“Optical distance”."
}

test "a word that only has the letters of “tie” doesn't make a column of ties" {
  expect left_out("Pole,Distance,Utilities,Tier\nA,70,2,3") == "“Utilities”, “Tier”."
}

test "ties are in the distances' unit, unless they state their own" {
  (word, size, _) = unit_words[each(0..unit_words.size)]
  expect ties_in("Pole,Distance ({word}),Tie\nA,0,\nB,10,11") == [none, units.length(11.0 * size)]
  expect ties_in("Pole,Distance (ft),Tie ({word})\nB,10,11") == [units.length(11.0 * size)]
}

test "a blank is no tie, but a zero is one" {
  expect ties_in("Pole,Distance,Tie\nA,0,0\nB,10, \nC,20") == [0, none, none]
}

test "a mistake in the ties is explained" {
  expect reason("Pole,Distance,Tie\nA,0,yes")
    == "The tie in row 2 should be a length, but is “yes”."
  expect reason("Pole;Distance;Tie\nA;0;1,250").ends_with("Leave out the comma.")
  expect reason("Pole,Optical distance\nA,0")
    == "“Optical distance” holds ties, so the distances along the route need a column of their own."
}

test "ties are written if there are any, and read back the same" (ties: List<units.Length?>) {
  poles = lane[..] + ties.map(tie => Pole { name: "D", at: 200, tie })
  expect read(report.pole_sheet(poles)).poles == poles
  expect report.pole_sheet(lane).lines()[0] == "Pole,Distance (m),Coil (m),Note"
}

// These fibers end at 18,000 m.
fn long_headline(text: Str) -> Text { headline(Cable {}.trace(), Route(read(text).poles)) }

test "a last row of totals is left out, with another word in its name or a number before it" {
  text = each(
    "Pole,Span (m),Coil (m)\nA,0,0\nB,5000,200\nC,12800,0\n{each("Total (m)", "Route total")},17800,200",
    "No,Pole,Span (m),Coil (m)\n1,A,0,0\n2,B,5000,200\n3,C,12800,0\n4,Total,17800,200",
    "Pole,Distance (m),Coil (m)\nA,0,0\nB,5000,200\nC,17800,0\nRoute total,17800,200",
  )
  expect warnings(text) == ["Row 5 is left out, as a total."]
  expect read(text).poles.map(pole => pole.at) == [0, 5000, 17_800]
  expect long_headline(text) == "The fiber is whole"
}

test "a last pole at the Total garage is still a pole" {
  text = "Pole,Span (m),Coil (m)\nA,0,0\nB,5000,200\nC,10000,0\nTotal garage,5000,0"
  expect read(text).poles.size == 4 and long_headline(text) == "Break 2,800 m past C"
}

// Each step is a span, in meters. The last row is `beyond` past what the poles before it come to.
test "a last row that's named for a total is one just when it adds up, however it's laid out" (
  steps: List<u8>,
  is_numbered: Bool,
  beyond: u8,
) {
  spans = [0, 70] + steps[..min(steps.size, 100)].map(span => Int(span))
  (length, farther) = (spans.sum(), each(0, 10 + Int(beyond)) * 10)
  (heading, cells) = each(
    ("Span", spans),
    ("Distance", List.filled_by(spans.size, i => spans[..=i].sum())),
    ("Span to next", spans[1..] + [0]),
  )

  name = each("Total (m)", "Route total", "TOTALS, all spans", "Total garage", "Totalling Road")
  var rows = ["Pole;{heading};Coil"] + cells.map(cell => "P;{cell};5")
  rows.push("{name};{length + farther};0")
  if is_numbered {
    rows = List.filled_by(rows.size, i => "{if i == 0 { "No" } else { "{i}" }};{rows[i]}")
  }

  is_total = farther == 0 and name != "Totalling Road"
  found = read(rows.join("\n"))
  expect found.poles.size == spans.size + if is_total { 0 } else { 1 }
  expect warnings(rows.join("\n")).has("Row {rows.size} is left out, as a total.") == is_total
}

test "a pole just past the one before isn't a total, whatever it's called" {
  expect read("Pole,Distance\nA,0\nB,17800\nTotal garage,17810").poles.size == 3
}

test "a total is known with no column of names, and after a span that leads to no pole" {
  expect read("Mast,Span\nA,0\nB,500\nRoute total,500").poles.size == 2
  expect warnings("Pole,Span to next\nA,500\nB,500\nRoute total,1000") == [
    "Row 4 is left out, as a total.",
    "The span in row 3 leads to no pole, so add a row for the far end.",
  ]
}

test "a count of coils isn't taken for their length, if a later column has that" {
  text = "Pole,Distance (m),Coils,Coil length (m)\nA,0,0,0\nB,5000,1,200\nC,10000,0,0\nD,15000,0,0\nE,20000,0,0"
  expect long_headline(text) == "Break 2,800 m past D"
  expect columns(text)
    == "The distances are from “Distance (m)”, in meters. The coils are from “Coil length (m)”, in meters. The page leaves out “Coils”."
}

// Each pick is a heading's word, and whether it states a unit. A column's cell is its number.
test "the coils are from the first heading that states a unit, wherever it stands" (
  picks: List<(u8, Bool)>,
  unit_pick: u8,
) {
  (word, size, _) = unit_words[Int(unit_pick) % unit_words.size]
  chosen = picks[..min(picks.size, 5)] + [(unit_pick, true)]
  headings = chosen.map(((pick, has_unit)) => {
    heading = coil_headings[Int(pick) % coil_headings.size]
    if has_unit { "{heading} ({word})" } else { heading }
  })

  cells = List.filled_by(chosen.size, i => "{i + 1}")
  first = chosen.find_where(it => it.1) else panic("the last has a unit")
  expect read("Pole;Distance;{headings.join(";")}\nA;70;{cells.join(";")}").poles
    == [Pole { name: "A", at: 70, coil: units.length(F64(first + 1) * size) }]
}

test "with no unit stated, a plain word for the coils comes before a vaguer one" {
  expect read("Pole,Distance,Storage,Coils,Spare\nA,70,1,2,3").poles[0].coil == 2
}

test "a count of coils that gives way isn't taken for the name" {
  expect read("Coils at pole,Pole,Distance,Storage (m)\n2,A,70,30").poles
    == [Pole { name: "A", at: 70, coil: 30 }]
}
