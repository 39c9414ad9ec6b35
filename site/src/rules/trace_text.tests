import ../test_helpers/cables { Cable, Dazzle, short_cable }
import ../test_helpers/findings { headline }
import ../test_helpers/routes { short_route }
import ../test_helpers/simulated { connector, cut, shoot }
import ../test_helpers/unit_words { unit_words }

// Sixty lines, falling 0.01 dB in each.
fn lines(line: fn(Int, Text) -> Text) -> Text {
  List.filled_by(60, i => line(i, (-0.01 * F64(i)).to_fixed(2))).join("\n")
}

fn plain() -> Text { lines((i, level) => "{2 * i},{level}") }

fn reason(text: Str) -> Text {
  _ = read(text) catch problem { return problem.reason }
  "It was read."
}

test "what's written reads back the same" {
  written = shoot([connector(1000.0, 0.3), cut(3000.0)], pulse: 300)
  expect read(write(written)) == Reading { trace: written, unit: :meters, is_flipped: false }
}

test "columns can be separated in any usual way" {
  between = each(",", ", ", ";", "\t", " ", "   ")
  expect read(lines((i, level) => " {2 * i}{between}{level}\r")).trace == read(plain()).trace
}

test "a comma can be a decimal mark" {
  between = each(";", "\t", " ")
  found = read(lines((i, level) => "{2 * i},5{between}{level.replace(".", ",")}")).trace
  expect (found.start, found.spacing, found.levels[59]) == (0.5, 2.0, -0.59)
}

test "the unit comes from the person, or the heading, or else the size of the steps" {
  expect read("Distance (ft),dB\n" + plain()).trace.spacing == 0.6096
  expect read("Distance (ft),dB\n" + plain(), unit: :meters).trace.spacing == 2.0
  expect read("Distance (ft),dB\n" + plain(), unit: :miles).trace.spacing == 3218.688
  expect read("Range: 5 km\n" + plain()).unit == :meters
  expect read(lines((i, level) => "{F64(i) / 500.0} {level}")).trace.spacing.is_near(2.0, 1e-9)
}

test "the pulse comes from the person, or the header" {
  expect read("Port 2 pulse width: 0.5 us\n" + plain()).trace.pulse == 500
  expect read("PulseWidth=30ns\n" + plain()).trace.pulse == 30
  expect read("PulseWidth=30ns\n" + plain(), pulse: 50).trace.pulse == 50
}

test "otherwise the pulse is measured from the reflections" {
  pulse = each(100, 300, 1000)
  text = write(
    shoot([connector(1000.0, 0.3, reflectance: -42.0), cut(3000.0)], pulse: pulse, port: -20.0)
  )
  reading = read(text.cut('\n').1 else "")
  expect reading.trace.is_pulse_guessed and (reading.trace.pulse - pulse).abs() <= pulse / 4
}

test "a trace of rising loss is turned over" {
  reading = read(lines((i, level) => "{2 * i},{level.replace("-", "")}"))
  expect reading.is_flipped and reading.trace.levels[59] == -0.59
}

test "a trace that ends on a long top or tail isn't turned over" {
  dazzles: List<Dazzle> = [Dazzle { at: 2000, top: each(40.0, 400.0), fall: each(0.5, 0.02) }]
  shot = Cable { ..short_cable, pulse: 10, end: 2000, dazzles, noise: each(0.0, 0.02) }.trace()
  expect not read(write(shot)).is_flipped
}

test "a noisy trace of losses is still turned back" {
  shot = shoot([connector(1000.0, 0.3), cut(3000.0)], pulse: each(30, 1000), seed: each(1..4))
  expect read(write(Trace { ..shot, levels: shot.levels.map(level => -level) })).trace == shot
}

test "points before zero are left out" {
  expect read("-4,9\n-2,9\n" + plain()).trace == read(plain()).trace
}

test "a mistake is explained, with its line" {
  expect reason("hello") == "No line here has just two numbers, a distance and then a level."
  expect reason("1,2,3\n2,3,4") == "No line here has just two numbers, a distance and then a level."
  expect reason("0,1\n1,1") == "A trace needs at least 50 points, and this has 2."
  expect reason("0,1\n\n1,oops") == "Line 3 should be a distance and a level, but is “1,oops”."
  expect reason(plain() + "\n120,5000") == "The level on line 61 isn't in decibels."
  expect reason(plain() + "\n3,0") == "The distance goes backward on line 61."
  expect reason(plain() + "\n900,0")
    == "The points have to be evenly spaced, but there's a gap before line 61."
  expect reason(lines((_, level) => "7,{level}")) == "The distances hardly increase."
  expect reason(plain() + "\n1e9,0") == "In meters, this trace would be over 1,000 km long."
}

test "any levels are read or refused" (levels: List<F64>, junk: Text) {
  _ = reason(
    junk + "\n" + lines((i, level) => "{i} {levels.get(i % 7).map(it => "{it}") else level}")
  )
}

// A fiber that ends at 1,200 m, with its distances in a unit of this many meters.
fn written_in(heading: Str, size: F64) -> Text {
  shot = short_cable.trace()
  rows = List.filled_by(5000, i => "{(shot.meters_at(i) / size).to_fixed(6)},{shot.levels[i]}")
  "Pulse width: 30 ns\n{heading}\n{rows.join("\n")}"
}

test "the unit in the distance's heading is used" {
  (heading, size) = each(
    ("Distance (mi),Level (dB)", 1609.344),
    ("Distance (kft),Level (dB)", 304.8),
    ("Position (ft),Level", 0.3048),
    ("Distance (yards),Level (dB)", 0.9144),
  )
  expect headline(read(written_in(heading, size)).trace, short_route()) == "Break 150 m past C"
}

test "a stated unit is used, however the heading is put" {
  (word, size, _) = unit_words[each(0..unit_words.size)]
  name = each("Distance", "Position", "Range", "X1")
  stated = each("{name} ({word})", "{name}_{word.upper_ascii()}", "\"{name} [{word}]\"")
  between = each(",", ";", "\t", " ")
  level = each("Level", "Loss (dB/km)")
  text = lines((i, it) => "{(2.0 * F64(i) / size).to_fixed(9)}{between}{it}")
  found = read("Range: 5 km\n{stated}{between}{level}\n{text}").trace
  expect found.spacing.is_near(2.0, 1e-6)
}

// With no unit, the steps of `plain` are taken as meters.
fn unit_under(header: Str) -> Text { read("{header}\n{plain()}").unit.name }

test "a unit that isn't the distance column's is never used" {
  expect unit_under(
    each(
      "Range: 5 km",
      "Range: 5 mi, Pulse: 30 ns",
      "Range 5 km, auto",
      "Range,5 km",
      "Range,5km",
      "\"Range\",\"5km\"",
      "Range (5 km), auto",
      "Range (km),5",
      "Range (km): 5",
      "Distance range: 5 km",
      "Range: 5 km, 20 dB",
      "Mile End Road",
      "Site: Mile End, north",
      "Range (km),auto\nDistance,Level",
      "Distance,Loss (dB/km)",
    )
  ) == "meters"
}

test "a heading is found among other lines, and with other words in it" {
  expect unit_under(
    each(
      "ft,dB",
      "Position,Level\n(ft),(dB)",
      "Position (ft),Level\n-----,-----",
      "Position (ft),Level\nPulse width: 30 ns",
      "Position (ft),1550 nm",
      "Position 1 (ft),Trace 1",
      "Distance from mile post (ft),Level",
      "Distance, ft;Level, dB",
      "Distance (ft)",
      "Distance unit: ft",
    )
  ) == "feet"
}

test "a trace that's nearly all noise isn't turned over by chance" {
  expect not read(write(shoot([cut(10.0)], pulse: 300, seed: each(1..8)))).is_flipped
}

test "a trace of losses is turned back even if it's nearly all noise" {
  shot = shoot([cut(60.0)], pulse: 30)
  expect read(write(Trace { ..shot, levels: shot.levels.map(level => -level) })).is_flipped
}

test "levels and losses both come back as levels, wherever the fiber ends" {
  set_time_limit(120s)
  end = cut(each(60.0, 300.0, 900.0, 3000.0, 5500.0, 9000.0), reflectance: each(none, -14.0))
  shot = shoot([end], pulse: each(30, 300, 1000), seed: each(1..3))
  sign = each(1.0, -1.0)
  found = read(write(Trace { ..shot, levels: shot.levels.map(level => sign * level) }))
  expect found.is_flipped == (sign < 0.0)
  expect found.trace == shot
}

fn pulse_under(header: Str) -> Nanoseconds? { read("{header}\n{plain()}").trace.known_pulse() }

test "a comma doesn't cut the pulse width short, and a count of pulses isn't one" {
  expect pulse_under("Pulse width: 1,000 ns") == 1000
  expect pulse_under("Pulses averaged: 4096\nPulse width: 100 ns") == 100
}

const other_lines: List<Text> = [
  "Pulses averaged: 16", "Pulse count,4096", "Pulse period: 15 us", "Pulse mode: auto",
  "Customer: Pulse Networks, 12 High St", "Pulse: auto, Wavelength: 1550 nm",
  "Pulse length: 10 m", "Pulse length: 11 yd", "Impulse test 2", "Pulse width: auto, Averages: 64",
]

test "a pulse width is read in any usual spelling, whatever else mentions a pulse" {
  (number, unit, width) = each(
    ("30", "ns", 30),
    ("2500", "nsec", 2500),
    ("10,000", "ns", 10_000),
    ("1.0E+02", "ns", 100),
    ("2.5", "µs", 2500),
    ("2,5", "μs", 2500),
    ("0,100", "us", 100),
    (".1", "usec", 100),
    ("1", "microsecond", 1000),
    ("1e-7", "s", 100),
  )
  line = each(
    "Pulse width: {number} {unit}",
    "PulseWidth={number}{unit}, Region: US",
    "Pulse duration ({unit});{number}",
    "Pulse width used: {number} {unit}",
    "Pulse\t{number}\t{unit}",
  )
  expect pulse_under("{other_lines.join("\n")}\n{line}") == width
}

test "a pulse width that isn't plainly given is guessed, and never misread" {
  unclear: List<Text> = [
    "Pulse width: 10 000 ns",
    "Pulse (1550 nm): 100 ns",
    "100 ns pulse, 1550 nm",
  ]
  for line in other_lines + unclear { expect pulse_under(line) is none }
}

test "writing a trace out and reading it back never changes what's known of its pulse" {
  fiber = [connector(1000.0, 0.3, reflectance: each(-42.0, -20.0)), cut(3000.0)]
  text = write(shoot(fiber, pulse: each(30, 300, 1000)))
  first = read(each(text, text.cut('\n').1 else ""), pulse: each(none, 50))
  expect read(write(first.trace)) == first
}
