// Distances and losses are exact decimals, so that the rules about them can be proved.
pub type Meters = Decimal(1)
pub type Decibels = Decimal(3)

// No single span of fiber comes near a thousand kilometers.
pub const max_meters = 1_000_000

pub type Length = Meters where 0 <= it <= 1_000_000, "must be from 0 to 1,000,000 m"

// A distance that's still to go to its nearest sample, and so mustn't be rounded yet.
pub type Distance = F64 where 0.0 <= it <= 1e6

// Returns the nearest Length.
pub fn length(meters: F64) -> Length {
  Meters.units((meters * 10.0).round().to_int_clamped(0, max_meters * 10))
}

pub fn decibels(level: F64) -> Decibels {
  Decibels.units((level * 1000.0).round().to_int_clamped(-1_000_000_000, 1_000_000_000))
}

pub fn to_float(meters: Meters) -> F64 { F64(meters.units) / 10.0 }

pub fn to_level(figure: Decibels) -> F64 { F64(figure.units) / 1000.0 }

pub table Unit | in_meters: F64 {
  meters       | 1.0
  kilometers   | 1000.0
  feet         | 0.3048
  yards        | 0.9144
  kilofeet     | 304.8
  miles        | 1609.344
}

table unit_called(word: Str) -> Unit? {
  "m" or "meters" or "metres"          => :meters
  "km" or "kilometers" or "kilometres" => :kilometers
  "ft" or "feet"                       => :feet
  "yd" or "yds" or "yards"             => :yards
  "kft" or "kilofeet"                  => :kilofeet
  "mi" or "mile" or "miles"            => :miles
  else                                 => none
}

// Returns the words of a column's heading, such as "Distance (km)", in lower case.
pub fn words_in(heading: Str) -> List<Text> {
  letters = heading.lower_ascii().bytes.map(byte => if byte is 'a'..='z' { byte } else { ' ' })
  letters.utf8_lossy().words().map(word => "{word}")
}

// One in brackets comes first, as in "Distance from mile post (ft)".
pub fn unit_named_in(heading: Str) -> Unit? {
  bracketed = heading.replace("[", "(")
  unit_among(words_in(bracketed.cut('(').1 else "")) else unit_among(words_in(heading))
}

// "Yard" comes last, since it's also a place, as in "Yard distance in feet" or "From the yard".
fn unit_among(words: [Text]) -> Unit? {
  if words.filter_map(word => unit_called(word)).first() is some(unit) { return unit }
  at = try words.find_last_where(word => word == "yard")
  is_place = (words.get(at - 1) else "") is "from" | "to" | "at" | "the"
  if is_place { none } else { :yards }
}

// Reads a number that may have a decimal comma, quotes or a typeset minus sign.
pub fn read_number(text: Str) -> F64? {
  text.trim().replace("\"", "").replace(",", ".").replace("−", "-").to_float()
}

// Reads meters as a person types them. Whichever of the dot and the comma isn't their decimal mark
// may set off the thousands.
pub fn read_distance(text: Str, decimal_mark: Str) -> Distance? {
  separator = if decimal_mark == "," { "." } else { "," }
  groups = text.trim().cut_text(decimal_mark).0.split_text(separator).list()
  has_thousands = groups[0].size <= 3 and groups[1..].all(group => group.size == 3)
  Distance.of(try read_number(if has_thousands { text.replace(separator, "") } else { text }))
}

expect read_distance(" 2100.25 ", ".") == 2100.25 and read_distance("100,255", ",") == 100.255
expect read_distance("12,100.255", ".") == 12_100.255 and read_distance("1.000,5", ",") == 1000.5
expect read_distance("4099,755", ".") == 4099.755 and read_distance("100,25", ".") == 100.25
expect read_distance(each("", "1,00.5", "1000000.01", "nan"), ".") is none
expect unit_named_in("Distance_KM,Level (dB)") == :kilometers and unit_named_in("Column") is none
expect length(12.34) == 12.3 and length(-5.0) == 0 and length(1e12) == 1_000_000
expect decibels(-0.1236) == -0.124
