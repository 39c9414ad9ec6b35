// A unit's word in a heading, its length in meters, and that of a coil that has no unit beside it.
pub const unit_words: List<(Text, F64, F64)> = [
  ("m", 1.0, 1.0),
  ("km", 1000.0, 1.0),
  ("ft", 0.3048, 0.3048),
  ("yd", 0.9144, 0.9144),
  ("yds", 0.9144, 0.9144),
  ("yard", 0.9144, 0.9144),
  ("yards", 0.9144, 0.9144),
  ("kft", 304.8, 0.3048),
  ("kilofeet", 304.8, 0.3048),
  ("mi", 1609.344, 0.3048),
  ("mile", 1609.344, 0.3048),
  ("miles", 1609.344, 0.3048),
]
