// Distances and losses are exact decimals, so that the rules about them can be proved.
pub type Meters = Decimal(1)
pub type Decibels = Decimal(3)

// No single span of fiber comes near a thousand kilometers.
pub const max_meters = 1_000_000

pub type Length = Meters where 0 <= it <= 1_000_000, "must be from 0 to 1,000,000 m"

// Returns the nearest Length.
pub fn length(meters: F64) -> Length {
  Meters.units((meters * 10.0).round().to_int_clamped(0, max_meters * 10))
}

pub fn decibels(level: F64) -> Decibels {
  Decibels.units((level * 1000.0).round().to_int_clamped(-1_000_000_000, 1_000_000_000))
}

pub fn to_float(meters: Meters) -> F64 { F64(meters.units) / 10.0 }

expect length(12.34) == 12.3 and length(-5.0) == 0 and length(1e12) == 1_000_000
expect decibels(-0.1236) == -0.124
