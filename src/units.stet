// Times and temperatures are exact, so the output never depends on floating-point rounding.

// Milliseconds since the log was started.
pub type Time = u32

// Tenths of a degree Celsius.
pub type Temperature = i16

// A length of time that the user chose, in milliseconds.
pub type Span = Int where 0 <= it <= 1 << 60

type Seconds = Decimal(3)

pub fn seconds_text(time: Time) -> Text {
  claim result.bytes == fixed_point_text(time, 3)

  Seconds.units(time).text()
}

expect seconds_text(0) == "0.000" and seconds_text(512_034) == "512.034"

type Degrees = Decimal(1)

pub fn degrees_text(temperature: Temperature) -> Text {
  claim result.bytes == fixed_point_text(temperature, 1)

  Degrees.units(temperature).text()
}

expect degrees_text(2000) == "200.0" and degrees_text(0) == "0.0" and degrees_text(-5) == "-0.5"
