// Writes lengths and angles as a carpenter reads them. This is the only place that rounds them.

// Rounds a length in inches to a whole number of sixteenths.
fn nearest_sixteenths(inches: F64) -> Int {
  require inches.abs() <= 1e7  // The longest timber that the inputs allow is far shorter.

  // A length is never more than half a sixteenth out. The claim's own floats need the last digit.
  claim (F64(result) - inches * 16.0).abs() <= 0.500001

  (inches * 16.0).round().to_int() else panic("a length is out of range")
}

// A length as it's read from a tape measure.
data Reading { feet: Int, inches: Int, numerator: Int, denominator: Int }

fn reading(sixteenths: Int) -> Reading {
  require sixteenths >= 0

  // The feet, the inches and the fraction add up to the length, and each is in its usual range.
  claim ((result.feet * 12 + result.inches) * result.denominator + result.numerator) * 16
    == sixteenths * result.denominator
  claim 0 <= result.inches < 12, 0 <= result.numerator < result.denominator

  var numerator = sixteenths % 16, denominator = 16
  while denominator > 1 and numerator % 2 == 0 {
    numerator /= 2
    denominator /= 2
  }

  Reading { feet: sixteenths / 192, inches: sixteenths / 16 % 12, numerator, denominator }
}

// Writes a length in inches to the nearest sixteenth, as in 12' 3 5/16".
pub fn length(inches: F64) -> Text {
  sixteenths = nearest_sixteenths(inches)
  tape = reading(sixteenths.abs())
  sign = if sixteenths < 0 { "-" } else { "" }
  feet = if tape.feet > 0 { "{tape.feet}' " } else { "" }
  if tape.numerator == 0 { return "{sign}{feet}{tape.inches}\"" }

  // After feet, even zero inches are written, so that 4' 0 1/2" isn't misread as 4 1/2 feet.
  whole = if tape.feet > 0 or tape.inches > 0 { "{tape.inches} " } else { "" }
  "{sign}{feet}{whole}{tape.numerator}/{tape.denominator}\""
}

// Writes an angle in radians as degrees, to the nearest tenth.
pub fn angle(radians: F64) -> Text { "{radians.to_degrees().to_fixed(1)}°" }
