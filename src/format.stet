// Writes lengths and angles as a carpenter reads them. This is the only place that rounds them.

part proofs/format

// Rounds a length in inches to a whole number of sixteenths.
fn nearest_sixteenths(inches: F64) -> Int {
  require inches.abs() <= 1e7  // The longest timber that the inputs allow is far shorter.

  // A length is never more than half a sixteenth out. The claim's own floats need the last digit.
  claim (F64(result) - inches * 16.0).abs() <= 0.500001

  (inches * 16.0).round().to_int() else panic("a length is out of range")
}

pub fn rounds_to_nothing(inches: F64) -> Bool { inches.abs() < 1.0 / 32.0 }

// A length as it's read from a tape measure.
data Reading { feet: Int, inches: Int, numerator: Int, denominator: Int }

fn reading(sixteenths: Int) -> Reading {
  require sixteenths >= 0

  // The feet, the inches and the fraction add up to the length, and each is in its usual range.
  claim ((result.feet * 12 + result.inches) * result.denominator + result.numerator) * 16
    == sixteenths * result.denominator
  claim 0 <= result.inches < 12, 0 <= result.numerator < result.denominator
  claim result.feet >= 0, result.denominator is 1 | 2 | 4 | 8 | 16

  // The fraction is in its lowest terms.
  claim result.numerator == 0 or result.numerator % 2 == 1

  var numerator = sixteenths % 16, denominator = 16
  while denominator > 1 and numerator % 2 == 0 {
    numerator /= 2
    denominator /= 2
  }

  Reading { feet: sixteenths / 192, inches: sixteenths / 16 % 12, numerator, denominator }
}

// Writes a length in inches to the nearest sixteenth, as in 12' 3 5/16".
pub fn length(inches: F64) -> Text {
  // What a carpenter reads in the text is never more than half a sixteenth from the true length.
  claim sixteenths_in(result.bytes) is some(read) and (F64(read) - inches * 16.0).abs() <= 0.500001

  sixteenths = nearest_sixteenths(inches)
  tape = reading(sixteenths.abs())
  proof reads_back(tape, sixteenths)
  sign = if sixteenths < 0 { "-" } else { "" }
  feet = if tape.feet > 0 { "{tape.feet}' " } else { "" }
  if tape.numerator == 0 { return "{sign}{feet}{tape.inches}\"" }

  // After feet, even zero inches are written, so that 4' 0 1/2" isn't misread as 4 1/2 feet.
  whole = if tape.feet > 0 or tape.inches > 0 { "{tape.inches} " } else { "" }
  prove "{sign}{feet}{whole}{tape.numerator}/{tape.denominator}\"".bytes
    == sign.bytes + feet_text(tape) + ['"']
  "{sign}{feet}{whole}{tape.numerator}/{tape.denominator}\""
}

// How a printed length is read. Each of these gives sixteenths, or none if the text is garbled.
spec fn sixteenths_in(text: [u8]) -> Int? {
  if text.size < 2 or text[text.size - 1] != '"' { return none }
  if text[0] == '-' {
    -(try feet_in(text[1..text.size - 1]))
  } else {
    feet_in(text[..text.size - 1])
  }
}

spec fn feet_in(text: [u8]) -> Int? {
  (feet, some(rest)) = text.cut('\'') else return inches_in(text)
  if rest.size == 0 or rest[0] != ' ' { return none }
  192 * (try feet.parse_digits(10)) + (try inches_in(rest[1..]))
}

spec fn inches_in(text: [u8]) -> Int? {
  if text.cut(' ') is (whole, some(rest)) {
    return 16 * (try whole.parse_digits(10)) + (try fraction_in(rest))
  }

  if text.has('/') { fraction_in(text) } else { 16 * (try text.parse_digits(10)) }
}

spec fn fraction_in(text: [u8]) -> Int? {
  (above, some(below)) = text.cut('/') else return none
  denominator = try below.parse_digits(10)
  if denominator is not 2 | 4 | 8 | 16 { return none }
  (try above.parse_digits(10)) * (16 / denominator)
}

// Writes an angle in radians as degrees, to the nearest tenth.
pub fn angle(radians: F64) -> Text { "{radians.to_degrees().to_fixed(1)}°" }
