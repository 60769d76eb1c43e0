// What a typed measurement means, for the claims on the readers. Each function says whether `text`
// is a way to write exactly `millionths` of an inch. The arithmetic here never rounds or overflows.

part of measure

// 18 or 19.2. The proofs take the standard library's word for what the digits are worth.
spec fn is_decimal(text: [u8], millionths: Int) -> Bool {
  written = text.utf8() else return false
  (every byte in text { byte is '0'..='9' | '.' })
    and Inches.read(written) is some(inches)
    and inches.units == millionths
}

// The same, worked out from the digits.
spec fn digits_are_worth(text: [u8], millionths: Int) -> Bool {
  (whole, after_point) = text.cut('.')
  places = after_point else []
  digits = whole + places
  digits.size > 0
    and (every byte in digits { byte is '0'..='9' })
    and millionths * pow10(places.size) == value_of_digits(digits, 10) * 1_000_000
}

// 3/4
spec fn is_fraction(text: [u8], millionths: Int) -> Bool {
  (above, some(below)) = text.cut('/') else return false
  numerator = above.parse_digits(10) else return false
  denominator = below.parse_digits(10) else return false
  numerator < denominator and millionths * denominator == numerator * 1_000_000
}

// Either of those, or 1-1/2 or 1 1/2
spec fn is_number(text: [u8], millionths: Int) -> Bool {
  is_decimal(text, millionths) or is_fraction(text, millionths) or any at in 0..text.size {
    text[at] is '-' | ' ' and not text[..at].has('.') and any whole: Int {
      is_decimal(text[..at].trim(), whole)
        and is_fraction(text[at + 1..].trim(), millionths - whole)
    }
  }
}

// A number, with or without an inch mark
spec fn is_inches(text: [u8], millionths: Int) -> Bool {
  is_number(text.trim(), millionths)
    or text.ends_with(`"`) and is_number(text[..text.size - 1].trim(), millionths)
}

// Inches, or 24', 24'6" or 24'-6". The marks may be spelled ft and in.
pub spec fn is_length(typed: [u8], millionths: Int) -> Bool {
  text = typed.replace("ft", "'").replace("in", `"`).trim()
  (before, some(after)) = text.cut('\'') else return is_inches(text, millionths)
  rest = after.trim()
  any feet: Int {
    inches = millionths - 12 * feet
    is_number(before.trim(), feet)
      and (rest.size == 0 and inches == 0
        or is_inches(rest, inches)
        or rest.starts_with("-") and is_inches(rest[1..], inches))
  }
}

// A number of inches in a foot, which may be followed by /12 or :12
pub spec fn is_pitch(typed: [u8], millionths: Int) -> Bool {
  text = typed.trim()
  if text.ends_with("/12") or text.ends_with(":12") {
    is_number(text[..text.size - 3], millionths)
  } else {
    is_number(text, millionths) and not is_fraction(text, millionths)
  }
}
