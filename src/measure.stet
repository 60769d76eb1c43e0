// Reads the measurements that a carpenter types. They're kept exactly, and never rounded.

part notation

// Six decimal places hold every 64th of an inch.
pub type Inches = Decimal(6)

// Nothing can be thinner than the cutting list can show. The upper limits are far beyond any timber
// roof, and let the layout work exactly in an i128.
pub type Distance = Inches where 0 <= it <= 12_000
pub type Dimension = Inches where 0.0625 <= it <= 12_000
pub type Pitch = Inches where 0.0625 <= it <= 240  // The rise in each horizontal foot.

pub table Problem | message: Str {
  not_a_length    | `isn't a length. Write it like 18, 1.5, 1-1/2, 24ft or 24ft6-1/2in`
  no_unit         | `needs a unit, as in 24ft, 24ft6in or 294in`
  too_long        | `is over the limit of 1,000 feet`
  too_short       | `has to be at least 1/16"`
  not_a_pitch     | `isn't a pitch. Write the inches of rise in a foot, like 6, 7.5 or 6/12`
  too_flat        | `is too flat to meet its neighbors in a hip. The least pitch is 1/16" in 12`
  too_steep       | `is a wall and not a roof. The greatest pitch is 240 in 12`
}

// Reads 18 or 19.2, with no sign.
fn decimal(text: Str) -> Inches? {
  claim if result is some(inches) { is_decimal(text.bytes, inches.units) }
  tested claim if result is some(inches) { digits_are_worth(text.bytes, inches.units) }

  if not text.bytes.all(byte => byte.is_digit() or byte == '.') { return none }
  Inches.read(text)
}

// Reads a fraction that's on a tape measure. Others, such as 11/2 for 1 1/2, are likely slips.
fn fraction(text: Str) -> Inches? {
  claim if result is some(inches) { is_fraction(text.bytes, inches.units) }

  (above, below) = text.cut('/')
  numerator = try above.parse_digits(10)
  denominator = try (try below).parse_digits(10)
  if denominator is not 2 | 4 | 8 | 16 | 32 | 64 or numerator >= denominator { return none }
  Inches.units(numerator * (1_000_000 / denominator))
}

// Reads 18, 1.5, 3/4, 1-1/2 or 1 1/2.
fn number(text: Str) -> Inches? {
  claim if result is some(inches) { is_number(text.bytes, inches.units) }

  if not text.has('/') { return decimal(text) }
  (whole, some(rest)) = text.cut(if text.has('-') { '-' } else { ' ' }) else return fraction(text)
  if whole.has('.') { return none }
  (try decimal(whole.trim())).checked_add(try fraction(rest.trim()))
}

// Reads feet, inches or both. A bare number is inches.
fn feet_and_inches(text: Str) -> Inches? {
  claim if result is some(inches) { is_length(text.bytes, inches.units) }

  spelled = text.replace("ft", "'").replace("in", `"`)
  (before, after) = spelled.trim().cut('\'')
  rest = after else return number(before.trim_suffix(`"`).trim())
  feet = try (try number(before.trim())).mul_div(12, 1, :floor)
  if rest.is_empty() { return feet }

  // Drawings put a dash between the feet and the inches, as in 24'-6".
  inches = try number(rest.trim().trim_prefix("-").trim_suffix(`"`).trim())
  if inches >= 12 { return none }
  feet.checked_add(inches)
}

// Reads a length that may be zero.
pub fn distance(text: Str) -> Distance {
  claim if succeeds { is_length(text.bytes, result.units) }

  inches = feet_and_inches(text) else fail Problem.not_a_length
  Distance.of(inches) else fail Problem.too_long
}

pub fn dimension(text: Str) -> Dimension {
  claim if succeeds { is_length(text.bytes, result.units) }

  Dimension.of(distance(text)) else fail Problem.too_short
}

// Reads the length of a wall. It needs a unit, since someone who types 24 doesn't mean inches.
pub fn wall(text: Str) -> Dimension {
  claim if succeeds { is_length(text.bytes, result.units) }

  if number(text.trim()) is not none { fail Problem.no_unit }
  dimension(text)
}

// Reads 6, 7.5, 7-1/2, 6/12 or 6:12.
pub fn pitch(text: Str) -> Pitch {
  claim if succeeds { is_pitch(text.bytes, result.units) }

  typed = text.trim()
  rise = typed.strip_suffix("/12") else typed.strip_suffix(":12")

  // Older books give a pitch as rise over span, where 1/4 means 6 in 12. So a bare fraction is
  // ambiguous.
  if rise is none and fraction(typed) is not none { fail Problem.not_a_pitch }
  inches = number(rise else typed) else fail Problem.not_a_pitch
  Pitch.of(inches) else fail if inches < 1 { Problem.too_flat } else { Problem.too_steep }
}
