// The lemmas that show a printed length to read back, from its fraction outward.

part of format

spec fn is_count(n: Int) -> Bool { 0 <= n <= 1 << 32 }

proof fn digits_read_back(n: Int) {
  require is_count(n)

  claim decimal(n).parse_digits(10) == n, decimal(n).size > 0
  claim every byte in decimal(n) { '0' <= byte <= '9' }
}

proof fn cuts_at(before: [u8], mark: u8, after: [u8]) {
  require not before.has(mark)

  claim (before + [mark] + after).cut(mark) == (before, some(after))
}

spec fn fraction_text(tape: Reading) -> [u8] {
  decimal(tape.numerator) + ['/'] + decimal(tape.denominator)
}

spec fn inches_text(tape: Reading) -> [u8] {
  if tape.numerator == 0 { return decimal(tape.inches) }
  if tape.feet == 0 and tape.inches == 0 { return fraction_text(tape) }
  decimal(tape.inches) + [' '] + fraction_text(tape)
}

spec fn feet_text(tape: Reading) -> [u8] {
  if tape.feet == 0 {
    inches_text(tape)
  } else {
    decimal(tape.feet) + ['\''] + ([' '] + inches_text(tape))
  }
}

spec fn is_on_tape(tape: Reading) -> Bool {
  is_count(tape.feet)
    and 0 <= tape.inches < 12
    and 0 <= tape.numerator < tape.denominator
    and tape.denominator is 1 | 2 | 4 | 8 | 16
}

proof fn inches_read_back(tape: Reading) {
  require is_on_tape(tape)

  claim inches_in(inches_text(tape)) == 16 * tape.inches + tape.numerator * (16 / tape.denominator)
  claim not inches_text(tape).has('\'')
  claim inches_text(tape).size > 0, inches_text(tape)[0] != '-'

  digits_read_back(tape.inches)
  digits_read_back(tape.numerator)
  digits_read_back(tape.denominator)
  cuts_at(decimal(tape.numerator), '/', decimal(tape.denominator))
  cuts_at(decimal(tape.inches), ' ', fraction_text(tape))
}

proof fn reads_back(tape: Reading, sixteenths: Int) {
  require is_on_tape(tape)
  require ((tape.feet * 12 + tape.inches) * tape.denominator + tape.numerator) * 16
    == sixteenths.abs() * tape.denominator

  claim sixteenths_in((if sixteenths < 0 { ['-'] } else { [] }) + feet_text(tape) + ['"'])
    == sixteenths

  inches_read_back(tape)
  digits_read_back(tape.feet)
  cuts_at(decimal(tape.feet), '\'', [' '] + inches_text(tape))
  prove feet_in(feet_text(tape)) == sixteenths.abs()
}
