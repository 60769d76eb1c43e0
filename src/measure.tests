import ./format

test "inches are read as a decimal or with a fraction" {
  expect distance(each("1.5", "1-1/2", "1 1/2", "1-1/2in", `1 1/2"`, " 1.50 in ")) == 1.5
  expect distance("3/4") == 0.75
  expect distance("1/64") == 0.015625
  expect distance("19.2") == 19.2
  expect distance("0") == 0
}

test "feet are read alone or with inches" {
  expect distance(each("24ft6in", "24 ft 6 in", "24ft6", `24'6"`, `24'-6"`, "24.5ft", "24-1/2'"))
    == 294
  expect distance("24ft6-1/2in") == 294.5
  expect distance("2ft") == 24
}

test "what can't be read exactly is refused" {
  text = each(
    "",
    "ft",
    "in",
    "x",
    "-3",
    "+3",
    "1e3",
    "1,5",
    "1.2.3",
    "1.0000001",
    "1/3",
    "1/0",
    "1/128",
    "11/2",
    "-1/2",
    "1.5-1/2",
    "1 2",
    "1-2",
    "1--1/2",
    "1/2/4",
    "2ft-",
    "2ftin",
    "2ft12in",
    "2ft3ft",
    "6in2ft",
    "3m",
    "99999999999999999999",
    "9000000000000ft",
  )
  expect distance(text) fails Problem.not_a_length
}

test "a length has to be in range" {
  expect distance("1000ft") == 12_000
  expect distance("1000ft1/64in") fails Problem.too_long
  expect dimension("1/16") == 0.0625
  expect dimension(each("0", "1/32")) fails Problem.too_short
}

test "a wall needs a unit" {
  expect wall(each("24", "24.5", " 24-1/2")) fails Problem.no_unit
  expect wall(each("24ft", "288in")) == 288
}

type Sixteenths = Int where 0 <= it <= 192_000

test "a printed length reads back the same" (sixteenths: Sixteenths) {
  expect distance(format.length(F64(sixteenths) / 16.0)).units == sixteenths * 62_500
}

type Feet = Int where 0 <= it <= 999
type WholeInches = Int where 0 <= it <= 11
type Halvings = Int where 1 <= it <= 6
type Millionths = Int where 0 <= it <= 999_999

// The claims allow a reader to refuse anything, so these say what has to be accepted.
test "feet, inches and any fraction on a tape are accepted, however they're spelled" (
  feet: Feet,
  inches: WholeInches,
  halvings: Halvings,
  above: u8,
) {
  denominator = 1 << halvings
  numerator = Int(above) % denominator
  millionths = (feet * 12 + inches) * 1_000_000 + numerator * 1_000_000 / denominator
  for foot_mark in ["ft", "'", " ft ", "' ", "'-", "' - "] {
    for joint in ["-", " "] {
      for inch_mark in ["", "in", " in", `"`] {
        typed = "{feet}{foot_mark}{inches}{joint}{numerator}/{denominator}{inch_mark}"
        expect distance(typed).units == millionths
      }
    }
  }
}

test "six decimal places are accepted, and a seventh isn't rounded off" (
  whole: WholeInches,
  places: Millionths,
) {
  typed = "{whole + 1}.{places.zero_pad(6)}"
  millionths = (whole + 1) * 1_000_000 + places
  expect dimension(typed).units == millionths and dimension("{typed}0").units == millionths
  expect wall("{typed}ft").units == 12 * millionths
  expect pitch(typed).units == millionths and pitch("{typed}/12").units == millionths
  expect dimension("{typed}1") fails Problem.not_a_length
  expect pitch("{typed}1") fails Problem.not_a_pitch
}

test "a pitch is the rise in 12" {
  expect pitch(each("6", "6/12", "6:12")) == 6
  expect pitch(each("7.5", "7-1/2", "7.5/12", "7 1/2:12")) == 7.5
  expect pitch(each("0.25", "1/4:12")) == 0.25
  expect pitch("240") == 240
}

test "a pitch that could mean something else is refused" {
  expect pitch(each("1/4", "6/10", "6:10", "30°", "-6", "6ft", "", "/12")) fails Problem.not_a_pitch
}

test "a pitch has to be in range" {
  expect pitch(each("0", "0/12", "0.06")) fails Problem.too_flat
  expect pitch("240.1") fails Problem.too_steep
}

test "no text makes a reader panic" (text: Text) {
  _ = wall(text) catch _ {}
  _ = pitch(text) catch _ {}
}
