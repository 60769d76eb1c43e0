import ./examples { plain_roof, with_even_overhang }
import ./format
import ./roof { Pitches }

test "between equal pitches, the ridge is the length less the width" {
  ridge = find(plain_roof(360, 240, sides: 6, ends: 6))
  expect ridge.sides == (:north, :south)
  expect format.length(ridge.length) == `10' 0"`
  expect format.length(ridge.peak) == `5' 0"`
}

test "four different pitches share one peak" {
  pitches = Pitches { north: 12, east: 8, south: 6, west: 16 }
  ridge = find(Roof { ..plain_roof(360, 240, 6, 6), pitches })
  expect format.length(ridge.peak) == `6' 8"`
  expect format.length(ridge.length) == `15' 0"`
}

test "shallow ends turn the ridge across the building" {
  ridge = find(plain_roof(360, 240, sides: 12, ends: 4))
  expect ridge.sides == (:east, :west)
  expect format.length(ridge.length) == `10' 0"`
}

// No float holds these slopes exactly.
test "a pyramid and a whole number of bays are recognized exactly" {
  pyramid = find(plain_roof(240, 336, sides: 5, ends: 7))
  expect (pyramid.length, pyramid.commons) == (0.0, [0.0])
  expect find(plain_roof(240 + 96, 336, sides: 5, ends: 7)).commons.size == 7
}

test "commons keep to the spacing, and only the last bay is short" {
  expect common_centers(100, spacing: 32, thickness: 3) == [0, 32, 64, 96, 100]
  expect common_centers(96, spacing: 32, thickness: 3) == [0, 32, 64, 96]
}

test "a common that would overlap the last one stands against it" {
  expect common_centers(97, spacing: 32, thickness: 3) == [0, 32, 64, 94, 97]
}

test "a ridge that's shorter than a rafter is thick has one common, in its middle" {
  expect common_centers(2, spacing: 32, thickness: 3) == [1]
  expect common_centers(3, spacing: 32, thickness: 3) == [0, 3]
}

test "the largest measurements don't overflow" {
  largest = plain_roof(12_000, each(12_000, 0.0625), sides: 240, ends: 240)
  expect find(Roof { ..largest, spacing: 12_000, rafter_thickness: 12_000 }).commons.size == 1
}

// The eaves are 12' by 18', and the sides climb 4' 6" from them. Each end takes 5' 4.8" to do that.
test "an even overhang can turn the ridge" {
  house = plain_roof(96, 168, sides: 6, ends: 10)
  expect find(Roof { ..house, overhang: 24 }).sides == (:east, :west)

  ridge = find(with_even_overhang(house, 24))
  expect ridge.sides == (:north, :south)
  expect (format.length(ridge.length), format.length(ridge.peak)) == (`1' 2 3/8"`, `3' 6"`)
}

test "a pyramid over the eaves is recognized exactly" {
  pyramid = find(with_even_overhang(plain_roof(240 - 26, 336 - 26, sides: 5, ends: 7), 13))
  expect (pyramid.length, pyramid.commons) == (0.0, [0.0])
}

test "the longest even overhang doesn't overflow" {
  largest = with_even_overhang(plain_roof(12_000, 12_000, sides: 240, ends: 239.999999), 12_000)
  expect find(largest).commons.size == 1
}

test "equal bays are the fewest that are no wider than the spacing" {
  expect equal_bay_count(96, spacing: 32, thickness: 3) == 3
  expect equal_bay_count(each(97, 112, 127, 128), spacing: 32, thickness: 3) == 4
  expect equal_bay_count(33, spacing: 32, thickness: 3) == 2
}

test "a single bay isn't spread" {
  expect equal_bay_count(each(0, 2, 3, 32), spacing: 32, thickness: 3) is none
}

test "spread commons may touch, but not overlap" {
  expect equal_bay_count(9, spacing: 4, thickness: 3) == 3
  expect equal_bay_count(17, spacing: 8, thickness: 6) is none
}

test "equal bays go from the ridge's first common to its last" {
  ridge = find(Roof { ..plain_roof(300, 240, sides: 6, ends: 6), equal_bays: true })
  expect (ridge.commons, ridge.equal_bay) == ([0.0, 15.0, 30.0, 45.0, 60.0], 15.0)
}

test "a whole number of equal bays is recognized exactly" {
  roof = Roof { ..plain_roof(240 + 96, 336, sides: 5, ends: 7), equal_bays: true }
  expect find(roof).commons.size == 7
  expect find(Roof { ..roof, length: 336.000001 }).commons.size == 8
}

test "the longest ridge is spread without overflow" {
  longest = with_even_overhang(plain_roof(12_000, 0.0625, sides: 239.999999, ends: 240), 12_000)
  expect find(Roof { ..longest, spacing: 11_000, equal_bays: true }).commons.size == 3
}
