# hiproof

Prints a cutting list for a hip roof on a rectangular building, where each face may have its own pitch. The list has every rafter's length and place, the miter and bevel of each compound cut, and each hip's sideways shift and backing bevels. It's geometry only, and doesn't say whether the timber is strong enough.

## Running it
Build it with `stet build`, which writes tmp/main. Then:

    tmp/main --length 18ft --width 10ft --pitch 6 --north 9 --east 12 --overhang 18 --hip 3

[test/unequal.txt](test/unequal.txt) is the whole list for that roof, with a key at its end. Here's part of it:

      2 jacks at the north-east corner: miter 36.9°, bevel 53.1°
        center         long       short        heel
         1' 8"   3' 9 9/16"  3' 7 1/16"  2' 6 9/16"
            4"  1' 6 15/16"  1' 4 7/16"    3 15/16"

    NORTH-EAST HIP  3" thick, 7' 2 1/4" from point to point
      Shift it 7/16" off the hip line, toward the north face.

| Option | What it gives | Default |
|-|-|-|
| `--length`, `--width` | The building from west to east and from south to north, over the wall plates | required |
| `--pitch` | Inches of rise in a foot, like `6`, `7.5` or `6/12` | required, unless each face has its own |
| `--north`, `--east`, `--south`, `--west` | One face's pitch | `--pitch` |
| `--spacing` | The rafters, from center to center | 16 |
| `--overhang` | Measured level to the tail cut, on the shallowest face. Steeper faces get less, so that the eaves are level | 0 |
| `--rafter`, `--hip`, `--ridge` | The actual thickness of each timber | 1-1/2 |

Write a length like `24ft`, `24ft6-1/2in`, `"24' 6 1/2\""`, `1-1/2` or `19.2`. A bare number is inches, but `--length` and `--width` need a unit. Lengths go from 1/16" (0 for an overhang) to 1,000 feet, and pitches from 1/16 to 240.

It exits with 1 for a roof that can't be framed, and says why and what to change. It exits with 2 for a bad option, and with 3 if the list couldn't be written.

## What's proved
- The shift puts a hip's two edges at the same height, to a billionth of an inch, for any two pitches and any thickness.
- Before rounding, a jack's long and short points both touch the side of the shifted hip, to a thousandth of an inch in plan. Each jack is worked out from its own place on the wall, so no error builds up along a row.
- A length is rounded to the nearest sixteenth, and its feet, inches and fraction add up to that.
- The commons along the ridge don't overlap, and no bay between them is wider than the spacing unless it has no room for a rafter.

Giving those calculations the right measurements, and putting their answers in the right place in the list, is only tested.

## What's only tested
Saw angles, backing bevels, the lengths of hips, commons and the ridge board, how many jacks there are, reading measurements, and which roofs are refused. Besides examples that were worked by hand, src/assembly.tests builds generated roofs from their lengths, marks and angles, and checks that the timbers meet, lie in the roof's faces and don't overlap. Freedom from crashes is tested at the limits of the measurements, and isn't proved.
