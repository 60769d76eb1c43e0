# hiproof

Prints a cutting list for a hip roof on a rectangular building, where each face may have its own pitch. The list has every rafter's length and place, the miter and bevel of each compound cut, and each hip's sideways shift and backing bevels. It also says where each face's commons are set against the ridge board, and what to trim there so that nothing stands above the roof. It's geometry only, and doesn't say whether the timber is strong enough.

## Running it
Build it with `stet build`, which writes tmp/main. Then:

    tmp/main --length 18ft --width 10ft --pitch 6 --north 9 --east 12 --overhang 18 --hip 3

[test/unequal.txt](test/unequal.txt) is the whole list for that roof, with a key at its end. Here's part of it:

      2 jacks at the north-east corner: miter 36.9°, bevel 53.1°
        center         long       short        heel
         1' 8"   3' 9 9/16"  3' 7 1/16"  2' 6 9/16"
            4"  1' 6 15/16"  1' 4 7/16"    3 15/16"

    NORTH-EAST HIP  3" thick, 7' 2 1/4" from point to point
      Shift it 7/16" off the hip line, toward the north face.

    AT THE RIDGE
      Set the east face's common 3/16" below the ridge board's top.
      Trim 3/16" off the ridge board, where it stands above the east face.

| Option | What it gives | Default |
|-|-|-|
| `--length`, `--width` | The building from west to east and from south to north, over the wall plates | required |
| `--pitch` | Inches of rise in a foot, like `6`, `7.5` or `6/12` | required, unless each face has its own |
| `--north`, `--east`, `--south`, `--west` | One face's pitch | `--pitch` |
| `--spacing` | The rafters, from center to center | 16 |
| `--overhang` | Measured level to the tail cut, on the shallowest face. Steeper faces get less, so that the eaves are level | 0 |
| `--even-overhang` | Every face gets that overhang, and the steeper faces' plates are raised to suit. It takes no value | off |
| `--equal-bays` | The commons are spread evenly along the ridge, no further apart than `--spacing`. It takes no value | off |
| `--rafter`, `--hip`, `--ridge` | The actual thickness of each timber | 1-1/2 |

Write a length like `24ft`, `24ft6-1/2in`, `"24' 6 1/2\""`, `1-1/2` or `19.2`. A bare number is inches, but `--length` and `--width` need a unit. Lengths go from 1/16" (0 for an overhang) to 1,000 feet, and pitches from 1/16 to 240.

It exits with 1 for a roof that can't be framed, and says why and what to change. It exits with 2 for a bad option, and with 3 if the list couldn't be written.

### One overhang all round
With `--even-overhang`, the hip lines start at the eaves' corners, so a hip between unequal pitches misses the building's corner. The list says how far to raise each steeper face's plate and between which marks, which wall each side of a hip crosses, and how much less to leave above the hip's seat on its shallower side. [test/raised.txt](test/raised.txt) is the roof above with that option:

    EAST FACE  12 in 12, overhang 1' 6"
      Raise its plate 9", between 1' 0 5/8" and 9' 9 3/16" from the south-east corner.

    NORTH-EAST HIP  3" thick, 7' 5 3/4" from point to point
      It sits on the east plate. Leave 2 3/8" less above the seat on its north side.

Check that this leaves enough wood, since the program doesn't know the timbers' depth. A long overhang can keep a common or a hip from reaching its wall. That roof is refused, and the explanation says if it could be framed without the option.

### Equal bays along the ridge
With `--equal-bays`, the commons between the ridge's first and last are spread so that there's no short bay. Nothing else moves, and the jacks stay on `--spacing`. For `--length 20ft --width 14ft --pitch 6 --east 10 --west 10`, the summary says:

      The ridge runs west to east, for 11' 7 3/16" between the hip lines.
      Its commons make 9 equal bays of 1' 3 7/16".

The bays are as near to `--spacing` as they can be without being wider. If that line is missing, the list is as it is without the option. Either the ridge is no longer than the spacing, or the rafters are so close that spreading them would make them overlap.

## What's proved
The numbers are those of the rules in NOTES.md.

| Rule | Proved | Where the proof stops |
|-|-|-|
| 1 | The shift puts a hip's two edges at the same height, to a billionth of an inch. Each bevel's two marks, across the top and down the side, lie in its face to a millionth, and the two bevels meet. Each corner has a hip, which is worked out for its two faces and the thickness that was given. | The bevel's angle in degrees is only tested. |
| 2 | Before rounding, every jack's long and short points touch the side of its corner's shifted hip, to a thousandth of an inch in plan. | Its saw angles, its heel mark and the overhang that it's measured from are only tested. |
| 3 | The text that's written for a length reads back as the nearest sixteenth. Each jack is worked out from its own place on the wall, so no error builds up along a row. | A shift of `less than 1/32"` is only tested. |
| 4 | Every face has a row of jacks at each end. Its bays are the spacing, from the first common on, and it only ends where another jack wouldn't clear the hip. That no jack reaches the other face's common is checked on every roof, which is refused if one does. The commons along the ridge don't overlap, and no bay between them is wider than the spacing unless it has no room for a rafter. With `--equal-bays`, the number of bays is the least that's no wider than the spacing, and leaves no overlap. None is chosen only if one bay will do, or no number would. | The commons' layout and the number of equal bays are proved in whole numbers. Finding the ridge, turning that layout into marks on the walls, and where a row's first common stands are only tested. So is any overlap with a hip's ends or the ridge board. |
| 5 | Each measurement of the roof that's framed is exactly what was typed, as src/notation.stet defines that. | It takes the standard library's word for what a decimal's digits are worth, which a `tested claim` checks. That a good measurement is accepted, and that a likely slip such as `2ft12in` isn't, is only tested. |
| 6 | A roof that's framed gets its own list and no other, or exit code 3 if that can't be written. A roof that's refused gets its explanation and exit code 1, and no list. Rafters that are thicker than their spacing are refused. | Which other roofs are refused, and what the explanation says, are only tested. |
| 7 | If a corner of the ridge board's top, or of a common's top cut, is more than 1/32" above any face, there's a trim for that timber and face. Each trim is the height of the worst such corner. Both hold to a millionth of an inch, before rounding. | The corners are measured from the ridge that was found. That its first and last commons cover its ends, equally far in, is checked on every roof. That the list's lengths and marks put the timbers at those corners is only tested. So is that hips, jacks and the commons further along never stand above the roof. |
| 8 | Each trim's timber has a corner that's more than 0.03" above the plane of the face that's named. | As for rule 7. That the corner is over the face itself, and not just its plane, is only tested. |
| 9 | With `--even-overhang`, every face's overhang is the one that was typed, to a billionth of an inch. With or without it, every face falls from its plate to the same height at its eave, to a millionth. No plate is lowered, and only a steeper face's is raised, and only with the option. | That the commons' and hips' lengths bring their tails to those eaves is only tested. |
| 10 | A jack with a heel has its long edge no nearer its corner than the end of its face's plate. For any hip, each side's mark is no nearer the corner than the end of the plate on the wall that it's said to cross. The side on the higher plate crosses its own wall. | It's only tested that a plate is under the commons, that it reaches a heel from its far end too, and that a hip's marks are where its sides cross the walls. So are the heels' lengths, and how much less to leave above a hip's seat. |
| 11 | If the commons were spread, every bay between the marks on both side faces is the one width that's kept for the summary, to a hundred-millionth of an inch. Each of those faces has as many marks as the ridge has commons, which is what the summary counts. | That the line prints that width and count is only tested. |
| 12 | Spreading leaves the ridge's direction, height and length, and its first and last commons, exactly as they were. Given those, the ridge board, the hips, the plates, the commons' cuts and the mark that each row of jacks starts from are the same. | That nothing else reads the option is only tested, by comparing whole roofs with and without it. So is that the jacks, the trims and any refusal come out the same. |

The ridge board's height is proved too, given the peak: one edge of its top is in a side face, and the other isn't above the opposite one.

Two jobs are only tested, for all of these. One is matching each option to its face or timber, such as `--east` to the east face. The other is putting the answers in the list: each figure in its right place, and words such as which way to shift a hip.

The proofs cover the runs that finish. Freedom from crashes is tested at the limits of the measurements, and isn't proved. The ranges of numbers are checked at run time.

## What's only tested
The last column above, and the lengths and cuts of hips, commons and the ridge board. So are the `Set` lines, and the order of the `Trim` lines. Besides examples that were worked by hand, and three whole lists in test/, these run on generated roofs, with and without `--even-overhang` and `--equal-bays`, from ordinary ones to the limits of the pitches:
- src/sheet.tests reads the printed list back. Every line has to be there, and every figure has to be the nearest to the unrounded one.
- src/assembly.tests builds the roof from that list's words and those unrounded figures. It checks that the timbers meet, lie in the roof's faces and don't overlap, that no rafter is left out, and that there's a plate of the right height under every heel. It measures every timber's corners against all four faces, and compares those heights with the printed `Set` and `Trim` lines. It finds the right number of equal bays by trying each one, and compares that with the marks and the summary. If the roof is refused, it checks that the reason is true, both unrounded and as it's worded.

Nothing has been compared with another calculator or a real roof, apart from a few figures from a framing square.
