# hiproof

hiproof prints a cutting list for a hip roof, which is a roof that slopes down to all four walls of a rectangular building. Each of its four faces may have its own pitch. You give it the building's size, the pitches and the timbers' thicknesses, and it tells you how long to cut each rafter, where to put it and how to set the saw. It works out the geometry only, and doesn't say whether the timber is strong enough.

The list uses a carpenter's words:
- The **ridge board** is the level timber along the top of the roof, and a **plate** is the timber along the top of a wall.
- A **common** is a full-length rafter, which runs square from a wall up to the ridge board.
- A **hip** is the diagonal timber along the **hip line**, where two faces meet from a corner up to the ridge. Between unequal pitches it's **shifted** off that line, so that its two top edges stand at the same height. Its **backing** is the pair of bevels that make its top flush with both faces.
- A **jack** is a shorter rafter that ends against a hip. That end slants, so it has a long point and a short point.
- A rafter's **heel** is where it crosses the outside of the wall, and its **seat** is the level cut there that rests on the plate. Its **tail** is the lower end, at the **eave**, which is the roof's edge.
- The **miter** is how far you swing the saw, and the **bevel** is how far you tilt its blade.

## Running it
Build the program, and give it a roof. This building is 18 feet by 10. Its north face rises 9 inches in a foot, its east face 12, and the other two 6.

    stet build
    tmp/main --length 18ft --width 10ft --pitch 6 --north 9 --east 12 --overhang 18 --hip 3

The list begins like this:

    ROOF  18' 0" west to east by 10' 0" south to north
      Rafters are 1 1/2" thick, on 1' 4" centers.
      The ridge runs west to east, for 9' 0" between the hip lines.
      Cut the 1 1/2" ridge board 9' 1 1/2" long.
      It starts 5' 11 1/4" in from the west wall, in line with that face's common.
      From the rafters' tops at the walls, the peak is 3' 0" up,
      the ridge board's top is 2' 11 7/16" up, and the eaves are 9" down.

    NORTH FACE  9 in 12, overhang 1' 0"
      8 commons: length 6' 2 1/16", heel 4' 11 1/16", miter 36.9°, no bevel
      centered from the north-west corner at
         6' 0"   7' 4"  8' 8"  10' 0"  11' 4"  12' 8"
        14' 0"  15' 0"
      5 jacks at the north-west corner: miter 36.9°, bevel 33.7°
        center         long        short        heel
         4' 8"    5' 0 7/8"   4' 11 5/8"   3' 9 7/8"
         3' 4"  3' 11 9/16"  3' 10 5/16"  2' 8 9/16"
         2' 0"   2' 10 1/4"        2' 9"   1' 7 1/4"
            8"    1' 8 7/8"    1' 7 5/8"      5 7/8"
           -8"      7 9/16"      6 5/16"     no seat
      2 jacks at the north-east corner: miter 36.9°, bevel 53.1°
        center         long       short        heel
         1' 8"   3' 9 9/16"  3' 7 1/16"  2' 6 9/16"
            4"  1' 6 15/16"  1' 4 7/16"    3 15/16"

It goes on to the other faces, the four hips, and what to set and trim at the ridge, and it ends with a key. [test/unequal.txt](test/unequal.txt) is the whole of it.

| Option | What it gives | Default |
|-|-|-|
| `--length`, `--width` | The building from west to east and from south to north, over the wall plates | required |
| `--pitch` | Inches of rise in a foot, like `6`, `7.5` or `6/12` | required, unless each face has its own |
| `--north`, `--east`, `--south`, `--west` | One face's pitch | `--pitch` |
| `--spacing` | The rafters, from center to center | 16 |
| `--overhang` | Measured level to the tail cut, on the shallowest face. Steeper faces get less, so that the eaves are level | 0 |
| `--even-overhang` | Every face gets that overhang, and the steeper faces' plates are raised to suit. It takes no value | off |
| `--equal-bays` | The commons are spread evenly along the ridge, no further apart than `--spacing`. It takes no value | off |
| `--rafter`, `--hip`, `--ridge` | The actual thickness of each timber | 1-1/2 |

Write a length like `24ft`, `24ft6-1/2in`, `"24' 6 1/2\""`, `1-1/2` or `19.2`. A bare number is inches, but `--length` and `--width` need a unit. Lengths go from 1/16" (0 for an overhang) to 1,000 feet, and pitches from 1/16 to 240.

The program exits with 1 for a roof that can't be framed, and says why and what to change. It exits with 2 for a bad or repeated option, and with 3 if the list couldn't be written.

### One overhang all round
With `--even-overhang`, the hip lines start at the eaves' corners, so a hip between unequal pitches misses the building's corner. The list says how far to raise each steeper face's plate and between which marks, which wall each side of a hip crosses, and how much less to leave above the hip's seat on its shallower side. [test/raised.txt](test/raised.txt) is the roof above with that option, and has these lines:

    EAST FACE  12 in 12, overhang 1' 6"
      Raise its plate 9", between 1' 0 5/8" and 9' 9 3/16" from the south-east corner.

      It sits on the east plate. Leave 2 3/8" less above the seat on its north side.

Check that this leaves enough wood in the hip, since the program doesn't know the timbers' depth. A plate's marks are at the outside of the wall. Beside a shallower face, cut its end flush with the hip's side on that face, since a square end can block the jacks there.

A long overhang can keep a common or a hip from reaching its wall. That roof is refused, and the explanation says if it could be framed without the option. If so, a shorter overhang would do too, and it says that as well.

### Equal bays along the ridge
A bay is the distance from one rafter's center to the next. With `--equal-bays`, the commons between the ridge's first and last are spread so that there's no short bay. Nothing else moves, and the jacks stay on `--spacing`. For `--length 20ft --width 14ft --pitch 6 --east 10 --west 10 --equal-bays`, the list says:

      The ridge runs west to east, for 11' 7 3/16" between the hip lines.
      Its commons make 9 equal bays of 1' 3 7/16".

The bays are as near to `--spacing` as they can be without being wider. If that line is missing, the list is as it is without the option. Either the ridge is no longer than the spacing, or the rafters are so close that spreading them would make them overlap.

### Exactly on an edge
Round measurements can put a roof exactly on a rule's edge. It then gets the same answer at any size, and whichever way it faces:
- If a common's top cut, or a hip's on either side, is over the wall's outside, the roof is refused as a slightly narrower one is.
- If a jack's long point touches the next face's common, the roof is listed.
- If a jack's short point is on the eave, the jack is left out.
- If a jack's long point is over the wall's outside, or its long edge goes through the corner, it has `no seat`.
- If a hip's side goes into the corner between two commons, its top is two cuts.

A gap or overlap of under a ten-millionth of an inch may count as exactly on the edge. A length that's halfway between two sixteenths may be rounded either way.

## What's proved
`stet prove` shows that these hold for every roof that the program frames. Lengths are proved before rounding, to a millionth of an inch or better unless another figure is given. A distance "in plan" is measured level, as it's seen from above.

- **Measurements.** Each one is taken exactly as you typed it, in the notation that src/notation.stet defines.
- **Hips.** Each corner has a hip, worked out for its two faces and the thickness that you gave. The shift puts its two edges at the same height. Each backing bevel's two marks lie in its face, and the two bevels meet.
- **Jacks.** Every jack's long and short points touch the side of the shifted hip, to a thousandth of an inch in plan. Jacks stand on the spacing from the nearest common toward each corner, until another wouldn't clear the hip. Each is worked out from its own place on the wall, so no error builds up along a row.
- **Commons.** As they're laid out along the ridge, none overlap, and no bay is wider than the spacing unless it has no room for a rafter. At each end of each wall, the whole of the first common is further along than the corner, and than where the hip's side on that face crosses the wall's line.
- **The ridge board.** In plan, both of its sides are inside the walls. One edge of its top is in a side face, and the other isn't above the opposite face.
- **Trims.** If a top corner of the ridge board or of a common's top cut is more than 1/32" above a face, that timber has a trim for that face. A trim is the height of the timber's worst corner, and is only given if that's more than 0.03" above the plane of the face that's named.
- **Eaves.** They're at one height all round. With `--even-overhang`, every face has the overhang that you typed. A plate is raised only with that option, and only under a steeper face, and none is lowered.
- **Plates.** A plate runs far enough toward each corner for the heel marks of that corner's jacks and hip. A hip's side on the higher plate crosses that plate's wall.
- **Equal bays.** If the commons were spread, the bays on both side faces are equal, and have the count and width that are worked out for the list. The count that's chosen is the fewest that are no wider than the spacing and leave no overlap, and one is always found unless a single bay will do or no count fits. Spreading leaves the ridge and its first and last commons as they were. So the ridge board, the hips, the plates, the commons' cuts and the marks that the jacks start from are the same too.
- **Rounding.** A length is written as the nearest sixteenth.

It's also proved that a roof that's framed gets its own list, or exit code 3 if that can't be written, and that a roof that's refused gets its explanation, exit code 1 and no list. Rafters that are thicker than their spacing are always refused.

Two more rules are checked on every run. No jack may run into the other face's common, or the roof is refused. The first and last commons have to cover the ridge's ends, equally far in, or the program stops with no list.

## What's only tested
Everything else is only tested, including some jobs that the proofs rely on:
- **Accepting a good roof.** The proofs don't say that a good measurement is accepted, that a slip such as `2ft12in` isn't, or that a good roof is framed. Tests cover those, the other refusals and what they say, and that a shorter overhang works when it's said to.
- **Reading the options.** The proofs trust the standard library to read a decimal's digits, and don't follow each option to its face or timber, such as `--east` to the east face.
- **Finding the ridge.** Its direction, height and length are only tested, and the commons, jacks, trims and ridge board are all measured from it. So is turning the commons' layout into marks on the walls, including the one that the jacks start from.
- **Most lengths and all angles.** No proof covers the lengths of the hips, the commons or the ridge board, or any heel's length or angle's size. Nor does one say which jacks have `no seat`, where a hip's sides are marked on the walls, or how much less to leave above its seat.
- **How the timbers fit.** Tests show that nothing overlaps a hip's ends, the ridge board or a raised plate's end, and that the commons' and hips' tails reach the eaves. They show that the shallowest face has the overhang that you typed when the plates are level. They also show that a plate is under the commons, reaches each heel from its far end too, and stops at the hip when it should.
- **The rest of the trimming.** Tests show that the listed lengths and marks put the timbers at the corners that were measured, and that a trimmed corner is over the face itself and not just its plane. They also show that hips, jacks and the commons further along never stand above the roof.
- **Using `--equal-bays`.** Tests show that it does spread the commons, by the count that was chosen, and that the jacks, the trims and any refusal come out the same.
- **Exact edges.** None of the answers on an edge is proved, and nor is it proved that rounding in the arithmetic never takes a cut that's exactly over a wall for one inside it.
- **Writing the list.** Tests put each figure in its right place, and check the words, such as which way to shift a hip, a shift of `less than 1/32"`, the `Set` lines and the order of the `Trim` lines.
- **Not crashing.** The program is tried at the limits of the measurements, and the ranges of its numbers are checked as it runs.

`stet test --scripts` runs the tests. Besides examples that were worked by hand and the whole lists in test/, they try generated roofs from ordinary ones to the limits of the pitches, with and without each flag:
- src/sheet.tests reads the printed list back. Every line has to be there, and every figure has to be the nearest to the unrounded one.
- src/assembly.tests builds the roof from that list's words and those unrounded figures, and checks that it goes together.
- src/reasons.tests checks that a refusal's reason is true, both unrounded and as it's worded.
- src/edges.tests puts roofs exactly on each rule's edge, and a millionth of an inch to either side. It compares the answers with src/exact.tests, a model that works in whole numbers.

Nothing has been compared with another calculator or a real roof, apart from a few figures from a framing square.
