# hiproof

Prints a cutting list for a hip roof on a rectangular building, where each face may have its own pitch. The list has every rafter's length and place, the miter and bevel of each compound cut, and each hip's sideways shift and backing bevels. It also says where each face's commons are set against the ridge board, and what to trim there so that nothing stands above the roof. It's geometry only, and doesn't say whether the timber is strong enough.

## Running it
Build it with `stet build`, which writes tmp/main. Then:

    tmp/main --length 18ft --width 10ft --pitch 6 --north 9 --east 12 --overhang 18 --hip 3

[test/unequal.txt](test/unequal.txt) is the whole list for that roof, with a key at its end. Here's part of it:

      2 jacks at the north-east corner: miter 36.9°, bevel 53.1°
        center         long       short        heel
         1' 8"   3' 9 9/16"  3' 7 1/16"  2' 6 9/16"
            4"  1' 6 15/16"  1' 4 7/16"    3 15/16"

    NORTH-EAST HIP  3" thick, 7' 2 1/4" from point to point
      Shift it 7/16" off the hip line, toward the north face.

    AT THE RIDGE
      Set the east face's common 3/16" below the ridge board's top.
      Trim 3/16" off the ridge board, where it stands above the east face.

| Option | What it gives | Default |
|-|-|-|
| `--length`, `--width` | The building from west to east and from south to north, over the wall plates | required |
| `--pitch` | Inches of rise in a foot, like `6`, `7.5` or `6/12` | required, unless each face has its own |
| `--north`, `--east`, `--south`, `--west` | One face's pitch | `--pitch` |
| `--spacing` | The rafters, from center to center | 16 |
| `--overhang` | Measured level to the tail cut, on the shallowest face. Steeper faces get less, so that the eaves are level | 0 |
| `--even-overhang` | Every face gets that overhang, and the steeper faces' plates are raised to suit. It takes no value | off |
| `--equal-bays` | The commons are spread evenly along the ridge, no further apart than `--spacing`. It takes no value | off |
| `--rafter`, `--hip`, `--ridge` | The actual thickness of each timber | 1-1/2 |

Write a length like `24ft`, `24ft6-1/2in`, `"24' 6 1/2\""`, `1-1/2` or `19.2`. A bare number is inches, but `--length` and `--width` need a unit. Lengths go from 1/16" (0 for an overhang) to 1,000 feet, and pitches from 1/16 to 240.

It exits with 1 for a roof that can't be framed, and says why and what to change. It exits with 2 for a bad option, and with 3 if the list couldn't be written.

### One overhang all round
With `--even-overhang`, the hip lines start at the eaves' corners, so a hip between unequal pitches misses the building's corner. The list says how far to raise each steeper face's plate and between which marks, which wall each side of a hip crosses, and how much less to leave above the hip's seat on its shallower side. [test/raised.txt](test/raised.txt) is the roof above with that option:

    EAST FACE  12 in 12, overhang 1' 6"
      Raise its plate 9", between 1' 0 5/8" and 9' 9 3/16" from the south-east corner.

    NORTH-EAST HIP  3" thick, 7' 5 3/4" from point to point
      It sits on the east plate. Leave 2 3/8" less above the seat on its north side.

Check that this leaves enough wood, since the program doesn't know the timbers' depth. A plate's marks are at the outside of the wall. Beside a shallower face, cut its end flush with the hip's side on that face, since a square end can block the jacks there.

A long overhang can keep a common or a hip from reaching its wall. That roof is refused, and the explanation says if it could be framed without the option. If so, a shorter overhang would do too, and it says that as well.

### Equal bays along the ridge
With `--equal-bays`, the commons between the ridge's first and last are spread so that there's no short bay. Nothing else moves, and the jacks stay on `--spacing`. For `--length 20ft --width 14ft --pitch 6 --east 10 --west 10`, the summary says:

      The ridge runs west to east, for 11' 7 3/16" between the hip lines.
      Its commons make 9 equal bays of 1' 3 7/16".

The bays are as near to `--spacing` as they can be without being wider. If that line is missing, the list is as it is without the option. Either the ridge is no longer than the spacing, or the rafters are so close that spreading them would make them overlap.

### Exactly on an edge
Round measurements can put a roof exactly on a rule's edge. It then gets the same answer at any size, and whichever way it faces:

| On the edge | Answer |
|-|-|
| A common's top cut, or a hip's on either side, is over the wall's outside | The roof is refused, as a slightly narrower one is |
| A jack's long point touches the next face's common | The roof is listed |
| A jack's short point is on the eave | The jack is left out |
| A jack's long point is over the wall's outside, or its long edge goes through the corner | It has `no seat` |
| A hip's side goes into the corner between two commons | Its top is two cuts |

A gap or overlap of under a ten-millionth of an inch may count as exactly on the edge. A length that's halfway between two sixteenths may be rounded either way.

## What's proved
The numbers are those of the rules in NOTES.md. Lengths are proved before rounding, to a millionth of an inch or better unless the table says otherwise.

| Rule | Proved | Only tested |
|-|-|-|
| 1. Hips lie flush | Each corner has a hip, worked out for its two faces and the thickness that you gave. The shift puts its two edges at the same height. Each bevel's two marks lie in its face, and the two bevels meet. | The bevels' angles in degrees. |
| 2. Jacks fit | Every jack's long and short points touch the side of the shifted hip, to a thousandth of an inch in plan. | Its saw angles and its heel mark. |
| 3. Rounding comes last | A length is written as the nearest sixteenth. Each jack is worked out from its own place on the wall, so no error builds up along a row. | A shift of `less than 1/32"`. |
| 4. No overlaps or wide bays | Jacks stand on the spacing from the nearest common toward each corner, until another wouldn't clear the hip. The layout of the commons along the ridge has no overlap, and no bay wider than the spacing unless there's no room in it for a rafter. | Turning that layout into marks on the walls, including the one that the jacks start from. That nothing overlaps a hip's ends, the ridge board or a raised plate's end. |
| 5. Measurements are exact | Each measurement is taken exactly as you typed it, in the notation that src/notation.stet defines. | That the standard library reads a decimal's digits rightly. That a good measurement is accepted, and a likely slip such as `2ft12in` isn't. |
| 6. A list or an explanation | A roof that's framed gets its own list, or exit code 3 if that can't be written. A roof that's refused gets its explanation, exit code 1 and no list. Rafters that are thicker than their spacing are refused. | Which other roofs are refused, and what the explanation says. |
| 7. No trim is missed | If a top corner of the ridge board or of a common's top cut is more than 1/32" above a face, there's a trim for that timber and face. The trim is the height of its worst corner. | That the listed lengths and marks put the timbers at those corners. That hips, jacks and the commons further along never stand above the roof. |
| 8. No trim is needless | A timber that has a trim has one of those corners more than 0.03" above the plane of the face that's named. | That the corner is over the face itself, and not just its plane. |
| 9. Eaves are level | The eaves are at one height all round. With `--even-overhang`, every face has the overhang that you typed. A plate is raised only with that option, and only under a steeper face. None is lowered. | That the commons' and hips' tails reach those eaves. Without the option, that the shallowest face has the overhang that you typed. |
| 10. Heels have plates | A plate runs far enough toward each corner for the heel marks of that corner's jacks and hip. A hip's side on the higher plate crosses that plate's wall. | Which jacks say `no seat`, and the heels' lengths. That a plate is under the commons, reaches each heel from its far end too, and stops at the hip when it should. That a hip's marks are where its sides cross the walls, and how much less to leave above its seat. |
| 11. Equal bays are equal | If the commons were spread, the bays on both side faces are equal, and have the count and width that are worked out for the summary. The count that's chosen is the fewest that are no wider than the spacing and leave no overlap. One is always found, unless a single bay will do or no count fits. | That `--equal-bays` does spread the commons, and by that count. |
| 12. Nothing else moves | Spreading leaves the ridge and its first and last commons as they were. So the ridge board, the hips, the plates, the commons' cuts and the marks that the jacks start from are the same too. | That nothing else depends on the option, and that the jacks, the trims and any refusal come out the same. |
| 13. Edges get one answer | Nothing. | All of it. |
| 14. Timbers cross their walls | In plan, both sides of the ridge board are inside the walls. At each end of each wall, the whole of the first common is further along than the corner, and than where the hip's side on that face crosses the wall's line. | That the listed heels follow from those places, including a hip's side that crosses the other face's wall. That floats are never so far out that a cut exactly over a wall passes for one inside it. |
| 15. A shorter overhang works | Nothing. | All of it. |

The ridge board's height is proved too: one edge of its top is in a side face, and the other isn't above the opposite face.

The rules also rely on these jobs, which are only tested:
- **Accepting a good roof.** The proofs say what's true of a roof if it's framed, and not that it will be.
- **Finding the ridge:** its direction, height and length. Commons, jacks, trims and the ridge board are measured from it.
- **Matching each option to its face or timber,** such as `--east` to the east face.
- **Writing the list:** each figure in its right place, and words such as which way to shift a hip.

Two things are checked on every run. No jack may run into the other face's common, or the roof is refused. The first and last commons have to cover the ridge's ends, equally far in, or the program stops with no list.

Freedom from crashes isn't proved. It's tested at the limits of the measurements, and the ranges of numbers are checked as the program runs.

## What's only tested
The last column above, and the lengths and cuts of hips, commons and the ridge board. So are the `Set` lines, and the order of the `Trim` lines. Besides examples that were worked by hand, and three whole lists in test/, these run on generated roofs, with and without `--even-overhang` and `--equal-bays`, from ordinary ones to the limits of the pitches:
- src/sheet.tests reads the printed list back. Every line has to be there, and every figure has to be the nearest to the unrounded one.
- src/assembly.tests builds the roof from that list's words and those unrounded figures. It checks that the timbers meet, lie in the roof's faces and don't overlap, that no rafter is left out, and that there's a plate of the right height under every heel. It cuts each raised plate's ends as the key says, and checks that they clear the jacks. It measures every timber's corners against all four faces, and compares those heights with the printed `Set` and `Trim` lines. It finds the right number of equal bays by trying each one, and compares that with the marks and the summary. If the roof is refused, it checks that the reason is true, both unrounded and as it's worded, and that a shorter overhang frames it if it's said to.
- src/edges.tests puts roofs exactly on each rule's edge, and a millionth of an inch to either side. It compares the refusal, or the jacks, heels and hips' cuts, with src/exact.tests, a model that works in whole numbers.

Nothing has been compared with another calculator or a real roof, apart from a few figures from a framing square.
