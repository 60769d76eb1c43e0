# Notes

## Rules that must always hold
1. A hip's two beveled edges stand at the same height, and its bevels lie flush with both faces.
2. A jack that's cut as listed fits against the side of the shifted hip.
3. A printed length is the nearest sixteenth to the true one, and no rafter's rounding affects another.
4. No two timbers are given the same space, and no two rafters on a face are further apart than the spacing.
5. A measurement is taken exactly as I typed it, or else refused.
6. A roof that can't be framed gets an explanation, and no cutting list.
7. Any timber that would stand more than 1/32" above the roof is listed, with the trim that brings it down to the face.
8. I'm never told to trim a timber that doesn't stand above the face that's named.
9. With `--even-overhang`, every face has the overhang that I typed, and the eaves are level all round.
10. Wherever the list gives a heel, there's a plate under it, at the height that puts that timber's top in its face.
11. When the list says that the bays are equal, they are, before rounding, and it counts them rightly.
12. `--equal-bays` moves no timber but the commons between the ridge's first and last.
13. A roof that's exactly on a rule's edge gets that rule's answer, whatever its size, whichever way it faces, and with or without `--even-overhang`.
14. Every common and every side of a hip that's listed crosses a wall before its top cut.
15. When a refusal says `It could be framed with a shorter --overhang`, some shorter overhang frames it, though that may be 0.

Rules 1 to 8 hold with `--even-overhang` too, and all of them hold with `--equal-bays`.

## Other rules
- Without `--even-overhang`, the walls are all one height and each hip crosses its corner, so a steeper face gets a shorter overhang.
- The ridge runs between whichever two opposite faces meet lower, even if that's across the building's shorter way. If all four meet at a point, the ridge board is a block as long as a rafter is thick.
- The ridge board is centered under the peak and isn't backed. It's set low enough to clear the steeper of its two side faces, and ends flush with the outer sides of the first and last commons.
- Unless `--equal-bays` spreads them, commons are spaced from the ridge's west or south end, and the short bay comes last. One that would overlap the last common stands against it. If there's no room even for that, it's left out, which is the one exception to rule 4 and takes a spacing under twice the rafters' thickness.
- A ridge that's shorter than a rafter is thick has one common on each side, in its middle.
- Each end face has one common, in line with the ridge. Jacks are spaced from the nearest common toward the corner, so those on the two sides of an unequal hip don't pair up.
- Jacks carry on into the overhang for as long as their short point is above the eave, however small they get, since leaving a scrap out would widen a bay. One whose short point is exactly on the eave is left out, and one that's above it stays even if it rounds to 0". One whose long point doesn't reach the wall, or is exactly over its outside, is marked "no seat".
- Commons have a plain plumb cut.
- A hip's top bears between two commons. When the pitches differ enough, its whole top lands on one common, and gets one cut in place of two. A side that goes exactly into the corner between the commons still reaches its own, so that hip has two.
- If the ridge board is thicker than the rafters, a hip's top may land partly or wholly on the board's end. The list still names the common, whose side is flush with that end.
- The section AT THE RIDGE comes between the last hip and the key, on every roof. It has a `Set` line for each face, in the order north, east, south, west. That gives the plumb distance from the ridge board's top, before any trimming, to the common's top edge at its top cut. It says `flush with` if that rounds to nothing, and `commons` if the face has more than one.
- Then there's a `Trim` line for the ridge board, or a face's common, and each face that it stands above. The amount is plumb, at the corner that stands furthest above that face, and one that rounds to nothing gets no line. It always says `common`, and means the one nearest that face.
- `Trim` lines go by the face that's stood above, in the same order. Within that the ridge board comes first, and then the commons in that order. If there are none, the section ends with `Nothing needs trimming.`
- Tails are cut plumb. A hip's tail is cut to both eave lines.
- The timbers' depth isn't asked for. So the list gives each birdsmouth's heel mark but not its seat, and the carpenter judges from the `Set` lines whether a common bears on the ridge board.
- A roof is refused if its rafters are thicker than their spacing, the ridge board reaches a wall, a hip can't cross the wall before it meets a common, or even one jack would hit a common before the hip. That last is put down to the pitches if the jack's face is more than twice as steep as the other, and otherwise to the close spacing.
- A refusal's advice is for the fault that it names. It may say `Shorten --overhang` even if another fault would remain.
- A top cut that's exactly over the wall's outside hasn't crossed it. That roof is refused for the same reason as a slightly narrower one.
- A jack's long point may touch the other face's common.
- A length that's exactly halfway between two sixteenths may be rounded either way. Angles are printed to a tenth of a degree.
- A fraction has to be a proper one in halves, quarters and so on to 64ths, a decimal has only zeros after its sixth place, and inches after feet are under 12. A pitch of `1/4` is refused, since it could mean rise over span: write `0.25` or `1/4:12`.
- A hip's shift that would round to nothing is given as `less than 1/32"`, with its direction. Only a hip between equal pitches is centered on the hip line.
- Giving an option twice is an error.

### With `--even-overhang`
- The option takes no value. It changes nothing if there's no overhang, or all four pitches are equal. The rest of these lines are about the other roofs.
- The shallowest faces' plates stay where they are, and the others are raised so that every rafter keeps the same height above its seat.
- Hip lines start at the eaves' corners, so the ridge may turn the other way. The key's `hip line` says `from the eaves' corner`, and its `heel` entry ends with `A hip's "It sits on" line overrides that height.`
- Marks along a wall start at the building's corner. Heights start at the lowest walls, and the summary says `at the lowest walls`.
- A raised face has a `Raise its plate` line under its heading, unless the raise rounds to nothing. It's marked from the same corner as the commons. At each end the raised part runs to the corner, unless both sides of that hip cross this wall, and then it stops at the side that's nearer the corner. All crossings are at the wall's outside.
- The key has a `plate` entry just before `trim`, even if no raise is listed. It says to cut a raised plate's end flush with the hip's side on the shallower face, since a square end can block that face's jacks.
- A jack has a heel just if its long edge crosses its own face's wall, however little of it is on the building. One whose long edge passes beyond the building's corner, or exactly through it, says `no seat` however long it is.
- Each side of a hip has its `heel` and `corner to side, along wall` measured to the wall that it really crosses, which the row `wall crossed` names on all four hips. A side that goes exactly through the corner may name either, and a refusal at that corner may blame the hip or the common, since both are true.
- A hip has one level seat, on the steeper face's plate. A line above its table names that plate, and says how much less to leave above the seat at the shallower side's heel. The whole line is left out if that rounds to nothing. A hip is listed however little wood that leaves, and the carpenter judges it from the figure.
- A roof is also refused if a face reaches the peak at or outside its wall, or if any common or either side of a hip doesn't cross a wall before its top cut. A common has to cross with its whole thickness. No explanation has a negative distance.
- A refusal ends with a line that names `--even-overhang` just when the same roof could be framed without it. That line also says that a shorter `--overhang` would frame it, which may have to be 0.

### With `--equal-bays`
- The option takes no value, and works with or without `--even-overhang`. It never changes whether a roof is refused, or why.
- The ridge's first and last commons stay where they are, and those between are spread so that the bays are equal, center to center, on both side faces. Jacks stay on the spacing.
- The bays are as near to the spacing as they can be without being wider. So there are as few as rule 4 allows.
- The summary has a line such as `Its commons make 9 equal bays of 1' 3 7/16".` under `The ridge runs`, even if the bays are exactly the spacing. Each mark is rounded by itself, so the marks may not be exactly that printed width apart.
- The list is as it is without the option, and has no such line, if the ridge is no longer than the spacing or if the spread commons would overlap. They may touch.
